// Estimates how many atoms an absorption image shows.
import ./pgm { Picture }
import ./plan { Imaging, Positive, Region }

// Why three pictures give no count that can be trusted.
pub table Doubt  | message: Str {
  atoms_damaged  | "the atoms picture is damaged"
  probe_damaged  | "the probe picture is damaged"
  dark_damaged   | "the dark picture is damaged"
  sizes_differ   | "the pictures differ in size"
  depths_differ  | "the pictures differ in bit depth"
  region_outside | "the region isn't inside the pictures"
  bad_pixels     | "too many pixels are saturated, unlit or opaque"
  out_of_range   | "the count is too large to hold"
}

// How much light, less the background, reached a place in the atoms picture and in the probe's.
pub data Light { atoms: Positive, probe: Positive }

pub fn Light.ratio(self) -> F64 { F64(@atoms) / F64(@probe) }

pub data PictureSize { width: Size, height: Size }

// `light` is the total over the light region's good pixels, if the plan has such a region.
pub data Count { atoms: Int, size: PictureSize, light: Light? = none }

// This uses whole numbers, since rounding could fail a ratio that's exactly on the limit.
pub fn has_light_changed_too_much(imaging: Imaging, count: Count) -> Bool {
  (some(light), some(percent)) = (count.light, imaging.max_light_change) else return false
  100 * i128((light.atoms - light.probe).abs()) > i128(percent) * light.probe
}

// By Beer and Lambert's law, a pixel's optical density is ln(incoming / transmitted), and is
// proportional to the atoms in front of it. Noise can make a pixel's share negative, or even the
// whole count. Those are kept, since dropping them would push the averages up.
pub fn count_atoms(imaging: Imaging, atoms: Picture, probe: Picture, dark: Picture) -> Count {
  // A count only compares pixels of the same place, on the same scale.
  claim if succeeds {
    every other in [probe, dark] {
      other.width == atoms.width and other.height == atoms.height and other.white == atoms.white
    }
  }

  claim if succeeds {
    result.size.width == atoms.width and result.size.height == atoms.height
  }

  if not have_same_size(atoms, probe) or not have_same_size(atoms, dark) { fail Doubt.sizes_differ }
  if probe.white != atoms.white or dark.white != atoms.white { fail Doubt.depths_differ }
  region = imaging.region else Region { left: 0, top: 0, width: atoms.width, height: atoms.height }
  if not fits(region, atoms) or (imaging.light_region is some(empty) and not fits(empty, atoms)) {
    fail Doubt.region_outside
  }

  var light: Light? = none, bad_pixels = 0
  if imaging.light_region is some(empty) {
    var in_atoms = 0, in_probe = 0
    bad_pixels += each_good_pixel(empty, atoms, probe, dark, pixel => {
      in_atoms += pixel.atoms
      in_probe += pixel.probe
    })

    light = Light { atoms: in_atoms, probe: in_probe }
  }

  ratio = light?.ratio() else 1.0
  var density = 0.0
  bad_pixels += each_good_pixel(region, atoms, probe, dark, pixel => {
    density += (ratio * F64(pixel.probe) / F64(pixel.atoms)).ln()
  })

  if bad_pixels > imaging.max_bad_pixels { fail Doubt.bad_pixels }

  // Saturated atoms absorb less than their share of the light, and this makes up for that. It has
  // a pass of its own, so as not to slow the counts that don't need it.
  if imaging.saturation_intensity is some(intensity) {
    _ = each_good_pixel(region, atoms, probe, dark, pixel => {
      density += (ratio * F64(pixel.probe) - F64(pixel.atoms)) / intensity
    })
  }

  total = (density * imaging.atoms_per_pixel).round().to_int() else fail Doubt.out_of_range
  Count { atoms: total, size: PictureSize { width: atoms.width, height: atoms.height }, light }
}

// Returns how many pixels were bad. However many the plan allows, a region needs a good one.
fn each_good_pixel(
  region: Region,
  atoms: Picture,
  probe: Picture,
  dark: Picture,
  handle: fn(Light),
) -> Int {
  var bad_pixels = 0
  for y in region.top..region.top + region.height {
    for x in region.left..region.left + region.width {
      (shadow, light, background) = (atoms.pixel(x, y), probe.pixel(x, y), dark.pixel(x, y))
      if background < shadow < atoms.white and background < light < probe.white {
        handle(Light { atoms: shadow - background, probe: light - background })
      } else {
        bad_pixels += 1
      }
    }
  }

  if bad_pixels == region.width * region.height { fail Doubt.bad_pixels }
  bad_pixels
}

fn fits(region: Region, picture: Picture) -> Bool {
  region.left + region.width <= picture.width and region.top + region.height <= picture.height
}

fn have_same_size(a: Picture, b: Picture) -> Bool { a.width == b.width and a.height == b.height }
