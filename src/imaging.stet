// Estimates how many atoms an absorption image shows.
import ./pgm { Picture }
import ./plan { Imaging, Region }

// Why three pictures give no count that can be trusted.
pub table Doubt  | message: Str {
  sizes_differ   | "the pictures differ in size"
  depths_differ  | "the pictures differ in bit depth"
  region_outside | "the region isn't inside the pictures"
  bad_pixels     | "too many pixels are saturated, unlit or opaque"
  out_of_range   | "the count is too large to hold"
}

// By Beer and Lambert's law, a pixel's optical density is ln((probe - dark) / (atoms - dark)), and
// is proportional to the atoms in front of it. Noise can make a pixel's share negative, or even the
// whole count. Those are kept, since dropping them would push the averages up.
pub fn count_atoms(imaging: Imaging, atoms: Picture, probe: Picture, dark: Picture) -> Int {
  // A count only compares pixels of the same place, on the same scale.
  claim if succeeds {
    every other in [probe, dark] {
      other.width == atoms.width and other.height == atoms.height and other.white == atoms.white
    }
  }

  if not have_same_size(atoms, probe) or not have_same_size(atoms, dark) { fail Doubt.sizes_differ }
  if probe.white != atoms.white or dark.white != atoms.white { fail Doubt.depths_differ }
  region = imaging.region else Region { left: 0, top: 0, width: atoms.width, height: atoms.height }
  if region.left + region.width > atoms.width or region.top + region.height > atoms.height {
    fail Doubt.region_outside
  }

  var density = 0.0, bad_pixels = 0
  for y in region.top..region.top + region.height {
    for x in region.left..region.left + region.width {
      (shadow, light, background) = (atoms.pixel(x, y), probe.pixel(x, y), dark.pixel(x, y))
      if background < shadow < atoms.white and background < light < probe.white {
        density += (F64(light - background) / F64(shadow - background)).ln()
      } else {
        bad_pixels += 1
      }
    }
  }

  // However many bad pixels the plan allows, a count needs a good one.
  if bad_pixels > imaging.max_bad_pixels or bad_pixels == region.width * region.height {
    fail Doubt.bad_pixels
  }

  (density * imaging.atoms_per_pixel).round().to_int() else fail Doubt.out_of_range
}

fn have_same_size(a: Picture, b: Picture) -> Bool { a.width == b.width and a.height == b.height }
