import ./samples { picture_file }

const plain = Imaging { atoms_per_pixel: 1000.0 }
const lit: [u16] = [900, 900, 900, 900]
const unlit: [u16] = [100, 100, 100, 100]

fn count(imaging: Imaging, atoms: [u16], probe: [u16] = lit, dark: [u16] = unlit) -> Int {
  files = [picture_file(atoms), picture_file(probe), picture_file(dark)]
  pictures = files.map(file => pgm.decode(file) else panic("it's a PGM"))
  count_atoms(imaging, pictures[0], pictures[1], pictures[2]).atoms
}

test "each halving of a pixel's light is ln 2 of optical density" {
  expect count(plain, lit) == 0
  expect count(plain, [500, 900, 900, 900]) == 693
  expect count(plain, [500, 300, 200, 900]) == 4159
  expect count(plain, [1700, 900, 900, 900]) == -693
}

test "each pixel has its own probe light and background" {
  expect count(plain, [20, 300, 45, 9], probe: [30, 400, 85, 9], dark: [10, 200, 5, 0]) == 2079
}

test "only the region is looked at" {
  corner = Imaging { ..plain, region: Region { left: 1, top: 0, width: 1, height: 1 } }
  expect count(corner, [0, 500, 300, 65535]) == 693

  outside = each(
    Region { left: 1, top: 0, width: 2, height: 1 },
    Region { left: 0, top: 2, width: 1, height: 1 },
  )
  expect count(Imaging { ..plain, region: outside }, lit) fails :region_outside
}

test "a saturated, unlit or opaque pixel is left out, if the plan allows one" {
  (shadow, light) = each((65535, 900), (500, 65535), (500, 100), (100, 900), (99, 900))
  atoms = [u16(shadow), 500, 900, 900]
  probe = [u16(light), 900, 900, 900]
  expect count(plain, atoms, probe) fails :bad_pixels
  expect count(Imaging { ..plain, max_bad_pixels: 1 }, atoms, probe) == 693
}

test "a shot with no light has no count" {
  expect count(Imaging { ..plain, max_bad_pixels: 99 }, unlit, unlit) fails :bad_pixels
}

test "pictures of different sizes have no count" {
  expect count(plain, lit, probe: [900, 900]) fails :sizes_differ
  expect count(plain, lit, dark: [100, 100]) fails :sizes_differ
}

test "a count that doesn't fit is doubtful" {
  expect count(Imaging { atoms_per_pixel: 1e300 }, [500, 900, 900, 900]) fails :out_of_range
}

fn rows(top: Size, height: Size = 1) -> Region { Region { left: 0, top, width: 2, height } }

// The atoms are in the first two pixels, and the next two show the light.
const corrected = Imaging { ..plain, region: rows(0), light_region: rows(1) }

test "a change of light isn't taken for atoms" {
  expect count(corrected, [500, 900, 900, 900]) == 693
  expect count(corrected, [600, 1100, 1100, 1100]) == 693
  expect count(corrected, [400, 700, 700, 700]) == 693
}

test "the light ratio is one of sums, and not a mean of each pixel's" {
  expect count(corrected, [1100, 1100, 300, 900], probe: [900, 900, 200, 800]) == 0
}

test "both regions' bad pixels count together, and are left out of the ratio" {
  (shadow, light) = each((65535, 900), (500, 65535), (500, 100), (100, 900))
  atoms = [600, 100, u16(shadow), 1100]
  probe = [900, 900, u16(light), 900]
  expect count(Imaging { ..corrected, max_bad_pixels: 1 }, atoms, probe) fails :bad_pixels
  expect count(Imaging { ..corrected, max_bad_pixels: 2 }, atoms, probe) == 693
}

test "a pixel is good or bad before it's corrected" {
  expect count(corrected, [40_100, 900, 1700, 1700], probe: [40_100, 500, 900, 900]) == 693
}

test "each region has to fit, and to have a good pixel" {
  lenient = Imaging { ..corrected, max_bad_pixels: 99 }
  expect count(lenient, each([100, 100, 900, 900], [900, 900, 100, 100])) fails :bad_pixels

  (region, light_region) = each((rows(0), rows(1, 2)), (rows(1, 2), rows(0)))
  expect count(Imaging { ..lenient, region, light_region }, unlit) fails :region_outside
}

test "saturation adds the light that was absorbed, once that has been corrected" {
  expect count(Imaging { ..plain, saturation_intensity: 800.0 }, [500, 900, 900, 900]) == 1193
  expect count(Imaging { ..plain, saturation_intensity: 800.0 }, [1700, 900, 900, 900]) == -1693
  expect count(Imaging { ..corrected, saturation_intensity: 800.0 }, [600, 1100, 1100, 1100])
    == 1318
}

test "a saturation that's too small to divide by gives no count" {
  imaging = Imaging { ..plain, saturation_intensity: 1e-320 }
  expect count(imaging, [500, each(900, 1700), 900, 900]) fails :out_of_range
}

// These are above the background. Scaled by any Factor, they're still short of saturation.
type Level = Int where 0 <= it <= 1000
type Factor = Int where 1 <= it <= 60
data Pixel { atoms: Level, probe: Level, dark: Level }

fn count_scaled(imaging: Imaging, pixels: [Pixel], atoms_by: Factor, probe_by: Factor) -> Int? {
  count(
    imaging,
    pixels.map(pixel => u16(pixel.dark + pixel.atoms * atoms_by)),
    pixels.map(pixel => u16(pixel.dark + pixel.probe * probe_by)),
    pixels.map(pixel => u16(pixel.dark)),
  ) catch _ {
    return none
  }
}

test "scaling one whole picture's light changes its count by rounding at most" (
  pixels: [Pixel; 10],
  from: Factor,
  to: Factor,
) {
  imaging = Imaging { ..plain, region: rows(0, 3), light_region: rows(3, 2), max_bad_pixels: 10 }
  before = count_scaled(imaging, pixels, from, from)
  for after in [count_scaled(imaging, pixels, to, from), count_scaled(imaging, pixels, from, to)] {
    expect after == before or (before is some(a) and after is some(b) and (a - b).abs() == 1)
  }
}
