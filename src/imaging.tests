import ./samples { picture_file }

const plain = Imaging { atoms_per_pixel: 1000.0 }
const lit: [u16] = [900, 900, 900, 900]
const unlit: [u16] = [100, 100, 100, 100]

fn count(imaging: Imaging, atoms: [u16], probe: [u16] = lit, dark: [u16] = unlit) -> Int {
  files = [picture_file(atoms), picture_file(probe), picture_file(dark)]
  pictures = files.map(file => pgm.decode(file) else panic("it's a PGM"))
  count_atoms(imaging, pictures[0], pictures[1], pictures[2])
}

test "each halving of a pixel's light is ln 2 of optical density" {
  expect count(plain, lit) == 0
  expect count(plain, [500, 900, 900, 900]) == 693
  expect count(plain, [500, 300, 200, 900]) == 4159
  expect count(plain, [1700, 900, 900, 900]) == -693
}

test "each pixel has its own probe light and background" {
  expect count(plain, [20, 300, 45, 9], probe: [30, 400, 85, 9], dark: [10, 200, 5, 0]) == 2079
}

test "only the region is looked at" {
  corner = Imaging { ..plain, region: Region { left: 1, top: 0, width: 1, height: 1 } }
  expect count(corner, [0, 500, 300, 65535]) == 693

  outside = each(
    Region { left: 1, top: 0, width: 2, height: 1 },
    Region { left: 0, top: 2, width: 1, height: 1 },
  )
  expect count(Imaging { ..plain, region: outside }, lit) fails :region_outside
}

test "a saturated, unlit or opaque pixel is left out, if the plan allows one" {
  (shadow, light) = each((65535, 900), (500, 65535), (500, 100), (100, 900), (99, 900))
  atoms = [u16(shadow), 500, 900, 900]
  probe = [u16(light), 900, 900, 900]
  expect count(plain, atoms, probe) fails :bad_pixels
  expect count(Imaging { ..plain, max_bad_pixels: 1 }, atoms, probe) == 693
}

test "a shot with no light has no count" {
  expect count(Imaging { ..plain, max_bad_pixels: 99 }, unlit, unlit) fails :bad_pixels
}

test "pictures of different sizes have no count" {
  expect count(plain, lit, probe: [900, 900]) fails :sizes_differ
  expect count(plain, lit, dark: [100, 100]) fails :sizes_differ
}

test "a count that doesn't fit is doubtful" {
  expect count(Imaging { atoms_per_pixel: 1e300 }, [500, 900, 900, 900]) fails :out_of_range
}
