import ./samples { picture_file }

fn pixels_of(file: [u8]) -> List<Int>? {
  picture = try decode(file)
  var pixels = List<Int>()
  for y in 0..picture.height {
    for x in 0..picture.width { pixels.push(picture.pixel(x, y)) }
  }

  pixels
}

test "16-bit pixels are read a row at a time, high byte first" {
  expect pixels_of(picture_file([1, 256, 258, 65535, 0, 7])) == [1, 256, 258, 65535, 0, 7]
}

test "a header may have comments, and the first pixel may look like a blank" {
  expect pixels_of("P5\n# camera 1\n# gain 2\n3 1\n255\n\n#A") == [10, 35, 65]
}

test "what isn't exactly one binary PGM is refused" {
  file = each(
    "",
    "P2 1 1 255\n7",
    "P5 1 1 255",
    "P5 2 1 255\nA",
    "P5 1 1 255\nAB",
    "P5 1 1 256\nA",
    "P5 0 0 255\n",
    "P5 1 1 0\nA",
    "P5 1 1 65536\nAB",
    "P5 -1 -1 255\nA",
    "P5 # no end",
    "P5 4294967296 4294967296 255\n",
    "P5 99999999999999999999 1 255\nA",
  )
  expect decode(file) is none
}

test "a damaged picture is refused, or else has all its pixels" (position: u8, new_byte: u8?) {
  var file = picture_file([1, 2, 3, 4])
  index = Int(position) % file.size
  if new_byte is some(byte) { file[index] = byte } else { file.truncate(index) }
  if pixels_of(file) is some(pixels) { expect new_byte is not none and pixels.size == 4 }
}
