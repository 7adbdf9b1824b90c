// Reads binary PGM (P5) pictures of 8 or 16 bits.

// `white` is the highest value that the camera can give, so a pixel that has it is saturated.
pub type Picture {
  pub readonly width: Size,
  pub readonly height: Size,
  pub readonly white: Int,
  raster: [u8],
}

pub fn decode(file: [u8]) -> Picture? {
  if not file.starts_with("P5") { return none }
  var at = 2
  width = try read_number(file, edit at)
  height = try read_number(file, edit at)
  white = try read_number(file, edit at)
  if not 1 <= white <= 65535 or width == 0 or height == 0 { return none }

  // Exactly one blank ends the header, since the first pixel may look like another.
  if not (try file.get(at)).is_space() { return none }
  raster = file[at + 1..]
  pixel_count = try width.checked_mul(height)
  if pixel_count.checked_mul(if white > 255 { 2 } else { 1 }) != raster.size { return none }
  Picture { width, height, white, raster }
}

pub fn Picture.pixel(self, x: Int, y: Int) -> Int {
  index = y * @width + x
  if @white > 255 { Int(@raster[2 * index]) * 256 + @raster[2 * index + 1] } else { @raster[index] }
}

const blanks = ascii_set(" \t\r\n")
const digits = ascii_set("0123456789")

// Reads a number of the header, after any blanks and comments.
fn read_number(file: [u8], edit at: Int) -> Size? {
  var start = file.skip(at, blanks)
  while file.get(start) == '#' {
    start = file.skip(start + file[start..].find_or_end('\n'), blanks)
  }

  at = file.skip(start, digits)
  Size.of(try file[start..at].parse_digits(10))
}
