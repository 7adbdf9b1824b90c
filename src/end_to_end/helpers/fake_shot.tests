// Writes one shot into lab/in, for a test that chooses its times, pixels and readings.
import server/scenarios { write_file }
import ./apparatus { append }

// A shot's three pictures, of 8 bits. By default they have one pixel, which shows 693 atoms.
pub data Pictures {
  width: Size = 1,
  atoms: List<u8> = [80],
  probe: List<u8> = [120],
  dark: List<u8> = [40],
}

// Every pixel shows 693 atoms, or 134 if the cloud is thin.
pub fn Pictures.of_size(width: Size, height: Size, is_thin: Bool = false) -> Pictures {
  size = width * height
  Pictures {
    width,
    atoms: List.filled(size, u8(if is_thin { 110 } else { 80 })),
    probe: List.filled(size, u8(120)),
    dark: List.filled(size, u8(40)),
  }
}

// One row of pixels, on a background of 40. Each byte of a text is a pixel's level.
pub fn Pictures.of_row(atoms: [u8], probe: [u8] = "hhPd") -> Pictures {
  Pictures { width: atoms.size, atoms, probe, dark: List.filled(atoms.size, u8(40)) }
}

pub data FakeShot {
  time: Int,
  number: Int? = none,  // without one, the sequencer logs nothing
  pictures: Pictures = Pictures {},
  delays: List<Int> = [100, 300, 500],  // with fewer than three, the last pictures are lost
  readings: List<(Text, F64)> = [],
}

// Shot 0 is at 1000, and another follows every 3000.
pub fn time_of(number: Int) -> Int { 1000 + 3000 * number }

pub fn FakeShot.new(
  number: Int,
  take pictures: Pictures = Pictures {},
  take readings: List<(Text, F64)> = [],
) -> FakeShot {
  FakeShot { time: time_of(number), number, pictures, readings }
}

// Writes the pictures' files, and the shot's lines in every log.
pub fn FakeShot.log(self) {
  if @number is some(number) { append("sequencer.log", "{@time} {number}") }
  @write_files()
  for delay in @delays { append("camera.log", "{@time + delay}") }
  for (instrument, value) in @readings { append("readings/{instrument}.log", "{@time} {value}") }
}

pub fn FakeShot.write_files(self) {
  pixels = [@pictures.atoms, @pictures.probe, @pictures.dark]
  for at, delay in @delays { write_picture(@time + delay, @pictures.width, pixels[at]) }
}

// Logs a picture of one pixel that isn't one of a shot's three.
pub fn log_extra_picture(time: Int, level: u8) {
  write_picture(time, 1, [level])
  append("camera.log", "{time}")
}

fn write_picture(time: Int, width: Size, pixels: [u8]) {
  header = "P5 {width} {pixels.size / width} 255\n"
  write_file("lab/in/pictures/{time}.pgm", concat([header, pixels]))
}
