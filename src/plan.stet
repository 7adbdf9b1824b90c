// The plan of a measurement: which settings to test, and how to judge a shot. The operator writes
// it as JSON. Every range is checked here, as it's read.
import json { Json }

// A name goes into file names and into lines that are split at spaces.
pub type Name = Text where is_name(it), "must be letters, digits or _-+.= and not begin with a dot"

pub type Positive = Int where it >= 1, "must be at least 1"

pub type Percentage = Int where it >= 0, "must be 0 or more"

// A time or a delay in milliseconds. The bound is some 30,000 years, and keeps sums in range.
pub const latest_time = 1_000_000_000_000_000
pub type Millis = Int where 0 <= it <= latest_time

pub type Finite = F64 where it.is_finite(), "must be a finite number"

// What the request list calls a reference shot.
pub const reference_name = "reference"

pub data Plan {
  settings: List<Setting>,
  reference: Reference,
  timing: Timing,
  imaging: Imaging,
  instruments: List<Instrument> = [],
  // The most requests that the list holds at once.
  list_size: Positive = 4,
}
  where not settings.is_empty(), "there must be at least one setting",
    are_distinct(settings.map(setting => setting.name)), "two settings have the same name",
    are_distinct(instruments.map(each => each.name)), "two instruments have the same name"

pub Plan is Json

pub data Setting { name: Name, target: Size }
  where name != reference_name, "a setting can't be called reference"

// A reference shot follows every `interval` shots, and passes if its count is within the bounds.
pub data Reference { interval: Positive, min_atoms: Int, max_atoms: Int }
  where min_atoms <= max_atoms, "min_atoms is above max_atoms"

// When each picture is taken, counted from the shot's trigger. Readings are due at the trigger.
pub data Timing {
  atoms_ms: Millis,
  probe_ms: Millis,
  dark_ms: Millis,
  // How far a picture's or a reading's time may be from when it's due.
  tolerance_ms: Millis,
  // How long to wait for the rest of a shot, once its last picture is due.
  wait_ms: Millis = 5000,
}
  where probe_ms - atoms_ms > 2 * tolerance_ms and dark_ms - probe_ms > 2 * tolerance_ms,
    "atoms_ms, probe_ms and dark_ms must rise by more than twice tolerance_ms"

pub data Imaging {
  // The atoms in one pixel whose optical density is 1: its area over the cross section.
  atoms_per_pixel: Finite,
  // The part of the picture to count in. Without one, it's the whole picture.
  region: Region? = none,
  // A part with no atoms, which shows how the light changed between the atoms and probe pictures.
  light_region: Region? = none,
  // The light that saturates the atoms, in pixel values. Without it, the light is taken to be weak.
  saturation_intensity: Finite? = none,
  // How many pixels of the two regions together may be saturated, unlit or opaque.
  max_bad_pixels: Size = 0,
  // How far a shot's light ratio may be from 1.
  max_light_change: Percentage? = none,
}
  where atoms_per_pixel > 0.0, "atoms_per_pixel must be above 0",
    light_region is none or region is not none, "light_region needs a region",
    are_apart(region, light_region), "light_region may share no pixel with region",
    is_above_zero(saturation_intensity), "saturation_intensity must be above 0",
    max_light_change is none or light_region is not none, "max_light_change needs a light_region"

pub data Region { left: Size, top: Size, width: Size, height: Size }
  where width > 0 and height > 0, "the region is empty"

// An instrument gives one reading for each shot. One that's out of range makes the shot doubtful.
pub data Instrument { name: Name, min: Finite? = none, max: Finite? = none }
  where is_range(min, max), "min is above max"

pub fn Plan.instrument_names(self) -> List<Name> { @instruments.map(each => each.name) }

const name_characters =
  ascii_set_where(c => c is 'a'..='z' | 'A'..='Z' | '0'..='9' | '_' | '-' | '+' | '.' | '=')

fn is_name(text: Str) -> Bool {
  not text.is_empty() and not text.starts_with(".") and text.bytes.all(c => name_characters.has(c))
}

fn are_distinct(names: [Name]) -> Bool { Set.of(names).size == names.size }

fn is_above_zero(number: F64?) -> Bool { number is none or (number is some(given) and given > 0.0) }

fn are_apart(one: Region?, other: Region?) -> Bool {
  claim result == every x: Int {
    every y: Int { not (has_pixel(one, x, y) and has_pixel(other, x, y)) }
  }

  (some(a), some(b)) = (one, other) else return true

  // If they share any pixel, they share this one.
  spec left = max(a.left, b.left)
  spec top = max(a.top, b.top)
  prove (has_pixel(one, left, top) and has_pixel(other, left, top))
    == (left < min(a.left + a.width, b.left + b.width)
      and top < min(a.top + a.height, b.top + b.height))
  a.left + a.width <= b.left
    or b.left + b.width <= a.left
    or a.top + a.height <= b.top
    or b.top + b.height <= a.top
}

spec fn has_pixel(region: Region?, x: Int, y: Int) -> Bool {
  region is some(own)
    and own.left <= x < own.left + own.width
    and own.top <= y < own.top + own.height
}

fn is_range(low: F64?, high: F64?) -> Bool {
  (some(lowest), some(highest)) = (low, high) else return true
  lowest <= highest
}

// A misspelled field is refused, since its default could let bad shots count.
pub fn parse(source: [u8]) -> Plan { json.decode_strict<Plan>(source) }
