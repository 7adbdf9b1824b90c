// Pictures and readings as the logs give them, and the searches among them.
import sorted { SortedMap }
import ./matching { Assembly, PictureTimes, Slot, is_on_time }
import ./plan { Finite, Millis, Name, Timing }
import ./setup { Setup }

// A line of the camera's log, or with a reading, of an instrument's. A picture's time names its
// file.
pub data Sighting { time: Millis, reading: Reading? = none }

// This names its instrument, which may since have moved in the plan, or left it.
pub data Reading { instrument: Name, value: Finite }

// A line's time and value. A stuck clock can give any number of lines one time, and with this key
// they slow down no search for another line.
type LineKey = (Int, u64)

// The source of a picture. No instrument has this name.
pub const camera = ""

pub fn Sighting.source(self) -> Str {
  if @reading is some(own) { own.instrument } else { camera }
}

fn Sighting.key(self) -> LineKey { (@time, value_key(@reading?.value)) }

// Lets values be looked up in a sorted map, which can't have a float for a key.
fn value_key(value: Finite?) -> u64 {
  if value is some(number) and number != 0.0 { number.bits() } else { 0 }
}

// Each source has its own map, so that a search compares no names.
pub type Sightings { by_source: Map<Text, SortedMap<LineKey, Sighting>> }
  claim every source, lines in @by_source {
    lines.is_valid() and every key: LineKey {
      if lines.get(key) is some(line) { line.source() == source and line.key() == key }
    }
  }

pub fn Sightings.new() -> Sightings { Sightings { by_source: Map() } }

pub fn Sightings.has(self, sighting: Sighting) -> Bool {
  @by_source.get(sighting.source()) is some(lines) and lines.has(sighting.key())
}

pub fn Sightings.add(edit self, take sighting: Sighting) {
  claim every other: Sighting {
    @has(other) == (other == old sighting or (old self).has(other))
  }

  // A line only matters to the shots near it.
  claim every setup: Setup {
    every trigger: Millis {
      if @has_repeat(setup, trigger) and not (old self).has_repeat(setup, trigger) {
        (old sighting.time - trigger).abs() <= setup.timing.dark_ms + setup.timing.tolerance_ms
      }
    }
  }

  edit lines = @by_source.get_or_insert_by(sighting.source(), () => SortedMap.new())
  _ = lines.put(sighting.key(), sighting)
}

pub fn Sightings.remove(edit self, sighting: Sighting) {
  if edit @by_source.get(sighting.source()) is some(lines) { _ = lines.remove(sighting.key()) }
}

pub fn Sightings.retain(edit self, is_wanted: fn(Sighting) -> Bool) {
  for _, edit lines in @by_source { lines.retain((_, line) => is_wanted(line)) }
}

// True if two different lines fit one place of the shot with this trigger.
pub spec fn Sightings.has_repeat(self, setup: Setup, trigger: Int) -> Bool {
  any one: Sighting {
    any other: Sighting {
      @has(one) and @has(other) and one != other and share_a_place(setup, trigger, one, other)
    }
  }
}

spec fn share_a_place(setup: Setup, trigger: Int, one: Sighting, other: Sighting) -> Bool {
  timing = setup.timing
  match (one.reading, other.reading) {
    (none, none) => are_due(timing, one, other, trigger + timing.atoms_ms)
      or are_due(timing, one, other, trigger + timing.probe_ms)
      or are_due(timing, one, other, trigger + timing.dark_ms)
    (some(first), some(second)) => first.instrument == second.instrument
      and setup.instruments.has(first.instrument)
      and are_due(timing, one, other, trigger)
    else => false
  }
}

spec fn are_due(timing: Timing, one: Sighting, other: Sighting, due: Int) -> Bool {
  (one.time - due).abs() <= timing.tolerance_ms and (other.time - due).abs() <= timing.tolerance_ms
}

// Returns the first of a shot's places that two different lines fit.
pub fn Sightings.find_repeat(self, setup: Setup, trigger: Millis) -> Slot? {
  claim (result is not none) == @has_repeat(setup, trigger)

  timing = setup.timing
  if @has_two(timing, camera, trigger + timing.atoms_ms) { return :picture(:atoms) }
  if @has_two(timing, camera, trigger + timing.probe_ms) { return :picture(:probe) }
  if @has_two(timing, camera, trigger + timing.dark_ms) { return :picture(:dark) }
  for name in setup.instruments {
    if @has_two(timing, name, trigger) { return :reading(name) }
  }

  none
}

// Returns none unless just one picture fits each of a shot's three places.
pub fn Sightings.find_pictures(self, timing: Timing, trigger: Millis) -> PictureTimes? {
  claim every times: PictureTimes {
    (result == times) == @are_only_pictures(timing, trigger, times)
  }

  PictureTimes {
    atoms: try @find_picture(timing, trigger + timing.atoms_ms),
    probe: try @find_picture(timing, trigger + timing.probe_ms),
    dark: try @find_picture(timing, trigger + timing.dark_ms),
  }
}

fn Sightings.find_picture(self, timing: Timing, due: Int) -> Millis? {
  claim every time: Millis { (result == time) == @is_only_picture(timing, due, time) }

  pictures = @pictures_between(due - timing.tolerance_ms, due + timing.tolerance_ms)
  first = try pictures.first()
  if pictures.all(line => line == first) { first.time } else { none }
}

pub spec fn Sightings.are_only_pictures(
  self,
  timing: Timing,
  trigger: Int,
  times: PictureTimes,
) -> Bool {
  @is_only_picture(timing, trigger + timing.atoms_ms, times.atoms)
    and @is_only_picture(timing, trigger + timing.probe_ms, times.probe)
    and @is_only_picture(timing, trigger + timing.dark_ms, times.dark)
}

spec fn Sightings.is_only_picture(self, timing: Timing, due: Int, time: Millis) -> Bool {
  @has(Sighting { time }) and (time - due).abs() <= timing.tolerance_ms and every other: Sighting {
    if @has(other) and other.reading is none and (other.time - due).abs() <= timing.tolerance_ms {
      other.time == time
    }
  }
}

// A recount can't be given any pictures but the ones that the shot was assembled from, however many
// lines have been read since.
pub proof fn finds_own_pictures(
  sightings: Sightings,
  setup: Setup,
  trigger: Millis,
  assembly: Assembly,
) {
  require is_on_time(setup.timing, setup.instruments, assembly, trigger)
  require every picture in [assembly.atoms, assembly.probe, assembly.dark] {
    sightings.has(Sighting { time: picture.time })
  }

  claim if sightings.find_pictures(setup.timing, trigger) is some(times) {
    times == assembly.picture_times()
  } else {
    sightings.has_repeat(setup, trigger)
  }
}

pub fn Sightings.pictures_between(self, first: Int, last: Int) -> List<Sighting> {
  claim every line: Sighting {
    result.has(line) == (@has(line) and line.reading is none and first <= line.time <= last)
  }

  @between(camera, first, last)
}

pub fn Sightings.between(self, source: Str, first: Int, last: Int) -> List<Sighting> {
  claim every line: Sighting {
    result.has(line) == (@has(line) and line.source() == source and first <= line.time <= last)
  }

  all = @by_source.get(source) else return []
  range = all.iter().at_least((first, 0)).less_than((last + 1, 0))
  prove every key: LineKey {
    if all.get(key) is some(line) and first <= key.0 <= last {
      any entry in range.entries() { entry.key == key and identical(entry.value, line) }
    }
  }

  prove every line: Sighting {
    if @has(line) and line.source() == source and first <= line.time <= last {
      any entry in range.entries() { entry.value == line }
    }
  }

  lines = range.map((_, line) => line)
  prove lines.size == range.entries().size
    and every at, entry in range.entries() { identical(lines[at], entry.value) }
  lines
}

fn Sightings.has_two(self, timing: Timing, source: Str, due: Int) -> Bool {
  claim result == any one: Sighting {
    any other: Sighting {
      @has(one)
        and @has(other)
        and one != other
        and one.source() == source
        and other.source() == source
        and are_due(timing, one, other, due)
    }
  }

  lines = @between(source, due - timing.tolerance_ms, due + timing.tolerance_ms)
  lines.any(line => line != lines[0])
}
