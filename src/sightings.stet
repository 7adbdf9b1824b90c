// Every picture and reading that has been read from the logs. The journal keeps them, since a
// second one for the same place may come at any time, and by then the first may have left its log.
import sorted { SortedMap }
import ./matching { Exposure, Slot }
import ./plan { Finite, Millis, Name }
import ./setup { Setup }

// A line of the camera's log, or with a reading, of an instrument's.
pub data Sighting { time: Millis, reading: Reading? = none }

// This names its instrument, which may since have moved in the plan, or left it.
pub data Reading { instrument: Name, value: Finite }

pub type Sightings { by_time: SortedMap<Int, List<Sighting>> }
  claim @by_time.is_valid()

pub fn Sightings.new() -> Sightings { Sightings { by_time: SortedMap.new() } }

pub fn Sightings.has(self, sighting: Sighting) -> Bool {
  @by_time.get(sighting.time) is some(same_time) and same_time.has(sighting)
}

pub fn Sightings.add(edit self, take sighting: Sighting) {
  @by_time.get_or_insert(sighting.time, []).push(sighting)
}

// Returns the first of a shot's places that two different lines fit.
pub fn Sightings.find_repeat(self, setup: Setup, trigger: Millis) -> Slot? {
  timing = setup.timing
  (first, last) = (trigger - matching.lead(timing), trigger + matching.tail(timing))
  near = @by_time.iter().at_least(first).at_most(last).map((_, lines) => lines).flatten()

  delays: [(Exposure, Millis)] = [
    (:atoms, timing.atoms_ms),
    (:probe, timing.probe_ms),
    (:dark, timing.dark_ms),
  ]
  for (exposure, delay) in delays {
    if has_two(near, none, trigger + delay, timing.tolerance_ms) { return :picture(exposure) }
  }

  :reading(
    try setup.instruments.find_where(name => has_two(near, name, trigger, timing.tolerance_ms))
  )
}

fn has_two(lines: [Sighting], instrument: Name?, due: Int, tolerance: Millis) -> Bool {
  fitting = lines.filter(line => {
    line.reading?.instrument == instrument and due - tolerance <= line.time <= due + tolerance
  })

  fitting.any(line => line != fitting[0])
}
