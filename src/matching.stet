// Finds the pictures and readings that belong to a shot. Only their times decide that, and never
// the order that they came in, so one that's lost leaves a gap and shifts nothing.
import ./plan { Millis, Name, Timing }
import ./sightings { Sighting, camera }

pub type Exposure = atoms | probe | dark
pub type Slot = picture(Exposure) | reading(instrument: Name)

pub type Mismatch =
  | crowded  // another trigger is so near that the two shots could be mixed up
  | missing(Slot)
  | repeated(Slot)

pub data Assembly { atoms: Sighting, probe: Sighting, dark: Sighting, readings: List<Sighting> }

// These name the files of a shot's pictures.
pub data PictureTimes { atoms: Millis, probe: Millis, dark: Millis }

pub fn Assembly.picture_times(self) -> PictureTimes {
  PictureTimes { atoms: @atoms.time, probe: @probe.time, dark: @dark.time }
}

// A shot's lines are due from this long before its trigger,
pub fn lead(timing: Timing) -> Int { timing.tolerance_ms }

// until this long after it.
pub fn tail(timing: Timing) -> Int { timing.dark_ms + timing.tolerance_ms }

// True if a picture at this time could be one of this trigger's three.
pub fn has_place(timing: Timing, trigger: Int, picture: Int) -> Bool {
  claim result == (chances(timing, picture, trigger) > 0)

  [timing.atoms_ms, timing.probe_ms, timing.dark_ms].any(
    delay => (picture - trigger - delay).abs() <= timing.tolerance_ms
  )
}

pub fn assemble(
  timing: Timing,
  instruments: [Name],
  trigger: Millis,
  other_triggers: [Int],
  lines: [Sighting],
) -> Assembly {
  claim if succeeds {
    every chosen in [result.atoms, result.probe, result.dark] {
      any line in lines { identical(line, chosen) }
    }
  }

  claim if succeeds { is_on_time(timing, instruments, result, trigger) }

  // Whatever is missing, no picture could have been taken for another shot,
  claim if succeeds {
    every other in other_triggers {
      chances(timing, result.atoms.time, other) == 0
        and chances(timing, result.probe.time, other) == 0
        and chances(timing, result.dark.time, other) == 0
    }
  }

  // or as another of this shot's three.
  claim if succeeds {
    chances(timing, result.atoms.time, trigger) == 1
      and chances(timing, result.probe.time, trigger) == 1
      and chances(timing, result.dark.time, trigger) == 1
  }

  // A shot is assembled just when it stands apart and has one of everything, whatever else is
  // there.
  claim succeeds
    == ((every other in other_triggers {
      (other - trigger).abs() > timing.dark_ms + 2 * timing.tolerance_ms
    })
      and has_one(timing, lines, camera, trigger + timing.atoms_ms)
      and has_one(timing, lines, camera, trigger + timing.probe_ms)
      and has_one(timing, lines, camera, trigger + timing.dark_ms)
      and every name in instruments { has_one(timing, lines, name, trigger) })

  length = lead(timing) + tail(timing)
  if other_triggers.any(other => trigger - length <= other <= trigger + length) {
    fail Mismatch.crowded
  }

  atoms = find(timing, lines, :picture(:atoms), trigger + timing.atoms_ms)
  probe = find(timing, lines, :picture(:probe), trigger + timing.probe_ms)
  dark = find(timing, lines, :picture(:dark), trigger + timing.dark_ms)
  var readings = List<Sighting>()
  for name in instruments { readings.push(find(timing, lines, :reading(name), trigger)) }

  Assembly { atoms, probe, dark, readings }
}

fn Slot.source(self) -> Str {
  if self is :reading(instrument) { instrument } else { camera }
}

fn find(timing: Timing, lines: [Sighting], slot: Slot, due: Int) -> Sighting {
  claim succeeds == has_one(timing, lines, slot.source(), due)
  claim if succeeds { fits(timing, result, slot.source(), due) }

  source = slot.source()
  candidates = lines.filter(line => {
    line.source() == source and due - timing.tolerance_ms <= line.time <= due + timing.tolerance_ms
  })

  match candidates {
    [] => fail Mismatch.missing(slot)
    [only] => only
    else => fail Mismatch.repeated(slot)
  }
}

spec fn fits(timing: Timing, line: Sighting, source: Str, due: Int) -> Bool {
  line.source() == source and (line.time - due).abs() <= timing.tolerance_ms
}

spec fn has_one(timing: Timing, lines: [Sighting], source: Str, due: Int) -> Bool {
  lines.count(line => fits(timing, line, source, due)) == 1
}

// How many of a trigger's three pictures the one at this time could be.
pub spec fn chances(timing: Timing, picture: Int, trigger: Int) -> Int {
  Int((picture - trigger - timing.atoms_ms).abs() <= timing.tolerance_ms)
    + Int((picture - trigger - timing.probe_ms).abs() <= timing.tolerance_ms)
    + Int((picture - trigger - timing.dark_ms).abs() <= timing.tolerance_ms)
}

// Each picture was taken when this trigger's was due, and so was each reading.
pub spec fn is_on_time(
  timing: Timing,
  instruments: [Name],
  assembly: Assembly,
  trigger: Int,
) -> Bool {
  fits(timing, assembly.atoms, camera, trigger + timing.atoms_ms)
    and fits(timing, assembly.probe, camera, trigger + timing.probe_ms)
    and fits(timing, assembly.dark, camera, trigger + timing.dark_ms)
    and assembly.readings.size == instruments.size
    and every index, reading in assembly.readings {
      fits(timing, reading, instruments[index], trigger)
    }
}

pub spec fn overlap(timing: Timing, trigger: Int, other: Int) -> Bool {
  (other - trigger).abs() <= timing.dark_ms + 2 * timing.tolerance_ms
}

// Only triggers that overlap can have a claim to the same picture.
pub proof fn only_overlaps_share(timing: Timing, picture: Int, trigger: Int, other: Int) {
  require chances(timing, picture, trigger) > 0, chances(timing, picture, other) > 0
  claim overlap(timing, trigger, other)
}
