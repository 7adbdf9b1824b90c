// A stray is a picture that fits no place of any logged trigger. It may be from a shot whose
// trigger was never logged, and another picture of that shot may have filled a gap in a neighbor.
import sorted { SortedMap }
import ./assembler { Trigger }
import ./matching { has_place }
import ./plan { Millis, Timing }
import ./sightings { Sighting, Sightings }

pub type Strays {
  // The pictures that have waited for a trigger in vain.
  times: SortedMap<Int, ()>,
  // The time and number of every logged trigger, and the timing when it was read, if that's known.
  triggers: SortedMap<(Int, Int), Timing?>,
}
  claim @times.is_valid() and @triggers.is_valid()

pub fn Strays.new() -> Strays { Strays { times: SortedMap.new(), triggers: SortedMap.new() } }

pub fn Strays.has(self, time: Int) -> Bool { @times.has(time) }

pub fn Strays.add(edit self, time: Millis) {
  claim @has(time) and @excuses_no_shot(old self)

  // A stray only matters to the shots near it.
  claim every sightings: Sightings {
    every timing: Timing {
      every trigger: Millis {
        if @has_close(sightings, timing, trigger)
            and not (old self).has_close(sightings, timing, trigger) {
          (time - trigger).abs() <= reach(timing)
        }
      }
    }
  }

  _ = @times.put(time, ())
}

pub spec fn Strays.excuses_no_shot(self, before: Strays) -> Bool {
  every sightings: Sightings {
    every timing: Timing {
      every trigger: Millis {
        if before.has_close(sightings, timing, trigger) { @has_close(sightings, timing, trigger) }
      }
    }
  }
}

pub fn Strays.add_trigger(edit self, trigger: Trigger, timing: Timing?) {
  // A trigger can only account for pictures.
  claim (old self).excuses_no_shot(self)

  _ = @triggers.put((trigger.time, trigger.number), timing)
}

// True if `f` is true of some trigger from `first` to `last`, and the timing when it was read.
pub fn Strays.any_trigger(self, first: Int, last: Int, f: fn(Int, Int, Timing?) -> Bool) -> Bool {
  range = @triggers.iter().at_least((first, Int.min_value())).at_most((last, Int.max_value()))
  range.any(((time, number), timing) => f(time, number, timing))
}

// No picture or reading that's further than this from a shot's trigger can put it in doubt.
pub fn reach(timing: Timing) -> Int { 2 * timing.dark_ms + 3 * timing.tolerance_ms }

pub spec fn Strays.has_close(self, sightings: Sightings, timing: Timing, trigger: Int) -> Bool {
  any stray: Int {
    @has(stray) and @would_be_close(sightings, timing, trigger, stray)
  }
}

// A trigger may have been logged since the picture's wait ended, or been read under another timing
// than it was fired with. Neither makes its pictures strays to a shot by whose timing they fit it.
spec fn Strays.would_be_close(
  self,
  sightings: Sightings,
  timing: Timing,
  trigger: Int,
  stray: Int,
) -> Bool {
  not @is_accounted_for(timing, stray) and any own: Millis {
    sightings.has(Sighting { time: own })
      and matching.chances(timing, own, trigger) > 0
      and could_be_of_one_shot(timing, own, stray)
  }
}

spec fn Strays.is_accounted_for(self, timing: Timing, picture: Int) -> Bool {
  any key: (Int, Int) {
    @triggers.has(key) and matching.chances(timing, picture, key.0) > 0
  }
}

spec fn could_be_of_one_shot(timing: Timing, one: Int, other: Int) -> Bool {
  delays = [timing.atoms_ms, timing.probe_ms, timing.dark_ms]
  any first in delays {
    any second in delays {
      first < second and ((one - other).abs() - (second - first)).abs() <= 2 * timing.tolerance_ms
    }
  }
}

// True if a known stray is too close to one of the pictures of the shot with this trigger.
pub fn Strays.is_any_close(self, sightings: Sightings, timing: Timing, trigger: Millis) -> Bool {
  claim result == @has_close(sightings, timing, trigger)

  near = @times.iter().at_least(trigger - reach(timing)).at_most(trigger + reach(timing))
  prove every stray: Int {
    if @has(stray) and @would_be_close(sightings, timing, trigger, stray) {
      any entry in near.entries() { entry.key == stray }
    }
  }

  near.any((stray, _) => @is_close(sightings, timing, trigger, stray))
}

// True if this picture, were it a stray, would be too close to the shot with this trigger.
pub fn Strays.is_close(
  self,
  sightings: Sightings,
  timing: Timing,
  trigger: Millis,
  stray: Int,
) -> Bool {
  claim result == @would_be_close(sightings, timing, trigger, stray)

  near =
    sightings.pictures_between(trigger - matching.lead(timing), trigger + matching.tail(timing))
  near.any(
    own => has_place(timing, trigger, own.time) and are_spaced_alike(timing, own.time, stray)
  ) and not @fits_any_trigger(timing, stray)
}

fn Strays.fits_any_trigger(self, timing: Timing, picture: Int) -> Bool {
  claim result == @is_accounted_for(timing, picture)

  (first, last) = (picture - matching.tail(timing), picture + matching.lead(timing))
  @any_trigger(first, last, (time, _, _) => has_place(timing, time, picture))
}

// True if these pictures are as far apart as two of one shot's may be.
fn are_spaced_alike(timing: Timing, one: Int, other: Int) -> Bool {
  Timing { atoms_ms, probe_ms, dark_ms, tolerance_ms, .. } = timing
  [probe_ms - atoms_ms, dark_ms - probe_ms, dark_ms - atoms_ms].any(
    gap => ((one - other).abs() - gap).abs() <= 2 * tolerance_ms
  )
}

// If a shot took a picture of a trigger that wasn't logged, one from another place of that trigger
// is too close to it, however late or early each was within the tolerance.
pub proof fn gives_away_a_borrowed_picture(timing: Timing, unlogged: Int, taken: Int, other: Int) {
  spec delays = [timing.atoms_ms, timing.probe_ms, timing.dark_ms]
  claim every one in 0..3 {
    every another in 0..3 {
      if one != another
          and (taken - unlogged - delays[one]).abs() <= timing.tolerance_ms
          and (other - unlogged - delays[another]).abs() <= timing.tolerance_ms {
        could_be_of_one_shot(timing, taken, other)
      }
    }
  }
}
