// A stray is a picture that fits no place of any logged trigger. It may be from a shot whose
// trigger was never logged, and another picture of that shot may have filled a gap in a neighbor.
import sorted { SortedMap }
import ./matching { has_place }
import ./plan { Millis, Timing }
import ./sightings { Sighting, Sightings }
import ./triggers { Trigger, Triggers }

// The times of the pictures that have waited for a trigger in vain.
pub type Strays { times: SortedMap<Int, ()> }
  claim @times.is_valid()

pub fn Strays.new() -> Strays { Strays { times: SortedMap.new() } }

pub fn Strays.has(self, time: Int) -> Bool { @times.has(time) }

pub fn Strays.add(edit self, time: Millis) {
  claim every other: Int { @has(other) == (other == time or (old self).has(other)) }

  _ = @times.put(time, ())
}

pub spec fn Strays.has_all(self, others: Strays) -> Bool {
  every time: Int {
    if others.has(time) { @has(time) }
  }
}

// No picture or reading that's further than this from a shot's trigger can put it in doubt.
pub fn reach(timing: Timing) -> Int { 2 * timing.dark_ms + 3 * timing.tolerance_ms }

pub spec fn Strays.has_close(
  self,
  sightings: Sightings,
  triggers: Triggers,
  timing: Timing,
  trigger: Int,
) -> Bool {
  any stray: Int {
    @has(stray) and would_be_close(sightings, triggers, timing, trigger, stray)
  }
}

// A trigger may have been logged since the picture's wait ended, or been read under another timing
// than it was fired with. Neither makes its pictures strays to a shot by whose timing they fit it.
spec fn would_be_close(
  sightings: Sightings,
  triggers: Triggers,
  timing: Timing,
  trigger: Int,
  stray: Int,
) -> Bool {
  not triggers.accounts_for(timing, stray) and any own: Millis {
    sightings.has(Sighting { time: own })
      and matching.chances(timing, own, trigger) > 0
      and could_be_of_one_shot(timing, own, stray)
  }
}

spec fn could_be_of_one_shot(timing: Timing, one: Int, other: Int) -> Bool {
  delays = [timing.atoms_ms, timing.probe_ms, timing.dark_ms]
  any first in delays {
    any second in delays {
      first < second and ((one - other).abs() - (second - first)).abs() <= 2 * timing.tolerance_ms
    }
  }
}

// True if a known stray is too close to one of the pictures of the shot with this trigger.
pub fn Strays.is_any_close(
  self,
  sightings: Sightings,
  triggers: Triggers,
  timing: Timing,
  trigger: Millis,
) -> Bool {
  claim result == @has_close(sightings, triggers, timing, trigger)

  near = @times.iter().at_least(trigger - reach(timing)).at_most(trigger + reach(timing))
  prove every stray: Int {
    if @has(stray) and would_be_close(sightings, triggers, timing, trigger, stray) {
      any entry in near.entries() { entry.key == stray }
    }
  }

  near.any((stray, _) => is_close(sightings, triggers, timing, trigger, stray))
}

// True if this picture, were it a stray, would be too close to the shot with this trigger.
pub fn is_close(
  sightings: Sightings,
  triggers: Triggers,
  timing: Timing,
  trigger: Millis,
  stray: Int,
) -> Bool {
  claim result == would_be_close(sightings, triggers, timing, trigger, stray)

  near =
    sightings.pictures_between(trigger - matching.lead(timing), trigger + matching.tail(timing))
  near.any(
    own => has_place(timing, trigger, own.time) and are_spaced_alike(timing, own.time, stray)
  ) and not triggers.has_place_for(timing, stray)
}

// True if these pictures are as far apart as two of one shot's may be.
fn are_spaced_alike(timing: Timing, one: Int, other: Int) -> Bool {
  Timing { atoms_ms, probe_ms, dark_ms, tolerance_ms, .. } = timing
  [probe_ms - atoms_ms, dark_ms - probe_ms, dark_ms - atoms_ms].any(
    gap => ((one - other).abs() - gap).abs() <= 2 * tolerance_ms
  )
}

// A stray only matters to the shots near it.
pub proof fn is_only_close_within_reach(
  sightings: Sightings,
  triggers: Triggers,
  timing: Timing,
  trigger: Millis,
  stray: Int,
) {
  require would_be_close(sightings, triggers, timing, trigger, stray)
  claim (stray - trigger).abs() <= reach(timing)
}

// A trigger can only account for pictures, so logging one brings no stray close.
pub proof fn triggers_only_excuse(
  sightings: Sightings,
  fewer: Triggers,
  more: Triggers,
  timing: Timing,
  trigger: Millis,
  stray: Int,
) {
  require every logged: Trigger {
    if fewer.has(logged) { more.has(logged) }
  }

  require would_be_close(sightings, more, timing, trigger, stray)
  claim would_be_close(sightings, fewer, timing, trigger, stray)
}

// If a shot took a picture of a trigger that wasn't logged, one from another place of that trigger
// is too close to it, however late or early each was within the tolerance.
pub proof fn gives_away_a_borrowed_picture(timing: Timing, unlogged: Int, taken: Int, other: Int) {
  spec delays = [timing.atoms_ms, timing.probe_ms, timing.dark_ms]
  claim every one in 0..3 {
    every another in 0..3 {
      if one != another
          and (taken - unlogged - delays[one]).abs() <= timing.tolerance_ms
          and (other - unlogged - delays[another]).abs() <= timing.tolerance_ms {
        could_be_of_one_shot(timing, taken, other)
      }
    }
  }
}
