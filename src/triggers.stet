// Triggers in order of time, and the searches among them.
import sorted { Iter, SortedMap }
import ./matching { has_place, overlap }
import ./plan { Millis, Timing }

// The sequencer's report that it ran a shot. The number needn't be on the request list.
pub data Trigger { time: Millis, number: Int }

// A set of triggers, each with a V. A stuck clock can give any number of them one time, so every
// search but `list_between` stops at the first that will do.
pub type TriggerMap<V> { by_time: SortedMap<(Int, Int), V> }
  claim @by_time.is_valid()

// Every trigger that has been logged, with the timing that it was read under, if that was saved.
// Even an old one may own a picture, since the lab's clock can be set back.
pub type Triggers = TriggerMap<Timing?>

pub fn TriggerMap.new<V>() -> TriggerMap<V> { TriggerMap { by_time: SortedMap.new() } }

pub fn TriggerMap.has<V>(self, trigger: Trigger) -> Bool {
  @by_time.has((trigger.time, trigger.number))
}

pub fn TriggerMap.put<V>(edit self, trigger: Trigger, take value: V) {
  claim every other: Trigger { @has(other) == (other == trigger or (old self).has(other)) }

  _ = @by_time.put((trigger.time, trigger.number), value)
}

pub fn TriggerMap.remove<V>(edit self, trigger: Trigger) {
  claim every other: Trigger { @has(other) == (other != trigger and (old self).has(other)) }

  _ = @by_time.remove((trigger.time, trigger.number))
}

pub fn TriggerMap.list_between<V>(self, first: Int, last: Int) -> List<Trigger> {
  claim every trigger: Trigger {
    result.has(trigger) == (@has(trigger) and first <= trigger.time <= last)
  }

  @between(first, last).map(((time, number), _) => Trigger { time, number })
}

// Returns the earliest trigger from `first` to `last` that `is_wanted` is true of.
pub inline fn TriggerMap.find_between<V>(
  self,
  first: Int,
  last: Int,
  is_wanted: fn(Trigger, V) -> Bool,
) -> Trigger? {
  for entry in @between(first, last) {
    trigger = Trigger { time: entry.key.0, number: entry.key.1 }
    prove @has(trigger)
    if is_wanted(trigger, entry.value) { return trigger }
  }

  none
}

fn TriggerMap.between<V>(self, first: Int, last: Int) -> Iter<(Int, Int), V> {
  @by_time.iter().at_least((first, Int.min_value())).at_most((last, Int.max_value()))
}

// Returns another trigger that's so near that its lines could be mixed up with this one's.
pub fn TriggerMap.find_overlapping<V>(self, timing: Timing, trigger: Trigger) -> Trigger? {
  claim if result is some(other) {
    @has(other) and other != trigger and overlap(timing, trigger.time, other.time)
  } else {
    every other: Trigger {
      not (@has(other) and other != trigger and overlap(timing, trigger.time, other.time))
    }
  }

  length = matching.lead(timing) + matching.tail(timing)
  @find_between(trigger.time - length, trigger.time + length, (other, _) => other != trigger)
}

// Returns a trigger whose shot was under way at this time. If there are two, they overlap.
pub fn TriggerMap.find_owner<V>(self, timing: Timing, time: Int) -> Trigger? {
  @find_between(time - matching.tail(timing), time + matching.lead(timing), (_, _) => true)
}

pub spec fn TriggerMap.accounts_for<V>(self, timing: Timing, picture: Int) -> Bool {
  any trigger: Trigger {
    @has(trigger) and matching.chances(timing, picture, trigger.time) > 0
  }
}

// True if this picture could be one of some trigger's three.
pub fn TriggerMap.has_place_for<V>(self, timing: Timing, picture: Int) -> Bool {
  claim result == @accounts_for(timing, picture)

  (first, last) = (picture - matching.tail(timing), picture + matching.lead(timing))
  @find_between(first, last, (trigger, _) => has_place(timing, trigger.time, picture)) is not none
}
