// Holds triggers, pictures and readings, which come in any order, until each shot is whole or its
// time is up.
import sorted { Iter, SortedMap }
import ./matching { Assembly, Mismatch, Part, is_on_time, overlap }
import ./plan { Millis, Timing }

// The sequencer's report that it ran a shot. The number needn't be on the request list.
pub data Trigger { time: Millis, number: Int }

pub data Closed { number: Int, outcome: Outcome }
pub type Outcome = whole(Assembly) | spoiled(Mismatch)

// A part's time, source and value.
type PartKey = (Int, Int, u64)

fn key_of(part: Part) -> PartKey {
  source = if part.source is :instrument(index) { index + 1 } else { 0 }
  (part.time, source, matching.value_key(part.value))
}

pub type Assembler {
  pub readonly timing: Timing,
  instrument_count: Size,
  // The time and number of every trigger ever seen. Even an old one may own a picture, since the
  // lab's clock can be set back, and the logs are read again after a restart.
  triggers: SortedMap<(Int, Int), ()>,
  // Those whose shots may have a count. Only these are ever listed, since they can't be crowded
  // together, while a stuck clock can give any number of the others one time.
  watched: SortedMap<(Int, Int), ()>,
  // The shots that are waiting for parts, each with its deadline.
  pub readonly open: Map<Trigger, MonotonicTime> = Map(),
  // These go by their times, since a whole request list's may be waiting after a restart. The rest
  // of the key tells lines of one time apart, of which a stuck clock can give any number.
  parts: SortedMap<PartKey, Part>,
}
  claim @triggers.is_valid() and @watched.is_valid() and @parts.is_valid()

  // No trigger is ever forgotten.
  claim every pub method {
    every trigger: Trigger {
      if (old self).knows(trigger) { @knows(trigger) }
    }
  }

pub fn Assembler.new(timing: Timing, instrument_count: Size) -> Assembler {
  Assembler {
    timing,
    instrument_count,
    triggers: SortedMap.new(),
    watched: SortedMap.new(),
    parts: SortedMap.new(),
  }
}

pub fn Assembler.knows(self, trigger: Trigger) -> Bool {
  @triggers.has((trigger.time, trigger.number))
}

pub fn Assembler.watches(self, trigger: Trigger) -> Bool {
  @watched.has((trigger.time, trigger.number))
}

// Returns another trigger that's so near that its parts could be mixed up with this one's.
pub fn Assembler.find_overlapping(self, trigger: Trigger) -> Trigger? {
  claim if result is some(other) {
    @knows(other) and other != trigger and overlap(@timing, trigger.time, other.time)
  } else {
    every other: Trigger {
      not (@knows(other) and other != trigger and overlap(@timing, trigger.time, other.time))
    }
  }

  length = matching.lead(@timing) + matching.tail(@timing)
  for entry in between(@triggers, trigger.time - length, trigger.time + length) {
    other = Trigger { time: entry.key.0, number: entry.key.1 }
    if other != trigger { return other }
  }

  none
}

// Notes a trigger whose parts aren't wanted, so that no other shot is given them.
pub fn Assembler.note(edit self, trigger: Trigger) {
  claim every other: Trigger {
    @knows(other) == (other == trigger or (old self).knows(other))
  }

  _ = @triggers.put((trigger.time, trigger.number), ())
}

// Notes a trigger whose shot may have a count.
pub fn Assembler.watch(edit self, trigger: Trigger) {
  claim every other: Trigger {
    @watches(other) == (other == trigger or (old self).watches(other))
  }

  @note(trigger)
  _ = @watched.put((trigger.time, trigger.number), ())
}

// Notes that a trigger's shot can't have a count any more.
pub fn Assembler.unwatch(edit self, trigger: Trigger) {
  claim every other: Trigger {
    @watches(other) == (other != trigger and (old self).watches(other))
  }

  _ = @watched.remove((trigger.time, trigger.number))
}

// Watches a trigger, and begins to wait for its parts.
pub fn Assembler.open_shot(edit self, trigger: Trigger, now: MonotonicTime) {
  claim every other: Trigger {
    @open.has(other) == (other == trigger or (old @open).has(other))
  }

  @watch(trigger)
  @open[trigger] = now + @patience()
}

// It's harmless to add a part again, as happens when its log is replaced by a copy.
pub fn Assembler.add(edit self, part: Part) {
  if not @is_spent(part) { _ = @parts.get_or_insert(key_of(part), part) }
}

// Closes the shots that are whole or can't be. Everything that was reported before `now` has to
// have been added, so that a slow worker isn't taken for a missing picture.
pub fn Assembler.close_shots(edit self, now: MonotonicTime) -> List<Closed> {
  claim every trigger: Trigger {
    if @open.has(trigger) { (old @open).has(trigger) }
  }

  claim every ended in result {
    if ended.outcome is :whole(assembly) {
      any trigger: Trigger {
        (old @open).has(trigger)
          and trigger.number == ended.number
          and is_on_time(@timing, assembly, trigger.time)
      }
    }
  }

  var closed = List<Closed>(), still_open = Map<Trigger, MonotonicTime>()
  for trigger, deadline in @open {
    outcome = @assemble(trigger)
    if outcome is :spoiled(:missing(_)) and now < deadline {
      still_open[trigger] = deadline
    } else {
      closed.push(Closed { number: trigger.number, outcome })
    }
  }

  @open = still_open
  closed
}

// Drops the parts that no shot can use any more, and returns those that matched no trigger at all.
pub fn Assembler.drop_unused(edit self, now: MonotonicTime) -> List<Part> {
  var kept = SortedMap.new<PartKey, Part>(), strays = List<Part>()
  for part in @parts.values() {
    if @is_spent(part) { continue }
    is_stray = not @has_owner(part) and now >= part.arrived + @patience()
    if is_stray { strays.push(part) } else { _ = kept.put(key_of(part), part) }
  }

  @parts = kept
  strays
}

// How long a trigger waits for its parts, and a part for its trigger. It's measured on the worker's
// own steady clock, which is never compared with the lab's.
pub fn Assembler.patience(self) -> Duration { Duration.from_ms(@timing.dark_ms + @timing.wait_ms) }

fn Assembler.assemble(self, trigger: Trigger) -> Outcome {
  others: List<Int> = if @find_overlapping(trigger) is some(other) { [other.time] } else { [] }
  (first, last) = (trigger.time - matching.lead(@timing), trigger.time + matching.tail(@timing))
  near = @parts.iter().at_least((first, 0, 0)).less_than((last + 1, 0, 0)).map((_, part) => part)
  assembly = matching.assemble(@timing, @instrument_count, trigger.time, others, near) catch e {
    return :spoiled(e)
  }

  :whole(assembly)
}

// The times of the first and the last trigger that this part could belong to.
fn Assembler.owner_times(self, part: Part) -> (Int, Int) {
  (part.time - matching.tail(@timing), part.time + matching.lead(@timing))
}

fn Assembler.has_owner(self, part: Part) -> Bool {
  (first, last) = @owner_times(part)
  between(@triggers, first, last).any((_, _) => true)
}

// True for a part of a shot that's closed, or that nobody requested.
fn Assembler.is_spent(self, part: Part) -> Bool {
  (first, last) = @owner_times(part)
  @has_owner(part) and not @watched_between(first, last).any(trigger => @open.has(trigger))
}

pub fn Assembler.watched_between(self, first: Int, last: Int) -> List<Trigger> {
  claim every trigger: Trigger {
    result.has(trigger) == (@watches(trigger) and first <= trigger.time <= last)
  }

  between(@watched, first, last).map(((time, number), _) => Trigger { time, number })
}

fn between(triggers: SortedMap<(Int, Int), ()>, first: Int, last: Int) -> Iter<(Int, Int), ()> {
  triggers.iter().at_least((first, Int.min_value())).at_most((last, Int.max_value()))
}
