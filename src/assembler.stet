// Holds pictures and readings, which come in any order, until each shot is whole or its time is up.
import sorted { SortedMap }
import ./matching { Assembly, Mismatch, Part, is_on_time }
import ./plan { Timing }
import ./triggers { Trigger, Triggers }

pub data Closed { number: Int, outcome: Outcome }
pub type Outcome = whole(Assembly) | spoiled(Mismatch)

// A part's time, source and value.
type PartKey = (Int, Int, u64)

fn key_of(part: Part) -> PartKey {
  source = if part.source is :instrument(index) { index + 1 } else { 0 }
  (part.time, source, matching.value_key(part.value))
}

pub type Assembler {
  pub readonly timing: Timing,
  instrument_count: Size,
  // The shots that are waiting for parts, each with its deadline.
  pub readonly open: Map<Trigger, MonotonicTime> = Map(),
  // These go by their times, since a whole request list's may be waiting after a restart. The rest
  // of the key tells lines of one time apart, of which a stuck clock can give any number.
  parts: SortedMap<PartKey, Part>,
}
  claim @parts.is_valid()

pub fn Assembler.new(timing: Timing, instrument_count: Size) -> Assembler {
  Assembler { timing, instrument_count, parts: SortedMap.new() }
}

// Begins to wait for a trigger's parts.
pub fn Assembler.open_shot(edit self, trigger: Trigger, now: MonotonicTime) {
  claim every other: Trigger {
    @open.has(other) == (other == trigger or (old @open).has(other))
  }

  @open[trigger] = now + @patience()
}

// It's harmless to add a part again, as happens when its log is replaced by a copy.
pub fn Assembler.add(edit self, triggers: Triggers, part: Part) {
  if not @is_spent(triggers, part) { _ = @parts.get_or_insert(key_of(part), part) }
}

// Closes the shots that are whole or can't be. Everything that was reported before `now` has to
// have been added, so that a slow worker isn't taken for a missing picture.
pub fn Assembler.close_shots(edit self, triggers: Triggers, now: MonotonicTime) -> List<Closed> {
  claim every trigger: Trigger {
    if @open.has(trigger) { (old @open).has(trigger) }
  }

  claim every ended in result {
    if ended.outcome is :whole(assembly) {
      any trigger: Trigger {
        (old @open).has(trigger)
          and trigger.number == ended.number
          and is_on_time(@timing, assembly, trigger.time)
      }
    }
  }

  var closed = List<Closed>(), still_open = Map<Trigger, MonotonicTime>()
  for trigger, deadline in @open {
    outcome = @assemble(triggers, trigger)
    if outcome is :spoiled(:missing(_)) and now < deadline {
      still_open[trigger] = deadline
    } else {
      closed.push(Closed { number: trigger.number, outcome })
    }
  }

  @open = still_open
  closed
}

// Drops the parts that no shot can use any more, and returns those that matched no trigger at all.
pub fn Assembler.drop_unused(edit self, triggers: Triggers, now: MonotonicTime) -> List<Part> {
  var kept = SortedMap.new<PartKey, Part>(), strays = List<Part>()
  for part in @parts.values() {
    if @is_spent(triggers, part) { continue }
    is_stray = triggers.find_owner(@timing, part.time) is none and now >= part.arrived + @patience()
    if is_stray { strays.push(part) } else { _ = kept.put(key_of(part), part) }
  }

  @parts = kept
  strays
}

// How long a trigger waits for its parts, and a part for its trigger. It's measured on the worker's
// own steady clock, which is never compared with the lab's.
pub fn Assembler.patience(self) -> Duration { Duration.from_ms(@timing.dark_ms + @timing.wait_ms) }

fn Assembler.assemble(self, triggers: Triggers, trigger: Trigger) -> Outcome {
  others: List<Int> = if triggers.find_overlapping(@timing, trigger) is some(other) {
    [other.time]
  } else {
    []
  }

  (first, last) = (trigger.time - matching.lead(@timing), trigger.time + matching.tail(@timing))

  // A stuck clock can crowd any number of shots around the same parts, and none of them needs
  // those.
  near: List<Part> = if others.is_empty() {
    @parts.iter().at_least((first, 0, 0)).less_than((last + 1, 0, 0)).map((_, part) => part)
  } else {
    []
  }

  assembly = matching.assemble(@timing, @instrument_count, trigger.time, others, near) catch e {
    return :spoiled(e)
  }

  :whole(assembly)
}

// True for a part of a shot that's closed, or that nobody requested. One owner is enough to go by,
// since two would overlap, and then neither shot needs its parts.
fn Assembler.is_spent(self, triggers: Triggers, part: Part) -> Bool {
  triggers.find_owner(@timing, part.time) is some(owner) and not @open.has(owner)
}
