// Holds pictures and readings, which come in any order, until each shot is whole or its time is up.
import ./matching { Assembly, Mismatch, is_on_time }
import ./plan { Millis, Name, Timing }
import ./sightings { Sighting, Sightings, camera }
import ./triggers { Trigger, Triggers }

pub data Closed { number: Int, outcome: Outcome }
pub type Outcome = whole(Assembly) | spoiled(Mismatch)

// A line that's waiting for a trigger. `is_held` is false if it only waits to be called a stray.
pub data Wait { line: Sighting, deadline: MonotonicTime, is_held: Bool }

// A line is unmatched if no logged shot was under way at its time. `pictures` has all those whose
// wait has ended, since one between a shot's places is a stray, though it isn't unmatched.
pub data EndedWaits { unmatched: List<Sighting> = [], pictures: List<Millis> = [] }

pub type Assembler {
  pub readonly timing: Timing,
  pub readonly instruments: List<Name>,
  // The shots that are waiting for lines, each with its deadline.
  pub readonly open: Map<Trigger, MonotonicTime> = Map(),
  // The lines that this run has read, and may yet give to a shot.
  held: Sightings,
  pub readonly waits: Deque<Wait>,  // in order of deadline
}

pub fn Assembler.new(timing: Timing, take instruments: List<Name>) -> Assembler {
  Assembler { timing, instruments, held: Sightings(), waits: Deque() }
}

// Begins to wait for a trigger's lines.
pub fn Assembler.open_shot(edit self, trigger: Trigger, now: MonotonicTime) {
  claim every other: Trigger {
    @open.has(other) == (other == trigger or (old @open).has(other))
  }

  @open[trigger] = now + @patience()
}

// Holds a line that a shot may need, and lets it wait if it has no trigger or may be a stray. It's
// harmless to add a line again, as happens when its log is replaced by a copy.
pub fn Assembler.add(
  edit self,
  triggers: Triggers,
  line: Sighting,
  now: MonotonicTime,
  may_be_stray: Bool = false,
) {
  if line.reading is some(reading) and not @instruments.has(reading.instrument) { return }
  owner = triggers.find_owner(@timing, line.time)
  is_held = not is_spent(owner, @open) and not @held.has(line)
  if is_held { @held.add(line) }
  if may_be_stray or (is_held and owner is none) {
    @waits.push_back(Wait { line, deadline: now + @patience(), is_held })
  }
}

// Lets a picture that an earlier run read wait again. No shot is given it unless it's read again.
pub fn Assembler.resume_wait(edit self, take picture: Sighting, now: MonotonicTime) {
  @waits.push_back(Wait { line: picture, deadline: now + @patience(), is_held: false })
}

// Closes the shots that are whole or can't be. Everything that was reported before `now` has to
// have been added, so that a slow worker isn't taken for a missing picture.
pub fn Assembler.close_shots(edit self, triggers: Triggers, now: MonotonicTime) -> List<Closed> {
  claim every trigger: Trigger {
    if @open.has(trigger) { (old @open).has(trigger) }
  }

  claim every ended in result {
    if ended.outcome is :whole(assembly) {
      any trigger: Trigger {
        (old @open).has(trigger)
          and trigger.number == ended.number
          and is_on_time(@timing, @instruments, assembly, trigger.time)
      }
    }
  }

  var closed = List<Closed>(), still_open = Map<Trigger, MonotonicTime>()
  for trigger, deadline in @open {
    outcome = @assemble(triggers, trigger)
    if outcome is :spoiled(:missing(_)) and now < deadline {
      still_open[trigger] = deadline
    } else {
      closed.push(Closed { number: trigger.number, outcome })
    }
  }

  @open = still_open
  closed
}

// Ends the waits whose time is up, and drops the lines that no shot can use any more.
pub fn Assembler.end_waits(edit self, triggers: Triggers, now: MonotonicTime) -> EndedWaits {
  var ended = EndedWaits {}
  while @waits.first() is some(first) and first.deadline <= now {
    Wait { line, is_held, .. } = @waits.pop_front() else panic("it has a first")
    if line.reading is none { ended.pictures.push(line.time) }
    if is_held and triggers.find_owner(@timing, line.time) is none {
      @held.remove(line)
      ended.unmatched.push(line)
    }
  }

  @held.retain(line => not is_spent(triggers.find_owner(@timing, line.time), @open))

  // Of the lines of one time, the picture comes first, and then the readings in the plan's order.
  ended.unmatched.sort_by(
    line => (line.time, @instruments.find_where(name => name == line.source()) else -1)
  )
  ended
}

// How long a trigger waits for its lines, and a line for its trigger. It's measured on the worker's
// own steady clock, which is never compared with the lab's.
fn Assembler.patience(self) -> Duration { Duration.from_ms(@timing.dark_ms + @timing.wait_ms) }

fn Assembler.assemble(self, triggers: Triggers, trigger: Trigger) -> Outcome {
  // A stuck clock can crowd any number of shots around the same lines, and none needs those.
  (others, lines): (List<Int>, List<Sighting>) = match triggers.find_overlapping(@timing, trigger) {
    some(other) => ([other.time], [])
    none => ([], @lines_near(trigger.time))
  }

  assembly = matching.assemble(@timing, @instruments, trigger.time, others, lines) catch e {
    return :spoiled(e)
  }

  :whole(assembly)
}

fn Assembler.lines_near(self, trigger: Millis) -> List<Sighting> {
  (first, last) = (trigger - matching.lead(@timing), trigger + matching.tail(@timing))
  var lines = @held.between(camera, first, last)
  for name in @instruments { lines.append(@held.between(name, first, last)) }

  lines
}

// True for a line of a shot that's closed, or that nobody requested. One owner is enough to go by,
// since two would overlap, and then neither shot needs its lines.
fn is_spent(owner: Trigger?, open: Map<Trigger, MonotonicTime>) -> Bool {
  owner is some(trigger) and not open.has(trigger)
}
