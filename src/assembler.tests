import random
import ./sightings { Reading }
import ./triggers { TriggerMap }

// A shot is given up 5.5 s after its trigger is seen.
const timing = Timing { atoms_ms: 100, probe_ms: 300, dark_ms: 500, tolerance_ms: 20 }

// An assembler, and the triggers that the logbook would have.
data Bench { assembler: Assembler, triggers: Triggers }

fn Bench.new(take instruments: List<Name> = []) -> Bench {
  Bench { assembler: Assembler(timing, instruments), triggers: TriggerMap.new() }
}

fn Bench.note(edit self, trigger: Trigger) { @triggers.put(trigger, timing) }

fn Bench.open_shot(edit self, trigger: Trigger, now: MonotonicTime) {
  @note(trigger)
  @assembler.open_shot(trigger, now)
}

fn Bench.add(edit self, line: Sighting, now: MonotonicTime) { @assembler.add(@triggers, line, now) }

fn Bench.add_pictures(edit self, times: [Millis], arrived: MonotonicTime) {
  for time in times { @add(Sighting { time }, arrived) }
}

fn Bench.close_shots(edit self, now: MonotonicTime) -> List<Closed> {
  @assembler.close_shots(@triggers, now)
}

// Returns the lines that match no trigger.
fn Bench.end_waits(edit self, now: MonotonicTime) -> List<Sighting> {
  @assembler.end_waits(@triggers, now).unmatched
}

fn Bench.holds_no_picture(self) -> Bool {
  @assembler.held.pictures_between(0, plan.latest_time).is_empty()
}

test "a shot closes as soon as it's whole, even if its trigger came last" {
  var bench = Bench()
  start = Clock.monotonic()
  bench.add_pictures([1100, 1300, 1500], start)
  expect bench.close_shots(start + 5s).is_empty()
  expect bench.end_waits(start + 5s).is_empty()

  bench.open_shot(Trigger { time: 1000, number: 7 }, start + 5s)
  expect bench.close_shots(start + 5s) is [Closed { number: 7, outcome: :whole(_) }]
  expect bench.end_waits(start + 5s).is_empty() and bench.holds_no_picture()
}

test "a shot waits for a missing picture until its time is up, and holds up no other" {
  var bench = Bench()
  start = Clock.monotonic()
  bench.open_shot(Trigger { time: 1000, number: 0 }, start)
  bench.open_shot(Trigger { time: 2000, number: 1 }, start)
  bench.add_pictures([1100, 1500, 2100, 2300, 2500], start)
  expect bench.close_shots(start + 5499ms) is [Closed { number: 1, outcome: :whole(_) }]
  expect bench.close_shots(start + 5500ms)
    is [Closed { number: 0, outcome: :spoiled(:missing(:picture(:probe))) }]

  bench.add_pictures([1300], start + 6s)
  expect bench.end_waits(start + 1h).is_empty() and bench.holds_no_picture()
}

test "an open shot keeps its lines, however long ago they came" {
  var bench = Bench(["laser"])
  start = Clock.monotonic()
  bench.add(Sighting { time: 980, reading: Reading { instrument: "laser", value: 10.0 } }, start)
  bench.add_pictures([1520], start)
  bench.open_shot(Trigger { time: 1000, number: 0 }, start + 5s)
  expect bench.end_waits(start + 9s).is_empty()

  bench.add_pictures([1100, 1300], start + 9s)
  expect bench.close_shots(start + 9s) is [Closed { outcome: :whole(_), .. }]
}

test "a picture that no trigger explains is reported, and one far in the future harms nothing" {
  var bench = Bench()
  start = Clock.monotonic()
  bench.add_pictures([1_000_000_000_000_000, 1100, 1300, 1500], start)
  bench.open_shot(Trigger { time: 1000, number: 0 }, start)
  expect bench.close_shots(start) is [Closed { outcome: :whole(_), .. }]
  expect bench.end_waits(start + 5500ms).map(line => line.time) == [1_000_000_000_000_000]
}

test "a trigger that nobody requested can crowd a shot" {
  var bench = Bench()
  start = Clock.monotonic()
  bench.open_shot(Trigger { time: 1000, number: 0 }, start)
  bench.add_pictures([1100, 1300, 1500], start)
  bench.note(Trigger { time: each(460, 1000, 1540), number: -1 })
  expect bench.close_shots(start) is [Closed { outcome: :spoiled(:crowded), .. }]
}

test "whatever is lost, and in whatever order the rest comes, a shot gets only its own" (
  seed: u32,
) {
  var rng = random.new(seed), bench = Bench()
  now = Clock.monotonic()

  // The shots are as close as they may be. A report with no picture is a trigger.
  var reports = List<(Int, Millis?)>(), taken = List<List<Int>>()
  for number in 0..8 {
    reports.push((number, none))
    taken.push([])
    for delay in [100, 300, 500] {
      if rng.chance(0.15) { continue }
      time = 541 * number + delay + rng.between(-20, 20)
      reports.push((number, time))
      taken[number].push(time)
    }
  }

  rng.shuffle(edit reports)
  var closed = List<Closed>()
  for (number, picture) in reports {
    match picture {
      some(time) => bench.add_pictures([time], now)
      none => bench.open_shot(Trigger { time: 541 * number, number }, now)
    }

    closed += bench.close_shots(now)
    expect bench.end_waits(now).is_empty()
  }

  closed += bench.close_shots(now + 1m)
  expect closed.map(shot => shot.number).sorted() == [0, 1, 2, 3, 4, 5, 6, 7]
  for shot in closed {
    match shot.outcome {
      :whole(got) => expect taken[shot.number] == [got.atoms.time, got.probe.time, got.dark.time]
      :spoiled(why) => expect taken[shot.number].size < 3 and why is :missing(_)
    }
  }
}

// A line of a log, about a shot whose trigger is at 1000.
table Line    | time: Millis | reading: Reading? {
  atoms       | 1100         | none
  other_atoms | 1101         | none
  probe       | 1300         | none
  dark        | 1500         | none
  laser       | 1000         | Reading { instrument: "laser", value: 10.0 }
  laser_value | 1000         | Reading { instrument: "laser", value: 11.0 }
  laser_time  | 1001         | Reading { instrument: "laser", value: 10.0 }
  field       | 1000         | Reading { instrument: "field", value: 10.0 }
}

test "a shot depends on which lines there are, and not on how often each is read" (
  extra: List<Line>,
) {
  var bench = Bench(["laser", "field"])
  start = Clock.monotonic()
  bench.open_shot(Trigger { time: 1000, number: 0 }, start)
  whole: List<Line> = [:atoms, :probe, :dark, :laser, :field]
  for index, line in extra + whole {
    arrived = start + 1ms * index
    bench.add(Sighting { time: line.time, reading: line.reading }, arrived)
  }

  [closed] = bench.close_shots(start + 1h) else panic("the shot's time is up")
  if extra.all(line => whole.has(line)) {
    expect closed.outcome is :whole(_)
  } else {
    expect closed.outcome is :spoiled(:repeated(_))
  }
}

// Each shot is closed already, or has no trigger yet, or is open with some of its pictures.
type Waiting = closed | untriggered | lacking | whole

// This runs out of time if any step looks through all the shots or all the lines for each one.
test "a long backlog of shots at different stages is soon worked off" {
  kinds = each([Waiting.closed, :whole], [Waiting.untriggered, :lacking], [Waiting.lacking, :whole])
  (shots, start) = (60_000, Clock.monotonic())
  var bench = Bench()
  for number in 0..shots {
    trigger = Trigger { time: 1000 * number, number }
    match kinds[number % 2] {
      :closed => bench.note(trigger)
      :untriggered => {}
      :lacking | :whole => bench.open_shot(trigger, start)
    }
  }

  for number in 0..shots {
    bench.add_pictures([1000 * number + 100, 1000 * number + 300], start)
    if kinds[number % 2] is not :lacking { bench.add_pictures([1000 * number + 500], start) }
  }

  expect bench.close_shots(start).size == shots / 2 * Int(kinds.has(:whole))
  expect bench.end_waits(start).is_empty()
  expect bench.close_shots(start + 1h).size == shots / 2 * Int(kinds.has(:lacking))
  expect bench.end_waits(start + 1h).size == 3 * shots / 2 * Int(kinds.has(:untriggered))
}
