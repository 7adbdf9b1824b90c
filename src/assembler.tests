import random
import ./matching { Source }
import ./plan { Finite, Millis }
import ./triggers { TriggerMap }

// A shot is given up 5.5 s after its trigger is seen.
const timing = Timing { atoms_ms: 100, probe_ms: 300, dark_ms: 500, tolerance_ms: 20 }

// An assembler, and the triggers that the logbook would have.
data Bench { assembler: Assembler, triggers: Triggers }

fn Bench.new(instrument_count: Size = 0) -> Bench {
  Bench { assembler: Assembler(timing, instrument_count), triggers: TriggerMap.new() }
}

fn Bench.note(edit self, trigger: Trigger) { @triggers.put(trigger, timing) }

fn Bench.open_shot(edit self, trigger: Trigger, now: MonotonicTime) {
  @note(trigger)
  @assembler.open_shot(trigger, now)
}

fn Bench.add(edit self, part: Part) { @assembler.add(@triggers, part) }

fn Bench.add_pictures(edit self, times: [Millis], arrived: MonotonicTime) {
  for time in times { @add(Part { source: :camera, time, arrived }) }
}

fn Bench.close_shots(edit self, now: MonotonicTime) -> List<Closed> {
  @assembler.close_shots(@triggers, now)
}

fn Bench.drop_unused(edit self, now: MonotonicTime) -> List<Part> {
  @assembler.drop_unused(@triggers, now)
}

test "a shot closes as soon as it's whole, even if its trigger came last" {
  var bench = Bench()
  start = Clock.monotonic()
  bench.add_pictures([1100, 1300, 1500], start)
  expect bench.close_shots(start + 5s).is_empty()
  expect bench.drop_unused(start + 5s).is_empty()

  bench.open_shot(Trigger { time: 1000, number: 7 }, start + 5s)
  expect bench.close_shots(start + 5s) is [Closed { number: 7, outcome: :whole(_) }]
  expect bench.drop_unused(start + 5s).is_empty() and bench.assembler.parts.is_empty()
}

test "a shot waits for a missing picture until its time is up, and holds up no other" {
  var bench = Bench()
  start = Clock.monotonic()
  bench.open_shot(Trigger { time: 1000, number: 0 }, start)
  bench.open_shot(Trigger { time: 2000, number: 1 }, start)
  bench.add_pictures([1100, 1500, 2100, 2300, 2500], start)
  expect bench.close_shots(start + 5499ms) is [Closed { number: 1, outcome: :whole(_) }]
  expect bench.close_shots(start + 5500ms)
    is [Closed { number: 0, outcome: :spoiled(:missing(:picture(:probe))) }]

  bench.add_pictures([1300], start + 6s)
  expect bench.drop_unused(start + 1h).is_empty() and bench.assembler.parts.is_empty()
}

test "an open shot keeps its parts, however long ago they came" {
  var bench = Bench(1)
  start = Clock.monotonic()
  bench.add(Part { source: :instrument(0), time: 980, arrived: start })
  bench.add_pictures([1520], start)
  bench.open_shot(Trigger { time: 1000, number: 0 }, start + 5s)
  expect bench.drop_unused(start + 9s).is_empty()

  bench.add_pictures([1100, 1300], start + 9s)
  expect bench.close_shots(start + 9s) is [Closed { outcome: :whole(_), .. }]
}

test "a picture that no trigger explains is reported, and one far in the future harms nothing" {
  var bench = Bench()
  start = Clock.monotonic()
  bench.add_pictures([1_000_000_000_000_000, 1100, 1300, 1500], start)
  bench.open_shot(Trigger { time: 1000, number: 0 }, start)
  expect bench.close_shots(start) is [Closed { outcome: :whole(_), .. }]
  expect bench.drop_unused(start + 5500ms).map(part => part.time) == [1_000_000_000_000_000]
}

test "a trigger that nobody requested can crowd a shot" {
  var bench = Bench()
  start = Clock.monotonic()
  bench.open_shot(Trigger { time: 1000, number: 0 }, start)
  bench.add_pictures([1100, 1300, 1500], start)
  bench.note(Trigger { time: each(460, 1000, 1540), number: -1 })
  expect bench.close_shots(start) is [Closed { outcome: :spoiled(:crowded), .. }]
}

test "whatever is lost, and in whatever order the rest comes, a shot gets only its own" (
  seed: u32,
) {
  var rng = random.new(seed), bench = Bench()
  now = Clock.monotonic()

  // The shots are as close as they may be. A report with no picture is a trigger.
  var reports = List<(Int, Millis?)>(), taken = List<List<Int>>()
  for number in 0..8 {
    reports.push((number, none))
    taken.push([])
    for delay in [100, 300, 500] {
      if rng.chance(0.15) { continue }
      time = 541 * number + delay + rng.between(-20, 20)
      reports.push((number, time))
      taken[number].push(time)
    }
  }

  rng.shuffle(edit reports)
  var closed = List<Closed>()
  for (number, picture) in reports {
    match picture {
      some(time) => bench.add_pictures([time], now)
      none => bench.open_shot(Trigger { time: 541 * number, number }, now)
    }

    closed += bench.close_shots(now)
    expect bench.drop_unused(now).is_empty()
  }

  closed += bench.close_shots(now + 1m)
  expect closed.map(shot => shot.number).sorted() == [0, 1, 2, 3, 4, 5, 6, 7]
  for shot in closed {
    match shot.outcome {
      :whole(got) => expect taken[shot.number] == [got.atoms.time, got.probe.time, got.dark.time]
      :spoiled(why) => expect taken[shot.number].size < 3 and why is :missing(_)
    }
  }
}

// A line of a log, about a shot whose trigger is at 1000.
table Line    | source: Source | time: Millis | value: Finite? {
  atoms       | :camera        | 1100         | none
  other_atoms | :camera        | 1101         | none
  probe       | :camera        | 1300         | none
  dark        | :camera        | 1500         | none
  laser       | :instrument(0) | 1000         | 10.0
  laser_value | :instrument(0) | 1000         | 11.0
  laser_time  | :instrument(0) | 1001         | 10.0
  field       | :instrument(1) | 1000         | 10.0
}

test "a shot depends on which lines there are, and not on how often each is read" (
  extra: List<Line>,
) {
  var bench = Bench(2)
  start = Clock.monotonic()
  bench.open_shot(Trigger { time: 1000, number: 0 }, start)
  whole: List<Line> = [:atoms, :probe, :dark, :laser, :field]
  for index, line in extra + whole {
    arrived = start + 1ms * index
    bench.add(Part { source: line.source, time: line.time, value: line.value, arrived })
  }

  [closed] = bench.close_shots(start + 1h) else panic("the shot's time is up")
  if extra.all(line => whole.has(line)) {
    expect closed.outcome is :whole(_)
  } else {
    expect closed.outcome is :spoiled(:repeated(_))
  }
}

// Each shot is closed already, or has no trigger yet, or is open with some of its pictures.
type Waiting = closed | untriggered | lacking | whole

// This runs out of time if any step looks through all the shots or all the parts for each one.
test "a long backlog of shots at different stages is soon worked off" {
  kinds = each([Waiting.closed, :whole], [Waiting.untriggered, :lacking], [Waiting.lacking, :whole])
  (shots, start) = (60_000, Clock.monotonic())
  var bench = Bench()
  for number in 0..shots {
    trigger = Trigger { time: 1000 * number, number }
    match kinds[number % 2] {
      :closed => bench.note(trigger)
      :untriggered => {}
      :lacking | :whole => bench.open_shot(trigger, start)
    }
  }

  for number in 0..shots {
    bench.add_pictures([1000 * number + 100, 1000 * number + 300], start)
    if kinds[number % 2] is not :lacking { bench.add_pictures([1000 * number + 500], start) }
  }

  expect bench.close_shots(start).size == shots / 2 * Int(kinds.has(:whole))
  expect bench.drop_unused(start).is_empty()
  expect bench.close_shots(start + 1h).size == shots / 2 * Int(kinds.has(:lacking))
  expect bench.drop_unused(start + 1h).size == 3 * shots / 2 * Int(kinds.has(:untriggered))
}
