import ./feeds { Place, SkipLine }
import ./plan { Finite, Millis, Name }
import ./report { request_list }
import ./samples { count_of, sample_logbook, sample_plan }
import ./sightings { Reading }

fn Keeper.fire(edit self, time: Millis, number: Int) {
  @hear(:fired(Trigger { time, number }), Clock.monotonic())
}

fn Keeper.add_lines(edit self, trigger: Millis) {
  now = Clock.monotonic()
  for delay in [100, 300, 500] { @see(Sighting { time: trigger + delay }, now) }
  for instrument in @book.plan.instrument_names() {
    @see(Sighting { time: trigger, reading: Reading { instrument, value: 10.0 } }, now)
  }
}

// Returns a keeper whose first reference has passed.
fn calibrated() -> Keeper {
  var keeper = Keeper(Logbook(sample_plan()), Clock.monotonic())
  keeper.fill_request_list()
  keeper.fire(1000, 0)
  keeper.add_lines(1000)
  expect keeper.close_shots(Clock.monotonic()) is [Job { number: 0, .. }]
  keeper.settle(0, :counted(count_of(2750), [10.0, 10.0]))
  expect keeper.book.ledger.shots[0].stage is :passed
  keeper.fill_request_list()
  expect request_list(keeper.book) == "1 near\n2 far\n3 near\n4 reference\n"
  _ = keeper.take_unsaved()
  keeper
}

test "requests that the sequencer passes over go back on the list" {
  var keeper = calibrated()
  if each(true, false) {
    keeper.hear(:skipped(SkipLine { number: 2, place: Place {} }), Clock.monotonic())
    expect keeper.book.ledger.first_requested == 3
  }

  keeper.fire(4000, 3)
  expect keeper.take_unsaved() == [
    :skipped(Skip { number: 1 }),
    :skipped(Skip { number: 2 }),
    :fired(Trigger { time: 4000, number: 3 }),
  ]
  keeper.fill_request_list()
  expect request_list(keeper.book) == "4 reference\n5 far\n6 near\n7 far\n"
}

test "a shot that isn't on the list counts for nothing, even a second run of one that was" {
  var keeper = calibrated()
  number = each(-1, 0, 5, Int.max_value())
  skip = SkipLine { number, place: Place {} }
  keeper.hear(:skipped(skip), Clock.monotonic())
  expect keeper.take_unsaved() == if number >= 5 { [:early_skip(skip)] } else { [] }

  keeper.fire(4000, number)
  keeper.add_lines(4000)
  expect keeper.close_shots(Clock.monotonic() + 1h).is_empty()
  [first, :seen(_), :seen(_), :seen(_), :seen(_), :seen(_)] =
    keeper.take_unsaved() else panic("just the trigger and its five lines are saved")
  expect first == :unrequested(Trigger { time: 4000, number })
}

test "a shot whose lines never come is incomplete" {
  var keeper = calibrated()
  keeper.fire(4000, 1)
  expect keeper.close_shots(Clock.monotonic() + 1h).is_empty()
  expect report.outcome(keeper.book, 1) == "was incomplete: no atoms picture"
}

test "after a restart, an old line can't answer a request that was made later" {
  var keeper = calibrated()
  keeper.fire(4000, 5)
  keeper.fire(7000, 1)
  keeper.fill_request_list()
  expect keeper.book.ledger.is_on_list(5)

  var restarted = Keeper(keeper.book, Clock.monotonic())
  for (time, number) in [(1000, 0), (4000, 5), (7000, 1)] { restarted.fire(time, number) }
  expect restarted.take_unsaved().is_empty()
}

test "after a restart, only the unsettled shots are assembled again" {
  var keeper = Keeper(sample_logbook(), Clock.monotonic())
  for trigger in [3000, 30_000, 33_000, 36_000] { keeper.add_lines(trigger) }
  expect keeper.close_shots(Clock.monotonic()).map(job => job.number) == [11]
  expect keeper.end_waits(Clock.monotonic() + 1h).is_empty()
}

test "a late trigger spoils a shot that it overlaps, before or after its count comes in" {
  var keeper = calibrated()
  keeper.fire(4000, 1)
  keeper.add_lines(4000)
  expect keeper.close_shots(Clock.monotonic()) is [Job { number: 1, .. }]

  measurement = Measurement.counted(count_of(2398), [10.0, 10.0])
  is_counted_first = each(true, false)
  distance = each(-541, -540, 0, 400, 540, 541)
  if is_counted_first { keeper.settle(1, measurement) }
  keeper.fire(4000 + distance, each(2, -1))
  if not is_counted_first { keeper.settle(1, measurement) }

  expect report.outcome(keeper.book, 1)
    == if distance.abs() > 540 {
      "was pending"
    } else {
      "was doubtful: another trigger is too close"
    }
}

test "a second picture spoils a shot that's being counted, whatever the count comes to" {
  var keeper = calibrated()
  keeper.fire(4000, 1)
  keeper.add_lines(4000)
  expect keeper.close_shots(Clock.monotonic()) is [Job { number: 1, .. }]

  keeper.see(Sighting { time: 4485 }, Clock.monotonic())
  keeper.settle(
    1,
    each(Measurement.counted(count_of(2398), [10.0, 10.0]), Measurement.incomplete("no file")),
  )
  expect keeper.book.details[1].finding == findings.doubtful("more than one dark picture")
}

test "a second picture takes the count of a shot that was rejected, but not another's note" {
  var keeper = calibrated()
  for (time, number) in [(4000, 1), (7000, 2), (10_000, 4)] {
    keeper.fire(time, number)
    keeper.add_lines(time)
  }

  expect keeper.close_shots(Clock.monotonic()).size == 3
  keeper.settle(1, :counted(count_of(693), [each(10.0, 12.0), 10.0]))
  keeper.settle(2, :incomplete("no file"))
  keeper.settle(4, :counted(count_of(5), [10.0, 10.0]))
  for time in [4101, 7101, 10_101] { keeper.see(Sighting { time }, Clock.monotonic()) }

  spoiled = findings.doubtful("more than one atoms picture")
  expect [1, 2, 4].map(number => keeper.book.details[number].finding)
    == [spoiled, findings.incomplete("no file"), spoiled]
}

// Shot 0 has been counted at 1000, and shot 1 is waiting at 4000. This runs out of time if any step
// looks through all the lines of one time for each of them.
test "a stuck clock's lines are soon taken in and read again, wherever it stuck" {
  time = each(0, 1000, 1200, 1300, 4000, 4200)
  instrument = each("laser", "retired")
  (lines, now) = (100_000, Clock.monotonic())
  var keeper = calibrated()
  keeper.fire(4000, 1)
  for _ in 0..2 {
    for index in 0..lines {
      keeper.see(Sighting { time, reading: Reading { instrument, value: F64(index) + 0.5 } }, now)
    }

    _ = keeper.close_shots(now)
    _ = keeper.end_waits(now)
  }

  expect keeper.take_unsaved().count(entry => entry is :seen(_)) == lines
  expect keeper.end_waits(now + 1h).size == lines * Int(time == 0 and instrument == "laser")
  expect (keeper.book.details[0].finding?.atoms is none) == (time == 1000 and instrument == "laser")
}

test "readings differ just when their values do, so 0 and -0 are one" {
  var keeper = calibrated()
  keeper.fire(4000, 1)
  for delay in [100, 300, 500] {
    keeper.see(Sighting { time: 4000 + delay }, Clock.monotonic())
  }

  other: Finite = each(0.0, -0.0, 5e-324)
  lines: List<(Name, Finite)> = [("laser", 0.0), ("field", 0.0), ("field", other)]
  for (instrument, value) in lines {
    keeper.see(Sighting { time: 4000, reading: Reading { instrument, value } }, Clock.monotonic())
  }

  expect keeper.close_shots(Clock.monotonic()).size == Int(other == 0.0)
  expect (keeper.book.find_repeat(1) is none) == (other == 0.0)
}

// This runs out of time if any step looks through all the triggers of one time for each line.
test "a stuck clock's triggers soon spoil each other, and then slow nothing down" {
  (shots, now) = (30_000, Clock.monotonic())
  var book = Logbook(sample_plan())
  if each(false, true) {
    for number in 0..shots {
      book.apply(:requested(Request { number, subject: "reference" }))
    }
  }

  for _ in 0..2 {
    var keeper = Keeper(book, now)
    for number in 0..shots { keeper.fire(1000, number) }
    for index in 0..shots {
      reading = Reading { instrument: "laser", value: F64(index) + 0.5 }
      keeper.see(Sighting { time: 1000, reading }, now)
    }

    expect keeper.close_shots(now).is_empty() and keeper.end_waits(now + 1h).is_empty()
    book = keeper.book
  }

  expect book.details.all(details => details.finding?.note == "another trigger is too close")
}
