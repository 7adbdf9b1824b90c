import ./ledger { Reason }

// Fills the list, and returns what was added: r for a reference shot, or a setting's digit.
fn fill(edit ledger: Ledger, list_size: Positive = 99) -> Text {
  var added = ""
  while next_request(ledger, 3, list_size) is some(subject) {
    ledger.request(subject)
    added += if subject is :setting(index) { "{index}" } else { "r" }
  }

  added
}

// Runs the first shot on the list.
fn run(edit ledger: Ledger, fault: Reason? = none) {
  number = ledger.first_requested
  ledger.fire()
  ledger.settle(number, fault)
  while ledger.decide_block() {}
}

test "once a reference has passed, the settings take turns between references" {
  var ledger = Ledger([4, 0, 1, 2])
  expect fill(edit ledger) == "r"
  run(edit ledger)
  expect fill(edit ledger, list_size: 2) == "02"
  expect fill(edit ledger) == "3r030r0r"

  for _ in 0..10 { run(edit ledger) }
  expect ledger.is_finished() and fill(edit ledger) == ""
}

test "a spoiled shot is asked for again" {
  var ledger = Ledger([1, 1])
  _ = fill(edit ledger)
  run(edit ledger)
  expect fill(edit ledger) == "01r"
  run(edit ledger)
  if each(true, false) { ledger.skip() } else { run(edit ledger, each(:incomplete, :doubtful)) }
  expect fill(edit ledger) == "1r"
}

test "after drift, only references are asked for until one passes" {
  var ledger = Ledger([2])
  _ = fill(edit ledger)
  run(edit ledger)
  expect fill(edit ledger) == "00r"
  for _ in 0..2 { run(edit ledger) }
  for _ in 0..3 {
    run(edit ledger, :drifted)
    expect fill(edit ledger) == "r"
  }

  run(edit ledger)
  expect fill(edit ledger) == "00r"
}

test "a setting that's always spoiled doesn't hold up the others" {
  var ledger = Ledger([5, 5])
  for _ in 0..20 {
    _ = fill(edit ledger, list_size: 2)
    is_first = ledger.shots[ledger.first_requested].subject is :setting(0)
    run(edit ledger, if is_first { :doubtful } else { none })
  }

  expect ledger.tallies.map(tally => tally.accepted) == [0, 5]
}

test "whatever is spoiled at first, every setting ends with exactly its target" (
  faults: List<Reason?>,
  extra_places: u8,
) {
  var ledger = Ledger([4, 0, 1, 2])
  for turn in 0..faults.size + 40 {
    _ = fill(edit ledger, list_size: 1 + Int(extra_places) % 8)
    if ledger.is_finished() { break }
    run(edit ledger, if turn < faults.size { faults[turn] } else { none })
  }

  expect ledger.tallies.map(tally => tally.accepted) == [4, 0, 1, 2]
  expect ledger.first_requested == ledger.shots.size
}
