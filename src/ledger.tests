test "a shot takes up room from its request on, and gives it back if it's spoiled" {
  var ledger = Ledger([3, 1])
  for _ in 0..3 { ledger.request(:setting(0)) }
  expect not ledger.has_room_for(:setting(0)) and ledger.has_room_for(:setting(1))

  ledger.fire()
  ledger.fire()
  ledger.settle(1, none)
  expect ledger.tallies[0] == Tally { target: 3, pending: 2, requested: 1 }

  ledger.settle(0, :incomplete)
  ledger.skip()
  expect ledger.tallies[0] == Tally { target: 3, pending: 1 }
  expect ledger.shots.map(shot => shot.stage)
    == [:rejected(:incomplete), :held, :rejected(:skipped)]
}

test "there's always room for a reference shot, and never for an unknown setting" {
  ledger = Ledger([0])
  expect ledger.has_room_for(:reference) and ledger.is_finished()
  expect not ledger.has_room_for(:setting(each(0, 1)))
}

// Requests and fires a shot for each letter, where r is a reference shot and s is of one setting.
fn fired(letters: Str) -> Ledger {
  var ledger = Ledger([99])
  for letter in letters.bytes {
    ledger.request(if letter.lower_ascii() == 'r' { :reference } else { :setting(0) })
    ledger.fire()
  }

  ledger
}

// Runs those shots, of which the capitals are spoiled, and returns the numbers of those that count.
fn accepted(letters: Str) -> List<Int> {
  var ledger = fired(letters), numbers = List<Int>()
  for number, letter in letters.bytes {
    ledger.settle(number, if letter is 'R' | 'S' { :doubtful } else { none })
    while ledger.decide_block() {}
  }

  for number, shot in ledger.shots {
    if shot.stage is :accepted(_, _) { numbers.push(number) }
  }

  numbers
}

test "shots count between two reference shots that pass" {
  expect accepted("rssr") == [1, 2]
  expect accepted("rsSsrsr") == [1, 3, 5]
  expect accepted("Rrsr") == [2]
}

test "a shot needs a reference shot on each side" {
  expect accepted(each("ssr", "rss", "s", "")) == []
}

test "a reference shot that fails takes the blocks on both sides with it" {
  expect accepted("rsrsRsrsr") == [1, 7]
}

test "a block waits for all of its shots, in whatever order they're settled" {
  var ledger = fired("rssr")
  for number in [3, 2, 0] { ledger.settle(number, none) }
  expect ledger.decide_block() and not ledger.decide_block()
  expect ledger.tallies[0] == Tally { target: 99, pending: 2 }

  ledger.settle(1, none)
  expect ledger.decide_block() and ledger.shots[1].stage == :accepted(0, 3)
  expect ledger.tallies[0] == Tally { target: 99, accepted: 2 }
}

test "a reference shot that's skipped hasn't passed" {
  var ledger = fired("rs")
  ledger.request(:reference)
  ledger.skip()
  for number in 0..2 { ledger.settle(number, none) }
  while ledger.decide_block() {}
  expect ledger.shots[1].stage == :rejected(:unconfirmed) and ledger.tallies[0].room() == 99
}

test "a shot that's withdrawn gives its room back, and so do those that it vouched for" {
  var ledger = fired("rsrsrssrs")
  for number in 0..9 { ledger.settle(number, none) }
  while ledger.decide_block() {}

  ledger.withdraw(5)
  expect ledger.tallies[0] == Tally { target: 99, accepted: 3, pending: 1 }

  ledger.withdraw(4)
  expect ledger.tallies[0] == Tally { target: 99, accepted: 1, pending: 1 }
  expect ledger.shots[3..7].map(shot => shot.stage) == [
    :rejected(:unconfirmed),
    :rejected(:doubtful),
    :rejected(:doubtful),
    :rejected(:unconfirmed),
  ]
}

test "a shot's references are only found once both have passed" {
  var ledger = fired("srssrsrsrs")
  for number in [1, 4, 8] { ledger.settle(number, none) }
  if each(false, true) { ledger.settle(6, :drifted) }

  expect ledger.find_references(each(2, 3)) == (1, 4)
  expect ledger.find_references(each(0, 1, 4, 5, 7, 9)) is none
}

test "a kept shot is accepted once, whether or not its block has been decided" {
  var ledger = fired("rssr")
  for number in [0, 1, 3] {
    ledger.settle(number, if number == 1 { :doubtful } else { none })
  }

  is_kept_first = each(true, false)
  if is_kept_first { ledger.keep(1) }
  ledger.settle(2, none)
  while ledger.decide_block() {}
  if not is_kept_first { ledger.keep(1) }

  expect ledger.shots[1].stage == :accepted(0, 3)
  expect ledger.tallies[0] == Tally { target: 99, accepted: 2 }
}

test "a kept shot goes with its reference, even before its block is decided" {
  var ledger = fired("rssr")
  for number in [0, 1, 3] {
    ledger.settle(number, if number == 1 { :doubtful } else { none })
  }

  ledger.keep(1)
  ledger.withdraw(each(0, 3))
  expect ledger.shots[1].stage == :rejected(:unconfirmed)
  expect ledger.tallies[0] == Tally { target: 99, pending: 1 }
}
