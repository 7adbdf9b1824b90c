test "a shot takes up room from its request on, and gives it back if it's spoiled" {
  var ledger = Ledger([3, 1])
  for _ in 0..3 { ledger.request(:setting(0)) }
  expect not ledger.has_room_for(:setting(0)) and ledger.has_room_for(:setting(1))

  ledger.fire()
  ledger.fire()
  ledger.settle(1, none)
  expect ledger.tallies[0] == Tally { target: 3, pending: 2, requested: 1 }

  ledger.settle(0, :incomplete)
  ledger.skip()
  expect ledger.tallies[0] == Tally { target: 3, pending: 1 }
  expect ledger.shots.map(shot => shot.stage)
    == [:rejected(:incomplete), :held, :rejected(:skipped)]
}

test "there's always room for a reference shot, and never for an unknown setting" {
  ledger = Ledger([0])
  expect ledger.has_room_for(:reference) and ledger.is_finished()
  expect not ledger.has_room_for(:setting(each(0, 1)))
}
