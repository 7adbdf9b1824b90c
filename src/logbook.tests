import ./ledger { Tally }
import ./plan { Setting }
import ./samples { plan_with, sample_logbook }

test "only accepted shots go into the averages" {
  book = sample_logbook()
  expect book.ledger.tallies == [
    Tally { target: 3, accepted: 2, pending: 1 },
    Tally { target: 2, accepted: 1, requested: 1 },
  ]
  expect book.averages().map(average => average.mean()) == [1050.0, 50.0]
}

test "a shot that's taken back leaves its average" {
  var book = sample_logbook()
  book.apply(:overlapped(Trigger { time: 6000, number: 1 }))
  expect book.averages().map(average => average.mean()) == [1100.0, 50.0]

  book.apply(:overlapped(Trigger { time: 15_000, number: 4 }))
  expect book.averages().all(average => average.mean() is none)
}

test "the plan may gain settings, raise targets and change bounds" {
  new = Setting { name: "new", target: 1 }
  added = sample_logbook(plan_with((edit plan) => plan.settings.insert(0, new)))
  expect added.averages().map(average => average.mean()) == [none, 1050.0, 50.0]

  raised = sample_logbook(plan_with((edit plan) => plan.settings[0].target = 9))
  expect raised.ledger.tallies[0].room() == 6

  widened = sample_logbook(plan_with((edit plan) => plan.reference.min_atoms = 0))
  expect widened.ledger.shots == sample_logbook().ledger.shots
}

test "the plan may not take back what has been requested" {
  expect sample_logbook(
    plan_with((edit plan) => plan.settings[0].target = 2)
  ) fails Conflict.over_target("near")
  expect sample_logbook(
    plan_with((edit plan) => plan.settings[1].name = "further")
  ) fails Conflict.unknown_setting("far")
}

test "an entry that's out of turn is refused, so no shot is counted twice" {
  var book = sample_logbook()
  entry = each(
    Entry.requested(Request { number: each(12, 14), subject: "reference" }),
    Entry.skipped(Skip { number: each(11, 13) }),
    Entry.fired(Trigger { time: 0, number: each(-1, 11, 13) }),
    Entry.settled(Settlement { number: each(1, 10, 12, 13), finding: Finding { atoms: 1 } }),
    Entry.overlapped(Trigger { time: 6000, number: each(-1, 2, 9, 12, 13) }),
    Entry.withdrawn(Withdrawal {
      trigger: Trigger { time: 6000, number: each(-1, 2, 13) },
      note: "",
    }),
    Entry.kept(Keep { number: each(0..14) }),
  )
  expect book.apply(entry) fails Conflict.out_of_turn(_)
  expect book.ledger.shots == sample_logbook().ledger.shots
}
