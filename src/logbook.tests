import ./ledger { Tally }
import ./plan { Region, Setting }
import ./samples { sample_logbook, sample_plan, whole_shot }

fn plan_with(change: fn(edit Plan)) -> Plan {
  var plan = sample_plan()
  change(edit plan)
  plan
}

test "only accepted shots go into the averages" {
  book = sample_logbook()
  expect book.ledger.tallies == [
    Tally { target: 3, accepted: 2, pending: 1 },
    Tally { target: 2, accepted: 1, requested: 1 },
  ]
  expect book.averages().map(average => average.mean()) == [1050.0, 50.0]
}

test "a shot that's taken back leaves its average" {
  var book = sample_logbook()
  book.apply(:overlapped(Trigger { time: 6000, number: 1 }))
  expect book.averages().map(average => average.mean()) == [1100.0, 50.0]

  book.apply(:overlapped(Trigger { time: 15_000, number: 4 }))
  expect book.averages().all(average => average.mean() is none)
}

test "the plan may gain settings, raise targets and change bounds" {
  new = Setting { name: "new", target: 1 }
  added = sample_logbook(plan_with((edit plan) => plan.settings.insert(0, new)))
  expect added.averages().map(average => average.mean()) == [none, 1050.0, 50.0]

  raised = sample_logbook(plan_with((edit plan) => plan.settings[0].target = 9))
  expect raised.ledger.tallies[0].room() == 6

  widened = sample_logbook(plan_with((edit plan) => plan.reference.min_atoms = 0))
  expect widened.ledger.shots == sample_logbook().ledger.shots
}

test "the plan may not take back what has been requested" {
  expect sample_logbook(
    plan_with((edit plan) => plan.settings[0].target = 2)
  ) fails Conflict.over_target("near")
  expect sample_logbook(
    plan_with((edit plan) => plan.settings[1].name = "further")
  ) fails Conflict.unknown_setting("far")
}

test "an entry that's out of turn is refused, so no shot is counted twice" {
  var book = sample_logbook()
  entry = each(
    Entry.requested(Request { number: each(12, 14), subject: "reference" }),
    Entry.skipped(Skip { number: each(11, 13) }),
    Entry.fired(Trigger { time: 0, number: each(-1, 11, 13) }),
    Entry.settled(Settlement { number: each(1, 10, 12, 13), finding: Finding { atoms: 1 } }),
    Entry.overlapped(Trigger { time: 6000, number: each(-1, 2, 9, 12, 13) }),
    Entry.withdrawn(Withdrawal {
      trigger: Trigger { time: 6000, number: each(-1, 2, 13) },
      note: "",
    }),
    Entry.kept(Keep { number: each(0..14) }),
  )
  expect book.apply(entry) fails Conflict.out_of_turn(_)
  expect book.ledger.shots == sample_logbook().ledger.shots
}

fn Logbook.apply_all(edit self, entries: [Entry]) {
  for entry in entries { @apply(entry) }
}

// Shot 1 has a wild reading, between two references that pass.
fn wild_block() -> List<Entry> {
  whole_shot(0, "reference", 2700)
    + whole_shot(1, "far", 70, laser: 11.0)
    + whole_shot(2, "reference", 2700)
}

fn logbook_of(entries: [Entry], take plan: Plan = sample_plan()) -> Logbook {
  var book = Logbook(plan)
  book.apply_all(entries)
  book
}

test "a kept shot joins its average once, and leaves it if it's taken back" {
  var book = logbook_of(wild_block())
  book.apply(:kept(Keep { number: 1 }))
  expect book.apply(:kept(Keep { number: 1 })) fails Conflict.out_of_turn(1)
  expect book.ledger.shots[1].stage == :accepted(0, 2)
  expect book.averages()[1].count == 1 and book.averages()[1].mean() == 70.0

  number = each(0, 1, 2)
  book.apply(:overlapped(Trigger { time: 3000 * (number + 1), number }))
  expect book.averages()[1].count == 0
  expect book.find_obstacle(1) == if number == 1 { :other_outcome } else { :no_references }
}

test "each shot that can't be kept has its reason" {
  book = sample_logbook()
  expect book.find_obstacle(each(12, 13)) == :not_run
  expect book.find_obstacle(each(0, 6, 11)) == :reference
  expect book.find_obstacle(each(1, 9, 10)) == :other_outcome
  expect book.find_obstacle(each(5, 8)) == :no_references
}

test "a kept shot takes up room, so it needs some, and its target can't be lowered again" {
  entries =
    wild_block() + whole_shot(3, "far", 50) + [:requested(Request { number: 4, subject: "far" })]
  expect logbook_of(entries).find_obstacle(1) == :no_room

  kept = entries + [:kept(Keep { number: 1 })]
  expect logbook_of(kept, plan_with((edit plan) => plan.settings[1].target = 3)).ledger.tallies[1]
      .room()
    == 0
  expect logbook_of(kept) fails Conflict.over_target("far")
}

test "a shot is only kept on the scale that it was counted on" {
  first = Setup.of(sample_plan())
  other = Setup { ..first, scale: Scale { ..first.scale, atoms_per_pixel: 1100.0 } }

  // A count with no setup is taken to be on the first scale that's saved.
  var book = logbook_of(each([Entry.setup(first)] + wild_block(), wild_block() + [:setup(first)]))
  expect book.find_obstacle(1) is none
  book.apply(:setup(other))
  expect book.find_obstacle(1) == :old_scale(first.scale, other.scale)

  book.apply_all([:setup(first), :kept(Keep { number: 1 })])
  expect book.apply(:setup(other)) fails Conflict.other_scale(_, _)
}

test "a count that has no setup isn't kept beside corrected ones" {
  var setup = Setup.of(sample_plan())
  plain = setup.scale
  if each(true, false) {
    setup.scale.saturation_intensity = 80.0
  } else {
    setup.scale.light_region = Region { left: 0, top: 0, width: 1, height: 1 }
  }

  expect logbook_of(wild_block() + [:setup(setup)]).find_obstacle(1)
    == :old_scale(plain, setup.scale)
}
