import ./entries { Entry, Keep, Request }
import ./logbook { Conflict }
import ./plan { Plan, Region }
import ./samples { plan_with, sample_logbook, sample_plan, whole_shot }
import ./setup { Setup }
import ./triggers { Trigger }

fn apply_all(edit book: Logbook, entries: [Entry]) {
  for entry in entries { book.apply(entry) }
}

// Shot 1 has a wild reading, between two references that pass.
fn wild_block() -> List<Entry> {
  whole_shot(0, "reference", 2700)
    + whole_shot(1, "far", 70, laser: 11.0)
    + whole_shot(2, "reference", 2700)
}

fn logbook_of(entries: [Entry], take plan: Plan = sample_plan()) -> Logbook {
  var book = Logbook(plan)
  apply_all(edit book, entries)
  book
}

test "a kept shot joins its average once, and leaves it if it's taken back" {
  var book = logbook_of(wild_block())
  book.apply(:kept(Keep { number: 1 }))
  expect book.apply(:kept(Keep { number: 1 })) fails Conflict.out_of_turn(1)
  expect book.ledger.shots[1].stage == :accepted(0, 2)
  expect book.averages()[1].count == 1 and book.averages()[1].mean() == 70.0

  number = each(0, 1, 2)
  book.apply(:overlapped(Trigger { time: 3000 * (number + 1), number }))
  expect book.averages()[1].count == 0
  expect find_obstacle_to_entry(book, 1)
    == if number == 1 { :other_outcome } else { :no_references }
}

test "each shot that can't be kept has its reason" {
  book = sample_logbook()
  expect find_obstacle_to_entry(book, each(12, 13)) == :not_run
  expect find_obstacle_to_entry(book, each(0, 6, 11)) == :reference
  expect find_obstacle_to_entry(book, 10) == :pending
  expect find_obstacle_to_entry(book, each(1, 9)) == :other_outcome
  expect find_obstacle_to_entry(book, each(5, 8)) == :no_references
}

test "a kept shot takes up room, so it needs some, and its target can't be lowered again" {
  entries =
    wild_block() + whole_shot(3, "far", 50) + [:requested(Request { number: 4, subject: "far" })]
  expect find_obstacle_to_entry(logbook_of(entries), 1) == :no_room

  kept = entries + [:kept(Keep { number: 1 })]
  expect logbook_of(kept, plan_with((edit plan) => plan.settings[1].target = 3)).ledger.tallies[1]
      .room()
    == 0
  expect logbook_of(kept) fails Conflict.over_target("far")
}

test "a shot is only kept on the scale that it was counted on" {
  first = Setup.of(sample_plan())
  other = Setup { ..first, scale: Scale { ..first.scale, atoms_per_pixel: 1100.0 } }

  // A count with no setup is taken to be on the first scale that's saved.
  var book = logbook_of(each([Entry.setup(first)] + wild_block(), wild_block() + [:setup(first)]))
  expect find_obstacle_to_entry(book, 1) is none
  book.apply(:setup(other))
  expect find_obstacle_to_entry(book, 1) == :other_scale(first.scale, other.scale)

  apply_all(edit book, [:setup(first), :kept(Keep { number: 1 })])
  expect book.apply(:setup(other)) fails Conflict.other_scale(_, _)
}

test "a count that has no setup isn't kept beside corrected ones" {
  var setup = Setup.of(sample_plan())
  plain = setup.scale
  if each(true, false) {
    setup.scale.saturation_intensity = 80.0
  } else {
    setup.scale.light_region = Region { left: 0, top: 0, width: 1, height: 1 }
  }

  expect find_obstacle_to_entry(logbook_of(wild_block() + [:setup(setup)]), 1)
    == :other_scale(plain, setup.scale)
}

test "a saved entry may keep a shot that has no setup, but the operator may not" {
  book = logbook_of(wild_block())
  expect find_obstacle_to_entry(book, 1) is none and find_obstacle(book, 1) == :no_setup(true)

  full = logbook_of(wild_block() + whole_shot(3, "far", 50) + whole_shot(4, "far", 60))
  expect find_obstacle(full, 1) == :no_setup(false)
}
