// What each entry changes, and what it leaves alone. Logbook.apply claims all of this, and none of
// it is ever run.
part of logbook

spec fn records_setup(entry: Entry, before: Logbook, after: Logbook) -> Bool {
  if entry is :setup(next) {
    after.only_changes_setup(before)
      and after.setup is some(latest)
      and identical(latest.value, next)
  } else {
    identical(after.setup, before.setup) and after.reach_ms == before.reach_ms
  }
}

pub spec fn Logbook.only_changes_setup(self, before: Logbook) -> Bool {
  identical(self, Logbook {
    ..before,
    setup: @setup,
    first_setup: @first_setup,
    reach_ms: @reach_ms,
  })
}

// The size is fixed once, and for good.
spec fn records_size(entry: Entry, before: Logbook, after: Logbook) -> Bool {
  if entry is :sized(first) {
    before.sizing is none and after.sizing == first
  } else {
    after.sizing == before.sizing
  }
}

// A request's number never comes to mean another setting.
spec fn records_requests(entry: Entry, before: Logbook, after: Logbook) -> Bool {
  shots = after.ledger.shots
  shots.size >= before.ledger.shots.size
    and (every number, shot in before.ledger.shots { shots[number].subject == shot.subject })
    and if entry is :requested(request) {
      request.number == before.ledger.shots.size
        and shots.get(request.number) is some(shot)
        and match shot.subject {
          :reference => request.subject == plan.reference_name
          :setting(index) => after.plan.settings.get(index)?.name == request.subject
        }
    }
}

// No trigger or skip is forgotten, and none is made up.
spec fn records_sequencer_line(entry: Entry, before: Logbook, after: Logbook) -> Bool {
  after.ledger.first_requested >= before.ledger.first_requested
    and (if entry is :skipped(skip) { after.ledger.first_requested == skip.number + 1 })
    and (every trigger: Trigger {
      after.triggers.has(trigger)
        == (before.triggers.has(trigger)
          or (entry is :fired(new) | :unrequested(new) and new == trigger))
    })
    and every skip: SkipLine {
      after.early_skips.has(skip)
        == (before.early_skips.has(skip) or (entry is :early_skip(new) and new == skip))
    }
}

// Nor is any picture or reading, and a stray joins those that there were.
spec fn records_sighting(entry: Entry, before: Logbook, after: Logbook) -> Bool {
  (if entry is :stray(new) {
    after.strays.has(new.time) and after.strays.has_all(before.strays)
  })
    and if entry is :seen(new) {
      every line: Sighting {
        after.sightings.has(line) == (line == new or before.sightings.has(line))
      }
    } else {
      identical(after.sightings, before.sightings)
    }
}

// An entry is recorded for the shot that it names, and for no other.
spec fn records_details(entry: Entry, before: Logbook, after: Logbook) -> Bool {
  after.details.size == before.details.size + Int(entry is :requested(_))
    and every number, details in after.details {
      records(entry, number, before.details.get(number) else Details {}, details, after.setup)
    }
}

spec fn records(
  entry: Entry,
  number: Int,
  before: Details,
  after: Details,
  setup: Frozen<Setup>?,
) -> Bool {
  match entry {
    :fired(trigger) if trigger.number == number =>
      before.time is none and after.time == trigger.time and after.finding is none
    :settled(settlement) if settlement.number == number => before.finding is none
      and identical(after, Details { ..before, finding: settlement.finding, setup })
    :overlapped(trigger) | :withdrawn(Withdrawal { trigger, .. }) if trigger.number == number =>
      after.time == before.time
        and after.finding is some(Finding { fault: some(_), atoms: none, .. })
    :kept(keep) if keep.number == number => before.finding is some(found)
      and found.only_blames_readings()
      and identical(after, Details {
        ..before,
        finding: Finding { ..found, fault: none, note: "kept by hand" },
        is_kept: true,
      })
    else => identical(after, before)
  }
}

// A kept shot is accepted, and only an overlap or a withdrawal takes an accepted shot back.
spec fn records_acceptance(entry: Entry, before: Logbook, after: Logbook) -> Bool {
  (if entry is :kept(keep) {
    after.ledger.shots.get(keep.number)?.stage is some(:accepted(_, _))
  })
    and if entry is not (:overlapped(_) | :withdrawn(_)) {
      every number, shot in before.ledger.shots {
        if shot.stage is :accepted(_, _) { after.ledger.shots.get(number) == shot }
      }
    }
}

// Only a new line, a new stray or a new count can put a count in dispute.
pub spec fn limits_disputes(entry: Entry, before: Logbook, after: Logbook) -> Bool {
  every number in 0..after.details.size {
    if after.has_disputed_count(number) and not before.has_disputed_count(number) {
      may_dispute(entry, after, number)
    }
  }
}

spec fn may_dispute(entry: Entry, book: Logbook, number: Int) -> Bool {
  match entry {
    :seen(Sighting { time, .. }) | :stray(Stray { time }) => book.is_near(number, time)
    :settled(settlement) => settlement.number == number and settlement.finding.atoms is not none
    else => false
  }
}
