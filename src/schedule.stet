// Chooses what to put on the request list next. Spoiled shots need no queue of their own: each one
// gives its setting's room back, and the room is filled again from here.
import ./ledger { Ledger, Shot, Subject }
import ./plan { Positive }

// Returns none if there's nothing to ask for until more is known.
pub fn next_request(ledger: Ledger, interval: Positive, list_size: Positive) -> Subject? {
  claim if result is some(subject) {
    ledger.has_room_for(subject) and ledger.shots.size - ledger.first_requested < list_size
  }

  claim if result is some(:setting(_)) {
    follows_reference(ledger.shots, ledger.shots.size, interval)
  }

  // The work never stalls: while a setting needs data and there's nothing to wait for or to decide,
  // something is requested.
  claim if not ledger.is_finished() and has_nothing_to_do(ledger) { result is not none }

  shots = ledger.shots
  if ledger.is_finished() or shots.size - ledger.first_requested >= list_size { return none }

  // Shots after a reference that didn't pass can't count, so only references are run until one
  // does.
  latest = shots.find_last_where(shot => shot.subject is :reference) else return :reference
  if shots[latest].stage is :rejected(_) { return :reference }
  checked = try shots.find_last_where(shot => shot.subject is :reference and shot.is_settled())
  if shots[checked].stage is :rejected(_) { return none }

  since_reference = shots.size - 1 - latest
  if since_reference >= interval { return :reference }
  if next_setting(ledger) is some(index) { return :setting(index) }
  if since_reference > 0 { :reference } else { none }
}

// True if there's a reference shot at most `interval` places before this number.
pub spec fn follows_reference(shots: [Shot], number: Int, interval: Int) -> Bool {
  any before, shot in shots {
    shot.subject is :reference and before < number <= before + interval
  }
}

spec fn has_nothing_to_do(ledger: Ledger) -> Bool {
  every number in ledger.first_undecided..ledger.shots.size {
    ledger.shots[number].is_settled() and ledger.shots[number].subject is :setting(_)
  }
}

// The settings that have room take turns. That spreads slow drift evenly over them, and a setting
// whose shots are always spoiled can't hold up the others.
fn next_setting(ledger: Ledger) -> Size? {
  claim if result is some(index) { ledger.has_room_for(:setting(index)) }
  claim if result is none {
    every tally in ledger.tallies { tally.room() == 0 }
  }

  previous = ledger.shots.last_where(shot => shot.subject is :setting(_))
  start = if previous?.subject is some(:setting(index)) { index + 1 } else { 0 }
  if ledger.tallies[start..].find_where(tally => tally.room() > 0) is some(offset) {
    return start + offset
  }

  ledger.tallies.find_where(tally => tally.room() > 0)
}
