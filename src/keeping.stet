// All the rules on which shots may be kept. keep.stet is the command that applies them.
import ./ledger { Shot, has_references }
import ./logbook { Logbook, has_corrections }
import ./setup { Scale }

// Why a shot can't be kept. If several of these apply, the first is given.
pub type Obstacle =
  | not_run
  | reference
  | pending
  | other_outcome  // it isn't doubtful, or not only for its readings
  | no_references
  | other_scale(own: Scale, latest: Scale)
  // This comes ahead of no_room, so that nobody is told to raise a target in vain. A target can't
  // always be put back.
  | no_setup(has_room: Bool)
  | no_room
  | size_unchecked
  | possible_stray

// Returns none if the operator may keep this shot now.
pub fn find_obstacle(book: Logbook, number: Size) -> Obstacle? {
  claim (result is none)
    == (may_keep(book, number)
      and book.details[number].setup is not none
      and not awaits_size(book, number)
      and not awaits_stray(book, number))

  if find_obstacle_in_shot(book, number) is some(obstacle) { return obstacle }
  if book.details[number].setup is none { return :no_setup(has_room(book, number)) }
  if not has_room(book, number) { return :no_room }
  if awaits_size(book, number) { return :size_unchecked }
  if awaits_stray(book, number) { :possible_stray } else { none }
}

// Returns none if an entry that keeps this shot can follow those before it. This asks less than
// `find_obstacle`, since a shot that was kept before a rule was added has to stay kept.
pub fn find_obstacle_to_entry(book: Logbook, number: Size) -> Obstacle? {
  claim (result is none) == may_keep(book, number)

  if find_obstacle_in_shot(book, number) is some(obstacle) { return obstacle }
  if has_room(book, number) { none } else { :no_room }
}

pub spec fn may_keep(book: Logbook, number: Int) -> Bool {
  book.ledger.shots.get(number) is some(Shot { subject: :setting(index), .. })
    and book.details[number].finding is some(found)
    and found.only_blames_readings()
    and has_references(book.ledger.shots, number)
    and book.ledger.tallies[index].room() > 0
    and match (book.details[number].setup, book.setup) {
      (_, none) => true
      (some(own), some(latest)) => own.scale == latest.scale
      (none, some(latest)) => not has_corrections(latest.scale)
        and book.first_setup?.scale.atoms_per_pixel == latest.scale.atoms_per_pixel
        and book.first_setup?.scale.region == latest.scale.region
    }
}

// Returns none if this shot would count, but for its readings.
fn find_obstacle_in_shot(book: Logbook, number: Size) -> Obstacle? {
  if number >= book.ledger.first_requested { return :not_run }
  (shot, details) = (book.ledger.shots[number], book.details[number])
  if shot.subject is :reference { return :reference }
  if shot.stage is :fired | :held { return :pending }
  if shot.stage == :rejected(:unconfirmed) { return :no_references }
  if details.finding?.only_blames_readings() != true { return :other_outcome }
  if book.ledger.find_references(number) is none { return :no_references }

  // The imaging may have changed since, as a doubtful shot's count doesn't stop that.
  scale = details.setup?.scale else book.first_setup?.scale.without_corrections()
  if scale is some(own) and book.setup is some(latest) and own != latest.scale {
    return :other_scale(own, latest.scale)
  }

  none
}

fn has_room(book: Logbook, number: Size) -> Bool {
  book.ledger.has_room_for(book.ledger.shots[number].subject)
}

// True if some reference before this shot will fix the size, but it isn't yet known which.
fn awaits_size(book: Logbook, number: Size) -> Bool {
  book.sizing is none and any earlier in 0..number { book.can_fix_size(earlier) }
}

// True if a picture that's too close to this shot was still without a trigger when the worker
// stopped.
fn awaits_stray(book: Logbook, number: Size) -> Bool {
  time = book.details[number].time else return false
  near = book.sightings.pictures_between(time - book.reach_ms, time + book.reach_ms)
  near.any(picture => book.is_threatened_by(number, picture.time))
}
