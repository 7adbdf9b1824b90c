// Every shot that has been requested, and where it stands. A shot's number is its place in the
// list, and the apparatus runs the shots in that order.

// A setting is known by its place in the plan.
pub type Subject = reference | setting(Size)

pub type Stage =
  | requested
  | fired                                // it's being assembled or estimated
  | held                                 // it has a count, and waits for the next reference shot
  | accepted(before: Size, after: Size)  // these two reference shots vouch for it
  | passed                               // only for a reference shot
  | rejected(Reason)

pub type Reason =
  | skipped
  | incomplete
  | doubtful
  | drifted      // a reference shot whose count is out of bounds
  | unconfirmed  // a reference shot next to it didn't pass

pub data Shot { subject: Subject, stage: Stage }

pub data Tally { target: Size, accepted: Int = 0, pending: Int = 0, requested: Int = 0 }

pub type Ledger {
  pub readonly shots: List<Shot>,
  pub readonly tallies: List<Tally>,
  // The request list is the shots from this one on.
  pub readonly first_requested: Size,
  // A block is the shots up to and including a reference shot. The blocks before this shot are
  // decided, and only change if a shot is withdrawn or kept.
  pub readonly first_undecided: Size,
}
  // A shot counts only when the reference shots before and after it both pass.
  claim every number, shot in @shots {
    if shot.stage is :accepted(before, after) {
      before < number < after < @shots.size
        and is_passed_reference(@shots[before])
        and is_passed_reference(@shots[after])
        and every between in before + 1..after { @shots[between].subject is :setting(_) }
    }
  }

  // For each setting, accepted, pending and requested shots never add up to more than its target.
  claim every tally in @tallies {
    tally.accepted + tally.pending + tally.requested <= tally.target
  }
  claim tallies_are_right(@tallies, @shots)

  claim @first_requested <= @shots.size
  claim every number, shot in @shots { (shot.stage is :requested) == (number >= @first_requested) }

  claim every shot in @shots {
    match shot.subject {
      :reference => shot.stage is not (:held | :accepted(_, _))
      :setting(_) => shot.stage is not :passed
    }
  }

  claim @first_undecided <= @first_requested
  claim if @first_undecided > 0 { @shots[@first_undecided - 1].subject is :reference }
  claim every number in 0..@first_undecided {
    @shots[number].stage is :accepted(_, _) | :passed | :rejected(_)
  }

  claim every method {
    every number in 0..old @shots.size {
      if old lacks_references(@shots, number) { lacks_references(@shots, number) }
    }
  }

spec fn is_passed_reference(shot: Shot) -> Bool {
  shot.subject is :reference and shot.stage is :passed
}

// True if these are two reference shots that passed, with no other between them.
pub spec fn is_confirmed_block(shots: [Shot], before: Int, after: Int) -> Bool {
  0 <= before < after < shots.size
    and is_passed_reference(shots[before])
    and is_passed_reference(shots[after])
    and every between in before + 1..after { shots[between].subject is :setting(_) }
}

pub spec fn has_references(shots: [Shot], number: Int) -> Bool {
  any before in 0..number {
    any after in number + 1..shots.size { is_confirmed_block(shots, before, after) }
  }
}

// True if this shot isn't between two passed references, and never can be.
pub spec fn lacks_references(shots: [Shot], number: Int) -> Bool {
  every before in 0..number {
    every after in number + 1..=shots.size { not may_be_confirmed(shots, before, after) }
  }
}

// An `after` that's past the end stands for a reference that's still to be requested.
spec fn may_be_confirmed(shots: [Shot], before: Int, after: Int) -> Bool {
  0 <= before < after <= shots.size
    and may_vouch(shots[before])
    and (after == shots.size or may_vouch(shots[after]))
    and every between in before + 1..after { shots[between].subject is :setting(_) }
}

spec fn may_vouch(shot: Shot) -> Bool {
  shot.subject is :reference and shot.stage is not :rejected(_)
}

spec fn tallies_are_right(tallies: [Tally], shots: [Shot]) -> Bool {
  (every shot in shots {
    if shot.subject is :setting(index) { index < tallies.size }
  })
    and every index, tally in tallies {
      tally.accepted == shots.count(shot => is_of(shot, index) and shot.stage is :accepted(_, _))
        and tally.pending
          == shots.count(shot => is_of(shot, index) and shot.stage is :fired | :held)
        and tally.requested == shots.count(shot => is_of(shot, index) and shot.stage is :requested)
    }
}

spec fn is_of(shot: Shot, index: Int) -> Bool { shot.subject is :setting(own) and own == index }

pub fn Shot.is_settled(self) -> Bool { @stage is not (:requested | :fired) }

// How many more shots may be requested.
pub fn Tally.room(self) -> Int { @target - @accepted - @pending - @requested }

fn Tally.add(edit self, stage: Stage, count: Int) {
  match stage {
    :requested => @requested += count
    :fired | :held => @pending += count
    :accepted(_, _) => @accepted += count
    :passed | :rejected(_) => {}
  }
}

pub fn Ledger.new(targets: [Size]) -> Ledger {
  claim result.shots.is_empty() and result.tallies.size == targets.size
  claim every index, tally in result.tallies { tally.target == targets[index] }

  tallies = targets.map(target => Tally { target })
  Ledger { shots: [], tallies, first_requested: 0, first_undecided: 0 }
}

pub fn Ledger.has_room_for(self, subject: Subject) -> Bool {
  match subject {
    :reference => true
    :setting(index) => index < @tallies.size and @tallies[index].room() > 0
  }
}

pub fn Ledger.is_on_list(self, number: Int) -> Bool { @first_requested <= number < @shots.size }

pub fn Ledger.is_fired(self, number: Int) -> Bool {
  claim result == (0 <= number < @first_requested and not @shots[number].is_settled())

  @shots.get(number)?.stage == :fired
}

pub fn Ledger.is_finished(self) -> Bool {
  claim result == every tally in @tallies { tally.accepted >= tally.target }

  @tallies.all(tally => tally.accepted == tally.target)
}

// Returns the reference shots on both sides of a setting's shot, if they both passed.
pub fn Ledger.find_references(self, number: Size) -> (Size, Size)? {
  require number < @shots.size
  claim if result is some((before, after)) {
    before < number < after and is_confirmed_block(@shots, before, after)
  } else {
    not has_references(@shots, number)
  }

  before = try @shots[..number].find_last_where(shot => shot.subject is :reference)
  after = number + (try @shots[number..].find_where(shot => shot.subject is :reference))
  if number < after and @shots[before].stage is :passed and @shots[after].stage is :passed {
    (before, after)
  } else {
    none
  }
}

// Adds a shot to the end of the request list.
pub fn Ledger.request(edit self, subject: Subject) {
  require @has_room_for(subject)
  claim @shots == old @shots + [Shot { subject, stage: :requested }]

  @shots.push(Shot { subject, stage: :requested })
  if subject is :setting(index) { @tallies[index].add(:requested, 1) }
}

// Notes that the first shot on the request list was run.
pub fn Ledger.fire(edit self) {
  require @is_on_list(@first_requested)
  claim only_moves(old @shots, @shots, old @first_requested, :fired)

  move(edit @shots, edit @tallies, @first_requested, :fired)
  @first_requested += 1
}

// Notes that the first shot on the request list was passed over.
pub fn Ledger.skip(edit self) {
  require @is_on_list(@first_requested)
  claim only_moves(old @shots, @shots, old @first_requested, :rejected(:skipped))

  move(edit @shots, edit @tallies, @first_requested, :rejected(:skipped))
  @first_requested += 1
}

// Notes how a fired shot came out. A fault of none means that it's sound, and for a reference shot
// that it passed. Shots may be settled in any order.
pub fn Ledger.settle(edit self, number: Size, fault: Reason?) {
  require @is_fired(number)
  claim only_moves(old @shots, @shots, number, @shots[number].stage)
  claim match fault {
    some(reason) => @shots[number].stage == :rejected(reason)
    none if @shots[number].subject is :reference => @shots[number].stage is :passed
    none => @shots[number].stage is :held
  }

  stage: Stage = match (fault, @shots[number].subject) {
    (some(reason), _) => :rejected(reason)
    (none, :reference) => :passed
    (none, :setting(_)) => :held
  }

  move(edit @shots, edit @tallies, number, stage)
}

// Accepts or rejects the held shots of the oldest undecided block. Returns false if any shot of
// that block, or the reference shot that ends it, isn't settled yet.
pub fn Ledger.decide_block(edit self) -> Bool {
  claim if old has_settled_block(@shots, @first_undecided) { result }
  claim if not result { identical(self, old self) }
  claim result == (@first_undecided > old @first_undecided)
  claim @shots.size == old @shots.size

  // Only the held shots of that block change.
  claim every number, shot in old @shots {
    @shots[number].subject == shot.subject
      and (@shots[number].stage == shot.stage
        or (shot.stage is :held and old @first_undecided <= number < @first_undecided))
  }

  // No good shot is thrown away.
  claim every number in old @first_undecided..@first_undecided {
    if (old @shots)[number].stage is :held {
      (@shots[number].stage is :accepted(_, _))
        == (old @first_undecided > 0
          and @shots[old @first_undecided - 1].stage is :passed
          and @shots[@first_undecided - 1].stage is :passed)
    }
  }

  claim every number, shot in old @shots {
    if shot.stage is :held and @shots[number].stage is :rejected(reason) {
      reason is :unconfirmed and lacks_references(@shots, number)
    }
  }

  start = @first_undecided
  length = @shots[start..].find_where(shot => shot.subject is :reference or not shot.is_settled())
    else return false
  end = start + length
  if not @shots[end].is_settled() { return false }

  both_passed = start > 0 and @shots[start - 1].stage is :passed and @shots[end].stage is :passed
  verdict: Stage = if both_passed { :accepted(start - 1, end) } else { :rejected(:unconfirmed) }
  for number in start..end {
    if @shots[number].stage is :held { move(edit @shots, edit @tallies, number, verdict) }
  }

  @first_undecided = end + 1
  true
}

// Notes that a shot has turned out to be doubtful, whatever was thought of it before. A reference
// shot takes the shots that it vouched for with it.
pub fn Ledger.withdraw(edit self, number: Size) {
  require number < @first_requested
  claim @shots.size == old @shots.size and @shots[number].stage == :rejected(:doubtful)

  // No other shot is lost.
  claim every other, shot in old @shots {
    @shots[other].subject == shot.subject
      and if shot.stage is :accepted(before, after) and (before == number or after == number) {
        @shots[other].stage == :rejected(:unconfirmed)
      } else {
        other == number or @shots[other].stage == shot.stage
      }
  }

  claim every other, shot in old @shots {
    if other != number and @shots[other].stage != shot.stage { lacks_references(@shots, other) }
  }

  if @shots[number].stage is :passed {
    start = @shots[..number].find_last_where(shot => shot.subject is :reference) else 0
    later = @shots[number + 1..]
    end = number + 1 + (later.find_where(shot => shot.subject is :reference) else 0)
    for other in start..end {
      if @shots[other].stage is :accepted(_, _) {
        move(edit @shots, edit @tallies, other, :rejected(:unconfirmed))
      }
    }
  }

  move(edit @shots, edit @tallies, number, :rejected(:doubtful))
}

// Accepts a doubtful shot after all. It doesn't wait for the rest of its block.
pub fn Ledger.keep(edit self, number: Size) {
  require number < @shots.size and @shots[number].stage == :rejected(:doubtful)
  proved require @find_references(number) is not none and @has_room_for(@shots[number].subject)
  claim only_moves(old @shots, @shots, number, @shots[number].stage)
  claim @shots[number].stage is :accepted(_, _)

  (before, after) = @find_references(number) else panic("it's required")
  move(edit @shots, edit @tallies, number, :accepted(before, after))
}

pub spec fn has_settled_block(shots: [Shot], start: Size) -> Bool {
  any end in start..shots.size {
    shots[end].subject is :reference and every number in start..=end { shots[number].is_settled() }
  }
}

spec fn only_moves(before: [Shot], after: [Shot], number: Size, stage: Stage) -> Bool {
  number < before.size and after == before.with_item_at(number, Shot { ..before[number], stage })
}

// Every change of a shot's stage goes through here, so that the tallies follow it.
fn move(edit shots: List<Shot>, edit tallies: List<Tally>, number: Size, stage: Stage) {
  if shots[number].subject is :setting(index) {
    tallies[index].add(shots[number].stage, -1)
    tallies[index].add(stage, 1)
  }

  shots[number].stage = stage
}
