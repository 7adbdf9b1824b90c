// Turns what the apparatus reports into the logbook's entries. It uses no files and no clock.
import ./assembler { Assembler, Trigger }
import ./feeds { SequencerLine }
import ./findings { Finding }
import ./ledger { Subject }
import ./logbook { Entry, Logbook, Request, Settlement, Skip }
import ./matching { Assembly, Part }
import ./schedule

// A whole shot whose atoms are still to be counted.
pub data Job { number: Size, subject: Subject, assembly: Assembly }

pub type Keeper { pub readonly book: Logbook, assembler: Assembler, unsaved: List<Entry> = [] }

// Shots that an earlier run left unsettled are assembled again from the start.
pub fn Keeper.new(take book: Logbook, now: MonotonicTime) -> Keeper {
  var assembler = Assembler(book.plan.timing, book.plan.instruments.size)
  for trigger in book.unrequested { assembler.note(trigger) }
  for number, details in book.details {
    trigger = Trigger { time: details.time else continue, number }
    if book.ledger.is_fired(number) {
      assembler.open_shot(trigger, now)
    } else {
      assembler.note(trigger)
    }
  }

  Keeper { book, assembler }
}

pub fn Keeper.add_part(edit self, part: Part) { @assembler.add(part) }

// It's harmless to hear a line again, as happens to every line after a restart. For that, a line
// that answers no request is saved too, or it could be taken to answer one that was made since.
pub fn Keeper.hear(edit self, line: SequencerLine, now: MonotonicTime) {
  match line {
    :skipped(skip)
      if skip.number < @book.ledger.first_requested or @book.early_skips.has(skip) => {}
    :skipped(skip) if @book.ledger.is_on_list(skip.number) => @skip_before(skip.number + 1)
    :skipped(skip) => @enter(:early_skip(skip))
    :fired(trigger) if @assembler.knows(trigger) => {}
    :fired(trigger) if @book.ledger.is_on_list(trigger.number) => {
      @skip_before(trigger.number)
      @enter(:fired(trigger))
      @assembler.open_shot(trigger, now)
      @spoil_overlapping(trigger)
    }
    :fired(trigger) => {
      @enter(:unrequested(trigger))
      @assembler.note(trigger)
      @spoil_overlapping(trigger)
    }
  }
}

// Settles the shots that can't be made whole, and returns those that now are.
pub fn Keeper.close_shots(edit self, now: MonotonicTime) -> List<Job> {
  var jobs = List<Job>()
  for closed in @assembler.close_shots(now) {
    number = closed.number
    match closed.outcome {
      :whole(assembly) =>
        jobs.push(Job { number, subject: @book.ledger.shots[number].subject, assembly })
      :spoiled(mismatch) => {
        @settle(Settlement { number, finding: findings.of_mismatch(@book.plan, mismatch) })
      }
    }
  }

  jobs
}

// Returns the parts that have waited in vain for a trigger.
pub fn Keeper.drop_unused(edit self, now: MonotonicTime) -> List<Part> {
  @assembler.drop_unused(now)
}

// Does nothing if a late trigger spoiled the shot while it was being assembled or estimated.
pub fn Keeper.settle(edit self, settlement: Settlement) {
  if @book.ledger.is_fired(settlement.number) { @enter(:settled(settlement)) }
}

pub fn Keeper.fill_request_list(edit self) {
  (interval, list_size) = (@book.plan.reference.interval, @book.plan.list_size)
  while schedule.next_request(@book.ledger, interval, list_size) is some(subject) {
    @enter(:requested(Request { number: @book.ledger.shots.size, subject: @book.name_of(subject) }))
  }
}

pub fn Keeper.take_unsaved(edit self) -> List<Entry> { replace(edit @unsaved, []) }

// A trigger may be logged after its pictures, and by then one of them may have filled a gap in a
// shot that it overlaps. So that shot is spoiled however far it has got, even if it's accepted.
fn Keeper.spoil_overlapping(edit self, trigger: Trigger) {
  others = @assembler.overlapping(trigger)
  if others.is_empty() { return }
  for crowded in others + [trigger] {
    if @book.relies_on(crowded) { @enter(:overlapped(crowded)) }
  }
}

// The list is run in order, so a report of one request means that those before it were passed over.
fn Keeper.skip_before(edit self, end: Int) {
  for number in @book.ledger.first_requested..end { @enter(:skipped(Skip { number })) }
}

fn Keeper.enter(edit self, entry: Entry) {
  @book.apply(entry) catch e { panic("the keeper's own entry was refused: {e}") }
  @unsaved.push(entry)
}
