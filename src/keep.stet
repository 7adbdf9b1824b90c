// Overrules the wild readings that spoiled a shot. It goes by the journal alone.
import io
import system
import ./entries { Keep }
import ./findings
import ./journal { Journal }
import ./lab { Lab }
import ./logbook { Logbook, Obstacle }
import ./report

// It's held as text, since a number that's too large for an Int is still one that hasn't been run.
pub type ShotNumber = Text
  where not it.is_empty() and it.bytes.all(c => c.is_digit()), "must be a whole number, 0 or more"

pub data Refusal { shot: ShotNumber, reason: Text }

pub Refusal is Shown {
  fn text(self) -> LogLine {
    system.unquoted_line("shot {@shot} can't be kept: {@reason}")
  }
}

const not_run = "it hasn't been run"
const too_old = "the release that judged it is too old to have saved its timing and imaging"

pub fn run(folder: Lab, shot: ShotNumber) {
  // Nothing is saved until a shot has passed the last check, and then success means that it was.
  claim before Journal.save(_, _) { find_refusal returned none }
  claim if succeeds {
    after find_refusal(_, _) returned none { Journal.save returned _ }
  }

  var book = Logbook(folder.read_plan())
  published = folder.read_published()

  // Taking the journal would create it.
  if not journal.exists(folder.journal(), published) { fail Refusal { shot, reason: not_run } }
  var file = Journal.lock(folder.journal(), edit book, published)

  number = parse(shot) else fail Refusal { shot, reason: not_run }
  if book.ledger.shots.get(number)?.stage is not some(:accepted(_, _)) {
    if find_refusal(book, number) is some(reason) { fail Refusal { shot, reason } }
    accept(edit book, edit file, number)
  }

  // The worker can work any other line out again from the logs, but not this one.
  if book.details[number].finding?.note == findings.kept_note {
    file.replace_with_copy(folder.journal())
  }

  io.write_stdout(report.status(book))
}

// This asks more than a saved entry has to meet, so that a shot that's already kept stays so.
fn find_refusal(book: Logbook, number: Size) -> Text? {
  claim (result is none)
    == (book.may_keep(number)
      and book.details[number].setup is not none
      and not awaits_size(book, number)
      and not awaits_stray(book, number))

  obstacle = book.find_obstacle(number)
  if obstacle is none | some(:no_room) and book.details[number].setup is none {
    // Nobody should be told to raise a target in vain, since it can't always be put back.
    return if obstacle is none { too_old } else { "{too_old}, so a higher target won't help" }
  }

  if obstacle is some(found) { return explain(book, number, found) }
  if awaits_size(book, number) {
    return "its size is still to be checked, so run the worker first"
  }

  if awaits_stray(book, number) {
    return "it may be that {findings.stray_note}, so run the worker first"
  }

  none
}

// True if a picture that's too close to this shot was still without a trigger when the worker
// stopped.
fn awaits_stray(book: Logbook, number: Size) -> Bool {
  time = book.details[number].time else return false
  near = book.sightings.pictures_between(time - book.reach_ms, time + book.reach_ms)
  near.any(picture => book.is_threatened_by(number, picture.time))
}

// True if some reference before this shot will fix the size, but it isn't yet known which.
fn awaits_size(book: Logbook, number: Size) -> Bool {
  book.sizing is none and any earlier in 0..number { book.can_fix_size(earlier) }
}

fn accept(edit book: Logbook, edit file: Journal, number: Size) {
  // Only a shot that's held to the rules on scales and second pictures is let into an average.
  proved require book.details.get(number)?.setup is not none

  book.apply(:kept(Keep { number }))
  file.drop_unfinished_line()
  file.save([:kept(Keep { number })])
}

fn parse(shot: ShotNumber) -> Size? { Size.of(try shot.to_int()) }

fn explain(book: Logbook, number: Size, obstacle: Obstacle) -> Text {
  match obstacle {
    :not_run => not_run
    :reference => "it's a reference"
    :other_outcome if book.ledger.shots[number].stage is :fired | :held => "it's pending"
    :other_outcome => "it {report.outcome(book, number)}"
    :no_references => "the references before and after it haven't both passed"
    :old_scale(own, latest) => "it was counted with other imaging: {own.differences(latest)}"
    :no_room => {
      name = book.name_of(book.ledger.shots[number].subject)
      "{name} has as many shots accepted, pending and requested as its target, so raise that first"
    }
  }
}
