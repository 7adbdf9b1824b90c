// Overrules the wild readings that spoiled a shot. It goes by the journal alone.
import io
import system
import ./journal { Journal }
import ./lab { Lab }
import ./logbook { Keep, Logbook, Obstacle }
import ./report

// It's held as text, since a number that's too large for an Int is still one that hasn't been run.
pub type ShotNumber = Text
  where not it.is_empty() and it.bytes.all(c => c.is_digit()), "must be a whole number, 0 or more"

pub data Refusal { shot: ShotNumber, reason: Text }

pub Refusal is Shown {
  fn text(self) -> LogLine {
    system.unquoted_line("shot {@shot} can't be kept: {@reason}")
  }
}

const not_run = "it hasn't been run"

pub fn run(folder: Lab, shot: ShotNumber) {
  // Nothing is saved until a shot has passed the last check, and then success means that it was.
  claim before Journal.save(_, _) { Logbook.find_missed_doubt returned none }
  claim if succeeds {
    after Logbook.find_missed_doubt(_, _) returned none { Journal.save returned _ }
  }

  var book = Logbook(folder.read_plan())

  // Taking the journal would create it.
  if not io.exists(folder.journal()) { fail Refusal { shot, reason: not_run } }
  var journal = Journal.lock(folder.journal(), edit book, folder.read_request_numbers())

  number = parse(shot) else fail Refusal { shot, reason: not_run }
  if book.ledger.shots.get(number)?.stage is not some(:accepted(_, _)) {
    if book.find_obstacle(number) is some(obstacle) {
      fail Refusal { shot, reason: explain(book, number, obstacle) }
    }

    if book.find_missed_doubt(number) is some(note) {
      fail Refusal { shot, reason: "its pictures are in doubt: {note}" }
    }

    accept(edit book, edit journal, number)
  }

  io.write_stdout(report.status(book))
}

fn accept(edit book: Logbook, edit journal: Journal, number: Size) {
  // Only a shot that's held to the rules on scales and second pictures is let into an average.
  proved require book.details.get(number)?.setup is not none

  book.apply(:kept(Keep { number }))
  journal.drop_unfinished_line()
  journal.save([:kept(Keep { number })])
}

fn parse(shot: ShotNumber) -> Size? { Size.of(try shot.to_int()) }

fn explain(book: Logbook, number: Size, obstacle: Obstacle) -> Text {
  match obstacle {
    :not_run => not_run
    :reference => "it's a reference"
    :other_outcome if book.ledger.shots[number].stage is :fired | :held => "it's pending"
    :other_outcome => "it {report.outcome(book, number)}"
    :no_references => "the references before and after it haven't both passed"
    :old_scale(own, latest) => "it was counted with other imaging: {own.differences(latest)}"
    :no_room => {
      name = book.name_of(book.ledger.shots[number].subject)
      "{name} has as many shots accepted, pending and requested as its target, so raise that first"
    }
  }
}
