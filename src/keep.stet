// Overrules the wild readings that spoiled a shot. It goes by the journal alone, and by the rules
// in keeping.stet.
import io
import system
import ./entries { Keep }
import ./journal { Journal }
import ./keeping { Obstacle, find_obstacle }
import ./lab { Lab }
import ./logbook { Logbook }
import ./notes
import ./report

// It's held as text, since a number that's too large for an Int is still one that hasn't been run.
pub type ShotNumber = Text
  where not it.is_empty() and it.bytes.all(c => c.is_digit()), "must be a whole number, 0 or more"

pub data Refusal { shot: ShotNumber, reason: Text }

pub Refusal is Shown {
  fn text(self) -> LogLine {
    system.unquoted_line("shot {@shot} can't be kept: {@reason}")
  }
}

const not_run = "it hasn't been run"
const no_setup = "the release that judged it is too old to have saved its timing and imaging"

pub fn run(folder: Lab, shot: ShotNumber) {
  // Nothing is saved until a shot has passed the last check, and then success means that it was.
  claim before Journal.save(_, _) { find_obstacle returned none }
  claim if succeeds {
    after find_obstacle(_, _) returned none { Journal.save returned _ }
  }

  var book = Logbook(folder.read_plan())
  requests = folder.read_request_files()

  // Taking the journal would create it.
  if not io.exists(folder.journal()) {
    requests.check_folder_is_new(folder.journal())
    fail Refusal { shot, reason: not_run }
  }

  var file = Journal.lock(folder.journal(), edit book, requests)

  number = parse(shot) else fail Refusal { shot, reason: not_run }
  if book.ledger.shots.get(number)?.stage is not some(:accepted(_, _)) {
    if find_obstacle(book, number) is some(obstacle) {
      fail Refusal { shot, reason: explain(book, number, obstacle) }
    }

    accept(edit book, edit file, number)
  }

  // The worker can work any other line out again from the logs, but not this one.
  if book.details[number].is_kept { file.replace_with_copy(folder.journal()) }

  io.write_stdout(report.status(book))
}

fn accept(edit book: Logbook, edit file: Journal, number: Size) {
  // Only a shot that's held to the rules on scales and second pictures is let into an average.
  proved require book.details.get(number)?.setup is not none

  book.apply(:kept(Keep { number }))
  file.drop_unfinished_line()
  file.save([:kept(Keep { number })])
}

fn parse(shot: ShotNumber) -> Size? { Size.of(try shot.to_int()) }

fn explain(book: Logbook, number: Size, obstacle: Obstacle) -> Text {
  match obstacle {
    :not_run => not_run
    :reference => "it's a reference"
    :pending => "it's pending"
    :other_outcome => "it {report.outcome(book, number)}"
    :no_references => "the references before and after it haven't both passed"
    :other_scale(own, latest) => "it was counted with other imaging: {own.differences(latest)}"
    :no_setup(true) => no_setup
    :no_setup(false) => "{no_setup}, so a higher target won't help"
    :no_room => {
      name = book.name_of(book.ledger.shots[number].subject)
      "{name} has as many shots accepted, pending and requested as its target, so raise that first"
    }
    :size_unchecked => "its size is still to be checked, so run the worker first"
    :possible_stray => "it may be that {notes.stray}, so run the worker first"
  }
}
