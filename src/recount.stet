// Counts the accepted shots and passed references again, with the plan's present imaging.
import cores
import io
import system
import ./average { Average }
import ./estimator
import ./imaging
import ./lab { Lab }
import ./ledger { Subject }
import ./logbook { Logbook }
import ./matching { PictureTimes }
import ./notes
import ./report

data Candidate { number: Size, subject: Subject, pictures: PictureTimes? }

type Outcome = counted(atoms: Int) | left_out(reason: Text)

// A row of the table. The average is of those of its shots that could be counted.
data Group { shots: Size = 0, average: Average = Average() }

pub fn run(folder: Lab) {
  // It changes no file.
  claim never uses files except [files.read]

  book = folder.read_logbook()
  candidates = find_candidates(book)
  outcomes = cores.map(candidates, candidate => count_again(folder, book, candidate))

  for at, candidate in candidates {
    if outcomes[at] is :left_out(reason) {
      message = "shot {candidate.number} ({book.name_of(candidate.subject)}) is left out: {reason}"
      Log.line(system.unquoted_line(message))
    }
  }

  io.write_stdout(summary(book, candidates, outcomes))
}

fn find_candidates(book: Logbook) -> List<Candidate> {
  // Every accepted shot and passed reference is there, once, in order of number, and no other is.
  claim every number, shot in book.ledger.shots {
    (shot.stage is :accepted(_, _) | :passed) == any candidate in result {
      candidate.number == number and candidate.subject == shot.subject
    }
  }

  claim every candidate in result { candidate.number < book.ledger.shots.size }
  claim every at in 1..result.size { result[at - 1].number < result[at].number }

  var candidates = List<Candidate>()
  for number, shot in book.ledger.shots {
    if shot.stage is :accepted(_, _) | :passed {
      pictures = book.find_pictures(number)
      candidates.push(Candidate { number, subject: shot.subject, pictures })
    }
  }

  candidates
}

fn count_again(folder: Lab, book: Logbook, candidate: Candidate) -> Outcome {
  times =
    candidate.pictures else return :left_out("the journal is too old to say which pictures it had")
  files = estimator.read_pictures(folder, times) catch e {
    if e.reason is :missing { return :left_out(e.unquoted()) }
    fail e
  }

  count = files.count_atoms(book.plan) catch doubt { return :left_out(doubt.message) }
  if book.rules_out_size(candidate.number, count.size) { return :left_out(notes.other_size) }
  if imaging.has_light_changed_too_much(book.plan.imaging, count) {
    return :left_out(notes.light_change)
  }

  :counted(count.atoms)
}

fn summary(book: Logbook, candidates: [Candidate], outcomes: [Outcome]) -> Text {
  var groups = Map<Subject, Group>()
  for index in 0..book.plan.settings.size { groups[:setting(index)] = Group {} }
  groups[:reference] = Group {}

  for at, candidate in candidates {
    edit group = groups[candidate.subject]
    group.shots += 1
    if outcomes[at] is :counted(atoms) { group.average.add(atoms) }
  }

  var rows: List<List<Text>> = [["setting", "shots", "recounted", "atoms", "error"]]
  for subject, group in groups {
    rows.push(report.row(book.name_of(subject), [group.shots, group.average.count], group.average))
  }

  report.lay_out(rows)
}
