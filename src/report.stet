// What people and the sequencer are shown of a logbook.
import csv
import unicode
import ./average { Average }
import ./entries { Entry, Withdrawal }
import ./ledger { Stage }
import ./logbook { Logbook }
import ./plan { Name }

// A line for each request, with its number and its setting.
pub fn request_list(book: Logbook) -> Text {
  var list = ""
  for number in book.ledger.first_requested..book.ledger.shots.size {
    list.add("{number} {book.name_of(book.ledger.shots[number].subject)}\n")
  }

  list
}

// The running averages, and how many more shots each setting needs.
pub fn status(book: Logbook) -> Text {
  var rows: List<List<Text>> = [
    ["setting", "target", "accepted", "pending", "requested", "needs", "atoms", "error"],
  ]
  averages = book.averages()
  for index, tally in book.ledger.tallies {
    counts = [
      tally.target,
      tally.accepted,
      tally.pending,
      tally.requested,
      tally.target - tally.accepted,
    ]
    rows.push(row(book.name_of(:setting(index)), counts, averages[index]))
  }

  "{lay_out(rows)}{state_of_apparatus(book)}\n"
}

pub fn row(name: Name, counts: [Int], average: Average) -> List<Text> {
  estimates = [average.mean(), average.standard_error()]
  [name]
    + counts.map(count => "{count}")
    + estimates.map(estimate => estimate.map(atoms => atoms.to_fixed(1)) else "-")
}

pub fn lay_out(rows: [List<Text>]) -> Text {
  alignments = List.filled_by(rows[0].size, column => {
    if column == 0 { unicode.Align.left } else { unicode.Align.right }
  })

  unicode.format_table(rows, alignments)
}

fn state_of_apparatus(book: Logbook) -> Text {
  if book.ledger.is_finished() { return "Every setting has reached its target." }
  shots = book.ledger.shots
  number = shots.find_last_where(shot => shot.subject is :reference and shot.is_settled())
    else return "No reference shot has come in yet."
  "The latest reference, shot {number}, {outcome(book, number)}."
}

// Returns what the operator should be told about an entry, if anything.
pub fn trouble(book: Logbook, entry: Entry) -> Text? {
  number = match entry {
    :skipped(skip) => skip.number
    :overlapped(trigger) | :withdrawn(Withdrawal { trigger, .. }) => Size(trigger.number)
    :settled(settlement) if settlement.finding.fault is not none => settlement.number
    :unrequested(trigger) if trigger.number >= 0 => {
      return "the trigger at {trigger.time} is ignored, as {trigger.number} isn't on the list"
    }
    :requested(_)
      | :fired(_)
      | :settled(_)
      | :unrequested(_)
      | :early_skip(_)
      | :setup(_)
      | :seen(_)
      | :kept(_)
      | :sized(_)
      | :stray(_) => return none
  }

  "shot {number} ({book.name_of(book.ledger.shots[number].subject)}) {outcome(book, number)}"
}

// Says where a shot stands and why, as in "was incomplete: no dark picture".
pub fn outcome(book: Logbook, number: Size) -> Text {
  stage = book.ledger.shots[number].stage
  words = if stage is :passed | :rejected(:drifted) { label(stage) } else { "was {label(stage)}" }
  note = book.details[number].finding?.note else ""
  if note.is_empty() { words } else { "{words}: {note}" }
}

fn label(stage: Stage) -> Text {
  match stage {
    :requested => "requested"
    :fired | :held => "pending"
    :accepted(_, _) => "accepted"
    :passed => "passed"
    :rejected(reason) => reason.name
  }
}

// Every shot as CSV. An instrument's column has a prefix, so that it can't repeat another's name.
pub fn results(book: Logbook) -> Text {
  var writer = csv.Writer.for_programs(',', :lf)
  instruments = book.plan.instruments
  shows_light = book.plan.imaging.light_region is not none
  var titles: List<Text> = ["shot", "setting", "time", "status", "atoms", "before", "after", "note"]
  if shows_light { titles.push("light") }
  writer.write_row(titles + instruments.map(instrument => "reading:{instrument.name}"))

  for number, shot in book.ledger.shots {
    details = book.details[number]
    (before, after): (Int?, Int?) = if shot.stage is :accepted(first, second) {
      (first, second)
    } else {
      (none, none)
    }

    var cells: List<Text> = [
      "{number}",
      book.name_of(shot.subject),
      cell(details.time),
      label(shot.stage),
      cell(details.finding?.atoms),
      cell(before),
      cell(after),
      details.finding?.note else "",
    ]
    if shows_light {
      cells.push(details.finding?.light?.ratio().to_fixed(4) else "")
    }

    readings = instruments.map(instrument => {
      if details.finding?.readings.get(instrument.name) is some(value) { "{value}" } else { "" }
    })

    writer.write_row(cells + readings)
  }

  writer.take_text()
}

fn cell(number: Int?) -> Text {
  if number is some(known) { "{known}" } else { "" }
}
