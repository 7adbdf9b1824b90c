import clock { FakeRandom }
import system { Disks, FakeDisk, FakeLog }
import ./plan { Finite, Millis, latest_time }
import ./samples { sample_entries, sample_logbook, sample_plan }
import ./sightings { Reading, Sighting }

with Fs, Disk, Disks, FileInfo, FileControl = FakeDisk.new(),
  Random = FakeRandom.new(),
  Log = FakeLog.new()

fn add(entries: [Entry]) {
  var book = Logbook(sample_plan())
  var journal = Journal.open("journal", edit book, RequestFiles {})
  journal.save(entries)
}

fn read_back() -> Logbook {
  var book = Logbook(sample_plan())
  read_into("journal", edit book, RequestFiles {})
  book
}

test "what's saved is read back" {
  expect read_back().ledger.shots.is_empty()
  for batch in sample_entries().chunks(5) { add(batch) }
  expect read_back().ledger.shots == sample_logbook().ledger.shots
  expect read_back().details == sample_logbook().details
  expect read_back().triggers.list_between(0, latest_time)
    == sample_logbook().triggers.list_between(0, latest_time)
}

// If it weren't, its line would be taken for a second reading after a restart.
test "a reading is read back exactly" (time: Millis, value: Finite) {
  sighting = Sighting { time, reading: Reading { instrument: "laser", value } }
  add([:seen(sighting)])
  expect read_back().sightings.has(sighting)
}

test "a last line that a crash cut short or spoiled is dropped whole" {
  entries = sample_entries()
  add(entries[..3])
  saved = Fs.files["journal"].size
  add(entries[3..9])
  match each(0, 1, 2) {
    0 => Fs.files["journal"].truncate(saved + 70)
    1 => _ = Fs.files["journal"].pop()
    else => Fs.files["journal"][saved + 70] = 0
  }

  expect read_back().ledger.shots.size == 1
  add(entries[3..])
  expect read_back().ledger.shots == sample_logbook().ledger.shots
}

test "damage before the last line is reported, and nothing is cut" {
  for batch in sample_entries().chunks(5) { add(batch) }
  Fs.files["journal"][20] = 0
  before = copy Fs.files["journal"]
  expect add([]) fails BadJournal { line_number: 1, .. }
  expect Fs.files["journal"] == before
}

test "a change to any byte before the last line is reported, even if it still makes sense" {
  set_time_limit(120s)
  for batch in sample_entries()[..7].chunks(3) { add(batch) }
  good = copy Fs.files["journal"]
  last_newline = good[..good.size - 1].find_last('\n') else panic("there are three lines")
  for at in 0..=last_newline {
    for wrong in [good[at] ^ 1, good[at] ^ 32] {
      Fs.files["journal"][at] = wrong
      expect read_back() fails BadJournal { .. }
    }

    Fs.files["journal"][at] = good[at]
  }
}

test "a last line may be cut short at any byte" {
  for batch in sample_entries()[..6].chunks(3) { add(batch) }
  while Fs.files["journal"].pop() is not none and Fs.files["journal"].has('\n') {
    expect read_back().ledger.shots.size == 1
  }
}

test "a line that's missing is reported, even if the others make sense without it" {
  entries = sample_entries()
  for batch in [entries[..2], entries[2..3], entries[3..6]] { add(batch) }
  text = io.read_text("journal")
  io.save("journal", "{text.lines()[0]}\n{text.lines()[2]}\n")
  expect add([]) fails BadJournal { line_number: 2, .. }
}

test "a journal without checksums is carried on, and its next line protects it" {
  io.save(
    "journal",
    """
      [\{"event":"requested","number":0,"subject":"reference"}]
      [\{"event":"fired","time":3000,"number":0}]
      [\{"event":"sett
      """,
  )
  add(sample_entries()[2..])
  expect read_back().details == sample_logbook().details

  io.save("journal", io.read_text("journal").replace(`"time":3000,`, `"time":3001,`))
  expect read_back() fails BadJournal { line_number: 3, .. }
}

test "a sound last line from a later version isn't taken for a crash" {
  io.save("journal", seal(0, `[{"event":"paused"}]`))
  expect add([]) fails BadJournal { line_number: 1, .. }
}

test "a line that's there twice is reported" {
  add(sample_entries())
  add(sample_entries())
  expect read_back() fails BadJournal { line_number: 2, .. }
}

test "only one writer has the journal, and readers don't wait for it" {
  var book = Logbook(sample_plan())
  var journal = Journal.open("journal", edit book, RequestFiles {})
  journal.save(sample_entries())
  expect add([]) fails InUse { .. }
  expect read_back().ledger.shots.size == 13
}
