import clock { FakeRandom }
import system { Disks, FakeDisk, FakeLog }
import ./samples { sample_entries, sample_logbook, sample_plan }

with Fs, Disk, Disks, FileInfo, FileControl = FakeDisk.new(),
  Random = FakeRandom.new(),
  Log = FakeLog.new()

fn add(entries: [Entry]) {
  var book = Logbook(sample_plan())
  var journal = Journal.open("journal", edit book)
  journal.save(entries)
}

fn read_back() -> Logbook {
  var book = Logbook(sample_plan())
  read_into("journal", edit book)
  book
}

test "what's saved is read back" {
  expect read_back().ledger.shots.is_empty()
  for batch in sample_entries().chunks(5) { add(batch) }
  expect read_back().ledger.shots == sample_logbook().ledger.shots
  expect read_back().details == sample_logbook().details
  expect read_back().unrequested == sample_logbook().unrequested
}

test "a last line that a crash cut short or spoiled is dropped whole" {
  entries = sample_entries()
  add(entries[..3])
  saved = Fs.files["journal"].size
  add(entries[3..9])
  match each(0, 1, 2) {
    0 => Fs.files["journal"].truncate(saved + 70)
    1 => _ = Fs.files["journal"].pop()
    else => Fs.files["journal"][saved + 70] = 0
  }

  expect read_back().ledger.shots.size == 1
  add(entries[3..])
  expect read_back().ledger.shots == sample_logbook().ledger.shots
}

test "damage before the last line is reported, and nothing is cut" {
  for batch in sample_entries().chunks(5) { add(batch) }
  Fs.files["journal"][20] = 0
  before = copy Fs.files["journal"]
  expect add([]) fails BadJournal { line_number: 1, .. }
  expect Fs.files["journal"] == before
}

test "a line that's there twice is reported" {
  add(sample_entries())
  add(sample_entries())
  expect read_back() fails BadJournal { line_number: 2, .. }
}

test "only one writer has the journal, and readers don't wait for it" {
  var book = Logbook(sample_plan())
  var journal = Journal.open("journal", edit book)
  journal.save(sample_entries())
  expect add([]) fails InUse { .. }
  expect read_back().ledger.shots.size == 13
}
