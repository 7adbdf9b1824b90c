// The logbook's entries on disk, which are the worker's only saved state. Each line is a JSON
// object with the entries that were saved together. A line is synced before the next is begun, so a
// crash can only damage the last one, and nothing has been done on the strength of that.
import crc
import io
import json
import streams
import system
import ./logbook { Entry, Logbook }
import ./setup { Setup }

pub data BadJournal { path: Text, line_number: Int, reason: LogLine }

pub BadJournal is Shown {
  fn text(self) -> LogLine { "{@path}: line {@line_number}: {@reason}" }
}

pub data LostRequest { path: Text, number: Int }

pub LostRequest is Shown {
  fn text(self) -> LogLine {
    "{@path}: its end is lost or damaged, since shot {@number} has been requested but isn't in it"
  }
}

pub data InUse { path: Text }

pub InUse is Shown {
  fn text(self) -> LogLine { "another worker is using {@path}" }
}

// Only one program at a time can have a Journal open. `end` is where its last good line ends.
pub type Journal { appender: io.Appender, checksum: u32, end: Size }

// Locks the journal for a worker. If it can't be carried on under the logbook's plan, it's left
// just as it was.
pub fn Journal.open(path: Path, edit book: Logbook, published: [Int] = []) -> Journal {
  var journal = Journal.lock(path, edit book, published)
  book.check_scale(Setup.of(book.plan).scale)
  journal.drop_unfinished_line()
  journal
}

// Applies the saved entries to a new logbook, and holds the journal without changing it.
// `published` has the numbers on the request list. They were saved first, so no crash could have
// lost one.
pub fn Journal.lock(path: Path, edit book: Logbook, published: [Int]) -> Journal {
  claim if succeeds { io.Appender.sync returned _ }
  claim io.Appender.add never called and io.Appender.cut_to never called

  var appender = io.open_appender(path, wait: 0s) catch io.Error { reason: :busy, .. } {
    fail InUse { path: path.display() }
  }

  (end, checksum) = replay(appender.file, edit book)
  if published.max() is some(number) and number >= book.ledger.shots.size {
    fail LostRequest { path: path.display(), number }
  }

  // The last run may have been killed between a write and its sync.
  appender.sync()
  Journal { appender, checksum, end }
}

// This has to be done before anything is saved.
pub fn Journal.drop_unfinished_line(edit self) {
  if @end == @appender.size { return }
  Log.line("dropping the journal's last line, which is unfinished")
  @appender.cut_to(@end)
  @appender.sync()
}

pub fn Journal.save(edit self, entries: [Entry]) {
  claim if succeeds and not entries.is_empty() { io.Appender.add returned _ }
  claim if succeeds {
    after io.Appender.add(_, _) returned _ { io.Appender.sync returned _ }
  }

  if entries.is_empty() { return }
  line = seal(@checksum, json.encode(entries))
  @appender.add(line)
  @appender.sync()
  (@end, @checksum) = (@appender.size, crc.crc32c(@checksum, line))
}

// Applies the saved entries to a new logbook. A worker may be running meanwhile.
pub fn read_into(path: Path, edit book: Logbook) {
  file = io.open(path) catch io.Error { reason: :missing, .. } { return }
  _ = replay(file, edit book)
}

// Returns where the last good line ends, and the checksum of the file up to there.
fn replay(file: io.File, edit book: Logbook) -> (Size, u32) {
  var reader = file.reader(max_bytes: file.size()), lines = streams.LineReader.new(system.no_limit)
  var end = 0, checksum = u32(0), is_sealed = false
  while lines.next(() => reader.next()) {
    line_number = lines.number
    line = lines.line_with_ending()

    // The first release wrote bare arrays. The first sealed line vouches for those before it.
    is_sealed = is_sealed or not line.starts_with("[")
    entries = (if is_sealed { unseal(checksum, line) } else { decode_bare(line) }) catch flaw {
      if flaw is :damaged and not is_joined(line) and not lines.next(() => reader.next()) { break }
      fail BadJournal { path: file.name, line_number, reason: flaw.message }
    }

    for entry in entries {
      book.apply(entry) catch e {
        fail BadJournal { path: file.name, line_number, reason: "{e}" }
      }
    }

    (end, checksum) = (lines.at, crc.crc32c(checksum, line))
  }

  (end, checksum)
}

// A crash can only cause the first of these.
table Flaw  | message: LogLine {
  damaged   | "it's damaged"
  misplaced | "a line before it has been changed, added or removed"
  unknown   | "it has an entry that this version can't read"
}

const opening = `{"crc":"`

// `crc` is the checksum of the rest of the line, and `after` is that of all the lines before it.
fn seal(checksum: u32, entries: Str) -> Text {
  rest = "{link(checksum)}{entries}}\n"
  head(rest) + rest
}

fn head(rest: [u8]) -> Text { opening + crc.crc32c(0, rest).hex(8) + `",` }
fn link(checksum: u32) -> Text { `"after":"` + checksum.hex(8) + `","entries":` }

fn unseal(checksum: u32, line: [u8]) -> List<Entry> {
  (_, some(rest)) = line.cut(',') else fail Flaw.damaged
  fields = rest.strip_suffix("}\n") else fail Flaw.damaged
  if not line.starts_with(head(rest)) { fail Flaw.damaged }
  entries = fields.strip_prefix(link(checksum)) else fail Flaw.misplaced
  json.decode_saved<List<Entry>>(entries) catch _ { fail Flaw.unknown }
}

fn decode_bare(line: [u8]) -> List<Entry> {
  if not line.ends_with("\n") { fail Flaw.damaged }
  json.decode_saved<List<Entry>>(line) catch _ { fail Flaw.damaged }
}

// True if a lost newline has made two lines look like one.
fn is_joined(line: [u8]) -> Bool { not line.is_empty() and line[1..].contains(opening) }
