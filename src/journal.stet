// The logbook's entries on disk, which are the worker's only saved state. Each line is a JSON
// object with the entries that were saved together. A line is synced before the next is begun, so a
// crash can only damage the last one, and nothing has been done on the strength of that.
import crc
import io
import json
import streams
import system
import ./entries { Entry }
import ./logbook { Logbook }
import ./setup { Setup }

pub data BadJournal { path: Text, line_number: Int, reason: LogLine }

pub BadJournal is Shown {
  fn text(self) -> LogLine { "{@path}: line {@line_number}: {@reason}" }
}

// What the files beside the journal say of it. They're written after it, so if they're read before
// it, neither a crash nor a running worker can put them ahead of it.
pub data Published { is_begun: Bool = false, last_request: Int? = none }

// `number` is a request that the journal lacks, if one is known.
pub data LostEnd { path: Text, number: Int? }

pub LostEnd is Shown {
  fn text(self) -> LogLine {
    number = @number else return "{@path}: its end is lost, along with all the rest of it"
    "{@path}: its end is lost or damaged, since shot {number} has been requested but isn't in it"
  }
}

pub data InUse { path: Text }

pub InUse is Shown {
  fn text(self) -> LogLine { "another worker is using {@path}" }
}

// Only one program at a time can have a Journal open. `end` is where its last good line ends.
pub type Journal { appender: io.Appender, checksum: u32, end: Size }

// Locks the journal for a worker. If it can't be carried on under the logbook's plan, it's left
// just as it was.
pub fn Journal.open(path: Path, edit book: Logbook, published: Published) -> Journal {
  var journal = Journal.lock(path, edit book, published)
  book.check_scale(Setup.of(book.plan).scale)
  journal.drop_unfinished_line()
  journal
}

// Applies the saved entries to a new logbook, and holds the journal without changing it.
pub fn Journal.lock(path: Path, edit book: Logbook, published: Published) -> Journal {
  claim if succeeds { has_every_request(book, published) }
  claim if succeeds { io.Appender.sync returned _ }
  claim io.Appender.add never called and io.Appender.cut_to never called

  // Opening it would create it.
  _ = exists(path, published)
  var appender = io.open_appender(path, wait: 0s) catch io.Error { reason: :busy, .. } {
    fail InUse { path: path.display() }
  }

  (end, checksum) = replay(appender.file, edit book)
  check_requests(path, book, published)

  // The last run may have been killed between a write and its sync.
  appender.sync()
  Journal { appender, checksum, end }
}

// This has to be done before anything is saved.
pub fn Journal.drop_unfinished_line(edit self) {
  if @end == @appender.size { return }
  Log.line("dropping the journal's last line, which is unfinished")
  @appender.cut_to(@end)
  @appender.sync()
}

pub fn Journal.save(edit self, entries: [Entry]) {
  claim if succeeds and not entries.is_empty() { io.Appender.add returned _ }
  claim if succeeds {
    after io.Appender.add(_, _) returned _ { io.Appender.sync returned _ }
  }

  if entries.is_empty() { return }
  line = seal(@checksum, json.encode(entries))
  @appender.add(line)
  @appender.sync()
  (@end, @checksum) = (@appender.size, crc.crc32c(@checksum, line))
}

// Puts a copy in the journal's place. If an earlier writer could neither sync its line nor remove
// it, that line reads back but isn't on the disk, and no later sync saves it.
pub fn Journal.replace_with_copy(take self, path: Path) {
  io.save_with(path, add => @appender.file.read_with(piece => add(piece)))
}

// Applies the saved entries to a new logbook. A worker may be running meanwhile. If this fails with
// LostEnd, the logbook has all that's left.
pub fn read_into(path: Path, edit book: Logbook, published: Published) {
  claim if succeeds { has_every_request(book, published) }

  if exists(path, published) { _ = replay(io.open(path), edit book) }
  check_requests(path, book, published)
}

// Returns false if there has never been a journal, and fails if it's gone.
pub fn exists(path: Path, published: Published) -> Bool {
  if io.exists(path) { return true }
  if published.is_begun {
    fail LostEnd { path: path.display(), number: published.last_request }
  }

  false
}

fn check_requests(path: Path, book: Logbook, published: Published) {
  if published.last_request is some(number) and number >= book.ledger.shots.size {
    fail LostEnd { path: path.display(), number }
  }
}

spec fn has_every_request(book: Logbook, published: Published) -> Bool {
  if published.last_request is some(last) { last < book.ledger.shots.size }
}

// Returns where the last good line ends, and the checksum of the file up to there.
fn replay(file: io.File, edit book: Logbook) -> (Size, u32) {
  var reader = file.reader(max_bytes: file.size()), lines = streams.LineReader.new(system.no_limit)
  var end = 0, checksum = u32(0), is_sealed = false
  while lines.next(() => reader.next()) {
    line_number = lines.number
    line = lines.line_with_ending()

    // The first release wrote bare arrays. The first sealed line vouches for those before it.
    is_sealed = is_sealed or not line.starts_with("[")
    entries = (if is_sealed { unseal(checksum, line) } else { decode_bare(line) }) catch flaw {
      if flaw is :damaged and not is_joined(line) and not lines.next(() => reader.next()) { break }
      fail BadJournal { path: file.name, line_number, reason: flaw.message }
    }

    for entry in entries {
      book.apply(entry) catch e {
        fail BadJournal { path: file.name, line_number, reason: "{e}" }
      }
    }

    (end, checksum) = (lines.at, crc.crc32c(checksum, line))
  }

  (end, checksum)
}

// A crash can only cause the first of these.
table Flaw  | message: LogLine {
  damaged   | "it's damaged"
  misplaced | "a line before it has been changed, added or removed"
  unknown   | "it has an entry that this version can't read"
}

const opening = `{"crc":"`

// `crc` is the checksum of the rest of the line, and `after` is that of all the lines before it.
fn seal(checksum: u32, entries: Str) -> Text {
  rest = "{link(checksum)}{entries}}\n"
  head(rest) + rest
}

fn head(rest: [u8]) -> Text { opening + crc.crc32c(0, rest).hex(8) + `",` }
fn link(checksum: u32) -> Text { `"after":"` + checksum.hex(8) + `","entries":` }

fn unseal(checksum: u32, line: [u8]) -> List<Entry> {
  (_, some(rest)) = line.cut(',') else fail Flaw.damaged
  fields = rest.strip_suffix("}\n") else fail Flaw.damaged
  if not line.starts_with(head(rest)) { fail Flaw.damaged }
  entries = fields.strip_prefix(link(checksum)) else fail Flaw.misplaced
  json.decode_saved<List<Entry>>(entries) catch _ { fail Flaw.unknown }
}

fn decode_bare(line: [u8]) -> List<Entry> {
  if not line.ends_with("\n") { fail Flaw.damaged }
  json.decode_saved<List<Entry>>(line) catch _ { fail Flaw.damaged }
}

// True if a lost newline has made two lines look like one.
fn is_joined(line: [u8]) -> Bool { not line.is_empty() and line[1..].contains(opening) }
