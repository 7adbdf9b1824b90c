// The logbook's entries on disk. A measurement is rebuilt from these alone, and the other files in
// out/ are only read to notice a loss (lost_end.stet).
//
// Each line is a JSON object with the entries that were saved together. A line is synced before the
// next is begun, so a crash can only damage the last one, and nothing has been done on the strength
// of that.
import crc
import io
import json
import streams
import system
import ./entries { Entry }
import ./logbook { Logbook }
import ./lost_end { RequestFiles, has_every_request }
import ./setup { Setup }

pub data BadJournal { path: Text, line_number: Int, reason: LogLine }

pub BadJournal is Shown {
  fn text(self) -> LogLine { "{@path}: line {@line_number}: {@reason}" }
}

pub data InUse { path: Text }

pub InUse is Shown {
  fn text(self) -> LogLine { "another worker is using {@path}" }
}

// Only one program at a time can have a Journal open. `end` is where its last good line ends.
pub type Journal { appender: io.Appender, checksum: u32, end: Size }

// Locks the journal for a worker. If it can't be carried on under the logbook's plan, it's left
// just as it was.
pub fn Journal.open(path: Path, edit book: Logbook, requests: RequestFiles) -> Journal {
  var journal = Journal.lock(path, edit book, requests)
  book.check_scale(Setup.of(book.plan).scale)
  journal.drop_unfinished_line()
  journal
}

// Applies the saved entries to a new logbook, and holds the journal without changing it.
pub fn Journal.lock(path: Path, edit book: Logbook, requests: RequestFiles) -> Journal {
  claim if succeeds { has_every_request(book, requests) }
  claim if succeeds { io.Appender.sync returned _ }
  claim io.Appender.add never called and io.Appender.cut_to never called

  // Opening it would create it, which is only right in a new folder.
  if not io.exists(path) { requests.check_folder_is_new(path) }
  var appender = io.open_appender(path, wait: 0s) catch io.Error { reason: :busy, .. } {
    fail InUse { path: path.display() }
  }

  (end, checksum) = replay(appender.file, edit book)
  requests.check_none_is_lost(path, book)

  // The last run may have been killed between a write and its sync.
  appender.sync()
  Journal { appender, checksum, end }
}

// This has to be done before anything is saved.
pub fn Journal.drop_unfinished_line(edit self) {
  if @end == @appender.size { return }
  Log.line("dropping the journal's last line, which is unfinished")
  @appender.cut_to(@end)
  @appender.sync()
}

pub fn Journal.save(edit self, entries: [Entry]) {
  claim if succeeds and not entries.is_empty() { io.Appender.add returned _ }
  claim if succeeds {
    after io.Appender.add(_, _) returned _ { io.Appender.sync returned _ }
  }

  if entries.is_empty() { return }
  line = seal(@checksum, json.encode(entries))
  @appender.add(line)
  @appender.sync()
  (@end, @checksum) = (@appender.size, crc.crc32c(@checksum, line))
}

// Puts a copy in the journal's place. If an earlier writer could neither sync its line nor remove
// it, that line reads back but isn't on the disk, and no later sync saves it.
pub fn Journal.replace_with_copy(take self, path: Path) {
  io.save_with(path, add => @appender.file.read_with(piece => add(piece)))
}

// Applies the saved entries to a new logbook. A worker may be running meanwhile. If this fails with
// LostEnd, the logbook has all that's left.
pub fn read_into(path: Path, edit book: Logbook, requests: RequestFiles) {
  claim if succeeds { has_every_request(book, requests) }

  if io.exists(path) {
    _ = replay(io.open(path), edit book)
  } else {
    requests.check_folder_is_new(path)
  }

  requests.check_none_is_lost(path, book)
}

// Returns where the last good line ends, and the checksum of the file up to there.
fn replay(file: io.File, edit book: Logbook) -> (Size, u32) {
  var reader = file.reader(max_bytes: file.size()), lines = streams.LineReader.new(system.no_limit)
  var end = 0, checksum = u32(0), is_sealed = false
  while lines.next(() => reader.next()) {
    line_number = lines.number
    line = lines.line_with_ending()

    // Lines from before checksums are bare arrays. The first sealed line vouches for those before
    // it.
    is_sealed = is_sealed or not line.starts_with("[")
    entries = (if is_sealed { unseal(checksum, line) } else { decode_bare(line) }) catch flaw {
      if flaw is :damaged and not is_joined(line) and not lines.next(() => reader.next()) { break }
      fail BadJournal { path: file.name, line_number, reason: flaw.message }
    }

    for entry in entries {
      book.apply(entry) catch e {
        fail BadJournal { path: file.name, line_number, reason: "{e}" }
      }
    }

    (end, checksum) = (lines.at, crc.crc32c(checksum, line))
  }

  (end, checksum)
}

// A crash can only cause the first of these.
table Flaw  | message: LogLine {
  damaged   | "it's damaged"
  misplaced | "a line before it has been changed, added or removed"
  unknown   | "it has an entry that this version can't read"
}

const opening = `{"crc":"`

// `crc` is the checksum of the rest of the line, and `after` is that of all the lines before it.
fn seal(checksum: u32, entries: Str) -> Text {
  rest = "{link(checksum)}{entries}}\n"
  head(rest) + rest
}

fn head(rest: [u8]) -> Text { opening + crc.crc32c(0, rest).hex(8) + `",` }
fn link(checksum: u32) -> Text { `"after":"` + checksum.hex(8) + `","entries":` }

fn unseal(checksum: u32, line: [u8]) -> List<Entry> {
  (_, some(rest)) = line.cut(',') else fail Flaw.damaged
  fields = rest.strip_suffix("}\n") else fail Flaw.damaged
  if not line.starts_with(head(rest)) { fail Flaw.damaged }
  entries = fields.strip_prefix(link(checksum)) else fail Flaw.misplaced
  json.decode_saved<List<Entry>>(entries) catch _ { fail Flaw.unknown }
}

fn decode_bare(line: [u8]) -> List<Entry> {
  if not line.ends_with("\n") { fail Flaw.damaged }
  json.decode_saved<List<Entry>>(line) catch _ { fail Flaw.damaged }
}

// True if a lost newline has made two lines look like one.
fn is_joined(line: [u8]) -> Bool { not line.is_empty() and line[1..].contains(opening) }
