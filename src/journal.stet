// The logbook's entries on disk, which are the worker's only saved state. Each line is a JSON array
// of the entries that were saved together. A line is synced before the next is begun, so a crash
// can only damage the last one, and nothing has been done on the strength of that.
import io
import json
import streams
import system
import ./logbook { Entry, Logbook }

pub data BadJournal { path: Text, line_number: Int, reason: LogLine }

pub BadJournal is Shown {
  fn text(self) -> LogLine { "{@path}: line {@line_number}: {@reason}" }
}

pub data InUse { path: Text }

pub InUse is Shown {
  fn text(self) -> LogLine { "another worker is using {@path}" }
}

// Only one program at a time can have a Journal open.
pub type Journal { appender: io.Appender }

// Applies the saved entries to a new logbook, and opens the journal to add more.
pub fn Journal.open(path: Path, edit book: Logbook) -> Journal {
  var appender = io.open_appender(path, wait: 0s) catch io.Error { reason: :busy, .. } {
    fail InUse { path: path.display() }
  }

  end = replay(appender.file, edit book)
  if end < appender.size {
    Log.line("dropping the journal's last line, which is unfinished")
    appender.cut_to(end)
  }

  // The last run may have been killed between a write and its sync.
  appender.sync()
  Journal { appender }
}

pub fn Journal.save(edit self, entries: [Entry]) {
  claim if succeeds and not entries.is_empty() { io.Appender.sync returned _ }

  if entries.is_empty() { return }
  @appender.add("{json.encode(entries)}\n")
  @appender.sync()
}

// Applies the saved entries to a new logbook. A worker may be running meanwhile.
pub fn read_into(path: Path, edit book: Logbook) {
  file = io.open(path) catch io.Error { reason: :missing, .. } { return }
  _ = replay(file, edit book)
}

// Returns where the last good line ends.
fn replay(file: io.File, edit book: Logbook) -> Size {
  var reader = file.reader(max_bytes: file.size()), lines = streams.LineReader.new(system.no_limit)
  var end = 0
  while lines.next(() => reader.next()) {
    line_number = lines.number
    entries = decode(lines.line_with_ending()) else {
      if not lines.next(() => reader.next()) { break }
      fail BadJournal { path: file.name, line_number, reason: "it's damaged" }
    }

    for entry in entries {
      book.apply(entry) catch e {
        fail BadJournal { path: file.name, line_number, reason: "{e}" }
      }
    }

    end = lines.at
  }

  end
}

fn decode(line: [u8]) -> List<Entry>? {
  text = try line.utf8()
  json.try_decode<List<Entry>>(try text.strip_suffix("\n"))
}
