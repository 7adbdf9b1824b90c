// Follows the logs that the sequencer, the camera and the other instruments add lines to.
import io
import streams
import system
import ./plan { Finite, Millis }
import ./triggers { Trigger }

// Lines hold times, so this much of a log is enough to tell it from another.
const remembered_bytes = 256

const byte_order_mark = "\u{feff}"

pub type Feed {
  path: Path,
  file: io.Stat? = none,
  position: Size = 0,
  last_read: List<u8> = [],  // the bytes just before `position`
  lines_read: Size = 0,
  replacements: Size = 0,
}

pub fn Feed.new(path: Path) -> Feed { Feed { path } }

// Passes the words of each new line to `handle`, which returns false if they make no sense. A line
// isn't read until it has its newline, since half a number is another number. A log that isn't
// there yet is empty, and one that has been replaced or cut is read from its start. `handle` is
// also told how often that has happened.
pub fn Feed.read_new(edit self, handle: fn([Str], Size) -> Bool) {
  file = io.open(@path) catch io.Error { reason: :missing, .. } { return }
  stat = file.stat()
  if @file is some(known) and not (stat.is_same_file(known) and @can_go_on(file, stat)) {
    Log.line("{file.name} has been replaced, so it's read from its start")
    (@position, @last_read, @lines_read) = (0, [], 0)
    @replacements += 1
  }

  @file = stat
  var reader = file.reader(at: @position, max_bytes: stat.size - @position)
  var lines = streams.LineReader.new(system.no_limit)
  while lines.next(() => reader.next()) and lines.line_with_ending().ends_with("\n") {
    @position += lines.line_with_ending().size
    @last_read.extend(lines.line_with_ending())
    @last_read.remove_range(0, max(@last_read.size - remembered_bytes, 0))
    @lines_read += 1
    text = lines.line().utf8_lossy()
    line = text.trim_prefix(byte_order_mark)
    if not line.is_blank() and not handle(line.words().list(), @replacements) {
      Log.line("{file.name}: line {@lines_read} makes no sense, and is ignored")
    }
  }
}

// The size alone can't show a cut, since the log may have grown again. Nor can the file's identity
// show a new log, since a removed file's is soon used again.
fn Feed.can_go_on(self, file: io.File, stat: io.Stat) -> Bool {
  stat.size >= @position
    and file.read_exact(@position - @last_read.size, @last_read.size) == @last_read
}

pub type SequencerLine = fired(Trigger) | skipped(SkipLine)

// A skip has no time, so only its place tells a line that's read again from a new one.
pub data SkipLine { number: Int, place: Place }

// The latest trigger in the log, and how many skips have followed it. Unlike a line number, this
// survives the trimming of older lines, and isn't used again by the later lines of a new log.
pub data Place { after: Trigger? = none, skips: Size = 0 }

pub type SequencerFeed { feed: Feed, place: Place = Place {}, replacements: Size = 0 }

pub fn SequencerFeed.new(path: Path) -> SequencerFeed { SequencerFeed { feed: Feed(path) } }

pub fn SequencerFeed.read_new(edit self, handle: fn(SequencerLine)) {
  @feed.read_new((words, replacements) => {
    if replacements != @replacements { (@place, @replacements) = (Place {}, replacements) }
    line = parse_sequencer_line(words, @place) else return false
    match line {
      :fired(trigger) => @place = Place { after: trigger }
      :skipped(_) => @place.skips += 1
    }

    handle(line)
    true
  })
}

// Reads "TIME NUMBER" or "skip NUMBER".
fn parse_sequencer_line(words: [Str], place: Place) -> SequencerLine? {
  match words {
    ["skip", number] => :skipped(SkipLine { number: try number.to_int(), place })
    [time, number] => :fired(Trigger { time: try parse_time(time), number: try number.to_int() })
    else => none
  }
}

// Reads "TIME".
pub fn parse_picture_line(words: [Str]) -> Millis? {
  [time] = words else return none
  parse_time(time)
}

// Reads "TIME VALUE".
pub fn parse_reading_line(words: [Str]) -> (Millis, Finite)? {
  [time, value] = words else return none
  (try parse_time(time), try Finite.of(try value.to_float()))
}

fn parse_time(word: Str) -> Millis? { Millis.of(try word.parse_digits(10)) }
