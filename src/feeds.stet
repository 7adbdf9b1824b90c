// Follows the logs that the sequencer, the camera and the other instruments add lines to.
import io
import streams
import system
import ./assembler { Trigger }
import ./plan { Finite, Millis }

pub type Feed {
  path: Path,
  file: io.Stat? = none,
  position: Size = 0,
  lines_read: Size = 0,
  replacements: Size = 0,
}

pub fn Feed.new(path: Path) -> Feed { Feed { path } }

// Passes the words of each new line to `handle`, which returns false if they make no sense. A line
// isn't read until it has its newline, since half a number is another number. A log that isn't
// there yet is empty, and one that has been replaced or cut is read from its start. `handle` is
// also told how often that has happened.
pub fn Feed.read_new(edit self, handle: fn([Str], Size) -> Bool) {
  file = io.open(@path) catch io.Error { reason: :missing, .. } { return }
  stat = file.stat()
  if @file is some(known) and (not stat.is_same_file(known) or stat.size < @position) {
    Log.line("{file.name} has been replaced, so it's read from its start")
    (@position, @lines_read) = (0, 0)
    @replacements += 1
  }

  @file = stat
  var reader = file.reader(at: @position, max_bytes: stat.size - @position)
  var lines = streams.LineReader.new(system.no_limit)
  while lines.next(() => reader.next()) and lines.line_with_ending().ends_with("\n") {
    @position += lines.line_with_ending().size
    @lines_read += 1
    line = lines.line().utf8_lossy()
    if not line.is_blank() and not handle(line.words().list(), @replacements) {
      Log.line("{file.name}: line {@lines_read} makes no sense, and is ignored")
    }
  }
}

pub type SequencerLine = fired(Trigger) | skipped(SkipLine)

// A skip has no time, so only its place tells a line that's read again from a new one.
pub data SkipLine { number: Int, place: Place }

// The latest trigger in the log, and how many skips have followed it. Unlike a line number, this
// survives the trimming of older lines, and isn't used again by the later lines of a new log.
pub data Place { after: Trigger? = none, skips: Size = 0 }

pub type SequencerFeed { feed: Feed, place: Place = Place {}, replacements: Size = 0 }

pub fn SequencerFeed.new(path: Path) -> SequencerFeed { SequencerFeed { feed: Feed(path) } }

pub fn SequencerFeed.read_new(edit self, handle: fn(SequencerLine)) {
  @feed.read_new((words, replacements) => {
    if replacements != @replacements { (@place, @replacements) = (Place {}, replacements) }
    line = parse_sequencer_line(words, @place) else return false
    match line {
      :fired(trigger) => @place = Place { after: trigger }
      :skipped(_) => @place.skips += 1
    }

    handle(line)
    true
  })
}

// Reads "TIME NUMBER" or "skip NUMBER".
fn parse_sequencer_line(words: [Str], place: Place) -> SequencerLine? {
  match words {
    ["skip", number] => :skipped(SkipLine { number: try number.to_int(), place })
    [time, number] => :fired(Trigger { time: try parse_time(time), number: try number.to_int() })
    else => none
  }
}

// Reads "TIME".
pub fn parse_picture_line(words: [Str]) -> Millis? {
  [time] = words else return none
  parse_time(time)
}

// Reads "TIME VALUE".
pub fn parse_reading_line(words: [Str]) -> (Millis, Finite)? {
  [time, value] = words else return none
  (try parse_time(time), try Finite.of(try value.to_float()))
}

fn parse_time(word: Str) -> Millis? { Millis.of(try word.parse_digits(10)) }
