import clock { FakeRandom }
import system { Disks, FakeDisk, FakeLog }

with Fs, Disk, Disks, FileInfo, FileControl = FakeDisk.new(),
  Random = FakeRandom.new(),
  Log = FakeLog.new()

fn append(text: [u8]) { io.open_to_write("log").add(text) }

fn Feed.new_times(edit self) -> List<Int> {
  var times = List<Int>()
  @read_new((words, _) => {
    times.push(parse_picture_line(words) else return false)
    true
  })

  times
}

test "each line is read once, and only when it's whole" {
  var feed = Feed("log")
  expect feed.new_times() == []
  append("1\r\n\n2\n3")
  expect feed.new_times() == [1, 2]
  expect feed.new_times() == []
  append("4\n")
  expect feed.new_times() == [34] and Log.lines.is_empty()
}

type WriteSize = Int where 1 <= it <= 40

test "a log reads the same in any system's style of text, wherever its writes are split" (
  times: List<Millis>,
  write_size: WriteSize,
) {
  start = each("", "\u{feff}")
  (indent, ending) = (each("", " ", "\t"), each("\n", "\r\n", " \r\n\r\n"))
  text = start + times.map(time => "{indent}{time}{ending}").join("")

  var feed = Feed("log"), seen = List<Int>()
  for piece in text.bytes.chunks(write_size) {
    append(piece)
    seen += feed.new_times()
  }

  expect seen == times.map(time => Int(time)) and Log.lines.is_empty()
}

test "a line that makes no sense is reported, and the next is read" {
  var feed = Feed("log")
  append(concat(["1\nx\n", [0xff, 0], "\n4\n"]))
  expect feed.new_times() == [1, 4]
  expect Log.lines.size == 2 and Log.lines[1].contains("line 3 makes no sense")
}

test "a log that's cut or replaced is read from its start" {
  var feed = Feed("log")
  append("11\n12\n")
  expect feed.new_times() == [11, 12]

  io.open_to_write("log").resize(0)
  append("13\n")
  expect feed.new_times() == [13]

  io.rename("log", "log.old")
  append("14\n15\n")
  expect feed.new_times() == [14, 15]
}

type Change = add_line(digits: Digits) | trim | begin_again | read

type Digits = Int where 1 <= it <= 9

test "however a log is cut and grows, all of its lines are read, and no part of one" (
  changes: List<Change>,
) {
  var feed = Feed("log"), in_log = List<Int>(), seen = Set<Int>()
  for index, change in changes + [Change.read] {
    match change {
      :add_line(digits) => in_log.push((index + 1) * 10.pow(digits) + digits)
      :trim => in_log = copy in_log.last_items(in_log.size / 2)
      :begin_again => in_log.clear()
      :read => {
        times = feed.new_times()
        seen.extend(times)
        expect times.all(time => in_log.has(time)) and in_log.all(time => seen.has(time))
      }
    }

    // The file is written in place, so it keeps its identity.
    io.open_to_write("log").resize(0)
    append(in_log.map(time => "{time}\n").join(""))
  }
}

fn SequencerFeed.new_skips(edit self) -> List<SkipLine> {
  var skips = List<SkipLine>()
  @read_new(line => if line is :skipped(skip) { skips.push(skip) })
  skips
}

test "a skip is known again in a trimmed log, and isn't taken for another with the same words" {
  var feed = SequencerFeed("log")
  append("skip 2\n1000 0\nskip 2\nskip 2\n2000 1\nskip 2\n")
  skips = feed.new_skips()
  expect Set.of(skips).size == 4

  io.save("log", "1000 0\nskip 2\nskip 2\n2000 1\nskip 2\n")
  expect feed.new_skips() == skips[1..]

  io.save("log", "3000 -1\nskip 2\n")
  expect feed.new_skips() is [skip] and not skips.has(skip)
}

test "the sequencer's lines" {
  place = Place {}
  expect parse_sequencer_line(["5000", "7"], place) == :fired(Trigger { time: 5000, number: 7 })
  expect parse_sequencer_line(["0", "-1"], place) == :fired(Trigger { time: 0, number: -1 })
  expect parse_sequencer_line(["skip", "7"], place) == :skipped(SkipLine { number: 7, place })
  line = each("5000", "5000 7 8", "-1 7", "5.5 7", "5000 x", "skip", "1000000000000001 7")
  expect parse_sequencer_line(line.words().list(), place) is none
}

test "a reading is a finite number" {
  expect parse_reading_line(["5000", "-1.5e3"]) == (5000, -1500.0)
  expect parse_reading_line(["5000", each("nan", "inf", "1e999", "1,5")]) is none
}
