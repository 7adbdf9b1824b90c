// A stand-in for the lab, for the tests that run main on a simulated machine.
import server/scenarios { main_host, read_file, wait, write_file }
import /src/samples { picture_file }

// What may go wrong with a shot.
pub type Mishap =
  | nothing
  | skipped
  | lost_picture(Picture)
  | lost_file
  | damaged_file(Picture)
  | blocked_probe
  | binned
  | extra_picture
  | lost_reading
  | bad_reading
  | drift

pub type Picture = Int where 0 <= it <= 2

// An overlapped shot loses its dark picture, and a warm-up's first picture falls in the gap.
// Nothing can show that until the warm-up's trigger is logged.
pub type Overlap = apart | hidden | revealed

pub data Run {
  number: Int,
  subject: Text,
  mishap: Mishap,
  overlap: Overlap,
  atoms: Int,
  rules: Rules,
  is_kept: Bool = false,
}

// What the plan says of the pictures and readings.
pub data Rules { tolerance_ms: Int = 20, instruments: List<Text> = ["laser", "field"] }

pub table Place | title: Str      | due_ms: Int | is_picture: Bool {
  atoms         | "atoms picture" | 100         | true
  probe         | "probe picture" | 300         | true
  dark          | "dark picture"  | 500         | true
  laser         | "laser reading" | 0           | false
  field         | "field reading" | 0           | false
}

// A picture or a reading that's logged as well as the shot's own, this long after it's due.
pub data Extra { number: Int, place: Place, offset_ms: Int }

pub type Apparatus {
  pub readonly runs: List<Run> = [],
  pub rules: Rules = Rules {},
  extras: List<Extra> = [],
}

pub fn Apparatus.new() -> Apparatus { Apparatus {} }

pub fn append(path: Str, line: Str) {
  main_host().edit_disk(disk => disk.files.get_or_insert("lab/in/{path}", []).extend("{line}\n"))
}

// Writes a log again, as a program that copies it from another machine might.
pub fn replace_with_copy(path: Str) {
  text = read_file("lab/in/{path}") else panic("the log is there")
  write_file("lab/in/{path}", "")
  wait(1s)
  write_file("lab/in/{path}", text)
}

// Runs the first request that it hasn't reported yet, if there is one.
pub fn Apparatus.shoot(edit self, mishap: Mishap = :nothing, is_overlapped: Bool = false) {
  list = read_file("lab/out/requests.txt") else ""
  for line in list.lines() {
    (digits, some(subject)) = line.cut(' ') else panic("a request has two words")
    number = digits.to_int() else panic("a request has a number")
    if @runs.last() is some(latest) and number <= latest.number { continue }
    atoms = take_shot(number, subject, mishap, is_overlapped)
    overlap: Overlap = if is_overlapped { :hidden } else { :apart }
    @runs.push(Run { number, subject, mishap, overlap, atoms, rules: @rules })
    return
  }
}

pub fn Apparatus.reveal_overlaps(edit self) {
  for edit run in @runs {
    if run.overlap is not :hidden { continue }
    append("sequencer.log", "{trigger_time(run.number) + 400} -1")
    run.overlap = :revealed
  }
}

// Notes that the operator wants this shot's readings overruled.
pub fn Apparatus.overrule(edit self, number: Int) {
  for edit run in @runs {
    if run.number == number { run.is_kept = true }
  }
}

// The shot needn't have been run yet. An extra reading is in range, and isn't the shot's own.
pub fn Apparatus.log_extra(edit self, extra: Extra) {
  time = trigger_time(extra.number) + extra.place.due_ms + extra.offset_ms
  if extra.place.is_picture {
    append("camera.log", "{time}")
  } else {
    append("readings/{extra.place.name}.log", "{time} 9.75")
  }

  @extras.push(extra)
}

// The places that two different lines fit, by the plan that was in use for this shot.
pub fn Apparatus.doubled_places(self, run: Run) -> List<Place> {
  @extras
    .filter(extra => {
      extra.number == run.number
        and extra.offset_ms.abs() <= run.rules.tolerance_ms
        and if extra.place.is_picture {
          extra.offset_ms != jitter(run.number)
        } else {
          run.rules.instruments.has(extra.place.name)
        }
    })
    .map(extra => extra.place)
}

// True if an extra picture fits none of this shot's places, but is spaced like one of a shot's own.
pub fn Apparatus.has_close_stray(self, run: Run) -> Bool {
  tolerance = run.rules.tolerance_ms
  @extras.any(extra => {
    extra.number == run.number
      and extra.place.is_picture
      and extra.offset_ms.abs() > tolerance
      and (extra.offset_ms - jitter(run.number)).abs() <= 2 * tolerance
  })
}

fn jitter(number: Int) -> Int { number % 20 }

fn trigger_time(number: Int) -> Int { 1000 * (number + 1) }

// Shoots, and gives the worker a moment.
pub fn Apparatus.cycle(edit self, mishap: Mishap = :nothing, is_overlapped: Bool = false) {
  @shoot(mishap, is_overlapped)
  wait(1s)
}

// Each shot has its own probe light and background, so a picture in the wrong shot would change the
// count. Returns the count that its pictures show.
fn take_shot(number: Int, subject: Str, mishap: Mishap, is_overlapped: Bool) -> Int {
  if mishap is :skipped {
    append("sequencer.log", "skip {number}")
    return 0
  }

  trigger = trigger_time(number)
  append("sequencer.log", "{trigger} {number}")

  // A reference shot lets half the light through, for 4 × 1000 × ln 2 atoms.
  dimming = if mishap is :drift { 3 } else if subject == "reference" { 2 } else { 4 + number % 5 }
  (background, shadow) = (100 + 7 * number, 200 + 11 * number)
  glow = if is_overlapped { 9 } else { 0 }  // too faint to make a reference shot fail
  levels = [background + shadow, background + shadow * dimming, background + glow]
  for index, level in levels {
    if mishap is :lost_picture(lost) and lost == index { continue }
    time = trigger + 100 + 200 * index + jitter(number)
    var file = picture_file([u16(if mishap is :blocked_probe { background } else { level }); 4])
    if mishap is :binned { file = concat(["P5 1 1 65535\n", u16(level).be_bytes()]) }
    if mishap is :damaged_file(damaged) and damaged == index { _ = file.pop() }
    if not (mishap is :lost_file and index == 1) { write_file("lab/in/pictures/{time}.pgm", file) }
    if mishap is :extra_picture and index == 0 { append("camera.log", "{time - 1}") }
    append("camera.log", "{time}")
  }

  append("readings/laser.log", "{trigger - 3} {if mishap is :bad_reading { 12 } else { 10 }}")
  if mishap is not :lost_reading { append("readings/field.log", "{trigger + 3} {number}") }
  ratio = F64(shadow * dimming - glow) / F64(shadow - glow)
  (4000.0 * ratio.ln()).round().to_int() else panic("the count is small")
}

// The shots that ought to count, from the spec's words and what really happened to each one.
pub fn Apparatus.deserving(self) -> List<Run> {
  @runs.filter(run => {
    before = @runs.last_where(other => other.subject == "reference" and other.number < run.number)
    after = @runs.first_where(other => other.subject == "reference" and other.number > run.number)
    run.subject != "reference"
      and (run.mishap is :nothing | :drift or (run.mishap is :bad_reading and run.is_kept))
      and before?.mishap == :nothing
      and after?.mishap == :nothing
      and run.overlap != :revealed
      and before?.overlap != :revealed
      and after?.overlap != :revealed
      and [before, run, after].all(
        shot => shot is some(own) and @doubled_places(own).is_empty() and not @has_close_stray(own)
      )
  })
}

// How many shots a generated step takes, or looks back.
pub type ShotCount = Int where 0 <= it <= 7
