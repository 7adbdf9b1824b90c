// A picture that fits no logged trigger spoils the shots that it's too close to.
import server/scenarios { CommandResult, read_file, run_command, wait, write_file }
import /src/main { with_lab }
import /src/plan { Timing }
import ./helpers/apparatus
import ./helpers/commands { expect_not_kept, start_worker, stray_note }
import ./helpers/fake_shot { FakeShot, Pictures, log_extra_picture }
import ./helpers/labs {
  finish_small_lab, small_finished, small_pending, write_lab_with_shot_0_unjudged, write_wild_lab,
}
import ./helpers/plans { change_plan, small_plan, write_plan }

with scenarios

test "a shot that took a picture of one whose trigger was garbled doesn't count" {
  with_lab(() => {
    write_plan(small_plan())
    process = start_worker()
    FakeShot(0).log()
    wait(1s)

    FakeShot { ..FakeShot(1), delays: [100, 300] }.log()
    apparatus.append("sequencer.log", "44#0 -1")
    FakeShot { time: 4400, pictures: Pictures { atoms: [76] } }.log()
    FakeShot(2).log()
    wait(1s)

    // The target has been reached, but the strays are still waiting for their trigger.
    expect run_command("results lab").stdout.contains("\n1,a,4000,accepted,2398,0,2,\n")
    expect process.exit_code() is none

    wait(5s)
    expect run_command("results lab").stdout.contains("\n1,a,4000,doubtful,,,,{stray_note}\n")
    expect process.stderr().ends_with("shot 1 (a) was doubtful: {stray_note}\n")
    expect read_file("lab/out/requests.txt") == "3 a\n4 reference\n"
  })
}

test "run only waits for a stray that's too close to a count, and one with no setup is exempt" {
  (strays, is_too_close): (List<Int>, Bool) =
    each(([1700, 1900], true), ([1740], true), ([1741], false), ([7100, 7300, 7500, 7700], false))
  with_lab(() => {
    write_lab_with_shot_0_unjudged()
    change_plan((edit plan) => plan.timing.wait_ms = 500)
    for time in strays { log_extra_picture(time, 120) }

    result = run_command("run lab")
    expect result.exit_code == 0
    expect result.stdout
      == "{small_pending}\nThe latest reference, shot 3, passed.\n\n{small_finished}\n\n"
    expect if is_too_close { result.stderr.contains(stray_note) } else { result.stderr == "" }
    expect run_command("results lab").stdout.lines()[1..] == [
      if is_too_close {
        "0,reference,1000,doubtful,,,,{stray_note}"
      } else {
        "0,reference,1000,passed,693,,,"
      },
      "1,reference,4000,passed,693,,,",
      "2,a,7000,accepted,693,1,3,",
      "3,reference,10000,passed,693,,,",
    ]
  })
}

test "a picture is no stray if its trigger comes while it waits, and then run finishes at once" {
  with_lab(() => {
    finish_small_lab()
    FakeShot { time: 7600 }.log()
    process = start_worker()
    expect process.exit_code() is none

    apparatus.append("sequencer.log", "7600 -1")
    wait(1s)
    expect process.exit_code() == 0 and process.stderr() == ""
  })
}

test "a change of timing makes no strays of pictures that were taken before it, but read after" {
  with_lab(() => {
    finish_small_lab()
    FakeShot { time: 7600, number: -1 }.log()
    change_plan((edit plan) => plan.timing.atoms_ms = 50)
    expect run_command("run lab") == CommandResult { stdout: "{small_finished}\n\n" }
  })
}

test "a shot isn't kept beside a picture that may be a stray, and a later stray takes it back" {
  is_kept_first = each(false, true)
  with_lab(() => {
    write_wild_lab()
    if is_kept_first { expect run_command("keep lab 2").exit_code == 0 }
    apparatus.append("camera.log", "7700")
    start_worker().signal(:kill)
    if not is_kept_first {
      expect_not_kept("2", "it may be that {stray_note}, so run the worker first")
    }

    write_file("lab/in/camera.log", "")
    process = start_worker()
    wait(5s)
    process.signal(:kill)
    expect process.stderr() == "shot 2 (a) was doubtful: {stray_note}\n"
    expect_not_kept("2", "it was doubtful: {stray_note}")
  })
}

table Pace | atoms_ms: Int | probe_ms: Int | dark_ms: Int | tolerance_ms: Int {
  even     | 100           | 300           | 500          | 20
  loose    | 100           | 300           | 500          | 60
  uneven   | 50            | 200           | 520          | 10
}

fn Pace.delays(self) -> [Int; 3] { [@atoms_ms, @probe_ms, @dark_ms] }

fn write_plan_at(pace: Pace) {
  var plan = small_plan()
  plan.settings[0].target = 99
  (atoms_ms, probe_ms, dark_ms) = (pace.atoms_ms, pace.probe_ms, pace.dark_ms)
  plan.timing = Timing { atoms_ms, probe_ms, dark_ms, tolerance_ms: pace.tolerance_ms }
  write_plan(plan)
}

// A logged trigger. A warm-up has no number.
data Firing { time: Int, pace: Pace, number: Int?, note: Text = "" }

fn is_due(pace: Pace, trigger: Int, delay: Int, picture: Int) -> Bool {
  (picture - trigger - delay).abs() <= pace.tolerance_ms
}

fn has_place(pace: Pace, trigger: Int, picture: Int) -> Bool {
  pace.delays().any(delay => is_due(pace, trigger, delay, picture))
}

// The note that README.md's rules give a shot, if these pictures have waited in vain.
fn model_note(shot: Firing, firings: [Firing], pictures: [Int], strays: [Int]) -> Text {
  pace = shot.pace
  for at, name in ["atoms", "probe", "dark"] {
    if pictures.count(picture => is_due(pace, shot.time, pace.delays()[at], picture)) > 1 {
      return "more than one {name} picture"
    }
  }

  for stray in strays {
    if firings.any(other => has_place(pace, other.time, stray)) { continue }
    for own in pictures.filter(picture => has_place(pace, shot.time, picture)) {
      for (first, second) in [(0, 1), (0, 2), (1, 2)] {
        apart = pace.delays()[second] - pace.delays()[first]
        if ((stray - own).abs() - apart).abs() <= 2 * pace.tolerance_ms { return stray_note }
      }
    }
  }

  ""
}

type Jitter = Int where -10 <= it <= 10

type Offset = Int where -1100 <= it <= 1100

type Firer = sequencer | warm_up | unlogged

// A picture's offset is from the latest trigger.
type StrayStep =
  | fire(Firer, gap: u8, Jitter)
  | picture(Offset)
  | long_pause
  | restart(Pace, is_log_emptied: Bool)

type StraySteps = List<StrayStep> where it.size <= 12

test "a shot has a count just when no stray is too close, whenever it comes and whatever the plan" (
  first: Pace,
  steps: StraySteps,
) {
  set_time_limit(120s)
  with_lab(() => {
    write_plan_at(first)
    var process = start_worker(), pace = first, clock = 2000
    var firings = List<Firing>(), pictures = List<Int>(), strays = List<Int>()
    for step in [StrayStep.fire(:sequencer, 0, 0)] + steps + [:long_pause] {
      match step {
        :fire(firer, gap, jitter) => {
          clock += 621 + 2 * Int(gap)  // No two triggers overlap, at any pace.
          shots = firings.count(firing => firing.number is not none)
          delays = pace.delays()[..].map(delay => delay + jitter)
          number: Int? = match firer {
            :sequencer => shots
            :warm_up => -1
            :unlogged => none
          }

          FakeShot { time: clock, number, delays }.log()
          if number is some(logged) {
            firings.push(Firing { time: clock, pace, number: Size.of(logged) })
          }

          for delay in delays { pictures.push_unique(clock + delay) }
        }
        :picture(offset) => {
          apparatus.append("camera.log", "{clock + offset}")
          pictures.push_unique(clock + offset)
        }
        :long_pause => {
          wait(6s)
          strays += pictures.filter(
            time => not firings.any(own => has_place(own.pace, own.time, time))
          )
        }
        :restart(next, is_log_emptied) => {
          process.signal(:kill)
          if is_log_emptied { write_file("lab/in/camera.log", "") }
          pace = next
          write_plan_at(pace)
          process = start_worker()
        }
      }

      wait(200ms)
      rows =
        run_command("results lab").stdout.lines().map(line => line.split(',').map(cell => "{cell}"))
      for at in 0..firings.size {
        number = firings[at].number else continue
        if firings[at].note == "" {
          firings[at].note = model_note(firings[at], firings, pictures, strays)
        }

        (atoms, note) = (rows[number + 1][4], rows[number + 1][7])
        expect note == firings[at].note and atoms == if note == "" { "693" } else { "" }
      }
    }
  })
}
