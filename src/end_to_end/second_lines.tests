// Two different pictures or readings that fit one place spoil their shot, whenever they're read.
import server/scenarios { CommandResult, read_file, run_command, wait, write_file }
import /src/main { with_lab }
import /src/plan { Instrument, Plan }
import /src/samples { sample_plan }
import ./helpers/apparatus { Apparatus, Extra, Place, Rules, ShotCount }
import ./helpers/commands { Row, finish, result_rows, start_worker, stray_note }
import ./helpers/fake_shot { FakeShot, Pictures, log_extra_picture }
import ./helpers/labs {
  finish_small_lab, small_finished, small_pending, write_lab_with_shot_0_unjudged,
}
import ./helpers/plans { change_plan, small_plan, write_plan }

with scenarios

test "an extra frame that makes a shot whole doesn't count once the real picture follows it" {
  with_lab(() => {
    write_plan(small_plan())
    process = start_worker()
    FakeShot(0).log()
    wait(1s)
    pictures = Pictures { atoms: [110], probe: [210], dark: [100] }
    FakeShot { ..FakeShot(1, pictures), delays: [100, 300, 485] }.log()
    wait(1s)
    expect run_command("results lab").stdout.contains("\n1,a,4000,pending,2398,,,\n")

    log_extra_picture(4500, 10)
    wait(1s)
    expect process.stderr() == "shot 1 (a) was doubtful: more than one dark picture\n"
    expect run_command("results lab").stdout
      .contains("\n1,a,4000,doubtful,,,,more than one dark picture\n")
    expect read_file("lab/out/requests.txt") == "2 reference\n3 a\n4 reference\n"
  })
}

test "a second reading spoils an accepted shot, even if its instrument has left the plan" {
  with_lab(() => {
    apparatus.append("readings/laser.log", "4000 1.5\n7000 1.5")
    with_laser = Plan { ..small_plan(), instruments: [Instrument { name: "laser" }] }
    finish_small_lab(with_laser)

    write_plan(each(with_laser, small_plan()))
    write_file("lab/in/readings/laser.log", each("4010 9\n", "4000 9\n", "4010 1.5\n"))
    expect start_worker().stderr() == "shot 1 (a) was doubtful: more than one laser reading\n"
    expect run_command("results lab").stdout
      .contains("\n1,a,4000,doubtful,,,,more than one laser reading")
  })
}

test "a second picture spoils a shot after the first has left its log, unless it has no setup" {
  with_lab(() => {
    write_lab_with_shot_0_unjudged()
    stdout = "{small_pending}\nThe latest reference, shot 3, passed.\n\n{small_finished}\n\n"
    expect run_command("run lab") == CommandResult { stdout }

    write_file("lab/in/camera.log", "")
    log_extra_picture(1510, 70)
    if each(false, true) {
      for time in [7500, 7510] { log_extra_picture(time, 70) }
    }

    expect run_command("run lab") == CommandResult {
      stdout: "{small_finished}\n\n",
      stderr: "shot 0 (reference) was doubtful: more than one dark picture\n",
    }

    expect run_command("results lab").stdout.lines() == [
      "shot,setting,time,status,atoms,before,after,note",
      "0,reference,1000,doubtful,,,,more than one dark picture",
      "1,reference,4000,passed,693,,,",
      "2,a,7000,accepted,693,1,3,",
      "3,reference,10000,passed,693,,,",
    ]
  })
}

test "a line is one of two for its place, even if it was dropped before its trigger came" {
  is_restarted = each(false, true)
  with_lab(() => {
    var process = start_worker(), machine = Apparatus()
    machine.log_extra(Extra { number: 0, place: :laser, offset_ms: 10 })
    wait(7s)
    expect process.stderr() == "the laser reading at 1010 matches no trigger\n"
    if is_restarted {
      process.signal(:kill)
      write_file("lab/in/readings/laser.log", "")
      process = start_worker()
    }

    finish(process, edit machine)
    expect result_rows()[0].note == "more than one laser reading"
  })
}

test "a repeated line spoils nothing, and nor does a picture that only fits a later plan's timing" {
  with_lab(() => {
    finish_small_lab()
    change_plan((edit plan) => plan.timing.tolerance_ms = 60)
    change_plan((edit plan) => plan.imaging.max_bad_pixels = 1)
    apparatus.append("camera.log", "4500")
    log_extra_picture(4550, 70)
    expect run_command("run lab") == CommandResult { stdout: "{small_finished}\n\n" }
    expect run_command("results lab").stdout.lines() == [
      "shot,setting,time,status,atoms,before,after,note",
      "0,reference,1000,passed,693,,,",
      "1,a,4000,accepted,693,0,2,",
      "2,reference,7000,passed,693,,,",
    ]
  })
}

// These are at the edges of the two tolerances, or at the time of a shot's own picture or reading.
const offsets = [0, 1, 3, -3, 20, -20, 21, -21, 60, -60, 61, -61]

type OffsetChoice = Int where 0 <= it < 12

type Instruments = both | reversed | field_only

fn write_plan_for(rules: Rules) {
  var plan = sample_plan()
  plan.timing.tolerance_ms = rules.tolerance_ms
  plan.instruments = rules.instruments.map(name => Instrument { name })
  write_plan(plan)
}

// `shots_ago` is 0 for the shot that's still to come.
type ExtraStep =
  | sound_shots(ShotCount)
  | extra(shots_ago: ShotCount, Place, OffsetChoice)
  | long_pause
  | restart(is_widened: Bool, Instruments, are_logs_emptied: Bool)

type ExtraSteps = List<ExtraStep> where it.size <= 12

test "a shot has a count just when no extra line fits a place or is too close, whenever it's read" (
  steps: ExtraSteps,
) {
  set_time_limit(120s)
  with_lab(() => {
    var process = start_worker(), machine = Apparatus()
    for step in steps {
      match step {
        :sound_shots(count) => for _ in 0..count { machine.cycle() }
        :extra(shots_ago, place, choice) => {
          number = machine.runs.size - shots_ago % (machine.runs.size + 1)
          machine.log_extra(Extra { number, place, offset_ms: offsets[choice] })
          wait(1s)
          if process.exit_code() == 0 { process = start_worker() }
        }
        :long_pause => wait(7s)  // A line that has no trigger yet is reported meanwhile.
        :restart(is_widened, instruments, are_logs_emptied) => {
          if process.exit_code() is none { process.signal(:kill) }
          if are_logs_emptied {
            write_file("lab/in/camera.log", "")
            for name in machine.rules.instruments { write_file("lab/in/readings/{name}.log", "") }
          }

          machine.rules = Rules {
            tolerance_ms: if is_widened { 60 } else { 20 },
            instruments: match instruments {
              :both => ["laser", "field"]
              :reversed => ["field", "laser"]
              :field_only => ["field"]
            },
          }

          write_plan_for(machine.rules)
          process = start_worker()
        }
      }

      check_doubled_places(machine)
    }

    finish(process, edit machine)
    check_doubled_places(machine)
  })
}

fn check_doubled_places(machine: Apparatus) {
  // A stray has to wait for its trigger first.
  var rows = result_rows()
  if machine.runs.any(run => machine.has_close_stray(run) and rows[run.number].atoms is not none) {
    wait(6s)
    rows = result_rows()
  }

  for run in machine.runs {
    (row, places) = (rows[run.number], machine.doubled_places(run))
    if places.is_empty() and not machine.has_close_stray(run) {
      expect row.atoms == run.atoms and row.field == run.number
    } else {
      expect row is Row { status: "doubtful", atoms: none, field: none, .. }
      expect places.any(place => row.note == "more than one {place.title}")
        or (machine.has_close_stray(run) and row.note == stray_note)
    }
  }
}
