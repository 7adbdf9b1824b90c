// The command `keep`, which accepts a shot that only a wild reading spoiled.
import server/scenarios {
  CommandResult, check_all_or_nothing, check_concurrent, main_host, run_command, wait,
}
import /src/entries { Entry, Keep }
import /src/main { with_lab }
import /src/plan { Plan }
import /src/samples { sample_plan }
import /src/setup
import ./helpers/apparatus { Apparatus, Extra, Mishap, Place, ShotCount }
import ./helpers/commands {
  Row, check_recount_agrees, check_rules, expect_not_kept, finish, output_files, result_rows,
  start_worker, stray_note,
}
import ./helpers/fake_shot { FakeShot, Pictures }
import ./helpers/journals { read_journal, unfinished_line, write_bare_journal, write_journal }
import ./helpers/labs { wild_plan, write_lab_with_waiting_picture, write_wild_lab }
import ./helpers/plans { change_plan, write_plan }

with scenarios

const kept_status = """
  setting  target  accepted  pending  requested  needs   atoms  error
  a             5         3        0          2      2  1272.7   64.4
  The latest reference, shot 6, passed.

  """

test "a kept shot is accepted once, and is then like any other for run and recount" {
  with_lab(() => {
    write_wild_lab()
    expect run_command("keep lab 2") == CommandResult { stdout: kept_status }
    before = output_files()
    expect run_command("keep lab {each(2, 1)}") == CommandResult { stdout: kept_status }
    expect output_files() == before
    expect run_command("results lab").stdout.lines() == [
      "shot,setting,time,status,atoms,before,after,note,light,reading:laser",
      "0,reference,1000,passed,693,,,,1.0000,1.5",
      "1,a,4000,accepted,1386,0,3,,1.0000,1.5",
      "2,a,7000,accepted,1163,0,3,kept by hand,1.0000,9.5",
      "3,reference,10000,passed,693,,,,1.0000,1.5",
      "4,a,13000,doubtful,1386,,,the probe light changed too much,1.2500,9.5",
      "5,a,16000,accepted,1269,3,6,,1.0000,1.5",
      "6,reference,19000,passed,693,,,,1.0000,1.5",
      "7,a,,requested,,,,,,",
      "8,a,,requested,,,,,,",
      "9,reference,,requested,,,,,,",
    ]

    for number, atoms in ["Hh", "8h", "<h", "Hh", "<x", ":h", "Hh", "9h", ";h", "Hh"] {
      laser = if number is 2 | 4 { 9.5 } else { 1.5 }
      FakeShot(number, Pictures.of_row(atoms, probe: "hh"), [("laser", laser)]).log()
    }

    expect run_command("run lab") == CommandResult {
      stdout: """
        setting  target  accepted  pending  requested  needs   atoms  error
        a             5         3        2          0      2  1272.7   64.4
        The latest reference, shot 6, passed.

        setting  target  accepted  pending  requested  needs   atoms  error
        a             5         5        0          0      0  1271.6   39.5
        Every setting has reached its target.


        """,
    }

    expect run_command("recount lab") == CommandResult {
      stdout: """
        setting    shots  recounted   atoms  error
        a              5          5  1271.6   39.5
        reference      4          4   693.0    0.0

        """,
    }
  })
}

test "a shot that can't be kept is refused with its reason, and even an unfinished line stays" {
  with_lab(() => {
    expect_not_kept("0", "it hasn't been run")

    write_wild_lab()
    write_journal(read_journal() + each("", unfinished_line))
    expect_not_kept("4", "it was doubtful: the probe light changed too much")
    expect_not_kept("3", "it's a reference")
    for number in ["7", "10", "9223372036854775807", "99999999999999999999"] {
      expect_not_kept(number, "it hasn't been run")
    }

    before = output_files()
    expect run_command("keep lab 1") == run_command("status lab") and output_files() == before
    expect run_command("keep lab 2").stdout == kept_status
    expect run_command("status lab").stdout == kept_status
  })
}

test "a NUMBER that isn't a whole number, 0 or more, is a wrong command line" {
  with_lab(() => {
    write_wild_lab()
    for number in ["two", "-1", "2.0", "2x", "", "2 4"] {
      result = run_command("keep lab {number}")
      expect result.exit_code == 2 and result.stdout == ""
    }
  })
}

test "keep goes by what was recorded, whatever imaging and limits the plan has now" {
  with_lab(() => {
    write_wild_lab()
    change_plan((edit plan) => plan.imaging.atoms_per_pixel = 1100.0)
    change_plan((edit plan) => plan.imaging.max_light_change = each(0, 99))
    expect_not_kept("4", "it was doubtful: the probe light changed too much")
    expect run_command("keep lab 2") == CommandResult { stdout: kept_status }
  })
}

test "once its replacement is requested, a shot is only kept if the target is raised" {
  with_lab(() => {
    var machine = Apparatus()
    process = start_worker()
    machine.cycle()
    machine.cycle(:bad_reading)
    finish(process, edit machine)
    expect_not_kept(
      "1",
      "near has as many shots accepted, pending and requested as its target, so raise that first",
    )

    change_plan((edit plan) => plan.settings[0].target = 4)
    expect run_command("keep lab 1").stdout.ends_with("Every setting has reached its target.\n")
    expect run_command("run lab").exit_code == 0
  })
}

test "a lack of room is named ahead of a picture that may be a stray, which only stops its own shot" {
  with_lab(() => {
    write_lab_with_waiting_picture()
    for number in ["1", "2"] {
      expect_not_kept(
        number,
        "a has as many shots accepted, pending and requested as its target, so raise that first",
      )
    }

    change_plan((edit plan) => plan.settings[0].target = 5)
    expect_not_kept("2", "it may be that {stray_note}, so run the worker first")
    expect run_command("keep lab 1") == CommandResult {
      stdout: """
        setting  target  accepted  pending  requested  needs  atoms  error
        a             5         1        0          3      4  916.0      -
        The latest reference, shot 3, passed.

        """,
    }
  })
}

test "a shot is kept as soon as both its references have passed, though another is still pending" {
  with_lab(() => {
    change_plan((edit plan) => plan.settings[0].target = 9)
    var machine = Apparatus(), process = start_worker()
    for mishap in [Mishap.nothing, :bad_reading, :nothing, :lost_reading] { machine.cycle(mishap) }
    process.signal(:kill)
    expect_not_kept("1", "the references before and after it haven't both passed")
    expect_not_kept("2", "it's pending")
    expect_not_kept("3", "it's pending")

    process = start_worker()
    machine.cycle()
    process.signal(:kill)
    expect run_command("keep lab 1").exit_code == 0
    expect result_rows()[1..4].map(row => row.status) == ["accepted", "pending", "pending"]

    process = start_worker()
    wait(7s)
    expect result_rows()[1..4].map(row => row.status) == ["accepted", "accepted", "incomplete"]
    expect run_command("status lab").stdout.lines()[1].words().list()[2..]
      is ["1", _, _, "8", "6438.0", "-"]
  })
}

test "beside a worker, keep fails as a second run does" {
  with_lab(() => {
    write_wild_lab()
    _ = start_worker()
    (second, before) = (run_command("run lab"), output_files())
    expect second.exit_code == 1 and run_command("keep lab {each(1, 2, 99)}") == second
    expect output_files() == before
  })
}

test "two keeps at once count a shot once, and don't share the last of the room" {
  other = each(1, 2)
  with_lab(() => {
    entries = [Entry.setup(setup.Setup.of(sample_plan()))]
      + samples.whole_shot(0, "reference", 2700)
      + samples.whole_shot(1, "far", 70, laser: 11.0)
      + samples.whole_shot(2, "far", 80, laser: 11.0)
      + samples.whole_shot(3, "far", 90)
      + samples.whole_shot(4, "reference", 2700)
    write_bare_journal(entries)
    check_concurrent("keep lab 1", "keep lab {other}", reads: ["results lab"], busy: [
      "another worker",
    ])
  })
}

test "a crash or a failing disk leaves a shot kept or not, and never undoes a keep that exited 0" {
  set_time_limit(120s)
  unfinished = each("", unfinished_line)
  with_lab(() => {
    write_wild_lab()
    write_journal(read_journal() + unfinished)
    check_all_or_nothing("keep lab 2", reads: ["results lab", "status lab"])
  })
}

test "a keep that exited 0 lasts, though an earlier one could neither sync its line nor remove it" {
  with_lab(() => {
    write_wild_lab()
    write_journal(read_journal() + unfinished_line)
    faults = "error(Disk.sync_yielding, 4, failed(other)), "
      + "error(Disk.truncate_and_reopen, 1, failed(other)), late_power_loss(after_failed_sync, 1)"
    check_all_or_nothing("keep lab 2", reads: ["results lab"], replay: faults)
  })
}

// Shot 1, at 6000, has a wild reading, between two references that passed.
fn write_bare_wild_journal(later: [Entry] = []) {
  entries = samples.whole_shot(0, "reference", 2700)
    + samples.whole_shot(1, "far", 70, laser: 11.0)
    + samples.whole_shot(2, "reference", 2700)
  write_bare_journal(entries + later)
}

const too_old = "the release that judged it is too old to have saved its timing and imaging"

test "a shot that has no setup isn't kept, and its row stays as it was" {
  with_lab(() => {
    write_plan(wild_plan())
    change_plan((edit plan) => plan.settings[0].target = 4)
    write_journal(journals.bare_with_wild_reading)
    expect_not_kept("1", too_old)
    expect run_command("results lab").stdout.lines()[2..4] == [
      `1,a,4000,doubtful,693,,,"laser read 9, which is out of range",,9`,
      "2,a,7000,accepted,693,0,3,,,1.5",
    ]
  })
}

test "a shot that has no setup isn't kept, even once a run has saved one and read its pictures" {
  has_run = each(false, true)
  with_lab(() => {
    write_bare_wild_journal()
    if has_run {
      FakeShot { time: 6000 }.log()
      start_worker().signal(:kill)
      change_plan((edit plan) => plan.settings[1].target = 9)
    }

    expect_not_kept("1", too_old)
  })
}

test "nobody is told to make room for a shot that has no setup" {
  with_lab(() => {
    write_bare_wild_journal(samples.whole_shot(3, "far", 50) + samples.whole_shot(4, "far", 60))
    expect_not_kept("1", "{too_old}, so a higher target won't help")
    expect_not_kept("2", "it's a reference")
  })
}

test "a shot that has no setup stays kept if it already was" {
  with_lab(() => {
    write_bare_wild_journal([:kept(Keep { number: 1 })])
    before = output_files()
    expect run_command("keep lab 1") == run_command("status lab") and output_files() == before

    // A later change of timing can't undo that.
    change_plan((edit plan) => plan.timing.dark_ms = 600)
    expect start_worker().exit_code() is none
    expect run_command("results lab").stdout.lines()[2]
      == "1,far,6000,accepted,70,0,2,kept by hand,11,0.25"
  })
}

test "a shot isn't kept once the worker has gone on with other imaging" {
  with_lab(() => {
    write_bare_wild_journal()
    start_worker().signal(:kill)
    change_plan((edit plan) => plan.imaging.atoms_per_pixel = 1100.0)
    start_worker().signal(:kill)
    expect_not_kept("1", "it was counted with other imaging: atoms_per_pixel was 1000")
  })
}

type KeepStep =
  | sound_shots(ShotCount)
  | wild_shot
  | shot(Mishap)
  | second_line(shots_ago: ShotCount, Place)
  | keep_all(raises_targets: Bool, is_power_cut: Bool)

type KeepSteps = List<KeepStep> where it.size <= 12

test "a shot is kept just when it would count but for its readings, and its setting has room" (
  steps: KeepSteps,
) {
  set_time_limit(120s)
  with_lab(() => {
    var process = start_worker(), machine = Apparatus(), plan = sample_plan()
    start: List<KeepStep> = [:sound_shots(1), :wild_shot]
    for step in start + steps + [:keep_all(true, true)] {
      match step {
        :sound_shots(count) => for _ in 0..count { machine.cycle() }
        :wild_shot => machine.cycle(:bad_reading)
        :shot(mishap) => machine.cycle(mishap)
        :second_line(shots_ago, place) => {
          number = machine.runs.size - 1 - shots_ago % machine.runs.size
          machine.log_extra(Extra { number, place, offset_ms: -1 })

          // Where the shot's own reading was lost, that line was only the first.
          if machine.runs[number].mishap is :lost_reading {
            machine.log_extra(Extra { number, place, offset_ms: -2 })
          }

          wait(1s)
          if process.exit_code() == 0 { process = start_worker() }
        }
        :keep_all(raises_targets, is_power_cut) => {
          if process.exit_code() is none { process.signal(:kill) }
          for edit setting in plan.settings { setting.target += Int(raises_targets) }
          write_plan(plan)
          for number in 0..machine.runs.size { check_keep(edit machine, plan, number) }
          if is_power_cut { main_host().power_loss() }
          wait(1s)
          process = start_worker()
        }
      }

      accepted = check_rules(machine, plan)
      for run in machine.deserving() {
        if run.is_kept { expect accepted.any(row => row.shot == run.number) }
      }
    }

    check_recount_agrees()
  })
}

fn check_keep(edit machine: Apparatus, plan: Plan, number: Int) {
  (rows, before) = (result_rows(), output_files())
  var wished = copy machine
  wished.overrule(number)
  is_deserving = machine.runs[number].mishap is :bad_reading
    and wished.deserving().any(run => run.number == number)
  has_room = plan.settings.any(setting => {
    setting.name == rows[number].setting
      and setting.target > rows.count(row => {
        row.setting == setting.name and row.status is "accepted" | "pending" | "requested"
      })
  })

  result = run_command("keep lab {number}")
  if rows[number].status == "accepted" {
    expect result == run_command("status lab") and output_files() == before
  } else if is_deserving and has_room {
    expect result == run_command("status lab")
    kept = Row { ..rows[number], status: "accepted", note: "kept by hand" }
    expect result_rows() == rows.map(row => if row.shot == number { kept } else { row })
    machine = wished
  } else {
    expect result.exit_code == 1 and result.stdout == "" and output_files() == before
    expect result.stderr.starts_with("shots: shot {number} can't be kept: ")
  }
}
