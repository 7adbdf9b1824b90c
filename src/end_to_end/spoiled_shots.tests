// A shot that goes wrong is reported and run again, and the others count.
import server/scenarios { CommandResult, becomes_true, run_command, wait, write_file }
import /src/entries { Entry, Request }
import /src/main { with_lab }
import /src/plan { Instrument, Region }
import ./helpers/apparatus { Apparatus, Mishap }
import ./helpers/commands { Row, check_rules, finish, other_size, result_rows, start_worker }
import ./helpers/fake_shot { FakeShot, Pictures }
import ./helpers/journals { write_bare_journal }
import ./helpers/plans { small_plan, write_plan }

with scenarios

table Story   | mishap: Mishap   | message: Str {
  skipped     | :skipped         | "was skipped"
  no_atoms    | :lost_picture(0) | "was incomplete: no atoms picture"
  no_probe    | :lost_picture(1) | "was incomplete: no probe picture"
  no_dark     | :lost_picture(2) | "was incomplete: no dark picture"
  no_file     | :lost_file       | "was incomplete: lab/in/pictures/2301.pgm: no such file or folder"
  bad_atoms   | :damaged_file(0) | "was doubtful: the atoms picture is damaged"
  bad_probe   | :damaged_file(1) | "was doubtful: the probe picture is damaged"
  bad_dark    | :damaged_file(2) | "was doubtful: the dark picture is damaged"
  no_light    | :blocked_probe   | "was doubtful: too many pixels are saturated, unlit or opaque"
  binned      | :binned          | "was doubtful: its pictures aren't the first reference's size"
  extra       | :extra_picture   | "was doubtful: more than one atoms picture"
  no_reading  | :lost_reading    | "was incomplete: no field reading"
  bad_reading | :bad_reading     | "was doubtful: laser read 12, which is out of range"
}

test "a spoiled shot is reported and replaced, and the others count" {
  story = each(Story.all)
  with_lab(() => {
    process = start_worker()
    var machine = Apparatus()
    machine.cycle()
    machine.cycle(story.mishap)
    finish(process, edit machine)
    expect process.stderr() == "shot 1 (near) {story.message}\n"
    expect result_rows().count(row => row.setting != "reference") == 6
  })
}

test "a shot with one picture of 8 bits and two of 16 doesn't count" {
  with_lab(() => {
    process = start_worker()
    var machine = Apparatus()
    machine.cycle()
    machine.shoot()
    write_file("lab/in/pictures/2101.pgm", concat(["P5 2 2 255\n", [150, 150, 150, 150]]))
    wait(1s)

    expect result_rows()[1] is Row { status: "doubtful", atoms: none, .. }
    expect process.stderr() == "shot 1 (near) was doubtful: the pictures differ in bit depth\n"
  })
}

test "after drift, the shots around it are run again" {
  with_lab(() => {
    process = start_worker()
    var machine = Apparatus()
    for _ in 0..4 { machine.cycle() }
    machine.cycle(:drift)
    expect process.stderr() == "shot 4 (reference) drifted: 4394 atoms is outside 2500 to 3000\n"
    finish(process, edit machine)
    expect result_rows().filter(row => row.status == "unconfirmed").map(row => row.shot)
      == [1, 2, 3, 5, 6]
  })
}

test "each way for a reference to fail has its own row, and none holds up the shots after it" {
  with_lab(() => {
    var plan = small_plan()
    plan.timing.wait_ms = 2000
    plan.imaging.region = Region { left: 0, top: 0, width: 1, height: 1 }
    plan.instruments = [Instrument { name: "laser", min: 1.0, max: 2.0 }]
    write_plan(plan)
    write_bare_journal(List.filled_by(10, number => {
      Entry.requested(Request { number, subject: if number == 8 { "a" } else { "reference" } })
    }))

    laser: List<(Text, F64)> = [("laser", 1.5)]
    FakeShot { ..FakeShot(0, readings: laser), delays: [100, 500] }.log()
    FakeShot(1, readings: laser).log()
    apparatus.append("sequencer.log", "4540 -1")
    FakeShot(2, Pictures { atoms: [110] }, laser).log()
    apparatus.append("sequencer.log", "skip 3")
    FakeShot(4, readings: laser + [("laser", 1.6)]).log()
    FakeShot(5, readings: laser).log()
    FakeShot(6, Pictures.of_size(2, 1), laser).log()
    FakeShot(7, readings: laser).log()
    FakeShot(8, Pictures { atoms: [72] }, laser).log()
    FakeShot(9, Pictures { atoms: [81] }, laser).log()

    run = run_command("run lab")
    expect run.exit_code == 0 and run.stderr.contains(other_size)
    expect run.stdout.lines() == [
      "setting  target  accepted  pending  requested  needs  atoms  error",
      "a             1         0        1          0      1      -      -",
      "The latest reference, shot 4, was doubtful: more than one laser reading.",
      "",
      "setting  target  accepted  pending  requested  needs  atoms  error",
      "a             1         1        0          0      0  916.0      -",
      "Every setting has reached its target.",
      "",
    ]
    expect run_command("results lab").stdout.lines() == [
      "shot,setting,time,status,atoms,before,after,note,reading:laser",
      "0,reference,1000,incomplete,,,,no probe picture,",
      "1,reference,4000,doubtful,,,,another trigger is too close,",
      "2,reference,7000,drifted,134,,,134 atoms is outside 600 to 800,1.5",
      "3,reference,,skipped,,,,,",
      "4,reference,13000,doubtful,,,,more than one laser reading,",
      "5,reference,16000,passed,693,,,,1.5",
      "6,reference,19000,doubtful,,,,{other_size},",
      "7,reference,22000,passed,693,,,,1.5",
      "8,a,25000,accepted,916,7,9,,1.5",
      "9,reference,28000,passed,668,,,,1.5",
    ]

    FakeShot(8, Pictures.of_size(2, 1)).write_files()
    expect run_command("recount lab") == CommandResult {
      stdout: """
        setting    shots  recounted  atoms  error
        a              1          0      -      -
        reference      3          3  684.7    8.3

        """,
      stderr: "shot 8 (a) is left out: {other_size}\n",
    }
  })
}

test "shots that come all at once are estimated together" {
  with_lab(() => {
    process = start_worker()
    var machine = Apparatus()
    machine.cycle()
    simulate(only: [], () => {
      for mishap in [Mishap.nothing, :damaged_file(2), :nothing, :nothing] { machine.shoot(mishap) }

      // The simulation may pause the worker for seconds at a file operation.
      expect becomes_true(1m, () => process.stdout().contains("shot 4, passed"))
    })

    expect check_rules(machine).map(row => row.shot) == [1, 3]
    finish(process, edit machine)
  })
}

test "a picture that the disk won't give stops the worker, and isn't blamed on the shot" {
  with_lab(() => {
    var machine = Apparatus()
    first = start_worker()
    machine.cycle()
    simulate(replay: "error(Fs.read, 1, failed(other))", () => machine.cycle())
    expect first.exit_code() == 1 and first.stderr().contains("2101.pgm")

    finish(start_worker(), edit machine)
    expect machine.runs.size == 8
  })
}
