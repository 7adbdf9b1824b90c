// A shot that goes wrong is reported and run again, and the others count.
import server/scenarios { becomes_true, wait, write_file }
import /src/main { with_lab }
import ./helpers/apparatus { Apparatus, Mishap }
import ./helpers/commands { Row, check_rules, finish, result_rows, start_worker }

with scenarios

table Story   | mishap: Mishap   | message: Str {
  skipped     | :skipped         | "was skipped"
  no_atoms    | :lost_picture(0) | "was incomplete: no atoms picture"
  no_probe    | :lost_picture(1) | "was incomplete: no probe picture"
  no_dark     | :lost_picture(2) | "was incomplete: no dark picture"
  no_file     | :lost_file       | "was incomplete: lab/in/pictures/2301.pgm: no such file or folder"
  bad_atoms   | :damaged_file(0) | "was doubtful: the atoms picture is damaged"
  bad_probe   | :damaged_file(1) | "was doubtful: the probe picture is damaged"
  bad_dark    | :damaged_file(2) | "was doubtful: the dark picture is damaged"
  no_light    | :blocked_probe   | "was doubtful: too many pixels are saturated, unlit or opaque"
  binned      | :binned          | "was doubtful: its pictures aren't the first reference's size"
  extra       | :extra_picture   | "was doubtful: more than one atoms picture"
  no_reading  | :lost_reading    | "was incomplete: no field reading"
  bad_reading | :bad_reading     | "was doubtful: laser read 12, which is out of range"
}

test "a spoiled shot is reported and replaced, and the others count" {
  story = each(Story.all)
  with_lab(() => {
    process = start_worker()
    var machine = Apparatus()
    machine.cycle()
    machine.cycle(story.mishap)
    finish(process, edit machine)
    expect process.stderr() == "shot 1 (near) {story.message}\n"
    expect result_rows().count(row => row.setting != "reference") == 6
  })
}

test "a shot with one picture of 8 bits and two of 16 doesn't count" {
  with_lab(() => {
    process = start_worker()
    var machine = Apparatus()
    machine.cycle()
    machine.shoot()
    write_file("lab/in/pictures/2101.pgm", concat(["P5 2 2 255\n", [150, 150, 150, 150]]))
    wait(1s)

    expect result_rows()[1] is Row { status: "doubtful", atoms: none, .. }
    expect process.stderr() == "shot 1 (near) was doubtful: the pictures differ in bit depth\n"
  })
}

test "after drift, the shots around it are run again" {
  with_lab(() => {
    process = start_worker()
    var machine = Apparatus()
    for _ in 0..4 { machine.cycle() }
    machine.cycle(:drift)
    expect process.stderr() == "shot 4 (reference) drifted: 4394 atoms is outside 2500 to 3000\n"
    finish(process, edit machine)
    expect result_rows().filter(row => row.status == "unconfirmed").map(row => row.shot)
      == [1, 2, 3, 5, 6]
  })
}

test "shots that come all at once are estimated together" {
  with_lab(() => {
    process = start_worker()
    var machine = Apparatus()
    machine.cycle()
    simulate(only: [], () => {
      for mishap in [Mishap.nothing, :damaged_file(2), :nothing, :nothing] { machine.shoot(mishap) }

      // The simulation may pause the worker for seconds at a file operation.
      expect becomes_true(1m, () => process.stdout().contains("shot 4, passed"))
    })

    expect check_rules(machine).map(row => row.shot) == [1, 3]
    finish(process, edit machine)
  })
}

test "a picture that the disk won't give stops the worker, and isn't blamed on the shot" {
  with_lab(() => {
    var machine = Apparatus()
    first = start_worker()
    machine.cycle()
    simulate(replay: "error(Fs.read, 1, failed(other))", () => machine.cycle())
    expect first.exit_code() == 1 and first.stderr().contains("2101.pgm")

    finish(start_worker(), edit machine)
    expect machine.runs.size == 8
  })
}
