// The instruments' logs may have odd lines, and may be copied or begun again.
import server/scenarios { main_host, run_command, wait, write_file }
import /src/main { with_lab }
import ./helpers/apparatus { Apparatus }
import ./helpers/commands { finish, result_rows, start_worker }
import ./helpers/fake_shot { FakeShot }
import ./helpers/plans { small_plan, write_plan }

with scenarios

test "what belongs to no request is reported, and changes nothing" {
  with_lab(() => {
    process = start_worker()
    for line in ["50000 -1", "60000 99", "what"] { apparatus.append("sequencer.log", line) }
    for line in ["50100", "999999999999999", "1100 1"] { apparatus.append("camera.log", line) }
    for line in ["70000 10", "1000"] { apparatus.append("readings/laser.log", line) }
    var machine = Apparatus()
    finish(process, edit machine)
    expect process.stderr().lines() == [
      `"lab/in/camera.log": line 3 makes no sense, and is ignored`,
      `"lab/in/readings/laser.log": line 2 makes no sense, and is ignored`,
      `"lab/in/sequencer.log": line 3 makes no sense, and is ignored`,
      "the trigger at 60000 is ignored, as 99 isn't on the list",
      "the laser reading at 70000 matches no trigger",
      "the picture at 999999999999999 matches no trigger",
    ]
  })
}

test "lines that match no trigger are reported by time, and those of one time in the plan's order" {
  with_lab(() => {
    for log in ["readings/field.log", "readings/laser.log"] {
      apparatus.append(log, "70000 10\n60000 10")
    }

    apparatus.append("camera.log", "70000")
    process = start_worker()
    wait(6s)
    expect process.stderr().lines() == [
      "the laser reading at 60000 matches no trigger",
      "the field reading at 60000 matches no trigger",
      "the picture at 70000 matches no trigger",
      "the laser reading at 70000 matches no trigger",
      "the field reading at 70000 matches no trigger",
    ]
  })
}

test "after a restart, a shot is only given a picture whose line is read again, and in time" {
  (pause, is_in_time) = each((4s, true), (7s, false))
  with_lab(() => {
    write_plan(small_plan())
    FakeShot { time: 1000 }.log()
    start_worker().signal(:kill)

    // A line's 5.5 s begin when this run reads it, whatever the journal has.
    write_file("lab/in/camera.log", "")
    process = start_worker()
    wait(3s)
    FakeShot { time: 1000 }.log()
    wait(pause)
    apparatus.append("sequencer.log", "1000 0")
    wait(6s)
    expect run_command("results lab").stdout.lines()[1]
      == if is_in_time {
        "0,reference,1000,passed,693,,,"
      } else {
        "0,reference,1000,incomplete,,,,no atoms picture"
      }

    expect process.stderr().count("matches no trigger") == if is_in_time { 0 } else { 3 }
  })
}

test "a skip that came before its request stays ignored, and a real one after it still counts" {
  (is_restarted, is_skipped_again) = (each(true, false), each(false, true))
  with_lab(() => {
    var process = start_worker(), machine = Apparatus()
    apparatus.append("sequencer.log", "skip 2")
    machine.cycle()

    if is_restarted { process.signal(:kill) } else { apparatus.replace_with_copy("sequencer.log") }
    if is_skipped_again { apparatus.append("sequencer.log", "skip 2") }
    wait(1s)
    if is_restarted { process = start_worker() }

    expect is_restarted or process.stderr().contains("has been replaced")
    expect result_rows().filter(row => row.status == "skipped").map(row => row.shot)
      == if is_skipped_again { [1, 2] } else { [] }
  })
}

test "a log that's copied again while a shot is coming in doesn't spoil it" {
  log = each("camera.log", "readings/laser.log", "sequencer.log")
  with_lab(() => {
    process = start_worker()
    var machine = Apparatus()
    machine.cycle(:lost_reading)
    apparatus.replace_with_copy(log)
    wait(1s)
    apparatus.append("readings/field.log", "1003 0")
    wait(1s)

    expect process.stderr() == "\"lab/in/{log}\" has been replaced, so it's read from its start\n"
    expect result_rows()[0].status == "passed"
  })
}

test "a log that's begun again is noticed, even if it's as long as it was" {
  with_lab(() => {
    process = start_worker()
    var machine = Apparatus()
    machine.cycle()

    // The sequencer is restarted, and its new log has a line before the worker looks again.
    main_host().edit_disk(disk => disk.files["lab/in/sequencer.log"].clear())
    finish(process, edit machine)
    expect machine.runs.size == 8
  })
}

test "a log may begin with a byte-order mark, as those that Windows programs write often do" {
  log = each("sequencer.log", "camera.log", "readings/laser.log")
  with_lab(() => {
    write_file("lab/in/{log}", "\u{feff}")
    process = start_worker()
    var machine = Apparatus()
    finish(process, edit machine)
    expect process.stderr() == ""
  })
}
