// Two triggers that are too close spoil both shots, however late the second is logged.
import server/scenarios { CommandResult, run_command, wait }
import /src/main { with_lab }
import ./helpers/apparatus { Apparatus }
import ./helpers/commands { Row, finish, result_rows, start_worker }
import ./helpers/fake_shot { FakeShot, Pictures }
import ./helpers/labs { finish_small_lab, small_finished }
import ./helpers/plans { change_plan }

with scenarios

test "a shot that was given another's picture is spoiled when that one's trigger is logged" {
  is_restarted = each(false, true)
  with_lab(() => {
    var process = start_worker(), machine = Apparatus()
    machine.cycle()

    // Shot 1 loses its dark picture, and shot 2's first is taken just when that was due.
    FakeShot(1, Pictures.of_size(2, 2), [("laser", 10.0), ("field", 10.0)]).log()
    wait(200ms)
    expect result_rows()[1].atoms is not none
    if is_restarted { process.signal(:kill) }
    apparatus.append("sequencer.log", "4400 2")
    wait(1s)
    if is_restarted { process = start_worker() }

    expect process.stderr().lines() == [
      "shot 1 (near) was doubtful: another trigger is too close",
      "shot 2 (far) was doubtful: another trigger is too close",
    ]
    expect result_rows()[1] is Row { status: "doubtful", atoms: none, .. }
  })
}

test "however late an overlap is revealed, the shot and those that it vouched for are run again" {
  set_time_limit(120s)

  // Shots 0, 4 and 7 are references, and the worker has exited after 7.
  victim = each(0, 1, 4, 5, 7)
  last = each(victim, 7)
  with_lab(() => {
    var process = start_worker(), machine = Apparatus()
    for number in 0..=last { machine.cycle(is_overlapped: number == victim) }

    machine.reveal_overlaps()
    wait(1s)
    if last == 7 { process = start_worker() }
    finish(process, edit machine)
    expect result_rows()[victim] is Row { status: "doubtful", atoms: none, .. }
  })
}

test "a late overlap is reported as one, though its picture is also a second for the shot" {
  with_lab(() => {
    finish_small_lab()
    FakeShot { time: 4410, number: -1 }.log()
    expect start_worker().stderr() == "shot 1 (a) was doubtful: another trigger is too close\n"
  })
}

test "once dark_ms is raised, the next trigger can take back shots from before" {
  with_lab(() => {
    finish_small_lab()
    change_plan((edit plan) => plan.timing.dark_ms = 3000)
    expect run_command("run lab") == CommandResult { stdout: "{small_finished}\n\n" }

    apparatus.append("sequencer.log", "10000 -1")
    expect start_worker().stderr()
      == "shot 2 (reference) was doubtful: another trigger is too close\n"
    expect run_command("results lab").stdout.contains("\n1,a,4000,unconfirmed,693,")
  })
}
