// The worker may be stopped, killed or lose its power at any time.
import server/scenarios { main_host, read_file, wait }
import /src/main { with_lab }
import ./helpers/apparatus { Apparatus, Mishap }
import ./helpers/commands { Row, check_rules, finish, result_rows, start_worker }

with scenarios

test "shots that were run while the worker was down aren't lost" {
  with_lab(() => {
    first = start_worker()
    var machine = Apparatus()
    for _ in 0..2 { machine.cycle() }
    first.signal(each(:kill, :term, :int))
    for _ in 0..4 { machine.cycle() }
    wait(1h, jumps: 1)

    second = start_worker()
    expect check_rules(machine).size == 3
    finish(second, edit machine)
    expect machine.runs.size == 8 and second.stderr() == ""
  })
}

test "a crash or a failing disk at any point loses no shot, and counts none twice" {
  set_time_limit(120s)
  with_lab(() => {
    var machine = Apparatus()
    first = simulate(() => {
      process = start_worker()
      for _ in 0..6 { machine.cycle() }
      process
    })

    if first.exit_code() is none { first.signal(:kill) }
    wait(1s)

    // Whatever reached the list would be missed, even once the list has moved on.
    if (read_file("lab/out/requests.txt") else "").lines().last() is some(line) {
      last = read_file("lab/out/last_request.txt") else panic("it's written first")
      expect (last.trim().to_int(), line.cut(' ').0.to_int()) is (some(saved), some(listed))
        and saved >= listed
    }

    finish(start_worker(), edit machine)
  })
}

type Step =
  | sound_shot
  | shot(Mishap)
  | hasty_shot(Mishap)
  | overlapped_shot
  | late_triggers
  | early_skip
  | restart
  | power_cut

type Steps = List<Step> where it.size <= 24

test "whatever happens to the shots and the worker, just the right shots count" (steps: Steps) {
  set_time_limit(120s)
  with_lab(() => {
    var process = start_worker(), machine = Apparatus(), accepted = List<Row>()
    for step in steps {
      match step {
        :sound_shot => machine.cycle()
        :shot(mishap) => machine.cycle(mishap)
        :hasty_shot(mishap) => machine.shoot(mishap)
        :overlapped_shot => machine.cycle(is_overlapped: true)
        :late_triggers => {
          machine.reveal_overlaps()
          wait(1s)

          // This is the only step that may take a shot back.
          accepted.retain(row => machine.deserving().any(run => run.number == row.shot))
          if process.exit_code() == 0 { process = start_worker() }
        }
        :early_skip => {
          wait(7s)  // The worker has to be idle, or it could request the number first.
          apparatus.append("sequencer.log", "skip {result_rows().size}")
          wait(1s)
        }
        :restart | :power_cut => {
          if step is :restart { process.signal(:kill) } else { main_host().power_loss() }
          wait(1s)
          process = start_worker()
        }
      }

      now_accepted = check_rules(machine)
      expect now_accepted.first_items(accepted.size) == accepted
      accepted = now_accepted
    }

    finish(process, edit machine)
  })
}
