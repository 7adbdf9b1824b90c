// A journal that's damaged, or has lost its end, is noticed.
import server/scenarios { CommandResult, remove_file, run_command, write_file }
import /src/main { with_lab }
import /src/samples
import ./helpers/apparatus { Apparatus, ShotCount }
import ./helpers/commands { finish, output_files, result_rows, start_worker }
import ./helpers/journals { read_journal, write_bare_journal, write_journal }
import ./helpers/labs { small_finished, write_lab_with_waiting_picture, write_wild_lab }
import ./helpers/plans { small_plan, write_plan }

with scenarios

test "a count that's changed in the journal stops every command" {
  with_lab(() => {
    var machine = Apparatus()
    finish(start_worker(), edit machine)
    good = read_journal()
    changed = good.replace(`"atoms":6438`, `"atoms":9438`)
    write_journal(changed)

    for command in ["run lab", "status lab", "results lab", "recount lab", "keep lab 1"] {
      result = run_command(command)
      expect result.exit_code == 1
        and result.stdout == ""
        and result.stderr.contains("it's damaged")
    }

    expect read_journal() == changed
  })
}

test "a doubtful shot's count is guarded by the checksums too" {
  with_lab(() => {
    write_lab_with_waiting_picture()
    write_journal(read_journal().replace(`"atoms":916`, `"atoms":917`))
    result = run_command("status lab")
    expect result.exit_code == 1 and result.stdout == "" and result.stderr.contains("it's damaged")
  })
}

fn expect_lost_end() {
  before = output_files()
  worker = start_worker()
  message = worker.stderr()
  expect worker.exit_code() == 1 and worker.stdout() == ""
  expect message.lines() is [line] and line.contains("its end is lost")
  expect run_command("keep lab 1") == CommandResult { exit_code: 1, stderr: message }

  for command in ["status", "results", "recount"] {
    result = run_command("{command} lab")
    expect result.exit_code == 0 and result.stdout != "" and result.stderr.starts_with(message)
  }

  expect output_files() == before
}

test "the worker won't go on if damage to the journal's last line has lost published requests" {
  with_lab(() => {
    process = start_worker()
    var machine = Apparatus()
    machine.cycle()
    process.signal(:kill)
    for _ in 0..4 { machine.cycle() }

    // That line has the first reference's count, and the four requests that followed.
    good = read_journal()
    damaged = good.replace(`"atoms":2773`, `"atoms":2774`)
    write_journal(damaged)
    refused = start_worker()
    expect refused.exit_code() == 1 and refused.stderr().contains("shot 4 has been requested")
    expect read_journal() == damaged

    write_journal(good)
    finish(start_worker(), edit machine)
  })
}

test "keep won't go on if the journal has lost a published request" {
  with_lab(() => {
    write_wild_lab()
    write_file("lab/out/requests.txt", "9 reference\n10 a\n")
    before = output_files()
    refused = run_command("keep lab 2")
    expect refused.exit_code == 1 and refused == run_command("run lab") and output_files() == before
  })
}

test "a finished measurement whose journal is half zeroed is reported, and not carried on" {
  with_lab(() => {
    var machine = Apparatus()
    finish(start_worker(), edit machine)
    good = read_journal()
    half = good.size / 2
    write_journal(concat([good.first_bytes(half), List.filled(half, u8(0))]))
    expect_lost_end()
  })
}

test "a finished folder with no last_request.txt is guarded from its next run on" {
  with_lab(() => {
    write_plan(small_plan())
    entries = samples.whole_shot(0, "reference", 2700)
      + samples.whole_shot(1, "a", 693)
      + samples.whole_shot(2, "reference", 2700)
    write_bare_journal(entries)
    write_file("lab/out/requests.txt", "")
    expect run_command("run lab") == CommandResult { stdout: "{small_finished}\n\n" }

    write_bare_journal(entries[..1])
    expect_lost_end()
    expect run_command("results lab").stdout.lines()[1..] == ["0,reference,,requested,,,,"]
  })
}

test "a journal is missed if it's gone, though its folder only has an empty request list" {
  with_lab(() => {
    write_file("lab/out/requests.txt", "")
    expect_lost_end()
    expect run_command("status lab").stdout.lines()[1..] == [
      "near          3         0        0          0      3      -      -",
      "far           2         0        0          0      2      -      -",
      "No reference shot has come in yet.",
    ]
  })
}

type Loss = cut(bytes: u16) | zeroed(bytes: u16) | removed

test "however the journal's end is lost, it's reported just when a request went with it" (
  shots_to_go: ShotCount,
  is_started: Bool,
  loss: Loss,
) {
  set_time_limit(120s)
  with_lab(() => {
    first = start_worker()
    var machine = Apparatus()

    // The worker has finished after the eighth shot, and the list is empty.
    for _ in 0..if is_started { 8 - shots_to_go } else { 0 } { machine.cycle() }
    if first.exit_code() is none { first.signal(:kill) }
    machine.cycle()

    requested = result_rows().size
    good = read_journal()
    match loss {
      :cut(bytes) | :zeroed(bytes) => {
        lost = Int(bytes) % (good.size + 1)
        zeros = List.filled(if loss is :zeroed(_) { lost } else { 0 }, u8(0))
        write_journal(concat([good.first_bytes(good.size - lost), zeros]))
      }
      :removed => remove_file("lab/out/journal.jsonl")
    }

    // All else that was lost can be worked out again from the logs.
    left = run_command("results lab").stdout.lines().size - 1
    if left == requested { finish(start_worker(), edit machine) } else { expect_lost_end() }
  })
}

test "a sound journal is never called lost beside a worker, however their steps fall" {
  set_time_limit(120s)
  with_lab(() => {
    _ = start_worker()
    var machine = Apparatus()
    simulate(only: [], () => {
      for _ in 0..3 {
        machine.shoot()
        for _ in 0..4 { expect run_command("status lab").stderr == "" }
      }
    })
  })
}
