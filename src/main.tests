// These tests run the real main on a simulated machine. So do those in end_to_end/, which has a
// file for each topic.
import server/scenarios { CommandResult, read_file, run_command, write_file }
import ./samples { plan_json, sample_entries, sample_logbook }
import ./end_to_end/helpers/apparatus { Apparatus }
import ./end_to_end/helpers/commands { finish, start_worker }
import ./end_to_end/helpers/journals { write_bare_journal }
import ./end_to_end/helpers/plans { change_plan }

with scenarios

// Runs a scene on a simulated machine, where lab/ has nothing but the sample plan.
pub fn with_lab(scene: fn()) {
  scenarios.run(main, autostart: false, files: [("lab/plan.json", plan_json)], scene)
}

test "status and results show what the journal holds" {
  with_lab(() => {
    expect run_command("status lab").stdout.contains("No reference shot has come in yet.")

    write_bare_journal(sample_entries())
    expect run_command("status lab") == CommandResult { stdout: report.status(sample_logbook()) }
    expect run_command("results lab") == CommandResult { stdout: report.results(sample_logbook()) }
  })
}

test "a plan that the journal doesn't fit is reported" {
  with_lab(() => {
    write_bare_journal(sample_entries())
    change_plan((edit plan) => plan.settings[0].target = 1)
    result = run_command("status lab")
    expect result.exit_code == 1
    expect result.stderr.contains(`line 1: "near" has had more shots requested than the plan's`)
  })
}

test "a plan that's wrong or missing is reported" {
  with_lab(() => {
    write_file("lab/plan.json", plan_json.replace(`"min_atoms": 2500`, `"min_atoms": 3001`))
    wrong = run_command("status lab")
    expect wrong.exit_code == 2 and wrong.stderr.contains("min_atoms is above max_atoms")

    missing = run_command("status elsewhere")
    expect missing.exit_code == 1 and missing.stderr.contains("no such file or folder")
  })
}

test "the worker asks for shots until every setting has its target, and then exits" {
  with_lab(() => {
    process = start_worker()
    var machine = Apparatus()
    expect read_file("lab/out/requests.txt") == "0 reference\n"
    machine.cycle()
    expect read_file("lab/out/requests.txt") == "1 near\n2 far\n3 near\n4 reference\n"
    for _ in 0..7 { machine.cycle() }

    expect process.exit_code() == 0 and process.stderr() == ""
    expect read_file("lab/out/requests.txt") == ""
    expect process.stdout().lines().last_items(5) == [
      "setting  target  accepted  pending  requested  needs   atoms  error",
      "near          3         3        0          0      0  6886.7  448.7",
      "far           2         2        0          0      0  6356.0  811.0",
      "Every setting has reached its target.",
      "",
    ]
  })
}

test "a second worker refuses to start" {
  with_lab(() => {
    process = start_worker()
    second = run_command("run lab")
    expect second.exit_code == 1 and second.stderr.contains("another worker is using")
    var machine = Apparatus()
    finish(process, edit machine)
  })
}

test "a finished measurement goes on if a target is raised" {
  with_lab(() => {
    var machine = Apparatus()
    finish(start_worker(), edit machine)
    expect run_command("run lab").exit_code == 0

    change_plan((edit plan) => plan.settings[1].target = 3)
    process = start_worker()
    expect read_file("lab/out/requests.txt") == "8 far\n9 reference\n"
    for _ in 0..2 { machine.cycle() }
    expect process.exit_code() == 0 and process.stderr() == ""
  })
}
