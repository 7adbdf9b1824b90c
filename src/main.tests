// These tests run the real main on a simulated machine.
import json
import server/scenarios { CommandResult, read_file, run_command, start_command, wait, write_file }
import ./apparatus { Apparatus }
import ./samples { plan_json, sample_entries, sample_logbook }

with scenarios

fn with_lab(scene: fn()) {
  scenarios.run(main, autostart: false, files: [("lab/plan.json", plan_json)], scene)
}

test "status and results show what the journal holds" {
  with_lab(() => {
    expect run_command("status lab").stdout.contains("No reference shot has come in yet.")

    write_file("lab/out/journal.jsonl", "{json.encode(sample_entries())}\n")
    expect run_command("status lab") == CommandResult { stdout: report.status(sample_logbook()) }
    expect run_command("results lab") == CommandResult { stdout: report.results(sample_logbook()) }
  })
}

test "a plan that the journal doesn't fit is reported" {
  with_lab(() => {
    write_file("lab/out/journal.jsonl", "{json.encode(sample_entries())}\n")
    write_file("lab/plan.json", plan_json.replace(`"target": 3`, `"target": 1`))
    result = run_command("status lab")
    expect result.exit_code == 1
    expect result.stderr.contains(`line 1: "near" has had more shots requested than the plan's`)
  })
}

test "a plan that's wrong or missing is reported" {
  with_lab(() => {
    write_file("lab/plan.json", plan_json.replace("2500", "3001"))
    wrong = run_command("status lab")
    expect wrong.exit_code == 2 and wrong.stderr.contains("min_atoms is above max_atoms")

    missing = run_command("status elsewhere")
    expect missing.exit_code == 1 and missing.stderr.contains("no such file or folder")
  })
}

test "the worker asks for shots until every setting has its target, and then exits" {
  with_lab(() => {
    process = start_command("run lab")
    wait(1s)
    var machine = Apparatus()
    expect read_file("lab/out/requests.txt") == "0 reference\n"
    machine.cycle()
    expect read_file("lab/out/requests.txt") == "1 near\n2 far\n3 near\n4 reference\n"
    for _ in 0..7 { machine.cycle() }

    expect process.exit_code() == 0 and process.stderr() == ""
    expect read_file("lab/out/requests.txt") == ""
    expect process.stdout().lines().last_items(5) == [
      "setting  target  accepted  pending  requested  needs   atoms  error",
      "near          3         3        0          0      0  6886.7  448.7",
      "far           2         2        0          0      0  6356.0  811.0",
      "Every setting has reached its target.",
      "",
    ]
  })
}
