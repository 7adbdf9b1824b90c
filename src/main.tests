// These tests run the real main on a simulated machine.
import json
import server/scenarios { CommandResult, run_command, write_file }
import ./samples { plan_json, sample_entries, sample_logbook }

with scenarios

fn with_lab(scene: fn()) {
  scenarios.run(main, autostart: false, files: [("lab/plan.json", plan_json)], scene)
}

test "status and results show what the journal holds" {
  with_lab(() => {
    expect run_command("status lab").stdout.contains("No reference shot has come in yet.")

    write_file("lab/out/journal.jsonl", "{json.encode(sample_entries())}\n")
    expect run_command("status lab") == CommandResult { stdout: report.status(sample_logbook()) }
    expect run_command("results lab") == CommandResult { stdout: report.results(sample_logbook()) }
  })
}

test "a plan that the journal doesn't fit is reported" {
  with_lab(() => {
    write_file("lab/out/journal.jsonl", "{json.encode(sample_entries())}\n")
    write_file("lab/plan.json", plan_json.replace(`"target": 3`, `"target": 1`))
    result = run_command("status lab")
    expect result.exit_code == 1
    expect result.stderr.contains(`line 1: "near" has had more shots requested than the plan's`)
  })
}

test "a plan that's wrong or missing is reported" {
  with_lab(() => {
    write_file("lab/plan.json", plan_json.replace("2500", "3001"))
    wrong = run_command("status lab")
    expect wrong.exit_code == 2 and wrong.stderr.contains("min_atoms is above max_atoms")

    missing = run_command("status elsewhere")
    expect missing.exit_code == 1 and missing.stderr.contains("no such file or folder")
  })
}
