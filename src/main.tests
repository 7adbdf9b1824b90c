// These tests run the real main on a simulated machine.
import server/scenarios { CommandResult, run_command, write_file }
import ./samples { plan_json }

with scenarios

fn with_lab(scene: fn()) {
  scenarios.run(main, autostart: false, files: [("lab/plan.json", plan_json)], scene)
}

test "status shows what each setting needs" {
  with_lab(() => {
    expect run_command("status lab") == CommandResult { stdout: "near needs 3\nfar needs 2\n" }
  })
}

test "a plan that's wrong or missing is reported" {
  with_lab(() => {
    write_file("lab/plan.json", plan_json.replace("2500", "3001"))
    wrong = run_command("status lab")
    expect wrong.exit_code == 2 and wrong.stderr.contains("min_atoms is above max_atoms")

    missing = run_command("status elsewhere")
    expect missing.exit_code == 1 and missing.stderr.contains("no such file or folder")
  })
}
