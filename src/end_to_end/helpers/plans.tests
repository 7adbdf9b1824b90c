// Writes and changes lab/plan.json. Each test begins with the plan in samples.tests.
import json
import server/scenarios { read_file, write_file }
import /src/plan { Imaging, Plan, Reference, Setting, Timing }

pub fn write_plan(plan: Plan) { write_file("lab/plan.json", json.encode(plan)) }

pub fn change_plan(change: fn(edit Plan)) {
  source = read_file("lab/plan.json") else panic("every lab has a plan")
  var plan = plan.parse(source) catch e { panic("the lab's plan is wrong: {e}") }
  change(edit plan)
  write_plan(plan)
}

// One setting needs one shot, and there are no instruments. A plain FakeShot passes as a reference.
pub fn small_plan() -> Plan {
  Plan {
    settings: [Setting { name: "a", target: 1 }],
    reference: Reference { interval: 2, min_atoms: 600, max_atoms: 800 },
    timing: Timing { atoms_ms: 100, probe_ms: 300, dark_ms: 500, tolerance_ms: 20 },
    imaging: Imaging { atoms_per_pixel: 1000.0 },
  }
}
