// Measurements that are partway done, for the tests of several topics to start from.
import server/scenarios { CommandResult, run_command, write_file }
import /src/plan { Finite, Imaging, Instrument, Percentage, Plan, Reference, Region, Setting }
import ./apparatus
import ./fake_shot { FakeShot, Pictures }
import ./journals { write_journal, write_requests_after_reference }
import ./plans { small_plan, write_plan }

pub const small_pending = """
  setting  target  accepted  pending  requested  needs  atoms  error
  a             1         0        1          0      1      -      -
  """

pub const small_finished = """
  setting  target  accepted  pending  requested  needs  atoms  error
  a             1         1        0          0      0  693.0      -
  Every setting has reached its target.
  """

// Shot 0 has passed in a bare journal. The worker then judges shot 1, at 4000, and shot 2, at 7000.
pub fn finish_small_lab(plan: Plan = small_plan()) {
  write_plan(plan)
  write_requests_after_reference(["a", "reference"])
  write_file("lab/in/sequencer.log", "1000 0\n")
  for number in [1, 2] { FakeShot(number).log() }
  stdout = "{small_pending}\nThe latest reference, shot 0, passed.\n\n{small_finished}\n\n"
  expect run_command("run lab") == CommandResult { stdout }
}

// Only shot 0 is still to be judged, and its pictures are there.
pub fn write_lab_with_shot_0_unjudged() {
  write_plan(small_plan())
  write_journal(journals.bare_with_shot_0_unjudged)
  write_file("lab/in/sequencer.log", "1000 0\n4000 1\n7000 2\n10000 3\n")
  FakeShot { time: 1000 }.log()
}

// These go with pictures of four pixels in a row. The first two have the atoms, and the others show
// the light.
pub const cloud = Region { left: 0, top: 0, width: 2, height: 1 }

pub const beside_cloud = Region { left: 2, top: 0, width: 2, height: 1 }

pub fn light_plan(
  light_region: Region? = none,
  saturation_intensity: Finite? = none,
  max_light_change: Percentage? = none,
) -> Plan {
  Plan {
    ..small_plan(),
    settings: [Setting { name: "a", target: 3 }],
    reference: Reference { interval: 3, min_atoms: 500, max_atoms: 600 },
    imaging: Imaging {
      atoms_per_pixel: 1000.0,
      region: cloud,
      light_region,
      saturation_intensity,
      max_light_change,
    },
    instruments: [Instrument { name: "laser" }],
  }
}

// Shot 0 has passed in a bare journal. Shots 1 to 3 show the same cloud, in different light.
pub fn write_light_lab(plan: Plan) {
  write_plan(plan)
  write_requests_after_reference(["a", "a", "a", "reference"], reference_atoms: 550)
  apparatus.append("sequencer.log", "1000 0")
  for at, atoms in ["H8Pd", "P<Ux", "@4FU"] {
    FakeShot(at + 1, Pictures.of_row(atoms), [("laser", 1.5)]).log()
  }

  FakeShot(4, Pictures.of_row("ZZQf", probe: "hhPc"), [("laser", 1.5)]).log()
}

pub fn finish_light_lab(plan: Plan) {
  write_light_lab(plan)
  stdout = """
    setting  target  accepted  pending  requested  needs  atoms  error
    a             3         0        3          0      3      -      -
    The latest reference, shot 0, passed.

    setting  target  accepted  pending  requested  needs   atoms  error
    a             3         3        0          0      0  2079.0    0.0
    Every setting has reached its target.
    """
  expect run_command("run lab") == CommandResult { stdout: "{stdout}\n\n" }
}

pub fn wild_plan() -> Plan {
  Plan {
    ..small_plan(),
    settings: [Setting { name: "a", target: 5 }],
    imaging: Imaging {
      atoms_per_pixel: 1000.0,
      region: Region { left: 0, top: 0, width: 1, height: 1 },
      light_region: Region { left: 1, top: 0, width: 1, height: 1 },
      max_light_change: 10,
    },
    instruments: [Instrument { name: "laser", min: 1.0, max: 2.0 }],
    list_size: 3,
  }
}

// This writes nothing under in/, which `keep` doesn't need.
pub fn write_wild_lab() {
  write_plan(wild_plan())
  write_journal(journals.before_keep)
  write_file("lab/out/requests.txt", "7 a\n8 a\n9 reference\n")
}

// Its setting has no room left.
pub fn write_lab_with_waiting_picture() {
  write_plan(Plan {
    ..small_plan(),
    settings: [Setting { name: "a", target: 3 }],
    instruments: [Instrument { name: "laser", min: 1.0, max: 2.0 }],
  })

  write_journal(journals.with_waiting_picture)
  write_file("lab/out/last_request.txt", "7\n")
  write_file("lab/out/requests.txt", "4 a\n5 reference\n6 a\n7 a\n")
}
