// The command `recount`, which counts the accepted shots again from their pictures.
import server/scenarios { CommandResult, main_host, read_file, run_command, write_file }
import /src/main { with_lab }
import /src/plan { Imaging, Plan, Reference, Setting, Timing }
import ./helpers/commands { expect_refusal, output_files }
import ./helpers/fake_shot { FakeShot, Pictures }
import ./helpers/journals { write_journal }
import ./helpers/labs { beside_cloud, cloud, finish_light_lab, light_plan }
import ./helpers/plans { change_plan, small_plan, write_plan }

with scenarios

test "a recount with nothing to count has every row, and makes no file" {
  with_lab(() => {
    expect run_command("recount lab") == CommandResult {
      stdout: """
        setting    shots  recounted  atoms  error
        near           0          0      -      -
        far            0          0      -      -
        reference      0          0      -      -

        """,
    }

    expect output_files().is_empty()
  })
}

test "a recount uses a shot's own pictures, whatever the timing and the camera's log say now" {
  with_lab(() => {
    finish_light_lab(light_plan(light_region: beside_cloud, max_light_change: 25))
    change_plan((edit plan) => {
      plan.imaging.saturation_intensity = 80.0
      plan.timing = Timing { ..plan.timing, atoms_ms: 300, probe_ms: 500, dark_ms: 700 }
    })

    write_file("lab/in/camera.log", each("\n", "1100\n1300\n1500\n4101\n"))
    FakeShot(0, Pictures.of_row("ZZPd")).write_files()
    before = output_files()

    expect run_command("recount lab") == CommandResult {
      stdout: """
        setting    shots  recounted   atoms  error
        a              3          3  3079.0  144.3
        reference      2          1   988.0      -

        """,
      stderr: "shot 0 (reference) is left out: the journal is too old to say which pictures it had\n",
    }

    expect output_files() == before
  })
}

test "a picture that the disk won't give stops a recount, and isn't blamed on the shot" {
  with_lab(() => {
    finish_light_lab(light_plan(light_region: beside_cloud))
    main_host().edit_disk(disk => _ = disk.files.swap_remove("lab/in/pictures/7300.pgm"))
    write_file("lab/in/pictures/7300.pgm/inside", "")
    result = run_command("recount lab")
    expect result.exit_code == 1 and result.stdout == "" and result.stderr.contains("7300.pgm")
  })
}

fn plan_before_corrections() -> Plan {
  Plan {
    ..small_plan(),
    settings: [Setting { name: "a", target: 5 }, Setting { name: "b", target: 1 }],
    reference: Reference { interval: 6, min_atoms: 400, max_atoms: 600 },
    imaging: Imaging { atoms_per_pixel: 1000.0, region: cloud, max_bad_pixels: 1 },
    list_size: 9,
  }
}

test "shots from before the corrections can be recounted with them, but not added to" {
  with_lab(() => {
    for number, atoms in ["ZZPd", "H8Pd", "HHPd", "P<Ux", "P<Vx", "@4(U", "H((d"] {
      FakeShot(number, Pictures.of_row(atoms)).log()
    }

    FakeShot(7, Pictures.of_row("ZZQf", probe: "hhPc")).log()
    main_host().edit_disk(disk => _ = disk.files.swap_remove("lab/in/pictures/7300.pgm"))
    write_journal(journals.before_corrections)
    missing = "shot 2 (b) is left out: lab/in/pictures/7300.pgm: no such file or folder"

    write_plan(plan_before_corrections())
    expect run_command("recount lab") == CommandResult {
      stdout: """
        setting    shots  recounted   atoms  error
        a              5          5  1738.6  321.8
        b              1          0       -      -
        reference      2          2   494.0    0.0

        """,
      stderr: "{missing}\n",
    }

    change_plan((edit plan) => plan.imaging.light_region = beside_cloud)
    change_plan((edit plan) => plan.imaging.max_light_change = 25)
    expect run_command("recount lab") == CommandResult {
      stdout: """
        setting    shots  recounted   atoms  error
        a              5          3  2079.0    0.0
        b              1          0       -      -
        reference      2          2   533.5   39.5

        """,
      stderr: """
        {missing}
        shot 4 (a) is left out: the probe light changed too much
        shot 6 (a) is left out: too many pixels are saturated, unlit or opaque

        """,
    }

    expect_refusal("light_region wasn't given")

    // No Plan can hold a light region that shares a pixel with the region, so this edits the text.
    valid = read_file("lab/plan.json") else panic("it was just written")
    write_file(
      "lab/plan.json",
      valid.replace(`"light_region":{"left":2`, `"light_region":{"left":1`),
    )
    wrong = run_command("recount lab")
    expect wrong.exit_code == 2 and wrong.stdout == "" and wrong.stderr.contains("light_region")
  })
}
