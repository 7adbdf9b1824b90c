// The imaging that counts were made with can't change while any is in an average, or may come to
// be.
import server/scenarios { CommandResult, run_command }
import /src/main { with_lab }
import /src/plan { Imaging, Plan, Region }
import /src/samples { sample_plan }
import ./helpers/apparatus { Apparatus, Mishap, ShotCount }
import ./helpers/commands { expect_refusal, live_counts, output_files, start_worker }
import ./helpers/journals { read_journal, unfinished_line, write_bare_journal, write_journal }
import ./helpers/labs {
  beside_cloud, finish_light_lab, finish_small_lab, light_plan, small_finished, write_light_lab,
}
import ./helpers/plans { change_plan, small_plan, write_plan }

with scenarios

test "a new atoms_per_pixel is refused once a shot is accepted, until it's put back" {
  with_lab(() => {
    finish_small_lab()
    results = run_command("results lab")

    // Even a line that a crash left unfinished has to stay.
    write_journal(read_journal() + each("", unfinished_line))
    before = output_files()

    change_plan((edit plan) => plan.imaging.atoms_per_pixel = 1100.0)
    refused = run_command("run lab")
    expect refused.exit_code == 1 and refused.stdout == "" and output_files() == before
    expect refused.stderr.lines() is [line] and line.contains("atoms_per_pixel")
    expect run_command("status lab") == CommandResult { stdout: "{small_finished}\n" }
    expect run_command("results lab") == results

    write_plan(small_plan())
    change_plan((edit plan) => plan.imaging.max_bad_pixels = 1)
    expect run_command("run lab").exit_code == 0
  })
}

test "with a light region, identical clouds get identical counts, and it's then fixed" {
  with_lab(() => {
    finish_light_lab(light_plan(light_region: beside_cloud))
    light_region: Region? = each(none, Region { ..beside_cloud, left: 3 })
    change_plan((edit plan) => plan.imaging.light_region = light_region)
    expect_refusal("light_region had left 2, top 0, width 2 and height 1")
  })
}

test "a saturation intensity can't be added, changed or dropped once a shot is accepted" {
  with_lab(() => {
    if each(true, false) {
      finish_light_lab(light_plan(light_region: beside_cloud))
      change_plan((edit plan) => plan.imaging.saturation_intensity = 80.0)
      return expect_refusal("saturation_intensity wasn't given")
    }

    write_light_lab(light_plan(light_region: beside_cloud, saturation_intensity: 8000.0))
    expect run_command("run lab").stdout.contains("2089.3")
    change_plan((edit plan) => plan.imaging.saturation_intensity = each(none, 80.0))
    expect_refusal("saturation_intensity was 8000")
  })
}

test "a bare journal's counts have the imaging of the first run, even one with nothing to do" {
  with_lab(() => {
    entries = samples.whole_shot(0, "reference", 2700)
      + samples.whole_shot(1, "a", 693)
      + samples.whole_shot(2, "reference", 2700)
    write_bare_journal(entries)
    write_plan(small_plan())
    expect run_command("status lab").exit_code == 0

    change_plan((edit plan) => plan.imaging.atoms_per_pixel = 1100.0)
    expect run_command("run lab") == CommandResult { stdout: "{small_finished}\n\n" }
    write_plan(small_plan())
    expect run_command("run lab").exit_code == 1
  })
}

test "a bare journal's counts had no corrections, so none may be added beside them" {
  is_accepted = each(true, false)
  (plan, name) = each(
    (light_plan(light_region: beside_cloud), "light_region"),
    (light_plan(saturation_intensity: 80.0), "saturation_intensity"),
  )
  with_lab(() => {
    var entries = samples.whole_shot(0, "reference", 2700) + samples.whole_shot(1, "a", 693)
    if is_accepted { entries += samples.whole_shot(2, "reference", 2700) }
    write_bare_journal(entries)

    write_plan(plan)
    expect_refusal("{name} wasn't given")
  })
}

// The apparatus's pictures are two pixels square. A reference shot fails under the last of these.
table View  | per_pixel: Int | pixels: Int | region: Region? {
  first     | 1000           | 4           | none
  rescaled  | 1050           | 4           | none
  all_named | 1000           | 4           | Region { left: 0, top: 0, width: 2, height: 2 }
  top       | 2100           | 2           | Region { left: 0, top: 0, width: 2, height: 1 }
  bottom    | 2100           | 2           | Region { left: 0, top: 1, width: 2, height: 1 }
  too_large | 2100           | 4           | none
}

fn write_plan_with(view: View, max_bad_pixels: u8) {
  imaging = Imaging { atoms_per_pixel: F64(view.per_pixel), region: view.region, max_bad_pixels }
  write_plan(Plan { ..sample_plan(), imaging })
}

type ImagingStep = sound_shots(ShotCount) | shot(Mishap) | change(View, max_bad_pixels: u8)

type ImagingSteps = List<ImagingStep> where it.size <= 12

test "the imaging may change just when no count could be mixed with another scale's" (
  steps: ImagingSteps,
) {
  set_time_limit(120s)
  with_lab(() => {
    var process = start_worker(), machine = Apparatus(), view = View.first
    for step in steps {
      match step {
        :sound_shots(count) => for _ in 0..count { machine.cycle() }
        :shot(mishap) => machine.cycle(mishap)
        :change(wanted, max_bad_pixels) => {
          if process.exit_code() is none { process.signal(:kill) }
          (has_counts, before) = (not live_counts().is_empty(), output_files())
          write_plan_with(wanted, max_bad_pixels)
          process = start_worker()
          if has_counts and wanted != view {
            expect process.exit_code() == 1 and process.stdout() == "" and output_files() == before
            expect process.stderr().lines() is [line]
              and line.contains("atoms_per_pixel") == (wanted.per_pixel != view.per_pixel)
              and line.contains("region") == (wanted.region != view.region)
            write_plan_with(view, max_bad_pixels)
            process = start_worker()
          } else {
            view = wanted
          }

          expect process.exit_code() is none | some(0)
        }
      }

      // The apparatus gives its count on the first scale, and both counts have been rounded.
      for row in live_counts() {
        run = machine.runs.first_where(run => run.number == row.shot) else panic("it was run")
        expected = F64(run.atoms * view.per_pixel * view.pixels) / 4000.0
        expect row.atoms is some(atoms) and (F64(atoms) - expected).abs() < 2.0
      }
    }
  })
}
