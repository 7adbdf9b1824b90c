// Counts are corrected for the probe light, and for saturation.
import server/scenarios { read_file, run_command, wait }
import /src/main { with_lab }
import /src/plan { Instrument, Reference }
import ./helpers/apparatus { ShotCount }
import ./helpers/commands { Row, expect_recount, live_counts, result_rows, start_worker }
import ./helpers/fake_shot { FakeShot, Pictures }
import ./helpers/labs { beside_cloud, finish_light_lab, light_plan, write_light_lab }
import ./helpers/plans { change_plan, write_plan }

with scenarios

test "the results show each light ratio, and a stricter limit doesn't judge them again" {
  with_lab(() => {
    finish_light_lab(light_plan(light_region: beside_cloud, max_light_change: 25))
    change_plan((edit plan) => plan.imaging.max_light_change = each(25, 0))
    expect run_command("run lab").exit_code == 0
    expect run_command("results lab").stdout.lines() == [
      "shot,setting,time,status,atoms,before,after,note,light,reading:laser",
      "0,reference,1000,passed,550,,,,,",
      "1,a,4000,accepted,2079,0,4,,1.0000,1.5",
      "2,a,7000,accepted,2079,0,4,,1.2500,1.5",
      "3,a,10000,accepted,2079,0,4,,0.7500,1.5",
      "4,reference,13000,passed,573,,,,1.0404,1.5",
    ]
  })
}

test "a shot whose light changed too much is run again, and shows its ratio while it has a count" {
  with_lab(() => {
    write_light_lab(light_plan(light_region: beside_cloud, max_light_change: 24))
    _ = start_worker()
    apparatus.append("camera.log", "10101")
    wait(1s)

    expect run_command("results lab").stdout.lines()[2..5] == [
      "1,a,4000,accepted,2079,0,4,,1.0000,1.5",
      "2,a,7000,doubtful,2079,,,the probe light changed too much,1.2500,1.5",
      "3,a,10000,doubtful,,,,more than one atoms picture,,",
    ]
    expect read_file("lab/out/requests.txt") == "5 a\n6 a\n7 reference\n"
  })
}

// The background is 40, so the lowest and the highest of these are bad.
type Level = u8 where it >= 40

type BadPixels = Int where 0 <= it <= 2

data Corrections {
  has_light_region: Bool,
  is_saturated: Bool,
  max_light_change: u8?,
  max_bad_pixels: BadPixels,
}

fn write_plan_correcting(corrections: Corrections) {
  var plan = light_plan()
  plan.settings[0].target = 99
  plan.reference = Reference { ..plan.reference, min_atoms: -999_999, max_atoms: 999_999 }
  plan.instruments = [Instrument { name: "field" }]
  plan.imaging.max_bad_pixels = corrections.max_bad_pixels
  if corrections.is_saturated { plan.imaging.saturation_intensity = 80.0 }
  if corrections.has_light_region {
    plan.imaging.light_region = beside_cloud
    if corrections.max_light_change is some(change) { plan.imaging.max_light_change = Int(change) }
  }

  write_plan(plan)
}

// The count and the note that README.md's formula gives, for an atoms picture in `Pictures.of_row`.
fn model_count(corrections: Corrections, picture: [u8]) -> (Int?, Text) {
  shadow = picture.map(level => F64(level) - 40.0)
  probe = [64.0, 64.0, 40.0, 60.0]
  good = (if corrections.has_light_region { [0, 1, 2, 3] } else { [0, 1] }).filter(
    at => 40 < picture[at] < 255
  )
  (in_cloud, in_light) = (good.filter(at => at < 2), good.filter(at => at >= 2))
  if (if corrections.has_light_region { 4 } else { 2 }) - good.size > corrections.max_bad_pixels
      or in_cloud.is_empty()
      or (corrections.has_light_region and in_light.is_empty()) {
    return (none, "too many pixels are saturated, unlit or opaque")
  }

  ratio = if in_light.is_empty() {
    1.0
  } else {
    in_light.sum(at => shadow[at]) / in_light.sum(at => probe[at])
  }

  density = in_cloud.sum(at => {
    (l, s) = (ratio * probe[at], shadow[at])
    (l / s).ln() + (if corrections.is_saturated { (l - s) / 80.0 } else { 0.0 })
  })

  is_unsteady = corrections.max_light_change is some(change)
    and (ratio - 1.0).abs() * 100.0 > F64(change) + 1e-9
  (
    (density * 1000.0).round().to_int(),
    if is_unsteady { "the probe light changed too much" } else { "" },
  )
}

fn check_recount(corrections: Corrections, pictures: [List<u8>]) {
  rows = result_rows().filter(row => row.status is "accepted" | "passed").map(row => {
    (atoms, note) = model_count(corrections, pictures[row.shot])
    Row { ..row, atoms: if note.is_empty() { atoms } else { none }, note }
  })

  expect_recount(["a", "reference"], rows)
}

type LightStep = steady_shots(ShotCount) | shot([Level; 4]) | change(Corrections)

type LightSteps = List<LightStep> where it.size <= 10

test "no average mixes corrections, and a recount beside the worker uses the plan's" (
  first: Corrections,
  steps: LightSteps,
) {
  set_time_limit(120s)
  with_lab(() => {
    write_plan_correcting(first)
    var process = start_worker(), used = first, pictures = List<List<u8>>()
    for step in steps {
      start = pictures.size
      match step {
        :steady_shots(count) => for _ in 0..count {
          pictures.push([u8(50 + pictures.size), 60, 80, 100])
        }
        :shot(levels) => pictures.push(levels[..].map(level => u8(level)))
        :change(wanted) => {
          write_plan_correcting(wanted)
          check_recount(wanted, pictures)

          is_fixed = not live_counts().is_empty()
            and (wanted.has_light_region, wanted.is_saturated)
              != (used.has_light_region, used.is_saturated)
          process.signal(:kill)
          process = start_worker()
          expect process.exit_code() == if is_fixed { some(1) } else { none }
          if is_fixed {
            write_plan_correcting(used)
            process = start_worker()
          } else {
            used = wanted
          }
        }
      }

      for number in start..pictures.size {
        FakeShot(number, Pictures.of_row(pictures[number]), [("field", F64(number))]).log()
        wait(1s)
      }

      for row in result_rows()[start..pictures.size] {
        expect (row.atoms, row.note) == model_count(used, pictures[row.shot])
      }
    }

    check_recount(used, pictures)
  })
}
