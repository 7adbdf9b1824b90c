import ./plan { Imaging, Region }
import ./samples { count_of, sample_plan }

fn fault_of(subject: Subject, atoms: Int, laser: Finite = 10.0) -> Reason? {
  judge(sample_plan(), subject, count_of(atoms), [laser, -1e9]).fault
}

test "a reference shot passes within its bounds, which don't apply to other shots" {
  expect fault_of(:reference, each(2500, 3000)) is none
  expect fault_of(:reference, each(2499, 3001, -2750)) == :drifted
  expect fault_of(:setting(0), each(-5, 0, 1_000_000)) is none
}

test "a reading that's out of range makes any shot doubtful" {
  subject = each(Subject.reference, Subject.setting(1))
  expect fault_of(subject, 2750, laser: each(9.5, 10.5)) is none
  expect fault_of(subject, 2750, laser: each(9.49, 10.51)) == :doubtful
}

test "a finding keeps the readings by name, and says what was wrong" {
  finding = judge(sample_plan(), :setting(0), count_of(7), [12.5, 3.0])
  expect finding.readings["laser"] == 12.5 and finding.readings["field"] == 3.0
  expect finding.note == "laser read 12.5, which is out of range"

  expect of_mismatch(:missing(:reading("field"))) == incomplete("no field reading")
  expect of_mismatch(:repeated(:picture(:dark))) == doubtful("more than one dark picture")
}

fn judge_light(change: Int?, light: Light, subject: Subject, laser: Finite = 10.0) -> Finding {
  var plan = sample_plan()
  region = Region { left: 0, top: 0, width: 1, height: 1 }
  light_region = Region { ..region, left: 1 }
  plan.imaging = Imaging { ..plan.imaging, region, light_region, max_light_change: change }
  judge(plan, subject, Count { ..count_of(2750), light }, [laser, 3.0])
}

test "a light ratio that's exactly on the limit passes, and the next one doesn't" {
  subject = each(Subject.reference, Subject.setting(1))
  probe = each(100, 1_000_000_000_000_000_000)
  for change in 0..=98 {
    for direction in [-1, 1] {
      atoms = probe / 100 * (100 + direction * change)
      expect judge_light(change, Light { atoms, probe }, subject).fault is none
      expect judge_light(change, Light { atoms: atoms + direction, probe }, subject).fault
        == :doubtful
    }
  }

  expect judge_light(each(none, Int.max_value()), Light { atoms: 9999, probe }, subject).fault
    is none
}

test "a change of light is named ahead of a reading, and the finding keeps what was measured" {
  light = Light { atoms: 3, probe: 2 }
  expect judge_light(25, light, :reference, laser: 12.5) == Finding {
    fault: :doubtful,
    note: "the probe light changed too much",
    atoms: 2750,
    size: PictureSize { width: 2, height: 2 },
    light,
    readings: Map.of_pairs([("laser", 12.5), ("field", 3.0)]),
  }
}

test "the readings are only blamed if the light was steady" {
  (steady, changed) = (Light { atoms: 2, probe: 2 }, Light { atoms: 3, probe: 2 })
  expect judge_light(25, steady, :setting(0), laser: 12.5).only_blames_readings()
  expect not judge_light(25, changed, :setting(0), laser: each(10.0, 12.5)).only_blames_readings()
  expect not judge_light(25, steady, :setting(0)).only_blames_readings()
  expect not doubtful("laser read 12.5, which is out of range").only_blames_readings()
}
