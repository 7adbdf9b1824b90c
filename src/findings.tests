import ./samples { sample_plan }

fn fault_of(subject: Subject, atoms: Int, laser: Finite = 10.0) -> Reason? {
  judge(sample_plan(), subject, atoms, [laser, -1e9]).fault
}

test "a reference shot passes within its bounds, which don't apply to other shots" {
  expect fault_of(:reference, each(2500, 3000)) is none
  expect fault_of(:reference, each(2499, 3001, -2750)) == :drifted
  expect fault_of(:setting(0), each(-5, 0, 1_000_000)) is none
}

test "a reading that's out of range makes any shot doubtful" {
  subject = each(Subject.reference, Subject.setting(1))
  expect fault_of(subject, 2750, laser: each(9.5, 10.5)) is none
  expect fault_of(subject, 2750, laser: each(9.49, 10.51)) == :doubtful
}

test "a finding keeps the readings by name, and says what was wrong" {
  finding = judge(sample_plan(), :setting(0), 7, [12.5, 3.0])
  expect finding.readings["laser"] == 12.5 and finding.readings["field"] == 3.0
  expect finding.note == "laser read 12.5, which is out of range"

  expect of_mismatch(sample_plan(), :missing(:reading(1))) == incomplete("no field reading")
  expect of_mismatch(sample_plan(), :repeated(:picture(:dark)))
    == doubtful("more than one dark picture")
}
