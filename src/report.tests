import ./samples { sample_logbook, sample_plan }

test "the status has each setting's running average, and what it still needs" {
  expect status(sample_logbook()).lines() == [
    "setting  target  accepted  pending  requested  needs   atoms  error",
    "near          3         2        1          0      1  1050.0   50.0",
    "far           2         1        0          1      1    50.0      -",
    "The latest reference, shot 7, passed.",
  ]
  expect status(Logbook(sample_plan())).ends_with("-      -\nNo reference shot has come in yet.\n")
}

test "a shot's outcome says why" {
  expect outcome(sample_logbook(), 6) == "drifted: 1200 atoms is outside 2500 to 3000"
  expect outcome(sample_logbook(), 9) == "was skipped"
}

test "the results have a row for every shot" {
  expect results(sample_logbook()).lines() == [
    "shot,setting,time,status,atoms,before,after,note,reading:laser,reading:field",
    "0,reference,3000,passed,2700,,,,10,0.25",
    "1,near,6000,accepted,1000,0,4,,10,0.25",
    "2,far,9000,accepted,50,0,4,,10,0.25",
    "3,near,12000,accepted,1100,0,4,,10,0.25",
    "4,reference,15000,passed,2800,,,,10,0.25",
    "5,near,18000,unconfirmed,9999,,,,10,0.25",
    "6,reference,21000,drifted,1200,,,1200 atoms is outside 2500 to 3000,10,0.25",
    "7,reference,24000,passed,2750,,,,10,0.25",
    `8,far,27000,doubtful,70,,,"laser read 11, which is out of range",11,0.25`,
    "9,far,,skipped,,,,,,",
    "10,near,33000,pending,1234,,,,10,0.25",
    "11,reference,36000,pending,,,,,,",
    "12,far,,requested,,,,,,",
  ]
}
