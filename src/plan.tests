import ./samples { plan_json, sample_plan }

// Returns why the sample plan is refused once `from` is changed to `to`.
fn refusal(from: Str, to: Str) -> Text {
  _ = parse(plan_json.replace(from, to)) catch e { return "{e}" }
  "it was accepted"
}

test "a plan is read, with defaults for what it leaves out" {
  sample = sample_plan()
  expect sample.settings.map(setting => setting.target) == [3, 2]
  expect sample.list_size == 4 and sample.timing.wait_ms == 5000
  expect sample.imaging.region is none and sample.imaging.max_bad_pixels == 0
}

test "no time can be right for two of a shot's pictures" {
  expect refusal(`"tolerance_ms": 20`, `"tolerance_ms": 99`) == "it was accepted"
  expect refusal(`"tolerance_ms": 20`, `"tolerance_ms": 100`).contains("twice tolerance_ms")
  expect refusal(`"dark_ms": 500`, `"dark_ms": 0`).contains("twice tolerance_ms")
}

test "names have to be plain and distinct" {
  expect refusal(`"far"`, `"near"`).contains("two settings have the same name")
  expect refusal(`"field"`, `"laser"`).contains("two instruments have the same name")
  expect refusal(`"far"`, `"reference"`).contains("can't be called reference")
  expect refusal(`"field"`, each(`""`, `"a b"`, `"a/b"`, `".."`)).contains("must be letters")
}

test "numbers have to make sense" {
  expect refusal(`"target": 2`, `"target": -1`).contains("settings[1].target")
  expect refusal(`"interval": 3`, `"interval": 0`).contains("must be at least 1")
  expect refusal(`"min_atoms": 2500`, `"min_atoms": 3001`).contains("min_atoms is above max_atoms")
  expect refusal(`"min": 9.5`, `"min": 11`).contains("min is above max")
  expect refusal(`"atoms_per_pixel": 1000`, `"atoms_per_pixel": 0`).contains("must be above 0")
}

test "a misspelled field is refused" {
  expect refusal(`"max":`, `"maks":`).contains("line 6: the name at column 49 isn't allowed")
}

const region = `"region": {"left": 2, "top": 2, "width": 2, "height": 2}`

fn light_region(left: Int, top: Int, width: Int = 2) -> Text {
  `"light_region": ` + "\{\"left\": {left}, \"top\": {top}, \"width\": {width}, \"height\": 2}"
}

fn imaging_refusal(fields: [Str]) -> Text {
  refusal(`"imaging": {`, `"imaging": {` + "{fields.join(", ")}, ")
}

test "a region may be given as null" {
  expect imaging_refusal([`"region": null`]) == "it was accepted"
}

test "a light region needs a region, which it may touch but not overlap" {
  expect imaging_refusal([light_region(0, 0)]).contains("light_region needs a region")
  expect imaging_refusal([region, light_region(0, 0, width: each(0, -1))]).contains("light_region")

  (left, top) = (each(0..=4), each(0..=4))
  answer = if 1 <= left <= 3 and 1 <= top <= 3 { "light_region may share no" } else { "accepted" }
  expect imaging_refusal([region, light_region(left, top)]).contains(answer)
}

test "a saturation intensity is above 0" {
  expect imaging_refusal([`"saturation_intensity": 0.5`]) == "it was accepted"
  expect imaging_refusal([`"saturation_intensity": ` + each("0", "-1", "1e999", `"80"`)])
    .contains("saturation_intensity")
}

test "a limit on the light's change is a whole percentage, and needs a light region" {
  change = `"max_light_change": `
  expect imaging_refusal([region, light_region(0, 0), change + each("0", "250")])
    == "it was accepted"
  expect imaging_refusal([region, light_region(0, 0), change + each("-1", "2.5")])
    .contains("max_light_change")
  expect imaging_refusal([region, change + "5"]).contains("max_light_change needs a light_region")
}
