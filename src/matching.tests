import ./sightings { Reading }

const timing = Timing { atoms_ms: 100, probe_ms: 300, dark_ms: 500, tolerance_ms: 20 }

fn pictures_at(times: [Millis]) -> List<Sighting> { times.map(time => Sighting { time }) }

fn readings_at(instrument: Name, times: [Millis]) -> List<Sighting> {
  times.map(time => Sighting { time, reading: Reading { instrument, value: 1.0 } })
}

// Returns the times of the pictures that join the shot.
fn pictures_for(trigger: Millis, times: [Millis], other_triggers: [Int] = []) -> List<Int> {
  shot = assemble(timing, [], trigger, other_triggers, pictures_at(times))
  [shot.atoms.time, shot.probe.time, shot.dark.time]
}

test "pictures are matched by time, in any order, up to the tolerance" {
  expect pictures_for(1000, [1520, 7, 1080, 1200, 1300]) == [1080, 1300, 1520]
  expect pictures_for(1000, [1079, 1300, 1500]) fails :missing(:picture(:atoms))
  expect pictures_for(1000, [1100, 1300, 1521]) fails :missing(:picture(:dark))
  expect pictures_for(0, []) fails :missing(:picture(:atoms))
}

test "a missing picture spoils its own shot and no other" {
  times: [Millis] = [1100, 1500, 2100, 2300, 2500]
  expect pictures_for(1000, times, [2000]) fails :missing(:picture(:probe))
  expect pictures_for(2000, times, [1000]) == [2100, 2300, 2500]
}

test "of two pictures that both fit, neither is chosen" {
  expect pictures_for(1000, [1100, 1300, each(1300, 1310), 1500]) fails :repeated(:picture(:probe))
}

test "a gap isn't filled from a shot that began too soon" {
  expect pictures_for(1000, [1100, 1300, 1500, 1700, 1900], [1400]) fails :crowded
  expect pictures_for(1000, [1100, 1300, 1500], [each(460, 1000, 1540)]) fails :crowded
  expect pictures_for(1000, [1100, 1300, 1500], [459, 1541]) == [1100, 1300, 1500]
}

test "each instrument gives its own reading" {
  pictures = pictures_at([1100, 1300, 1500])
  first = readings_at("laser", [2000, 1010, 1100])
  second = readings_at("field", [990])
  shot = assemble(timing, ["laser", "field"], 1000, [], second + first + pictures)
  expect shot.readings.map(reading => reading.time) == [1010, 990]
  expect assemble(timing, ["laser", "field"], 1000, [], first + pictures) fails :missing(
    :reading("field")
  )
}
