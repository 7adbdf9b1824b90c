// A running average by Welford's method, which stays accurate for large counts that differ little.

pub type Average { count: Size = 0, center: F64 = 0.0, squared_deviations: F64 = 0.0 }

pub fn Average.new() -> Average { Average {} }

pub fn Average.add(edit self, value: F64) {
  @count += 1
  deviation = value - @center
  @center += deviation / F64(@count)
  @squared_deviations += deviation * (value - @center)
}

pub fn Average.mean(self) -> F64? {
  if @count > 0 { @center } else { none }
}

// The standard error of the mean, which takes two values to estimate.
pub fn Average.standard_error(self) -> F64? {
  if @count < 2 { return none }
  (@squared_deviations / F64(@count - 1) / F64(@count)).sqrt()
}

test "a mean takes one value, and its error two" {
  offset = each(0.0, 1e12)
  var average = Average()
  expect average.mean() is none
  average.add(offset + 10.0)
  expect average.mean() == offset + 10.0 and average.standard_error() is none
  average.add(offset + 16.0)
  expect average.mean() == offset + 13.0 and average.standard_error() == 3.0
}
