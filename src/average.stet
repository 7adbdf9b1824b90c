// A running average of atom counts. Their total is exact, and their spread is kept by Welford's
// method, which stays accurate for large counts that differ little.

pub type Average {
  pub readonly count: Size = 0,
  pub readonly total: i128 = 0,
  squared_deviations: F64 = 0.0,
}

pub fn Average.new() -> Average { Average {} }

pub fn Average.add(edit self, value: Int) {
  claim @count == old @count + 1 and @total == old @total + value

  if @mean() is some(mean) {
    deviation = F64(value) - mean
    @squared_deviations += deviation * deviation * F64(@count) / F64(@count + 1)
  }

  @count += 1
  @total += value
}

pub fn Average.mean(self) -> F64? {
  claim (result is none) == (@count == 0)
  claim if result is some(mean) { identical(mean, F64(@total) / F64(@count)) }

  if @count > 0 { F64(@total) / F64(@count) } else { none }
}

// The standard error of the mean, which takes two values to estimate.
pub fn Average.standard_error(self) -> F64? {
  if @count < 2 { return none }
  (@squared_deviations / F64(@count - 1) / F64(@count)).sqrt()
}

test "a mean takes one value, and its error two" {
  offset = each(0, 1_000_000_000_000)
  var average = Average()
  expect average.mean() is none
  average.add(offset + 10)
  expect average.mean() == F64(offset) + 10.0 and average.standard_error() is none
  average.add(offset + 16)
  expect average.mean() == F64(offset) + 13.0 and average.standard_error() == 3.0
}

test "the error is the one that the textbook's formula gives" (values: List<i32>) {
  var average = Average()
  for value in values { average.add(value) }
  expect (average.standard_error() is none) == (values.size < 2)
  error = average.standard_error() else return

  size = F64(values.size)
  mean = values.sum(value => F64(value)) / size
  expected = (values.sum(value => (F64(value) - mean).powi(2)) / (size - 1.0) / size).sqrt()
  expect (error - expected).abs() <= 1e-6 * expected
}
