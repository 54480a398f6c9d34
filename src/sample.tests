fn sample_of(values: [F64]) -> Sample {
  var sample = Sample.of(values[0])
  for value in values[1..] { sample.merge(Sample.of(value)) }
  sample
}

test "the mean and the margin match the textbook's, however the numbers are split" (
  numbers: [u8; 40],
  split: u8,
) {
  values = numbers.map(number => F64(number))
  at = 1 + Int(split) % 39
  var sample = sample_of(values[..at])
  sample.merge(sample_of(values[at..]))

  mean = values.sum() / 40.0
  deviation = (values.sum(value => (value - mean).powi(2)) / 39.0).sqrt()
  expect (sample.mean - mean).abs() < 1e-9
  expect sample.margin() is some(margin) and (margin - 1.96 * deviation / 40.0.sqrt()).abs() < 1e-9
}

test "there's no margin for fewer than 30 numbers" {
  expect sample_of(List.filled(29, 0.1)).margin() is none
  expect sample_of(List.filled(30, 0.1)).margin() == 0.0
}
