// The mean of many numbers and its margin of error, without keeping the numbers.

// With fewer than this, the normal approximation makes the margin look too narrow.
const fewest_for_margin = 30

const standard_errors_for_95_percent = 1.96

// `squares` is the sum of the squared distances from the mean.
pub type Sample { count: Int, pub readonly mean: F64, squares: F64 = 0.0 }

pub fn Sample.of(value: F64) -> Sample { Sample { count: 1, mean: value } }

// This is Chan's formula, which stays accurate when the numbers are close together.
pub fn Sample.merge(edit self, other: Sample) {
  count = @count + other.count
  gap = other.mean - @mean
  weight = F64(other.count) / F64(count)
  @squares += other.squares + gap * gap * F64(@count) * weight
  @mean += gap * weight
  @count = count
}

// Half the width of the mean's 95% confidence interval, or none if the sample is too small.
pub fn Sample.margin(self) -> F64? {
  if @count < fewest_for_margin { return none }
  variance = @squares / F64(@count - 1)
  standard_errors_for_95_percent * (variance / F64(@count)).sqrt()
}
