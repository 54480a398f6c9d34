test "a share is rounded to a tenth of a point" {
  expect [0.0, 0.12344, 0.12356, 1.0].map(share => "{points(share)}")
    == ["0.0", "12.3", "12.4", "100.0"]
}

test "a lead that's 0 but for rounding doesn't print as -0.0" { expect "{points(-1e-18)}" == "0.0" }
