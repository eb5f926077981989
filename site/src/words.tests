import ./tests/support/helpers { counts }

test "the sum doesn't claim to be exact when its rounded figures disagree" {
  expect equals_sign(counts(4, 6, 2, 12)) == "="  // 66.7 − 16.7 = 50.0
  expect equals_sign(counts(4, 6, 1, 12)) == "≈"  // 66.7 − 8.3 ≈ 58.3
}

test "a gap has its sign, however small it is" {
  expect gap(counts(1, 3, 3333, 10_000)) == "+0.0" and gap(counts(1, 3, 3334, 10_000)) == "−0.0"
  expect gap(counts(1, 3, 2, 6)) == "0.0"
}

expect dollars(123_405) == "$1,234.05"
