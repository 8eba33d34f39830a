expect percent(Fraction(0)) == "0%"
expect percent(Fraction(1, 100_000_001)) == "<0.000001%"
expect percent(Fraction(1, 100_000_000)) == "0.000001%"
expect percent(Fraction(1, 30_000)) == "0.0033%"
expect percent(Fraction(1, 800)) == "0.13%"
expect percent(Fraction(2, 3)) == "66.67%"
expect percent(Fraction(99_995, 100_000)) == ">99.99%"
expect percent(Fraction(7, 7)) == "100%"
expect quantity(Fraction(2501, 2)) == "1250.50"
expect quantity(Fraction(999_999_999)) == "999999999.00"
expect quantity(Fraction(1_000_000_000)) == "1.00e9"
expect quantity(Fraction(2_469_999_999, 2)) == "1.23e9"
expect quantity(Fraction(1_235_000_000)) == "1.24e9"
expect quantity(Fraction(9_995_000_000)) == "1.00e10"
expect usual_wait(Fraction(1, 10_000)) == "6,932"
expect unlucky_wait(Fraction(1, 10)) == "22"
expect usual_wait(Fraction(1, 10_000_000_000)) == ">1 billion"
expect usual_wait(Fraction(0)) == "never"

test "only the impossible reads as 0, and only the certain as 100" (hits: u32, misses: u32) {
  if hits == 0 and misses == 0 { return }
  shown = percent(Fraction(hits, Int(hits) + misses)).trim_suffix("%").to_float()
  expect (shown == 0.0) == (hits == 0) and (shown == 100.0) == (misses == 0)
}

test "a chance that's too fine to be exact still doesn't read as 0 or 100" {
  var slim = Fraction(1, 3)
  for _ in 0..20 { slim = slim.times(slim) }
  expect percent(slim) == "<0.000001%" and percent(slim.complement()) == ">99.99%"
  expect usual_wait(slim) == ">1 billion"
}
