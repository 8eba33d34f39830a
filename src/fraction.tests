type Small = Int where 0 <= it <= 1000
type Positive = Int where 1 <= it <= 1000

fn squared(take value: Fraction, times: Int) -> Fraction {
  for _ in 0..times { value = value.times(value) }
  value
}

test "short fractions are exact" (a: Small, b: Positive, c: Small, d: Positive) {
  expect Fraction(a, b).compare(Fraction(c, d)) == (a * d - c * b).sign()
  expect Fraction(a, b).times(Fraction(c, d)).compare(Fraction(a * c, b * d)) == 0
  expect blend(Fraction(a, b), 2, Fraction(c, d), 3)
      .compare(Fraction(2 * a * d + 3 * c * b, 5 * b * d))
    == 0
}

expect Fraction(1, 3).complement().compare(Fraction(4, 6)) == 0
expect Fraction(1, 8).round_scaled(nat(100)) == nat(13)
expect Fraction(1, 3).round_scaled(nat(100)) == nat(33)

test "a tiny fraction keeps few digits after its zeros, and never becomes zero" {
  tiny = squared(Fraction(1, 3), 14)
  expect tiny.numerator.bit_length() <= max_exact_bits
  expect not tiny.is_zero() and not tiny.complement().is_one()
}

test "a chance that's nearly certain stays short, and never becomes one" {
  var likely = Fraction(2, 3)
  for _ in 0..100 { likely = likely.either(likely) }
  expect likely.denominator.bit_length() <= max_exact_bits
  expect not likely.is_one() and not likely.complement().is_zero()
}

test "a rounded fraction is right to 140 places" {
  exact = Fraction { numerator: nat(999).pow(1024), denominator: nat(1000).pow(1024) }
  places = nat(10).pow(140)
  expect squared(Fraction(999, 1000), 10).round_scaled(places) == exact.round_scaled(places)
}
