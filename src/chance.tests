type Tenths = Int where 0 <= it <= 10
type Few = u32 where it <= 6

const half = Fraction(1, 2)

test "repeated tries match a plain sum" (tenths: Tenths, least: Few, more: Few) {
  most = least + more
  var hits = 0
  for tries in least..=most {
    hits += (10.pow(tries) - (10 - tenths).pow(tries)) * 10.pow(most - tries)
  }

  expected = Fraction(hits, 10.pow(most) * (more + 1))
  expect at_least_once(Fraction(tenths, 10), Amount { least, most }).compare(expected) == 0
}

test "a billion tries at one in a billion succeed with a chance of about 1 - 1/e" {
  found =
    at_least_once(Fraction(1, 1_000_000_000), Amount { least: 1_000_000_000, most: 1_000_000_000 })
  expect found.compare(Fraction(632_120_559, 1_000_000_000)) > 0
  expect found.compare(Fraction(632_120_560, 1_000_000_000)) < 0
}

test "a wait is the first number of tries that's enough" (hits: u8, misses: u16) {
  each_try = Fraction(Int(hits) + 1, Int(hits) + 1 + misses)
  confidence = Fraction(each(5, 9), 10)
  wait = u32(likely_wait(each_try, confidence) else panic("it's found in the end"))
  expect at_least_once(each_try, Amount { least: wait, most: wait }).compare(confidence) >= 0
  expect at_least_once(each_try, Amount { least: wait - 1, most: wait - 1 }).compare(confidence) < 0
}

expect likely_wait(half, half) == 1
expect likely_wait(Fraction(1), half) == 1
expect likely_wait(Fraction(1, 100), half) == 69
expect likely_wait(Fraction(1, 100), Fraction(9, 10)) == 230
expect likely_wait(Fraction(1, 1_000_000_000), half) == 693_147_181
expect likely_wait(Fraction(1, 1_500_000_000), half) is none
expect likely_wait(Fraction(0), half) is none

test "chances are alike if they're close, unless just one is impossible or certain" {
  hundred = Nat.from_u64(100)
  expect are_alike(half, Fraction(each(491, 500, 509), 1000), hundred)
  expect not are_alike(half, Fraction(each(49, 51), 100), hundred)

  (end, close) = each((Fraction(0), Fraction(1, 1000)), (Fraction(1), Fraction(999, 1000)))
  expect not are_alike(end, close, hundred) and not are_alike(close, end, hundred)
  expect are_alike(end, end, hundred)
}
