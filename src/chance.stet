// What becomes of a chance when it's tried many times.
import big { Nat }
import ./amount { Amount }
import ./fraction { Fraction, blend, trusted_scale }

pub type Chance = Fraction where it.is_at_most_one()

// A wait of more tries than this isn't worked out.
pub const longest_wait = 1_000_000_000

// Whether two chances are less than 1/`scale` apart. An impossible or certain one is like no other.
pub fn are_alike(a: Chance, b: Chance, scale: Nat) -> Bool {
  a.is_one() == b.is_one() and a.is_near(b, scale)
}

// Whether two chances are the same, as far as can be told after rounding.
pub fn are_same(a: Chance, b: Chance) -> Bool {
  claim result
    == (a.is_zero() == b.is_zero()
      and a.is_one() == b.is_one()
      and a.lead_over(b).abs() * big.power(10, 140) < a.denominator.value() * b.denominator.value())

  are_alike(a, b, trusted_scale)
}

// The chance of at least one success, when the number of tries is drawn from `tries`.
pub fn at_least_once(each_try: Chance, tries: Amount) -> Chance {
  claim result.is_zero() == (each_try.is_zero() or tries.most == 0)
  claim result.is_one() == (each_try.is_one() and tries.least > 0)

  // This doesn't multiply the chances of missing, since rounding those would lose a tiny chance.
  in_tries(each_try, tries.least).either(in_fewer_tries(each_try, tries.choices()))
}

// The fewest tries after which the chance of a success is at least `confidence`. It's none if
// that's more than `longest_wait`.
pub fn likely_wait(each_try: Chance, confidence: Chance) -> Int? {
  allowed_miss = confidence.complement()

  // The chances of missing 1, 2, 4, 8… times in a row, for as long as they're too likely.
  var streaks = List<Fraction>(), streak = each_try.complement()
  while streak.compare(allowed_miss) > 0 and (1 << streaks.size) <= longest_wait {
    streaks.push(streak)
    streak = streak.times(streak)
  }

  // Joining those, longest first, gives the longest run of misses that's still too likely.
  var misses = 0, all_missed = Fraction(1)
  for doublings, missed in reverse streaks {
    longer = all_missed.times(missed)
    if longer.compare(allowed_miss) > 0 {
      all_missed = longer
      misses += 1 << doublings
    }
  }

  // Rounding may have put a run that's just enough on the wrong side.
  tries = if are_same(all_missed, allowed_miss) { misses } else { misses + 1 }
  if tries <= longest_wait { tries } else { none }
}

// The chance of a success in `count` tries.
fn in_tries(each_try: Chance, count: Size) -> Chance {
  claim result.is_zero() == (each_try.is_zero() or count == 0)
  claim result.is_one() == (each_try.is_one() and count > 0)

  if count == 0 { return Fraction(0) }
  if count == 1 { return each_try }
  in_pairs = in_tries(each_try.either(each_try), count / 2)
  if count % 2 == 0 { in_pairs } else { in_pairs.either(each_try) }
}

// The same, when each number of tries below `limit` is equally likely. It doesn't use the formula
// for a geometric series, whose subtraction and division would magnify any rounding.
fn in_fewer_tries(each_try: Chance, limit: Size) -> Chance {
  require limit >= 1
  claim result.is_zero() == (each_try.is_zero() or limit == 1)
  claim not result.is_one()

  if limit == 1 { return Fraction(0) }

  // There's either no try at all, or a first one and then fewer than `limit - 1`.
  if limit % 2 == 1 {
    return blend(Fraction(0), 1, each_try.either(in_fewer_tries(each_try, limit - 1)), limit - 1)
  }

  // There are some pairs of tries, and half of the time one more.
  blend(Fraction(0), 1, each_try, 1).either(in_fewer_tries(each_try.either(each_try), limit / 2))
}
