// What becomes of a chance when it's tried many times.
import big { Nat }
import ./amount { Amount }
import ./fraction { Fraction, blend }

pub type Chance = Fraction where it.is_at_most_one()

// A wait of more tries than this isn't worked out.
pub const longest_wait = 1_000_000_000

// Whether two chances are less than 1/`scale` apart. An impossible or certain one is like no other.
pub fn are_alike(a: Chance, b: Chance, scale: Nat) -> Bool {
  a.is_one() == b.is_one() and a.is_near(b, scale)
}

// The chance of at least one success, when the number of tries is drawn from `tries`.
pub fn at_least_once(each_try: Chance, tries: Amount) -> Chance {
  claim result.is_zero() == (each_try.is_zero() or tries.most == 0)
  claim result.is_one() == (each_try.is_one() and tries.least > 0)

  miss = each_try.complement()
  power(miss, tries.least).times(average_power(miss, tries.choices())).complement()
}

// The fewest tries after which the chance of a success is at least `confidence`. It's none if
// that's more than `longest_wait`.
pub fn likely_wait(each_try: Chance, confidence: Chance) -> Int? {
  allowed_miss = confidence.complement()

  // The chances of missing 1, 2, 4, 8… times in a row, for as long as they're too likely.
  var streaks = List<Fraction>(), streak = each_try.complement()
  while streak.compare(allowed_miss) > 0 and (1 << streaks.size) <= longest_wait {
    streaks.push(streak)
    streak = streak.times(streak)
  }

  // Joining those, longest first, gives the longest run of misses that's still too likely.
  var misses = 0, all_missed = Fraction(1)
  for doublings, missed in reverse streaks {
    longer = all_missed.times(missed)
    if longer.compare(allowed_miss) > 0 {
      all_missed = longer
      misses += 1 << doublings
    }
  }

  if misses < longest_wait { misses + 1 } else { none }
}

fn power(base: Chance, exponent: Size) -> Chance {
  claim result.is_zero() == (base.is_zero() and exponent > 0)
  claim result.is_one() == (base.is_one() or exponent == 0)

  if exponent == 0 { return Fraction(1) }
  if exponent == 1 { return base }
  pairs = power(base.times(base), exponent / 2)
  if exponent % 2 == 0 { pairs } else { pairs.times(base) }
}

// The average of the first `count` powers of `base`, starting with its power 0. It doesn't use the
// formula for a geometric series, whose division would magnify any rounding.
fn average_power(base: Chance, count: Size) -> Chance {
  require count >= 1
  claim not result.is_zero()
  claim result.is_one() == (base.is_one() or count == 1)

  if count == 1 { return Fraction(1) }
  if count % 2 == 1 {
    return blend(Fraction(1), 1, base.times(average_power(base, count - 1)), count - 1)
  }

  blend(Fraction(1), 1, base, 1).times(average_power(base.times(base), count / 2))
}
