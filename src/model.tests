// A plain version of the odds, which shares no code with the program's. It follows calls by name,
// and counts in fixed steps of 2^-1024, so it can tell the odds of very rare items apart.
import big { Integer }
import ./comparison { Trend }
import ./definition { Definition, Name, Weight }
import ./fraction { Fraction }
import ./odds { Odds }

pub const bits = 1024
pub const certain = Integer.from_int(1).shl(bits)
const zero = Integer.from_int(0)

pub data Modeled { chance: Integer, average: Integer }

// The chance of a miss is always rounded up, so that only a certain find has none.
pub fn odds(pack: Definition, name: Name, item: Name) -> Modeled {
  table = pack.tables[name]
  total = table.entries.sum(entry => Int(entry.weight)) + table.nothing
  if total == 0 { return Modeled { chance: zero, average: zero } }

  var misses = certain.mul_int(table.nothing), quantities = zero
  for entry in table.entries {
    picked = if entry.table is some(called) {
      odds(pack, called, item)
    } else if entry.item == item {
      of_count(entry.count.least, entry.count.most)
    } else {
      Modeled { chance: zero, average: zero }
    }

    misses = misses.add(certain.sub(picked.chance).mul_int(entry.weight))
    quantities = quantities.add(picked.average.mul_int(entry.weight))
  }

  (miss, quantity) = (divided(misses, total), divided(quantities, total))
  var all_missed = certain, outcomes = List<Modeled>()
  for rolls in 0..=table.rolls.most {
    if rolls >= table.rolls.least {
      outcomes.push(Modeled { chance: certain.sub(all_missed), average: quantity.mul_int(rolls) })
    }

    all_missed = all_missed.mul(miss).add(certain).sub_int(1).shr(bits)
  }

  mean(outcomes)
}

fn of_count(least: Int, most: Int) -> Modeled {
  var outcomes = List<Modeled>()
  for count in least..=most {
    outcomes.push(Modeled {
      chance: certain.mul_int(min(count, 1)),
      average: certain.mul_int(count),
    })
  }

  mean(outcomes)
}

fn mean(outcomes: [Modeled]) -> Modeled {
  var misses = zero, quantities = zero
  for outcome in outcomes {
    misses = misses.add(certain.sub(outcome.chance))
    quantities = quantities.add(outcome.average)
  }

  Modeled {
    chance: certain.sub(divided(misses, outcomes.size)),
    average: divided(quantities, outcomes.size),
  }
}

fn divided(value: Integer, by_count: Int) -> Integer { quotient(value, Integer.from_int(by_count)) }

// It's rounded up.
fn quotient(value: Integer, divisor: Integer) -> Integer {
  (value.add(divisor).sub_int(1).div_rem_floor(divisor) else panic("it isn't zero")).quotient
}

pub fn in_steps(value: Fraction) -> Integer {
  quotient(value.numerator.shl(bits).to_integer(), value.denominator.to_integer())
}

// Whether they're less than 10^-places apart.
pub fn agree(a: Integer, b: Integer, places: Size) -> Bool {
  a.sub(b).abs().mul(Integer.from_int(10).pow(places)).compare(certain) < 0
}

// The figures agree to 140 places, and about whether the find is impossible or certain.
pub fn expect_odds(shown: Odds, real: Modeled) {
  expect agree(in_steps(shown.chance), real.chance, 140)
  expect agree(in_steps(shown.average), real.average, 140)
  expect shown.chance.is_zero() == real.chance.is_zero()
  expect shown.chance.is_one() == (real.chance == certain)
}

// -1 for a fall and 1 for a rise, unless it's beyond the 100th place.
fn direction(before: Integer, after: Integer, ends: [Integer]) -> Int {
  if agree(before, after, 100) and not ends.has(before) and not ends.has(after) { return 0 }
  after.compare(before)
}

pub fn trend(before: Modeled, after: Modeled) -> Trend? {
  chance = direction(before.chance, after.chance, [zero, certain])
  match (chance, direction(before.average, after.average, [zero])) {
    (-1, _) => :rarer
    (1, _) => :likelier
    (_, -1) => :fewer
    (_, 1) => :more
    else => none
  }
}

pub fn reweighted(take pack: Definition, table: Name, name: Name, weight: Weight) -> Definition {
  for edit entry in pack.tables[table].entries {
    if entry.name() == name { entry.weight = weight }
  }

  pack
}
