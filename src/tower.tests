// Packs that are one long chain of tables, in which rounding has the most room to grow.
import big { Integer }
import random
import ./amount { Amount }
import ./definition { Definition, Entry, Name, Table, Weight }
import ./fraction { Fraction }

pub data Level { rolls: Amount = amount.one, weight: Weight = 1, nothing: Weight = 0 }

// The first level, t0, gives a gem. Each of the others calls the one before, and the last is the
// chest.
pub fn stacked(levels: [Level]) -> Definition {
  var tables = Map<Name, Table>()
  for at, level in levels {
    entry = if at == 0 {
      Entry { item: "gem", weight: level.weight }
    } else {
      Entry { table: "t{at - 1}", weight: level.weight }
    }

    tables["t{at}"] = Table { rolls: level.rolls, nothing: level.nothing, entries: [entry] }
  }

  Definition { name: "Tower", chests: ["t{levels.size - 1}"], tables }
}

// Up to 40 levels that make the gem rarer, and then up to 40 that roll for it many times.
pub fn any_levels(seed: u64) -> List<Level> {
  var rng = random.new(seed), levels = List<Level>()
  for _ in 0..=rng.below(40) {
    levels.push(Level {
      rolls: Amount { least: u32(rng.below(2)), most: u32(rng.between(1, 9)) },
      weight: u32(rng.between(1, 9)),
      nothing: u32(rng.below(1 << 32)),
    })
  }

  for _ in 0..rng.below(41) {
    (a, b) = (u32(rng.below(1 << 32)), u32(rng.between(1, u32.max_value())))
    levels.push(Level {
      rolls: Amount { least: min(a, b), most: max(a, b) },
      nothing: u32(rng.below(3)),
    })
  }

  levels
}

// The model counts in fixed steps of 2^-4096, which is far finer than the rarest gem needs.
const bits = 4096
const one = Integer.from_int(1).shl(bits)

pub data Modeled { chance: Integer, average: Integer }

// The gem's odds in each level.
pub fn modeled(levels: [Level]) -> List<Modeled> {
  var found = List<Modeled>(), below = Modeled { chance: one, average: one }
  for level in levels {
    (least, most) = (Int(level.rolls.least), Int(level.rolls.most))
    total = Integer.from_int(Int(level.weight) + level.nothing)
    hit = quotient(below.chance.mul_int(level.weight), total)

    // The chances of missing with each number of rolls are a geometric series.
    series = raised(one.sub(hit), least).sub(raised(one.sub(hit), most + 1))
    below = Modeled {
      chance: one.sub(quotient(series.shl(bits), hit.mul_int(most - least + 1))),
      average: quotient(below.average.mul_int(level.weight).mul_int(least + most), total.shl(1)),
    }

    found.push(below)
  }

  found
}

fn raised(base: Integer, exponent: Int) -> Integer {
  if exponent == 0 { return one }
  root = raised(base, exponent / 2)
  squared = root.mul(root).shr(bits)
  if exponent % 2 == 0 { squared } else { squared.mul(base).shr(bits) }
}

fn quotient(value: Integer, divisor: Integer) -> Integer {
  (value.div_rem_floor(divisor) else panic("it isn't zero")).quotient
}

// Whether it has the model's first 140 significant digits.
pub fn has_digits_of(value: Fraction, real: Integer) -> Bool {
  steps = quotient(value.numerator.shl(bits).to_integer(), value.denominator.to_integer())
  steps.sub(real).abs().mul(Integer.from_int(10).pow(140)).compare(real) < 0
}

// Like `stacked`, for one level and then tables whose entries all call the one before. Those have
// the first level's odds, in ever longer fractions.
pub fn relayed(first: Level, relays: [List<Weight>]) -> Definition {
  var pack = stacked([first] + List.filled(relays.size, Level {}))
  for at, weights in relays {
    pack.tables["t{at + 1}"].entries = List.filled_by(weights.size, way => Entry {
      id: "e{way}",
      table: "t{at}",
      weight: weights[way],
    })
  }

  pack
}
