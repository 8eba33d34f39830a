import ./figures { percent, quantity, unlucky_wait }
import ./pack { link }
import ./samples { Sketch, linked, sketch_items }
import ./tower { Level, any_levels, has_digits_of, relayed, stacked }

// The model follows every way that a chest can be filled. A spread has the chance of ending up with
// each quantity of one item.
type Spread = Map<Int, F64>

fn model_roll(pack: Pack, table: Table, item: Name) -> Spread {
  total = F64(table.entries.sum(entry => Int(entry.weight)) + table.nothing)
  if total == 0.0 { return Map.of_pairs([(0, 1.0)]) }
  var spread = Map.of_pairs([(0, F64(table.nothing) / total)])
  for entry in table.entries {
    picked = F64(entry.weight) / total
    match entry.prize {
      :item(name, count) => for given in count.least..=count.most {
        quantity = if name == item { Int(given) } else { 0 }
        spread.get_or_insert(quantity, 0.0) += picked / F64(count.most - count.least + 1)
      }
      :call(called) => for quantity, chance in model_table(pack, called, item) {
        spread.get_or_insert(quantity, 0.0) += picked * chance
      }
    }
  }

  spread
}

fn model_table(pack: Pack, id: TableId, item: Name) -> Spread {
  table = pack.tables[id]
  roll = model_roll(pack, table, item)
  var spread = Spread(), so_far = Map.of_pairs([(0, 1.0)])
  for rolls in 0..=table.rolls.most {
    var next = Spread()
    for had, chance in so_far {
      if rolls >= table.rolls.least {
        spread.get_or_insert(had, 0.0) += chance / F64(table.rolls.most - table.rolls.least + 1)
      }

      for more, more_chance in roll { next.get_or_insert(had + more, 0.0) += chance * more_chance }
    }

    so_far = next
  }

  spread
}

fn is_near(exact: Fraction, modeled: F64) -> Bool {
  quotient = exact.numerator.to_integer().divide_to_float(exact.denominator.to_integer())
  quotient is some(float) and (float - modeled).abs() <= modeled * 1e-12
}

test "the odds match those of following every outcome" (sketch: Sketch) {
  forecast = Forecast(link(sketch.definition()))
  for chest in forecast.pack.chests {
    for item in sketch_items {
      var found = 0.0, average = 0.0
      for quantity, chance in model_table(forecast.pack, chest, item) {
        if quantity > 0 { found += chance }
        average += F64(quantity) * chance
      }

      odds = forecast.odds(chest, item)
      expect is_near(odds.chance, found) and is_near(odds.average, average)
    }
  }
}

test "a chest that's worked out by hand" {
  forecast = Forecast(
    linked(
      `"gems": {"rolls": 2, "nothing": 1, "entries": [{"item": "ruby", "count": "1-3"}]},`
        + `"chest": {"rolls": "1-2", "nothing": 2, "entries": [{"table": "gems"}, {"item": "ruby"}]}`
    )
  )

  // One roll finds a ruby 1/4 * 3/4 + 1/4 = 7/16 of the time, and gives 1/4 * 2 + 1/4 on average.
  odds = forecast.odds(1, "ruby")
  expect odds.chance.compare(Fraction(112 + 175, 512)) == 0
  expect odds.average.compare(Fraction(9, 8)) == 0
}

test "the most rolls, nested twenty deep, are still short of certain" {
  var tables = `"t0": {"nothing": 4294967295, "entries": [{"item": "ruby"}]}`
  for level in 1..=20 {
    tables.add(
      ", \"t{level}\": "
        + `{"rolls": "1-4294967295", "entries": [{"table": "t`
        + "{level - 1}"
        + `"}]}`
    )
  }

  chance = Forecast(linked(tables, chests: `"t20"`)).odds(20, "ruby").chance
  expect chance.compare(Fraction(999_999, 1_000_000)) > 0 and not chance.is_one()
}

test "as many levels of billions of rolls make up for levels of one in billions" {
  levels = each(1, 17, 40)
  rare = Level { nothing: u32.max_value() }
  many = Level { rolls: Amount { least: u32.max_value(), most: u32.max_value() } }
  forecast = Forecast(link(stacked(List.filled(levels, rare) + List.filled(levels, many))))

  // That's one gem on average, which is found with a chance of 1 - 1/e.
  odds = forecast.odds(forecast.pack.chests[0], "gem")
  expect percent(odds.chance) == "63.21%" and quantity(odds.average) == "1.00"
}

test "at any depth, the odds are right to 140 significant digits" (seed: u64) {
  levels = any_levels(seed)
  forecast = Forecast(link(stacked(levels)))
  for id, real in tower.modeled(levels) {
    odds = forecast.odds(id, "gem")
    expect has_digits_of(odds.chance, real.chance) and has_digits_of(odds.average, real.average)
  }
}

test "nine players in ten find a 90% item in one chest, even when its chance is rounded" {
  weights: List<Weight> = [1, 12]
  relays = List.filled(8, weights)
  forecast = Forecast(link(relayed(Level { weight: 9, nothing: 1 }, relays)))
  expect unlucky_wait(forecast.odds(relays.size, "gem").chance) == "1"
}
