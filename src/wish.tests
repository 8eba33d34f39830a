import big { Integer, Nat }
import random
import ./amount { Amount }
import ./comparison { Trend }
import ./definition { Definition, Entry, Weight }
import ./figures { unlucky_wait, usual_wait }
import ./fraction { Fraction }
import ./modded { Modded, item_names }
import ./model { agree, in_steps }
import ./samples { define }
import ./tower { Level, relayed }

// A wish that's made in a generated pack.
data Trial {
  pack: Definition,
  draft: Draft,
  chest: Name,
  item: Name,
  desired: Integer,
  proposal: Proposal,
  far: Weight,
}

fn Trial.new(seed: u64) -> Trial {
  var made = Modded(seed)
  pack = Definition { ..made.expected, essential: item_names }
  draft = Draft(pack)
  chest = made.pick(draft.after.pack.chests)
  var wish = Wish.start(draft, chest, made.pick(draft.after.items(chest)), "")
    else panic("a listed item has a source")
  wish.source = made.rng.below(wish.sources.size)

  // Few chances are in a weight's reach, so most wishes are for one that's near to what it gives.
  (hits, out_of) = if made.rng.chance(0.7) {
    near = draft.after.chance_if(chest, wish.item, wish.sources[wish.source], made.any_weight())
    places = made.pick([1, 4, 10, 16])
    digits = Int(near.round_scaled(Nat.from_u64(10).pow(places + 2)).to_u64() else panic("it fits"))
    wish.typed = "{digits / 10.pow(places)}.{(digits % 10.pow(places)).zero_pad(places)}%"
    (digits, 10.pow(places + 2))
  } else {
    chests = 1 + made.rng.below(1 << made.rng.below(50))
    wish.typed = "1 in {chests}"
    (1, chests)
  }

  Trial {
    pack,
    draft,
    chest: draft.after.pack.tables[chest].name,
    item: wish.item,
    desired: in_steps(Fraction(hits, out_of)),
    proposal: wish.propose(draft, :all_chests) else panic("{wish.typed} isn't a chance"),
    far: made.any_weight(),
  }
}

fn Trial.pack_with(self, weight: Weight) -> Definition {
  model.reweighted(@pack, @proposal.setting.table, @proposal.setting.entry, weight)
}

fn Trial.chance_with(self, weight: Weight) -> Integer {
  model.odds(@pack_with(weight), @chest, @item).chance
}

test "no other weight comes nearer, however rare the chance" (seed: u64) {
  trial = Trial(seed)
  found = Int(trial.proposal.setting.to)
  given = trial.chance_with(u32(found))
  expect agree(in_steps(trial.proposal.solution.chance), given, 140)

  gap = given.sub(trial.desired).abs()
  for other in [0, 1, found - 1, found + 1, found / 2, found * 2, trial.far, u32.max_value()] {
    other_gap = trial.chance_with(u32.of(other) else continue).sub(trial.desired).abs()
    expect gap.compare(other_gap) <= 0 or agree(gap, other_gap, 140)
  }
}

test "a chance is in reach if it's between those of the lightest and heaviest weights" (seed: u64) {
  trial = Trial(seed)
  var lowest = trial.chance_with(0), highest = trial.chance_with(u32.max_value())
  if lowest.compare(highest) > 0 { swap(edit lowest, edit highest) }
  expect agree(in_steps(trial.proposal.solution.lowest), lowest, 140)
  expect agree(in_steps(trial.proposal.solution.highest), highest, 140)

  // The model rounds too, so the limits themselves are left to the test below.
  if agree(trial.desired, lowest, 140) or agree(trial.desired, highest, 140) { return }
  expect trial.proposal.is_in_reach()
    == (lowest.compare(trial.desired) < 0 and trial.desired.compare(highest) < 0)
}

test "the side effects are all that moves in any chest, with the rarer first" (seed: u64) {
  trial = Trial(seed)
  granted = trial.pack_with(trial.proposal.setting.to)
  var expected = Set<(Name, Name, Trend)>(), had = Set<Name>(), kept = Set<Name>()
  for chest in granted.chests {
    for item in item_names {
      (before, after) = (model.odds(trial.pack, chest, item), model.odds(granted, chest, item))
      if not before.chance.is_zero() { had.add(item) }
      if not after.chance.is_zero() { kept.add(item) }
      if chest == trial.chest and item == trial.item { continue }
      expected.add((chest, item, model.trend(before, after) else continue))
    }
  }

  listed = effects(trial.draft, trial.proposal)
  expect Set.of(listed) == expected and listed.size == expected.size
  expect listed.map(effect => effect.2 is not :rarer).is_sorted()
  expect Set.of(trial.proposal.newly_lost) == had.difference(kept)
}

fn effects(draft: Draft, proposal: Proposal) -> List<(Name, Name, Trend)> {
  proposal.side_effects.map(
    shift => (draft.after.pack.tables[shift.chest].name, shift.item, shift.trend)
  )
}

// The wish is for gem in the first chest, by the weight of its first entry.
fn wish_for(draft: Draft, typed: Str) -> Proposal {
  wish = Wish.start(draft, draft.after.pack.chests[0], "gem", typed) else panic("there's no gem")
  wish.propose(draft, :all_chests) else panic("{typed} isn't a chance")
}

test "the chosen item is listed where it becomes rarer in another chest" {
  tables = `"gems": {"nothing": 9, "entries": [{"item": "gem", "weight": 9}]},`
    + `"chest": {"entries": [{"table": "gems"}]}, "vault": {"entries": [{"table": "gems"}]}`
  draft = Draft(define(tables, chests: `"chest", "vault"`))
  expect effects(draft, wish_for(draft, "10")) == [("vault", "gem", :rarer)]
}

test "an item that's one in billions is listed when it becomes a little rarer" {
  draft = Draft(
    define(`"chest": {"nothing": 3999999997, "entries": [{"item": "gem"}, {"item": "relic"}]}`)
  )
  proposal = wish_for(draft, "1 in 2000000000")
  expect proposal.setting.to == 2 and effects(draft, proposal) == [("chest", "relic", :rarer)]
}

test "where more weight makes an item rarer, its reach runs downward" {
  entries = `[{"item": "gem", "count": "0-1"}, {"id": "sure", "item": "gem"}]`
  draft = Draft(define(`"chest": {"entries": ` + entries + "}"))
  expect wish_for(draft, each("100", "60", "4294967297/8589934592")).is_in_reach()
  expect not wish_for(draft, "50").is_in_reach()
}

test "a weight that can't help is left alone, even when the odds are rounded" {
  gem = `"item": "gem", "count": "0-2", "weight": 7`
  tables = `"gems": {"entries": [{`
    + gem
    + `}, {"id": "twin", `
    + gem
    + "}]},"
    + `"chest": {"rolls": "1-300", "nothing": 999, "entries": [{"table": "gems"}]}`
  proposal = wish_for(Draft(define(tables)), each("1", "99"))
  expect proposal.setting.to == 7 and proposal.side_effects.is_empty()
}

// The chest gets one more entry, which gives `gems` gems.
fn with_entry(take pack: Definition, gems: u32) -> Draft {
  count = Amount { least: gems, most: gems }
  pack.tables[pack.chests[0]].entries.push(Entry { item: "gem", count })
  Draft(pack)
}

test "the very chance that a weight of 0 gives is in reach, even when it's rounded" {
  weights: List<Weight> = [1, 2, 3]
  relays = List.filled(5, weights)
  proposal = wish_for(with_entry(relayed(Level { weight: 9, nothing: 1 }, relays), 1), "90")
  expect proposal.setting.to == 0 and proposal.is_in_reach()
}

type Tenths = u32 where 1 <= it <= 9

test "tables that only pass a chance on change neither its waits nor its reach" (
  tenths: Tenths,
  seed: u64,
) {
  var rng = random.new(seed)
  relays = List.filled_by(10, _ => List.filled_by(3, _ => u32(rng.between(1, 100))))
  pack = relayed(Level { weight: tenths, nothing: 10 - tenths }, relays)

  draft = Draft(pack)
  for table in 0..=relays.size {
    (chance, exact) = (draft.after.odds(table, "gem").chance, Fraction(tenths, 10))
    expect usual_wait(chance) == usual_wait(exact) and unlucky_wait(chance) == unlucky_wait(exact)
  }

  // With a weight of 0 the new entry leaves the chance as it was. Any other moves it one way.
  for (gems, beyond) in [(1, tenths * 10 - 1), (0, tenths * 10 + 1)] {
    widened = with_entry(pack, u32(gems))
    expect wish_for(widened, "{tenths * 10}").is_in_reach()
    expect not wish_for(widened, "{beyond}").is_in_reach()
  }
}
