// A desired chance that's being typed, and what granting it would do.
import ./chance { Chance }
import ./comparison { Shift, becomes_rarer, lists_as_rarer, shifts }
import ./definition { Name }
import ./draft { Draft }
import ./form { Scope }
import ./mods { SetWeight }
import ./pack { Place, TableId }
import ./solver { Solution }

pub type Wish {
  pub readonly chest: TableId,
  pub readonly item: Name,
  pub readonly sources: List<Place>,  // the entries whose weight could grant it
  pub source: Size,
  pub typed: Text,
}

pub data Proposal {
  desired: Chance,
  solution: Solution,
  setting: SetWeight,
  side_effects: List<Shift>,  // in every chest, with the items that become rarer first
  newly_lost: List<Name>,
}

// It's none if the chest has no entry that leads to the item.
pub fn Wish.start(draft: Draft, chest: TableId, item: Name, typed: Str) -> Wish? {
  sources = solver.sources(draft.after.value, chest, item)
  if sources.is_empty() { none } else { Wish { chest, item, sources, source: 0, typed } }
}

// It's none unless a chance has been typed.
pub fn Wish.propose(self, draft: Draft, scope: Scope) -> Proposal? {
  claim (result is none) == (solver.parse_chance(@typed) is none)

  // The weight that's set is the one that's shown.
  claim if result is some(proposal) { proposal.setting.to == proposal.solution.weight }

  // Apart from the wish itself, just what becomes rarer is listed as rarer, in every chest.
  claim if result is some(proposal) {
    granted = draft.with_edit(:weight(proposal.setting), draft.after.pack.tables[@chest].name).after
    every chest in granted.pack.chests {
      every item: Name {
        (chest == @chest and item == @item)
          or lists_as_rarer(proposal.side_effects, chest, item)
            == becomes_rarer(draft.after.value, granted.value, chest, item)
      }
    }
  }

  desired = try solver.parse_chance(@typed)
  place = @sources[@source]
  solution = solver.solve(draft.after.value, @chest, @item, place, desired)

  chest_name = draft.after.pack.tables[@chest].name
  table = draft.after.pack.tables[place.table]
  setting = SetWeight {
    table: table.name,
    entry: table.entries[place.entry].name,
    to: solution.weight,
    chest: if scope is :one_chest { chest_name } else { none },
  }

  granted = draft.with_edit(:weight(setting), chest_name)
  side_effects = shifts(draft.after.value, granted.after.value)
    .filter(shift => shift.chest != @chest or shift.item != @item)
    .sorted_by(shift => (shift.trend is not :rarer, shift.chest != @chest))
  newly_lost = granted.lost.filter(item => not draft.lost.has(item))
  Proposal { desired, solution, setting, side_effects, newly_lost }
}

pub fn Proposal.is_in_reach(self) -> Bool { @solution.spans(@desired) }
