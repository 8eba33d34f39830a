// Drawn runs of edits for one chest and for all, compared with a plain version of the rules.
import io
import json
import ./app { App }
import ./comparison { Trend }
import ./definition { Definition, Name, Weight }
import ./example { example_disk }
import ./field { Field, value_text }
import ./folder
import ./modded { Modded, item_names }
import ./model { Modeled, agree, in_steps }
import ./mods { Setting }
import ./odds { Forecast }

with Fs, Disk, FileInfo, FileControl = example_disk()

data Plain {
  original: Definition,
  shared: Map<Field, Setting> = Map(),
  own: Map<(Name, Field), Setting> = Map(),
}

// The pack that a player who opens this chest gets.
fn Plain.pack_for(self, chest: Name) -> Definition {
  var pack = copy @original
  for _, value in @shared { mods.apply_setting(edit pack, value) }
  for (owner, _), value in @own {
    if owner == chest { mods.apply_setting(edit pack, value) }
  }

  pack
}

fn Plain.odds(self, chest: Name, item: Name) -> Modeled {
  model.odds(@pack_for(chest), chest, item)
}

fn Plain.lost(self) -> Set<Name> {
  Set.of(
    item_names.filter(item => @original.chests.all(chest => @odds(chest, item).chance.is_zero()))
  )
}

// What it becomes when the value is typed in the app's selected chest.
fn Plain.edited(take self, app: App, field: Field, text: Str) -> Plain {
  value = field.parse(text) else panic("{text} isn't a value")
  if app.scope is :one_chest {
    @own[(app.chest_name(), field)] = value
  } else {
    @shared[field] = value
    _ = @own.swap_remove((app.chest_name(), field))
  }

  self
}

// The app and its plain version, on a generated pack in which every item is essential.
data Run { made: Modded, app: App, plain: Plain }

fn Run.new(seed: u64) -> Run {
  made = Modded(seed)
  original = Definition { ..made.expected, mods: [], essential: item_names }
  Fs.files = Map.of_pairs([("pack/pack.json", json.encode(original).into_bytes())])
  Run { made, app: App(folder.open("pack")), plain: Plain { original } }
}

// It often keeps to a field that has a value already, since that's where the rules meet.
fn Run.select_any(edit self) {
  if @made.rng.chance(0.5) { @app.switch_scope() }
  @app.select_chest(@made.rng.below(@plain.original.chests.size))
  @app.form.side = @made.pick([:weight, :weight, :amount])
  used = Set.of(@app.draft().settings.map(setting => Field.set_by(setting)))
  row = @app.form.rows.find_where(row => used.has(row.nearest_field(@app.pack(), @app.form.side)))
  @app.form.select_row(
    if row is some(at) and @made.rng.chance(0.5) {
      at
    } else {
      @made.rng.below(@app.form.rows.size)
    }
  )
}

fn Run.type_any(edit self) {
  field = @app.field()
  text = match field {
    _ if @made.rng.chance(0.2) => value_text(@app.draft().value(field))
    :rolls(_) | :count(_, _) => "{@made.any_amount()}"
    else => "{@made.any_weight()}"
  }

  @plain = @plain.edited(@app, field, text)
  @app.form.typed = text
  expect @app.accept_typed()
}

fn Run.reset(edit self) {
  had_own = @plain.own.swap_remove((@app.chest_name(), @app.field())) is not none
  if not had_own and @app.scope is :all_chests { _ = @plain.shared.swap_remove(@app.field()) }
  @app.reset_field()
}

fn Run.expect_plain_odds(self) {
  forecast = @app.draft().after
  for at, chest in @plain.original.chests {
    for item in item_names {
      model.expect_odds(forecast.odds(forecast.pack.chests[at], item), @plain.odds(chest, item))
    }
  }

  expect Set.of(@app.draft().lost) == @plain.lost()
  expect forecast.value == Forecast(forecast.pack)
}

test "after any edits, each chest has the odds of its own values over the shared ones" (seed: u64) {
  run_as_written()
  var run = Run(seed)
  for _ in 0..8 {
    run.select_any()
    before = copy run
    if run.made.rng.chance(0.3) { run.reset() } else { run.type_any() }
    if run.app.draft() != before.app.draft() and run.made.rng.chance(0.2) {
      run.app.undo()
      run.plain = before.plain
    }

    run.expect_plain_odds()
  }
}

test "setting, changing or removing an own value never changes another chest's odds" (seed: u64) {
  run_as_written()
  var run = Run(seed)
  for _ in 0..12 {
    run.select_any()
    before = copy run.app.draft().after
    is_reset = run.made.rng.chance(0.3)
    is_own = run.app.scope is :one_chest or (is_reset and run.app.is_own(run.app.field()))
    if is_reset { run.reset() } else { run.type_any() }
    for chest in before.pack.chests.filter(chest => is_own and chest != run.app.chest()) {
      expect item_names.all(
        item => run.app.draft().after.odds(chest, item) == before.odds(chest, item)
      )
    }
  }
}

fn tuned(seed: u64) -> Run {
  var run = Run(seed)
  for _ in 0..8 {
    run.select_any()
    run.type_any()
  }

  run.select_any()
  run
}

test "own values are saved and compared, unless they lose an essential item" (seed: u64) {
  run_as_written()
  var run = tuned(seed)
  lost = run.plain.lost()
  expect run.app.save() == lost.is_empty()
  for chest in 0..run.plain.original.chests.size {
    run.app.select_chest(chest)
    for row, item in copy run.app.items.shown {
      run.app.select_item_row(row)
      if run.app.draft().lost.has(item) { run.app.toggle_essential() }
    }
  }

  expect run.app.save() and folder.open("pack").draft == run.app.draft()
  sections = io.read_text("pack/comparison.txt").split_text("\n\n").map(section => "{section}")
  for (chest, field), _ in run.plain.own {
    expect sections[1].contains("{field.label()} for {chest} ")
  }

  for at, chest in run.plain.original.chests {
    moved = item_names.filter_map(item => {
      was = model.odds(run.plain.original, chest, item)
      "{item} {(try model.trend(was, run.plain.odds(chest, item))).name}"
    })

    lines = sections[2 + at].lines()
    expect lines[min(2, lines.size)..].map(line => line.words().list()[..2].join(" ")) == moved
  }
}

test "with own values, the dialog has the nearest weight and just what Enter does" (seed: u64) {
  run_as_written()
  var run = tuned(seed)
  chest = run.app.chest_name()
  run.app.select_item_row(run.made.rng.below(run.app.draft().after.items(run.app.chest()).size))
  run.app.start_wish("")
  var wish = copy run.app.chance_dialog?.wish else panic("a listed item has a source")
  wish.source = run.made.rng.below(wish.sources.size)
  place = wish.sources[wish.source]
  table = copy run.app.pack().tables[place.table]
  field = Field.weight(table.name, table.entries[place.entry].name)

  // The wish is for about what some weight gives, since few other chances are in reach.
  far = run.made.any_weight()
  near = run.plain.edited(run.app, field, "{far}").odds(chest, wish.item).chance
  hits = near.mul_int(1_000_000_000).shr(model.bits).to_int() else panic("a chance is at most one")
  wish.typed = "{hits}/1000000000"
  run.app.set_wish(wish)
  if run.made.rng.chance(0.5) { run.app.switch_scope() }

  proposal = copy run.app.chance_dialog?.proposal else panic("a chance was typed")
  found = Int(proposal.solution.weight)
  granted = run.plain.edited(run.app, field, "{found}")
  given = granted.odds(chest, wish.item).chance
  expect agree(in_steps(proposal.solution.chance), given, 140)

  desired = in_steps(proposal.desired)
  for other in [0, 1, found - 1, found + 1, far, u32.max_value()] {
    tried = run.plain.edited(run.app, field, "{Weight.of(other) else continue}")
    (gap, other_gap) =
      (given.sub(desired).abs(), tried.odds(chest, wish.item).chance.sub(desired).abs())
    expect gap.compare(other_gap) <= 0 or agree(gap, other_gap, 140)
  }

  var moved = Set<(Name, Name, Trend)>()
  for other in run.plain.original.chests {
    for item in item_names.filter(item => (other, item) != (chest, wish.item)) {
      trend = model.trend(run.plain.odds(other, item), granted.odds(other, item)) else continue
      moved.add((other, item, trend))
    }
  }

  listed =
    proposal.side_effects.map(shift => (run.app.table_name(shift.chest), shift.item, shift.trend))
  expect Set.of(listed) == moved and listed.size == moved.size
  expect Set.of(proposal.newly_lost) == granted.lost().difference(run.plain.lost())

  run.app.grant_wish()
  run.plain = granted
  run.expect_plain_odds()
}
