// The curator's override, laid over the original pack.
import ./definition { Definition, Name }
import ./essentials { find_lost, keeps_essentials }
import ./field { Field }
import ./mods { Misfit, Setting, fits, values_of }
import ./odds { Forecast }
import ./pack { Pack, link, own_versions }

pub type Draft {
  pub readonly original: Frozen<Definition>,  // with all of its mods
  pub readonly settings: List<Setting>,
  pub readonly before: Frozen<Forecast>,
  pub readonly after: Frozen<Forecast>,
  pub readonly lost: List<Name>,  // the essential items that can't be found
}
  // The pack that's shown and checked is the one that the settings make.
  claim identical(overridden(@original.value, @settings), @after.pack)
  claim @lost.is_empty() == keeps_essentials(@after.pack)

  // Its tables come from the shared values alone, and a chest's versions from those and its own.
  claim @after.pack.tables == with_shared(@original.value, values_of(@settings, none)).tables
  claim @after.pack.chests == with_shared(@original.value, values_of(@settings, none)).chests
  claim every chest in @after.pack.chests {
    @after.pack.own.get(chest)
      == own_versions(@after.pack.tables, values_of(@settings, @after.pack.tables[chest].name))
  }

  // The lost items are just the essential ones whose chance is 0 in every chest.
  claim every item: Name {
    @lost.has(item) == (@after.pack.essential.has(item) and @after.has_no_chance(item))
  }

pub fn Draft.new(take original: Definition) -> Draft {
  pack = overridden(original, []) catch Misfit(_) { panic("there's no setting that could fail") }
  forecast = Frozen.of(Forecast(pack))
  lost = find_lost(forecast.value)
  Draft { original: Frozen.of(original), settings: [], before: forecast, after: forecast, lost }
}

pub fn overridden(original: Definition, settings: [Setting]) -> Pack {
  own = settings.filter(setting => setting.chest() is not none)
  prove every name: Name { values_of(own, name) == values_of(settings, name) }
  with_shared(original, values_of(settings, none)).with_own(own)
}

fn with_shared(original: Definition, settings: [Setting]) -> Pack {
  var changed = copy original
  for setting in settings { mods.apply_setting(edit changed, setting) }
  link(changed)
}

// The same original, with these settings in place of the draft's.
pub fn Draft.with_settings(self, take settings: List<Setting>) -> Draft {
  claim if succeeds and values_of(settings, none) == values_of(@settings, none) {
    every chest in @after.pack.chests {
      name = @after.pack.tables[chest].name
      if values_of(settings, name) == values_of(@settings, name) {
        result.after.has_odds_of(@after.value, chest)
      }
    }
  }

  pack = overridden(@original.value, settings)
  spec has_same_shared = values_of(settings, none) == values_of(@settings, none)
  prove if has_same_shared {
    identical(values_of(settings, none), values_of(@settings, none))
  }

  prove if has_same_shared { pack.tables == @after.pack.tables }
  prove if has_same_shared { pack.chests == @after.pack.chests }
  prove every chest in @after.pack.chests {
    name = @after.pack.tables[chest].name
    if has_same_shared and values_of(settings, name) == values_of(@settings, name) {
      pack.has_values_of(@after.pack, chest)
    }
  }

  after = Frozen.of(@after.revised(pack))
  Draft { original: @original, settings, before: @before, after, lost: find_lost(after.value) }
}

// A setting that doesn't fit the original pack.
pub data LeftOut { setting: Setting, reason: Misfit }

pub spec fn Draft.can_take(self, setting: Setting) -> Bool {
  fits(@original.value, setting) and @before.pack.suits_chest(setting)
}

// The same original, with those of these settings that fit it. The others are returned beside it.
pub fn Draft.with_fitting(self, settings: [Setting]) -> (Draft, List<LeftOut>) {
  claim result.0.settings == settings.filter(setting => @can_take(setting))
  claim result.1.map(other => other.setting) == settings.filter(setting => not @can_take(setting))
  claim result.0.original == @original and result.0.before == @before

  var trial = copy @original.value, kept = List<Setting>(), left_out = List<LeftOut>()
  for at, setting in settings {
    invariant every other: Setting { fits(trial, other) == fits(@original.value, other) }
    invariant kept == settings[..at].filter(done => @can_take(done))
    invariant left_out.map(other => other.setting)
      == settings[..at].filter(done => not @can_take(done))

    {
      mods.apply_setting(edit trial, setting)
      @before.pack.check_chest(setting)
    } catch reason {
      left_out.push(LeftOut { setting, reason })
      continue
    }

    kept.push(setting)
  }

  (@with_settings(kept) catch _ { panic("each of these settings fitted") }, left_out)
}

// Every other chest has exactly the odds that it had in the earlier draft.
spec fn Draft.moves_only(self, chest: Name, earlier: Draft) -> Bool {
  every other in earlier.after.pack.chests {
    earlier.after.pack.tables[other].name == chest or @after.has_odds_of(earlier.after.value, other)
  }
}

// The draft after the curator changes one field, which has to be in the pack. `selected` is the
// chest that's selected at the time, if any.
pub fn Draft.with_edit(self, setting: Setting, selected: Name?) -> Draft {
  claim result.after.lists_all_of(@after.value)
  claim result.value(Field.set_by(setting), setting.chest() else selected) == setting
  claim if setting.chest() is some(chest) { result.moves_only(chest, self) }

  (field, chest) = (Field.set_by(setting), setting.chest())
  var settings = all_but(@settings, field, chest)

  // An edit for all chests also takes the place of the selected chest's own value.
  if chest is none { settings = all_but(settings, field, selected) }

  // A shared value that's the pack's needs no setting. An own value is always kept.
  if chest is not none or setting != field.value_in(@original.value) { settings.push(setting) }
  prove if setting.chest() is some(owner) {
    every other: Name? {
      other == owner or values_of(settings, other) == values_of(@settings, other)
    }
  }

  @with_settings(settings) catch _ { panic("a field of the pack can have any value") }
}

// Removes that chest's own value for the field, or with none the shared setting.
pub fn Draft.without(self, field: Field, chest: Name?) -> Draft {
  claim if chest is some(name) { result.moves_only(name, self) }

  @with_settings(all_but(@settings, field, chest)) catch _ { panic("these settings fitted before") }
}

// That chest's own value for the field, or with none the shared setting.
pub fn Draft.find(self, field: Field, chest: Name?) -> Setting? {
  @settings.last_where(setting => sets(setting, field, chest))
}

fn all_but(settings: [Setting], field: Field, chest: Name?) -> List<Setting> {
  claim every other: Name? {
    other == chest or values_of(result, other) == values_of(settings, other)
  }

  settings.filter(setting => not sets(setting, field, chest))
}

fn sets(setting: Setting, field: Field, chest: Name?) -> Bool {
  setting.chest() == chest and Field.set_by(setting) == field
}

// The value that the chest uses, or with none the shared one.
pub fn Draft.value(self, field: Field, chest: Name? = none) -> Setting {
  @find(field, chest) else @find(field, none) else field.value_in(@original.value)
}

// Whether that value differs from the pack's.
pub fn Draft.is_changed(self, field: Field, chest: Name?) -> Bool {
  @value(field, chest).for_chest(none) != field.value_in(@original.value)
}
