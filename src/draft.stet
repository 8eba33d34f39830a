// The curator's override, laid over the original pack.
import ./definition { Definition, Name }
import ./essentials { find_lost, keeps_essentials }
import ./field { Field }
import ./mods { Misfit, Setting, fits }
import ./odds { Forecast }
import ./pack { Pack, link }

pub type Draft {
  pub readonly original: Frozen<Definition>,  // with all of its mods
  pub readonly settings: List<Setting>,
  pub readonly before: Frozen<Forecast>,
  pub readonly after: Frozen<Forecast>,
  pub readonly lost: List<Name>,  // the essential items that can't be found
}
  // The pack that's shown and checked is the one that the settings make.
  claim identical(overridden(@original.value, @settings), @after.pack)
  claim @lost.is_empty() == keeps_essentials(@after.pack)

  // The lost items are just the essential ones whose chance is 0 in every chest.
  claim every item: Name {
    @lost.has(item) == (@after.pack.essential.has(item) and @after.has_no_chance(item))
  }

pub fn Draft.new(take original: Definition) -> Draft {
  pack = overridden(original, []) catch Misfit(_) { panic("there's no setting that could fail") }
  forecast = Frozen.of(Forecast(pack))
  lost = find_lost(forecast.value)
  Draft { original: Frozen.of(original), settings: [], before: forecast, after: forecast, lost }
}

pub fn overridden(original: Definition, settings: [Setting]) -> Pack {
  with_shared(original, settings.filter(setting => setting.chest() is none))
    .with_own(settings.filter(setting => setting.chest() is not none))
}

fn with_shared(original: Definition, settings: [Setting]) -> Pack {
  var changed = copy original
  for setting in settings { mods.apply_setting(edit changed, setting) }
  link(changed)
}

// The same original, with these settings in place of the draft's.
pub fn Draft.with_settings(self, take settings: List<Setting>) -> Draft {
  after = Frozen.of(@after.revised(overridden(@original.value, settings)))
  Draft { original: @original, settings, before: @before, after, lost: find_lost(after.value) }
}

// A setting that doesn't fit the original pack.
pub data LeftOut { setting: Setting, reason: Misfit }

pub spec fn Draft.can_take(self, setting: Setting) -> Bool {
  fits(@original.value, setting) and @before.pack.suits_chest(setting)
}

// The same original, with those of these settings that fit it. The others are returned beside it.
pub fn Draft.with_fitting(self, settings: [Setting]) -> (Draft, List<LeftOut>) {
  claim result.0.settings == settings.filter(setting => @can_take(setting))
  claim result.1.map(other => other.setting) == settings.filter(setting => not @can_take(setting))
  claim result.0.original == @original and result.0.before == @before

  var trial = copy @original.value, kept = List<Setting>(), left_out = List<LeftOut>()
  for at, setting in settings {
    invariant every other: Setting { fits(trial, other) == fits(@original.value, other) }
    invariant kept == settings[..at].filter(done => @can_take(done))
    invariant left_out.map(other => other.setting)
      == settings[..at].filter(done => not @can_take(done))

    {
      mods.apply_setting(edit trial, setting)
      @before.pack.check_chest(setting)
    } catch reason {
      left_out.push(LeftOut { setting, reason })
      continue
    }

    kept.push(setting)
  }

  (@with_settings(kept) catch _ { panic("each of these settings fitted") }, left_out)
}

// Changes one field, which has to be in the pack. A shared value also takes the place of the
// `selected` chest's own, and leaves the override if it's the pack's. An own value always stays.
pub fn Draft.setting(self, setting: Setting, selected: Name? = none) -> Draft {
  claim result.after.lists_all_of(@after.value)
  claim result.value(Field.set_by(setting), setting.chest() else selected) == setting

  (field, chest) = (Field.set_by(setting), setting.chest())
  var settings = @settings.filter(other => {
    not sets(other, field, chest) and not sets(other, field, chest else selected)
  })

  if chest is not none or setting != field.value_in(@original.value) { settings.push(setting) }
  @with_settings(settings) catch _ { panic("a field of the pack can have any value") }
}

// Removes that chest's own value for the field, or with none the shared setting.
pub fn Draft.without(self, field: Field, chest: Name?) -> Draft {
  settings = @settings.filter(setting => not sets(setting, field, chest))
  @with_settings(settings) catch _ { panic("these settings fitted before") }
}

// That chest's own value for the field, or with none the shared setting.
pub fn Draft.find(self, field: Field, chest: Name?) -> Setting? {
  @settings.last_where(setting => sets(setting, field, chest))
}

fn sets(setting: Setting, field: Field, chest: Name?) -> Bool {
  setting.chest() == chest and Field.set_by(setting) == field
}

// The value that the chest uses, or with none the shared one.
pub fn Draft.value(self, field: Field, chest: Name? = none) -> Setting {
  @find(field, chest) else @find(field, none) else field.value_in(@original.value)
}

pub fn Draft.is_changed(self, field: Field, chest: Name? = none) -> Bool {
  @value(field, chest).for_chest(none) != field.value_in(@original.value)
}
