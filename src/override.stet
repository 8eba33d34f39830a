// The override file. It's written as a mod is, but it can only set fields.
import json { Json }
import ./mods { Setting }

data Override { changes: List<Change> }
type Change = set(Setting)

Override is Json { is_saved = true }
Change is Json { tag = :member("op") }

pub fn parse(source: [u8]) -> List<Setting> {
  json.decode_strict<Override>(source).changes.map(change => match change {
    :set(setting) => setting
  })
}

pub fn encode(settings: [Setting]) -> Text {
  json.pretty(json.encode(Override { changes: settings.map(setting => Change.set(setting)) }))
    + "\n"
}
