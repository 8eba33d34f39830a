// The open pack with the curator's settings, their undo, and how they stand to the saved files.
import ./draft { Draft, LeftOut }
import ./field { Field }
import ./folder { Opened, Source }
import ./mods { Setting }
import ./saving

pub type Document {
  pub readonly draft: Draft,

  // The curator's settings that aren't in the draft. The next save drops them.
  pub readonly left_out: List<LeftOut>,
  pub readonly undo_steps: List<Frozen<List<Setting>>> = [],  // the override before each change
  pub readonly override_bytes: List<u8>?,  // as the file was last read or written
  source: Frozen<Source>,
  folder: Path,
  saved: Set<Setting>?,  // none if a failed save may have left either override
}

pub fn Document.new(opened: Opened) -> Document {
  Document {
    draft: opened.draft,
    left_out: opened.left_out,
    override_bytes: opened.override_bytes,
    source: Frozen.of(opened.source),
    folder: opened.folder,
    saved: Set.of(all_settings(opened.draft, opened.left_out)),
  }
}

fn all_settings(draft: Draft, left_out: [LeftOut]) -> List<Setting> {
  draft.settings + left_out.map(other => other.setting)
}

// What the mods did to the field, in order.
pub fn Document.history(self, field: Field) -> List<Text> {
  var history = List<Text>()
  for (name, mod) in @source.mods {
    for change in mod.changes {
      history.push("{name} {field.effect_of(change) else continue}")
    }
  }

  history
}

// It's one step of undo.
pub fn Document.apply(edit self, take changed: Draft) {
  @undo_steps.push(Frozen.of(@draft.settings))
  @draft = changed
}

// Returns false if there's nothing to undo.
pub fn Document.undo(edit self) -> Bool {
  earlier = @undo_steps.pop() else return false
  @draft = @draft.with_settings(earlier.value) catch _ { panic("these settings fitted before") }
  true
}

pub fn Document.is_unsaved(self) -> Bool {
  not @left_out.is_empty() or Set.of(@draft.settings) != @saved
}

pub spec fn Document.leaves_out(self, setting: Setting) -> Bool {
  any other in @left_out { other.setting == setting }
}

pub spec fn Document.holds(self, setting: Setting) -> Bool {
  @draft.settings.has(setting) or @leaves_out(setting)
}

// Saves, unless the override file holds something other than `seen`.
pub fn Document.save_over(edit self, take seen: List<u8>?) {
  saving.save(@folder, @source.value, @draft, edit seen) catch e {
    if e is :failed(_) {
      @override_bytes = seen
      if @is_unsaved() { @saved = none }
    }

    fail e
  }

  @override_bytes = seen
  @saved = Set.of(@draft.settings)
  @left_out = []
}

// Lays the curator's settings over the pack as it is now. The override isn't read again, so the
// next save still notices if someone else has changed it.
pub fn Document.take_up_pack(edit self) {
  claim succeeds == folder.read_pack returned _
  claim every setting: Setting { @holds(setting) == (old self).holds(setting) }

  // Just the settings that don't fit the new pack are left out.
  claim if folder.read_pack returned _ {
    every setting: Setting {
      @leaves_out(setting) == (@holds(setting) and not @draft.can_take(setting))
    }
  }

  (source, original) = folder.read_pack(@folder)
  (draft, left_out) = original.with_fitting(all_settings(@draft, @left_out))
  @draft = draft
  @left_out = left_out
  @source = Frozen.of(source)
  @undo_steps = []
}
