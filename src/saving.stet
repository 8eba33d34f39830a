// Saves the override and the comparison in a pack's folder.
import io
import ./comparison
import ./definition { Name }
import ./draft { Draft }
import ./essentials { keeps_essentials }
import ./folder { Source, read, read_override }
import ./links { check_links }
import ./override
import ./pack_paths { comparison_path, override_path }

// How long a save waits for another to finish.
const lock_wait = 5s

pub type NotSaved =
  | pack_changed
  | unusable(message: Text)
  | essentials_lost(List<Name>)
  | changed_elsewhere(List<u8>?)  // This is what the override file holds now.
  | failed(io.Error)

// What a save writes, with the draft that it was worked out from.
pub type Texts { pub readonly draft: read Draft, override: Text, comparison: Text }
  claim @override == override.encode(@draft.settings) and @comparison == comparison.report(@draft)

fn Texts.new(draft: Draft) -> Texts {
  Texts { draft, override: override.encode(draft.settings), comparison: comparison.report(draft) }
}

// Saves the override and the comparison of a draft whose original was made from `source`. `seen` is
// what the override file should hold, so that another curator's work isn't replaced unawares.
pub fn save(folder: Path, source: Source, draft: Draft, edit seen: List<u8>?) fails NotSaved {
  // Essential items block a save just when the pack is still current, and its tables have no way to
  // give one of them.
  claim (fails :essentials_lost(_))
    == (check_pack returned _ and not keeps_essentials(draft.after.pack))

  // The same rule, by the odds that the curator sees: one of them has a chance of 0 in every chest.
  claim (fails :essentials_lost(_))
    == (check_pack returned _
      and any item in draft.after.pack.essential { draft.after.has_no_chance(item) })

  // It succeeds only once this draft's files are written.
  claim if succeeds {
    any write_files(path, written, _) returned _ { path == folder and written.draft == draft }
  }

  // Nothing is written unless the pack was found unchanged after the lock was taken.
  claim before write_files(_, _, _) {
    io.lock returned _
      and after io.lock(_, _, _) returned _ { check_pack(folder, source) returned _ }
  }

  // Nor is anything removed or replaced on the strength of a check from before the slow work.
  claim before io.remove(_, _) { is_freshly_checked(folder, source, old seen) }
  claim before io.save(_, _, _) { is_freshly_checked(folder, source, old seen) }

  // A save that stops for a change leaves both files as they were.
  claim if (fails :pack_changed) or (fails :changed_elsewhere(_)) or (fails :unusable(_)) {
    io.remove never called and io.save never called
  }

  // The first check comes before the essential items, since an update may have brought one back.
  check_pack(folder, source)
  if not draft.lost.is_empty() { fail NotSaved.essentials_lost(draft.lost) }

  {
    _lock = io.lock("{folder}/", wait: lock_wait)

    // The second spares the slow work, if the save has to stop anyway.
    check_folder(folder, source, draft, seen)
    texts = Texts(draft)

    // That can take many seconds, and the lock doesn't keep out an editor or a mod's update. So
    // it's the third check that the writing relies on.
    check_folder(folder, source, draft, seen)
    write_files(folder, texts, edit seen)
  } catch io.Error(e) {
    fail NotSaved.failed(e)
  }
}

// Both files' texts have been worked out, and since then the pack and the override have been found
// as they were.
spec fn is_freshly_checked(folder: Path, source: Source, seen: List<u8>?) -> Bool {
  override.encode returned _
    and comparison.report returned _
    and (after override.encode(_) returned _ { is_checked(folder, source, seen) })
    and (after comparison.report(_) returned _ { is_checked(folder, source, seen) })
}

spec fn is_checked(folder: Path, source: Source, seen: List<u8>?) -> Bool {
  check_pack(folder, source) returned _ and read_override(folder) returned seen
}

// Checks the pack, then the links, and then the override.
fn check_folder(folder: Path, source: Source, draft: Draft, seen: List<u8>?) {
  check_pack(folder, source)
  check_links(folder, draft.original.mods) catch e { fail NotSaved.unusable(e.message) }
  current = read_override(folder)
  if current != seen { fail NotSaved.changed_elsewhere(current) }
}

// Fails unless the pack's files are as they were read. pack.json comes first, so a mod that it no
// longer lists isn't looked for.
fn check_pack(folder: Path, source: Source) fails NotSaved {
  claim if succeeds {
    every (file, bytes) in source.files { read(folder, file) returned bytes }
  }

  for (file, bytes) in source.files {
    current = read(folder, file) catch e { fail NotSaved.unusable(e.message) }
    if current != bytes { fail NotSaved.pack_changed }
  }
}

// `seen` follows the override, even if the comparison then can't be written.
fn write_files(folder: Path, texts: Texts, edit seen: List<u8>?) {
  // It changes just these two files, and each gets what the draft makes.
  claim never uses files except [io.remove, io.save]
  claim before io.remove(path, _) { path == comparison_path(folder) }
  claim before io.save(path, written, _) {
    (path == override_path(folder) and written == override.encode(texts.draft.settings).bytes)
      or (path == comparison_path(folder) and written == comparison.report(texts.draft).bytes)
  }

  // It succeeds only once both are saved.
  claim if succeeds {
    io.save(override_path(folder), _, _) returned _
      and io.save(comparison_path(folder), _, _) returned _
  }

  // In this order, a save that's cut short can't leave the comparison of another override.
  io.remove(comparison_path(folder))
  io.save(override_path(folder), texts.override)
  seen = copy texts.override.bytes
  io.save(comparison_path(folder), texts.comparison)
}
