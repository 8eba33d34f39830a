// The files in a pack's folder.
import file_details
import io
import json
import ./comparison
import ./definition { Name }
import ./draft { Draft, LeftOut }
import ./essentials { keeps_essentials }
import ./links { check_links }
import ./mods { Mod }
import ./override
import ./pack_paths { Unusable, comparison_path, mod_file, override_path, path_of }

// How long a save waits for another to finish.
const lock_wait = 5s

// What an original pack was made from.
pub type Source {
  pub readonly mods: List<(Name, Mod)>,
  files: List<(Text, List<u8>)>,  // pack.json and then each mod's file, as they were read
}

pub data Opened {
  folder: Path,
  source: Source,
  draft: Draft,
  left_out: List<LeftOut>,
  override_bytes: List<u8>?,  // none if there's no override yet
}

// Reads the pack and applies its mods in order. The draft has no settings yet.
pub fn read_pack(folder: Path) -> (Source, Draft) fails Unusable uses files.read {
  pack_bytes = read(folder, "pack.json")
  var original = definition.parse(pack_bytes) catch json.Error(e) {
    fail Unusable { message: "pack.json: {describe(e)}" }
  }

  check_links(folder, original.mods)

  var source = Source { mods: [], files: [("pack.json", pack_bytes)] }
  for name in copy original.mods {
    file = mod_file(name)
    bytes = read(folder, file)
    mod = mods.parse(bytes) catch json.Error(e) {
      fail Unusable { message: "{file}: {describe(e)}" }
    }

    for at, change in mod.changes {
      mods.apply(edit original, change) catch e {
        fail Unusable { message: "{file}: change {at + 1}: {e.message()}" }
      }
    }

    source.mods.push((name, mod))
    source.files.push((file, bytes))
  }

  draft = Draft(original) catch e { fail Unusable { message: e.message() } }
  (source, draft)
}

// Reads the pack, and applies what fits of any override.
pub fn open(folder: Path) -> Opened fails Unusable uses files.read {
  (source, original) = read_pack(folder)
  override_bytes = read_override(folder) catch e { fail Unusable { message: e.unquoted() } }
  bytes = override_bytes
    else return Opened { folder, source, draft: original, left_out: [], override_bytes: none }
  settings = override.parse(bytes) catch json.Error(e) {
    fail Unusable { message: "override.json: {describe(e)}" }
  }

  (draft, left_out) = original.with_fitting(settings)
  Opened { folder, source, draft, left_out, override_bytes }
}

pub type NotSaved =
  | pack_changed
  | unusable(message: Text)
  | essentials_lost(List<Name>)
  | changed_elsewhere(List<u8>?)  // This is what the override file holds now.
  | failed(io.Error)

// Saves the override and the comparison of a draft whose original was made from `source`. `seen` is
// what the override file should hold, so that another curator's work isn't replaced unawares.
pub fn save(folder: Path, source: Source, draft: Draft, edit seen: List<u8>?) fails NotSaved {
  // The essential items are judged only by a pack that's still current.
  claim (fails :essentials_lost(_))
    == (check_unchanged returned _ and not keeps_essentials(draft.after.pack))
  claim (fails :essentials_lost(_))
    == (check_unchanged returned _
      and any item in draft.after.pack.essential { draft.after.has_no_chance(item) })
  claim if succeeds { write_files(folder, source, draft, _) returned _ }

  // Nothing is written unless the pack was found unchanged after the lock was taken.
  claim before write_files(_, _, _, _) {
    io.lock returned _
      and after io.lock(_, _, _) returned _ { check_unchanged(folder, source) returned _ }
  }

  // Nor is anything removed or replaced on the strength of a check from before the slow work.
  claim before io.remove(_, _) { is_freshly_checked(folder, source, old seen) }
  claim before io.save(_, _, _) { is_freshly_checked(folder, source, old seen) }

  // A save that stops for a change leaves both files as they were.
  claim if (fails :pack_changed) or (fails :changed_elsewhere(_)) or (fails :unusable(_)) {
    io.remove never called and io.save never called
  }

  check_unchanged(folder, source)
  if not draft.lost.is_empty() { fail NotSaved.essentials_lost(draft.lost) }

  {
    _lock = io.lock("{folder}/", wait: lock_wait)
    check_files(folder, source, draft, seen)  // A save that has to stop needn't be slow.
    write_files(folder, source, draft, edit seen)
  } catch io.Error(e) {
    fail NotSaved.failed(e)
  }
}

// Both files' texts have been worked out, and since then the pack and the override have been found
// as they were.
spec fn is_freshly_checked(folder: Path, source: Source, seen: List<u8>?) -> Bool {
  override.encode returned _
    and comparison.report returned _
    and (after override.encode(_) returned _ { is_checked(folder, source, seen) })
    and (after comparison.report(_) returned _ { is_checked(folder, source, seen) })
}

spec fn is_checked(folder: Path, source: Source, seen: List<u8>?) -> Bool {
  check_unchanged(folder, source) returned _ and read_override(folder) returned seen
}

fn check_files(folder: Path, source: Source, draft: Draft, seen: List<u8>?) {
  check_unchanged(folder, source)
  check_links(folder, draft.original.mods) catch e { fail NotSaved.unusable(e.message) }
  current = read_override(folder)
  if current != seen { fail NotSaved.changed_elsewhere(current) }
}

// pack.json comes first, so a mod that it no longer lists isn't looked for.
fn check_unchanged(folder: Path, source: Source) fails NotSaved {
  claim if succeeds {
    every (file, bytes) in source.files { read(folder, file) returned bytes }
  }

  for (file, bytes) in source.files {
    current = read(folder, file) catch e { fail NotSaved.unusable(e.message) }
    if current != bytes { fail NotSaved.pack_changed }
  }
}

fn write_files(folder: Path, source: Source, draft: Draft, edit seen: List<u8>?) {
  // It changes just these two files, and each gets what this draft makes.
  claim never uses files except [files.read, io.remove, io.save]
  claim before io.remove(path, _) { path == comparison_path(folder) }
  claim before io.save(path, written, _) {
    (path == override_path(folder) and written == override.encode(draft.settings).bytes)
      or (path == comparison_path(folder) and written == comparison.report(draft).bytes)
  }

  // It succeeds only once both are saved.
  claim if succeeds {
    io.save(override_path(folder), _, _) returned _
      and io.save(comparison_path(folder), _, _) returned _
  }

  contents = override.encode(draft.settings)
  report = comparison.report(draft)

  // That can take many seconds, and the lock doesn't keep out an editor or a mod's update.
  check_files(folder, source, draft, seen)

  // In this order, a save that's cut short can't leave the comparison of another override.
  io.remove(comparison_path(folder))
  io.save(override_path(folder), contents)
  seen = contents.into_bytes()
  io.save(comparison_path(folder), report)
}

// The error's usual text hides the names of tables, in case they're private.
fn describe(error: json.Error) -> Text {
  if error.path.is_empty() { "{error}" } else { "{error.path}: {error.reason}" }
}

fn read(folder: Path, file: Str) -> List<u8> {
  io.read(path_of(folder, file)) catch io.Error(e) { fail Unusable { message: e.unquoted() } }
}

fn read_override(folder: Path) -> List<u8>? {
  io.read(override_path(folder)) catch io.Error { reason: :missing, .. } { return none }
}
