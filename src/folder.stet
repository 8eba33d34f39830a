// The files in a pack's folder.
import file_details
import io
import json
import ./comparison
import ./definition { Name }
import ./draft { Draft, LeftOut }
import ./essentials { keeps_essentials }
import ./mods { Mod }
import ./override

// How long a save waits for another to finish.
const lock_wait = 5s

pub data Opened {
  folder: Path,
  draft: Draft,
  left_out: List<LeftOut>,
  mods: List<(Name, Mod)>,
  override_bytes: List<u8>?,  // none if there's no override yet
}

pub data Unusable { message: Text }

fn override_path(folder: Path) -> Path { "{folder}/override.json" }
fn comparison_path(folder: Path) -> Path { "{folder}/comparison.txt" }
fn mod_file(name: Name) -> Text { "mods/{name}.json" }

// Reads the pack, applies its mods in order, and then what fits of any override.
pub fn open(folder: Path) -> Opened fails Unusable uses files.read {
  var source = definition.parse(read(folder, "pack.json")) catch json.Error(e) {
    fail Unusable { message: "pack.json: {describe(e)}" }
  }

  check_links(folder, source.mods)

  var applied = List<(Name, Mod)>()
  for name in copy source.mods {
    file = mod_file(name)
    mod = mods.parse(read(folder, file)) catch json.Error(e) {
      fail Unusable { message: "{file}: {describe(e)}" }
    }

    for at, change in mod.changes {
      mods.apply(edit source, change) catch e {
        fail Unusable { message: "{file}: change {at + 1}: {e.message()}" }
      }
    }

    applied.push((name, mod))
  }

  original = Draft(source) catch e { fail Unusable { message: e.message() } }
  override_bytes = read_override(folder) catch e { fail Unusable { message: e.unquoted() } }
  bytes = override_bytes else return Opened {
    folder,
    draft: original,
    left_out: [],
    mods: applied,
    override_bytes: none,
  }

  settings = override.parse(bytes) catch json.Error(e) {
    fail Unusable { message: "override.json: {describe(e)}" }
  }

  (draft, left_out) = original.with_fitting(settings)
  Opened { folder, draft, left_out, mods: applied, override_bytes }
}

pub type NotSaved =
  | essentials_lost(List<Name>)
  | changed_elsewhere(List<u8>?)  // This is what the override file holds now.
  | bad_link(message: Text)
  | failed(io.Error)

// Saves the override and the comparison. `seen` is what the override file should hold, so that
// another curator's work isn't replaced unawares.
pub fn save(folder: Path, draft: Draft, edit seen: List<u8>?) fails NotSaved {
  claim (fails :essentials_lost(_)) == not keeps_essentials(draft.after.pack)
  claim (fails :essentials_lost(_))
    == any item in draft.after.pack.essential { draft.after.has_no_chance(item) }
  claim if succeeds { write_files(folder, draft, _) returned _ }

  if not draft.lost.is_empty() { fail NotSaved.essentials_lost(draft.lost) }

  {
    _lock = io.lock("{folder}/", wait: lock_wait)
    check_links(folder, draft.original.mods) catch e { fail NotSaved.bad_link(e.message) }
    current = read_override(folder)
    if current != seen { fail NotSaved.changed_elsewhere(current) }
    write_files(folder, draft, edit seen)
  } catch io.Error(e) {
    fail NotSaved.failed(e)
  }
}

fn write_files(folder: Path, draft: Draft, edit seen: List<u8>?) {
  // It touches just these two files, and each gets what this draft makes.
  claim never uses files except [io.remove, io.save]
  claim before io.remove(path, _) { path == comparison_path(folder) }
  claim before io.save(path, written, _) {
    (path == override_path(folder) and written == override.encode(draft.settings).bytes)
      or (path == comparison_path(folder) and written == comparison.report(draft).bytes)
  }

  // It succeeds only once both are saved.
  claim if succeeds {
    io.save(override_path(folder), _, _) returned _
      and io.save(comparison_path(folder), _, _) returned _
  }

  contents = override.encode(draft.settings)
  report = comparison.report(draft)

  // In this order, a save that's cut short can't leave the comparison of another override.
  io.remove(comparison_path(folder))
  io.save(override_path(folder), contents)
  seen = contents.into_bytes()
  io.save(comparison_path(folder), report)
}

// The error's own text hides the names of tables, in case they're private.
fn describe(error: json.Error) -> Text {
  if error.path.is_empty() { "{error}" } else { "{error.path}: {error.reason}" }
}

fn path_of(folder: Path, file: Str) -> Path {
  folder.inside(file) else fail Unusable { message: "{file} isn't in the pack's folder" }
}

fn read(folder: Path, file: Str) -> List<u8> {
  io.read(path_of(folder, file)) catch io.Error(e) { fail Unusable { message: e.unquoted() } }
}

// Fails if a link could make a save replace one of the pack's own files, or the override that it
// has just written.
fn check_links(folder: Path, mod_names: [Name]) fails Unusable {
  {
    for file in ["pack.json"] + mod_names.map(name => mod_file(name)) {
      path = path_of(folder, file)
      if io.is_same_file(path, override_path(folder)) { fail replaced(file, "override.json") }
      if is_comparison(folder, path) { fail replaced(file, "comparison.txt") }
    }

    path = override_path(folder)
    if file_details.metadata(path, follow: false)?.kind != :link { return }

    // The missing file could be the comparison.
    if io.stat(path) is none {
      fail Unusable { message: "override.json is a link to a file that's missing" }
    }

    if is_comparison(folder, path) { fail replaced("override.json", "comparison.txt") }
  } catch io.Error(e) {
    fail Unusable { message: e.unquoted() }
  }
}

fn replaced(file: Str, output: Str) -> Unusable {
  Unusable { message: "{file} is the same file as {output}, which a save replaces" }
}

fn is_comparison(folder: Path, path: Path) -> Bool {
  io.is_same_file(path, comparison_path(folder)) catch e {
    // If the comparison is a link that can't be followed, a save only removes that link.
    if e.reason is :denied | :invalid | :not_folder { return false }
    fail e
  }
}

fn read_override(folder: Path) -> List<u8>? {
  io.read(override_path(folder)) catch io.Error { reason: :missing, .. } { return none }
}
