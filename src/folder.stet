// Reads the files in a pack's folder.
import io
import json
import ./definition { Name }
import ./draft { Draft, LeftOut }
import ./links { check_links }
import ./mods { Mod }
import ./override
import ./pack_paths { Unusable, mod_file, override_path, path_of }

// What an original pack was made from.
pub type Source {
  pub readonly mods: List<(Name, Mod)>,
  pub readonly files: List<(Text, List<u8>)>,  // pack.json and then each mod, as they were read
}

pub data Opened {
  folder: Path,
  source: Source,
  draft: Draft,
  left_out: List<LeftOut>,
  override_bytes: List<u8>?,  // none if there's no override yet
}

// Reads the pack and applies its mods in order. The draft has no settings yet.
pub fn read_pack(folder: Path) -> (Source, Draft) fails Unusable uses files.read {
  pack_bytes = read(folder, "pack.json")
  var original = definition.parse(pack_bytes) catch json.Error(e) {
    fail Unusable { message: "pack.json: {describe(e)}" }
  }

  check_links(folder, original.mods)

  var source = Source { mods: [], files: [("pack.json", pack_bytes)] }
  for name in copy original.mods {
    file = mod_file(name)
    bytes = read(folder, file)
    mod = mods.parse(bytes) catch json.Error(e) {
      fail Unusable { message: "{file}: {describe(e)}" }
    }

    for at, change in mod.changes {
      mods.apply(edit original, change) catch e {
        fail Unusable { message: "{file}: change {at + 1}: {e.message()}" }
      }
    }

    source.mods.push((name, mod))
    source.files.push((file, bytes))
  }

  draft = Draft(original) catch e { fail Unusable { message: e.message() } }
  (source, draft)
}

// Reads the pack, and applies what fits of any override.
pub fn open(folder: Path) -> Opened fails Unusable uses files.read {
  (source, original) = read_pack(folder)
  override_bytes = read_override(folder) catch e { fail Unusable { message: e.unquoted() } }
  bytes = override_bytes
    else return Opened { folder, source, draft: original, left_out: [], override_bytes: none }
  settings = override.parse(bytes) catch json.Error(e) {
    fail Unusable { message: "override.json: {describe(e)}" }
  }

  (draft, left_out) = original.with_fitting(settings)
  Opened { folder, source, draft, left_out, override_bytes }
}

// The error's usual text hides the names of tables, in case they're private.
fn describe(error: json.Error) -> Text {
  if error.path.is_empty() { "{error}" } else { "{error.path}: {error.reason}" }
}

pub fn read(folder: Path, file: Str) -> List<u8> {
  io.read(path_of(folder, file)) catch io.Error(e) { fail Unusable { message: e.unquoted() } }
}

pub fn read_override(folder: Path) -> List<u8>? {
  io.read(override_path(folder)) catch io.Error { reason: :missing, .. } { return none }
}
