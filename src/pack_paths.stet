// Where a pack's files are.
import cli
import ./definition { Name }

// Why a pack's folder can't be opened, or saved in.
pub data Unusable { message: Text }

// The folder that the command line names.
//
// The paths below are made by adding to it, so "pack/." would give "pack/./override.json". But Stet
// uses "/./" in a Path to mark what follows as untrusted, and a save by such a path fails. So that
// spelling is read as "pack/./", from which Stet removes the dot as it makes the Path.
pub fn folder_path(given: cli.File) -> Path {
  if given.text().ends_with("/.") { "{given.setting()}/" } else { given.path() }
}

pub fn override_path(folder: Path) -> Path { "{folder}/override.json" }
pub fn comparison_path(folder: Path) -> Path { "{folder}/comparison.txt" }
pub fn mod_file(name: Name) -> Text { "mods/{name}.json" }

pub fn path_of(folder: Path, file: Str) -> Path {
  folder.inside(file) else fail Unusable { message: "{file} isn't in the pack's folder" }
}
