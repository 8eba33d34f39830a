// Which links a pack's folder may have.
import file_details
import io
import ./definition { Name }
import ./pack_paths { Unusable, comparison_path, mod_file, override_path, path_of }

// Fails if a link could make a save replace pack.json, a mod, or the override that it has just
// written.
pub fn check_links(folder: Path, mod_names: [Name]) fails Unusable {
  {
    for file in ["pack.json"] + mod_names.map(name => mod_file(name)) {
      path = path_of(folder, file)
      if io.is_same_file(path, override_path(folder)) { fail replaced(file, "override.json") }
      if is_comparison(folder, path) { fail replaced(file, "comparison.txt") }
    }

    path = override_path(folder)
    if file_details.metadata(path, follow: false)?.kind != :link { return }

    // The missing file could be the comparison.
    if io.stat(path) is none {
      fail Unusable { message: "override.json is a link to a file that's missing" }
    }

    if is_comparison(folder, path) { fail replaced("override.json", "comparison.txt") }
  } catch io.Error(e) {
    fail Unusable { message: e.unquoted() }
  }
}

fn replaced(file: Str, output: Str) -> Unusable {
  Unusable { message: "{file} is the same file as {output}, which a save replaces" }
}

fn is_comparison(folder: Path, path: Path) -> Bool {
  io.is_same_file(path, comparison_path(folder)) catch e {
    // If the comparison is a link that can't be followed, a save only removes that link.
    if e.reason is :denied | :invalid | :not_folder { return false }
    fail e
  }
}
