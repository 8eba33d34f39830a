// Fits names into the columns that there are. A name that's too long loses its start, since a
// pack's names tend to differ only in their ends.
import unicode { display_width, truncate_start }

// The name with the texts around it, which stay whole.
pub fn between(before: Str, name: Str, after: Str, columns: Int) -> Text {
  before + truncate_start(name, columns - display_width(before + after)) + after
}

// Each name gets half of the columns, and any that the other doesn't need.
pub fn pair(first: Str, second: Str, columns: Int) -> (Text, Text) {
  shown = truncate_start(first, max(columns / 2, columns - display_width(second)))
  (shown, truncate_start(second, columns - display_width(shown)))
}
