// Fits names into the columns that there are. A name that's too long loses its start, since a
// pack's names tend to differ only in their ends.
import unicode { display_width, truncate_start }

// The name with the texts around it, which stay whole.
pub fn between(before: Str, name: Str, after: Str, columns: Int) -> Text {
  before + truncate_start(name, columns - display_width(before + after)) + after
}

// Each name gets half of the columns, and any that the other doesn't need.
pub fn pair(first: Str, second: Str, columns: Int) -> (Text, Text) {
  shown = truncate_start(first, max(columns / 2, columns - display_width(second)))
  (shown, truncate_start(second, columns - display_width(shown)))
}

// Fills rows with the pieces, with a space between each two. Unlike a paragraph, this never breaks
// a name at a slash or a space.
pub fn rows(pieces: [Text], columns: Int) -> List<Text> {
  var filled = List<Text>()
  for piece in pieces {
    if filled.last() is some(row) and display_width("{row} {piece}") <= columns {
      filled[filled.size - 1].add(" {piece}")
    } else {
      filled.push(truncate_start(piece, columns))
    }
  }

  filled
}
