// Fits names into the columns that there are. A name that's too long loses its start, since a
// pack's names tend to differ only in their ends.
import unicode { display_width, truncate_start }
import ./definition { Name }

const summary_rows = 3

// The name with the texts around it, which stay whole.
pub fn between(before: Str, name: Str, after: Str, columns: Int) -> Text {
  before + truncate_start(name, columns - display_width(before + after)) + after
}

// The same, for two names with a text between them.
pub fn around(before: Str, first: Str, middle: Str, second: Str, after: Str, columns: Int) -> Text {
  shown = pair(first, second, columns - display_width(before + middle + after))
  "{before}{shown.0}{middle}{shown.1}{after}"
}

// Each name gets half of the columns, and any that the other doesn't need.
fn pair(first: Str, second: Str, columns: Int) -> (Text, Text) {
  shown = truncate_start(first, max(columns / 2, columns - display_width(second)))
  (shown, truncate_start(second, columns - display_width(shown)))
}

// Fills rows with the pieces, with a space between each two. Unlike a paragraph, this never breaks
// a name at a slash or a space.
pub fn rows(pieces: [Text], columns: Int) -> List<Text> {
  claim result.size <= pieces.size

  var filled = List<Text>()
  for piece in pieces {
    if filled.last() is some(row) and display_width("{row} {piece}") <= columns {
      filled[filled.size - 1].add(" {piece}")
    } else {
      filled.push(truncate_start(piece, columns))
    }
  }

  filled
}

// The rows of a sentence that ends with the first names that fit, and how many more there are.
pub fn summary(start: Str, names: [Name], columns: Int) -> List<Text> {
  require not names.is_empty()
  claim result.size <= 3

  var best = sentence(start, names, 1, columns)
  for count in 2..=names.size {
    longer = sentence(start, names, count, columns)
    if longer.size <= summary_rows { best = longer }

    // A row too many may hold only the number of the others, and they may be shorter than that.
    if longer.size > summary_rows + 1 { break }
  }

  best
}

fn sentence(start: Str, names: [Name], count: Size, columns: Int) -> List<Text> {
  last = names[count - 1]
  end: List<Text> = if count == names.size {
    ["{last}."]
  } else {
    [last, "and {names.size - count} more."]
  }

  rows(["{start}"] + names[..count - 1].map(name => "{name},") + end, columns)
}
