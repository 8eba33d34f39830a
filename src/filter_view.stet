// The line that shows the filter.
import unicode
import extra/term_ui as ui
import ./styles

const heading = "Filter: "

// A long filter loses its start, so that the count and what was typed last stay in sight.
pub fn show(text: Str, count: Str) {
  ui.with_size(height: :fixed(1), (columns, _) => ui.row(gap: 2, () => {
    room = columns - heading.size - 2 - count.size
    ui.label(heading + unicode.truncate_start(text, room), styles.strong)
    ui.label(count)
  }))
}
