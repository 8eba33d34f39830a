// The line that shows the filter.
import extra/term_ui as ui
import ./fitting
import ./styles

const gap = 2

// A long filter loses its start, so that the count and what was typed last stay in sight.
pub fn show(text: Str, count: Str) {
  ui.with_size(height: :fixed(1), (columns, _) => ui.row(gap: gap, () => {
    ui.label(fitting.between("Filter: ", text, "", columns - gap - count.size), styles.strong)
    ui.label(count)
  }))
}
