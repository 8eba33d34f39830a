// Rows that have names in them.
import extra/term_ui as ui
import ./definition { Name }
import ./fitting
import ./styles

// A panel's top border has a corner and a space at each end of its title.
const title_margin = 4

pub fn title_room(panel_columns: Size) -> Int { panel_columns - title_margin }

// Says which chests an edit is for. `chest` is none if it's for all of them.
pub fn scope_text(chest: Name?, columns: Int) -> Text {
  name = chest else return "Editing: all chests"
  fitting.between("Editing: ", name, " only", columns)
}

// One row, whose text is made for its width.
pub fn fitted_label(text: fn(Size) -> Text) {
  ui.with_size(height: :fixed(1), (columns, _) => ui.label(text(columns)))
}

// An alarm about essential items, which stays short however many there are.
pub fn summary(start: Str, items: [Name]) {
  ui.with_size(height: :fit, (columns, _) => {
    for row in fitting.summary(start, items, columns) { ui.label(row, styles.alarm) }
  })
}
