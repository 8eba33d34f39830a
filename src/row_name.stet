// The name in a panel's row. If it's cut, and is selected in the panel that has the focus, it's
// also shown whole under the panels.
import extra/term_ui as ui
import extra/tui { Style }
import ./fitting
import ./name_view
import ./styles

pub data RowName {
  mark: Str,
  name: Str,
  target: Str? = none,  // what an entry gives or calls, if its id doesn't say
  style: Style = styles.plain,
}

fn RowName.whole(self) -> Text {
  target = @target else return "{@mark}{@name}"
  "{@mark}{@name} ({target})"
}

fn RowName.fitted(self, columns: Size) -> Text {
  target = @target else return fitting.between(@mark, @name, "", columns)
  fitting.around(@mark, @name, " (", target, ")", columns)
}

// Only layout knows a row's width, so a row finds that it's cut as it's drawn, deep inside a panel.
// This port takes its names from there to the rows under the panels.
pub port WholeNames {
  add(name: Str)
}

// Draws the name in a row of the list that's called `list`.
pub fn RowName.show(self, list: Str, is_selected: Bool) {
  ui.with_size(height: :fixed(1), (columns, _) => {
    text = @fitted(columns)
    ui.label(text, @style)
    if is_selected and ui.has_focus(list) and text != @whole() {
      WholeNames.add(@name)
      if @target is some(target) { WholeNames.add(target) }
    }
  })
}

// The rows under the panels. Draw the panels with one of these as WholeNames, and then show it.
pub data Footer { names: List<Text> = [] }

pub Footer is WholeNames {
  fn add(edit self, name: Str) { @names.push(name) }
}

pub fn Footer.show(self) {
  for name in @names {
    name_view.fitted_label(columns => fitting.between("", name, "", columns))
  }
}
