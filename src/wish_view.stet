// The dialog in which a desired chance is typed.
import extra/term_ui as ui
import ./app { App }
import ./comparison { Shift }
import ./field { value_text }
import ./figures { percent, quantity }
import ./filter { ListedEffects }
import ./filter_view
import ./fitting
import ./name_view
import ./styles
import ./wish { Proposal, Wish }

const trend_width = "likelier".size

pub fn show(edit app: App) {
  var wish = copy app.chance_dialog?.wish else return
  title = "{wish.item} in one {app.table_name(wish.chest)} chest"
  ui.dialog("wish", title, width: :fill, height: :fill, () => {
    var is_accepted = false
    ui.row(gap: 1, () => {
      ui.label("Desired chance:", styles.strong)
      is_accepted = ui.text_input("chance", edit wish.typed, placeholder: "such as 2.5% or 1 in 40")
    })

    scope_line(edit app)
    source_list(app, edit wish)
    app.set_wish(wish)

    ui.separator()
    if app.chance_dialog is some(dialog) and dialog.proposal is some(proposal) {
      preview(app, proposal.value)
      ui.separator()
      effect_list(app, proposal.value, dialog.listed_effects.value)
    } else {
      ui.text("Type a percentage from 0 to 100, or a ratio such as 1/40.", styles.muted)
      if not app.items.filter.is_empty() { filter_view.show(app.items.filter.text, "") }
      ui.spacer()
    }

    ui.label("Enter applies it. Esc cancels. ↑↓ pick the weight. PgUp, PgDn scroll.", styles.muted)
    if is_accepted { app.grant_wish() }
    if ui.is_pressed(:escape) { app.drop_wish() }
  })
}

fn scope_line(edit app: App) {
  ui.row(gap: 2, () => {
    name_view.fitted_label(columns => name_view.scope_text(app.edited_chest(), columns))
    ui.label("c switches", styles.muted)
  })

  // The input would otherwise take it as text.
  ui.intercept_keys(event => {
    should_switch = event is :key(:char('c'), :plain) and not app.prompts.has_question()
    if should_switch { app.switch_scope() }
    should_switch
  })
}

fn source_list(app: App, edit wish: Wish) {
  ui.label("By changing the weight of:")
  wish.source = ui.list(
    "sources",
    wish.sources.size,
    wish.source,
    takes_focus: false,
    height: :fixed(min(wish.sources.size, 3)),
    at => {
      table = app.pack().table(wish.chest, wish.sources[at].table)
      entry = table.entries[wish.sources[at].entry]
      mark = if app.is_own(:weight(table.name, entry.name)) { styles.own_mark } else { "" }
      weight = ", now {mark}{entry.weight}"
      name_view.fitted_label(columns => {
        fitting.around("  ", entry.name, " in ", table.name, weight, columns)
      })
    },
  )
}

fn preview(app: App, proposal: Proposal) {
  found = proposal.solution
  ui.text(
    "The nearest weight is {found.weight}, which gives {percent(found.chance)}.",
    styles.strong,
  )
  if not proposal.is_in_reach() {
    ui.text(
      "Out of reach: this weight can only give {percent(found.lowest)} to {percent(found.highest)}.",
      styles.changed,
    )
  }

  set = proposal.setting
  if set.chest is none
      and app.draft().find(:weight(set.table, set.entry), app.chest_name()) is some(own) {
    ui.text("That would remove this chest's own weight of {value_text(own)}.", styles.changed)
  }

  if not proposal.newly_lost.is_empty() {
    name_view.summary("That would block saving: no chest would give", proposal.newly_lost)
  }
}

fn effect_list(app: App, proposal: Proposal, listed: ListedEffects) {
  effects = proposal.side_effects
  matching = listed.matching
  others = listed.other_rarer
  if not app.items.filter.is_empty() {
    more = if others.is_empty() { "" } else { ", then {others.size} rarer outside it" }
    filter_view.show(app.items.filter.text, "{matching.size} of {effects.size}{more}")
  }

  if not effects.any(shift => shift.trend is :rarer) { ui.label("Nothing else becomes rarer.") }

  // The name makes each new proposal's list start at its top.
  ui.with_size((columns, rows) => ui.component("{proposal.setting}", () => {
    var tallest = 1
    ui.scroll_list("effects", matching.size + others.size, takes_focus: false, line => {
      has_heading = line == matching.size
      if has_heading { ui.label("Also rarer, outside the filter:", styles.changed) }
      at = if line < matching.size { matching[line] } else { others[line - matching.size] }
      height = effect_line(app, effects[at], columns)
      tallest = max(tallest, if has_heading { height + 1 } else { height })
    })

    // Pages overlap, so that a line that's cut off on one is whole on the next.
    take_page_keys("effects", max(rows - tallest + 1, 1))
  }))
}

// The list of weights would otherwise get these keys first.
fn take_page_keys(list: Str, page_rows: Int) {
  ui.intercept_keys(event => {
    match event {
      :key(:page_down, _) => ui.scroll_by(list, page_rows)
      :key(:page_up, _) => ui.scroll_by(list, -page_rows)
      else => return false
    }

    true
  })
}

// Returns the number of rows that it takes.
fn effect_line(app: App, shift: Shift, columns: Size) -> Size {
  (before, after) = match shift.trend {
    :rarer | :likelier => (percent(shift.before.chance), percent(shift.after.chance))
    :fewer | :more => (quantity(shift.before.average), quantity(shift.after.average))
  }

  room = columns - trend_width - 2  // The gap and the scroll bar take a column each.
  names: List<Text> = [shift.item, "in {app.table_name(shift.chest)}"]
  start = "{before.pad_start(10)} → "
  var rows = fitting.rows([start + after.pad_end(10)] + names, room)

  // Long names get the room that lines up the short ones.
  if rows.size > 1 { rows = fitting.rows([start + after] + names, room) }

  ui.row(gap: 1, () => {
    ui.label(shift.trend.name, styles.of_trend(shift.trend), width: :fixed(trend_width))
    ui.column(width: :fill, () => for row in rows { ui.label(row) })
  })

  rows.size
}
