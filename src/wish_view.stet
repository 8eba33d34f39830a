// The dialog in which a desired chance is typed.
import extra/term_ui as ui
import ./app { App }
import ./comparison { Shift }
import ./field { value_text }
import ./figures { percent, quantity }
import ./filter_view
import ./name_view
import ./styles
import ./wish { Proposal, Wish }

pub fn show(edit app: App) {
  var wish = copy app.wish else return
  title = "{wish.item} in one {app.table_name(wish.chest)} chest"
  ui.dialog("wish", title, width: :fill, height: :fill, () => {
    var is_accepted = false
    ui.row(gap: 1, () => {
      ui.label("Desired chance:", styles.strong)
      is_accepted = ui.text_input("chance", edit wish.typed, placeholder: "such as 2.5% or 1 in 40")
    })

    scope_line(edit app)
    source_list(app, edit wish)
    app.set_wish(wish)

    ui.separator()
    if app.proposal is some(proposal) {
      preview(app, proposal.value)
    } else {
      ui.text("Type a percentage from 0 to 100, or a ratio such as 1/40.", styles.muted)
      if not app.filter.is_empty() { filter_view.show(app.filter.text, "") }
      ui.spacer()
    }

    ui.label("Enter applies it. Esc cancels. ↑↓ pick the weight. PgUp, PgDn scroll.", styles.muted)
    if is_accepted { app.grant_wish() }
    if ui.is_pressed(:escape) { app.set_wish(none) }
  })
}

fn scope_line(edit app: App) {
  ui.row(gap: 2, () => {
    _ = name_view.fitted_label(styles.plain, columns => app.scope_label(columns))
    ui.label("c switches", styles.muted)
  })

  // The input would otherwise take it as text.
  ui.intercept_keys(event => {
    should_switch = event is :key(:char('c'), :plain) and app.dialog is none
    if should_switch { app.switch_scope() }
    should_switch
  })
}

fn source_list(app: App, edit wish: Wish) {
  ui.label("By changing the weight of:")
  wish.source = ui.list(
    "sources",
    wish.sources.size,
    wish.source,
    takes_focus: false,
    height: :fixed(min(wish.sources.size, 3)),
    at => {
      table = app.draft.after.pack.table(wish.chest, wish.sources[at].table)
      entry = table.entries[wish.sources[at].entry]
      mark = if app.is_own(:weight(table.name, entry.name)) { styles.own_mark } else { "" }
      ui.label("  {entry.name} in {table.name}, now {mark}{entry.weight}")
    },
  )
}

fn preview(app: App, proposal: Proposal) {
  found = proposal.solution
  ui.text(
    "The nearest weight is {found.weight}, which gives {percent(found.chance)}.",
    styles.strong,
  )
  if not proposal.is_in_reach() {
    ui.text(
      "Out of reach: this weight can only give {percent(found.lowest)} to {percent(found.highest)}.",
      styles.changed,
    )
  }

  set = proposal.setting
  if set.chest is none
      and app.draft.find(:weight(set.table, set.entry), app.chest_name()) is some(own) {
    ui.text("That would remove this chest's own weight of {value_text(own)}.", styles.changed)
  }

  if not proposal.newly_lost.is_empty() {
    ui.text(
      "That would block saving: no chest would give {proposal.newly_lost.join(", ")}.",
      styles.alarm,
    )
  }

  ui.separator()
  effect_list(app, proposal)
}

fn effect_list(app: App, proposal: Proposal) {
  effects = proposal.side_effects
  matching = app.listed_effects.matching
  others = app.listed_effects.other_rarer
  if not app.filter.is_empty() {
    more = if others.is_empty() { "" } else { ", then {others.size} rarer outside it" }
    filter_view.show(app.filter.text, "{matching.size} of {effects.size}{more}")
  }

  if not effects.any(shift => shift.trend is :rarer) { ui.label("Nothing else becomes rarer.") }

  // The name makes each new proposal's list start at its top.
  ui.component("{proposal.setting}", () => {
    ui.scroll_list("effects", matching.size + others.size, takes_focus: false, row => {
      if row == matching.size { ui.label("Also rarer, outside the filter:", styles.changed) }
      at = if row < matching.size { matching[row] } else { others[row - matching.size] }
      effect_row(app, effects[at])
    })

    take_page_keys("effects")
  })
}

// The list of weights would otherwise get these keys first.
fn take_page_keys(list: Str) {
  (first, end) = ui.visible_items(list)
  ui.intercept_keys(event => {
    match event {
      :key(:page_down, _) => ui.scroll_by(list, end - first)
      :key(:page_up, _) => ui.scroll_by(list, first - end)
      else => return false
    }

    true
  })
}

fn effect_row(app: App, shift: Shift) {
  (before, after) = match shift.trend {
    :rarer | :likelier => (percent(shift.before.chance), percent(shift.after.chance))
    :fewer | :more => (quantity(shift.before.average), quantity(shift.after.average))
  }

  ui.row(gap: 1, () => {
    ui.label(shift.trend.name, styles.of_trend(shift.trend), width: :fixed(8))
    ui.label("{before.pad_start(10)} → {after.pad_end(10)}")
    ui.label("{shift.item} in {app.table_name(shift.chest)}", width: :fill)
  })
}
