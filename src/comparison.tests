import ./samples { define, typed }

const tables = `"gems": {"entries": [{"item": "opal"}, {"item": "ruby"}]},`
  + `"chest": {"entries": [{"table": "gems"}, {"item": "bread"}]},`
  + `"barrel": {"entries": [{"item": "fish"}]}`

test "the report has each changed setting, and each item whose odds moved" {
  draft = Draft(define(tables, chests: `"chest", "barrel"`))
  changed = typed(typed(draft, :weight("gems", "ruby"), "3"), :count("chest", "bread"), "1-3")
  expect report(changed) == """
    Test: the override compared with the original pack

    Setting                  Was  Now
    Weight of ruby in gems     1    3
    Count of bread in chest    1  1-3

    Chest chest
    Item   Change    Chance was     now  Average was   now  Wait was  now
    bread  more          50.00%  50.00%         0.50  1.00         1    1
    opal   rarer         25.00%  12.50%         0.25  0.13         3    6
    ruby   likelier      25.00%  37.50%         0.25  0.38         3    2

    Chest barrel: no change

    A chance is that of finding at least one in a chest, and an average is for one chest.
    A wait is the number of chests within which half of all players find the item.

    """
}

test "scaling every weight changes nothing, even when the odds are rounded" {
  draft = Draft(define(`"chest": {"rolls": "1-300", "nothing": 6, "entries": [{"item": "opal"}]}`))
  scaled = typed(typed(draft, :nothing("chest"), "6000"), :weight("chest", "opal"), "1000")
  expect shifts(scaled.before.value, scaled.after.value).is_empty()
}
