import ./model
import ./pack { link }
import ./samples { Sketch, linked, sketch_items }

fn lost(tables: Str, chests: Str = `"chest"`) -> List<Name> {
  find_lost(Forecast(linked(tables, chests, essential: `"key"`)))
}

test "each way of losing an item is seen" {
  chest = each(
    `{}`,
    `{"entries": [{"item": "key", "weight": 0}]}`,
    `{"entries": [{"item": "key", "count": 0}]}`,
    `{"rolls": 0, "entries": [{"item": "key"}]}`,
    `{"entries": [{"table": "keys", "weight": 0}]}`,
  )
  expect lost(`"keys": {"entries": [{"item": "key"}]}, "chest": ` + chest) == ["key"]
}

test "a slim chance in any one chest is enough" {
  vault = `{"rolls": "0-1", "nothing": 4294967295, "entries": [{"item": "key", "count": "0-1"}]}`
  expect lost(`"chest": {}, "vault": ` + vault, chests: `"chest", "vault"`).is_empty()
}

test "an item is lost just when its chance is zero in every chest" (sketch: Sketch) {
  var source = sketch.definition()
  source.essential = sketch_items
  expect find_lost(Forecast(link(source))) == sketch_items.filter(item => {
    source.chests.all(chest => model.odds(source, chest, item).chance.is_zero())
  })
}
