import ./samples { define }

test "rolls, weights and counts are 1 unless they're given" {
  chest = define(`"chest": {"entries": [{"item": "gem"}]}`).tables["chest"]
  expect chest.rolls == amount.one and chest.nothing == 0
  expect chest.entries == [Entry { item: "gem", weight: 1, count: amount.one }]
}

test "a wrong entry is refused" {
  entry = each(
    `{}`,
    `{"item": "gem", "table": "gems"}`,
    `{"table": "gems", "count": 2}`,
    `{"item": "gem", "weight": -1}`,
    `{"item": "gem", "weight": 1.5}`,
    `{"item": "gem", "wieght": 1}`,
    `{"item": "gem", "count": "3-2"}`,
    `{"item": " "}`,
    `{"item": "a\u001b[2J"}`,
  )
  expect define(`"chest": {"entries": [` + entry + "]}") fails json.Error { .. }
}

expect define(`"chest": {}, "chest": {}`) fails json.Error { .. }
