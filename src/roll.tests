import ./samples { linked }

fn roll_of(fields: Str) -> Roll { Roll(linked(`"chest": {` + fields + "}").tables[0]) }

test "each outcome's share is its weight" {
  roll = roll_of(`"nothing": 2, "entries": [{"item": "a", "weight": 4294967295}, {"item": "b"}]`)
  expect roll == Roll { shares: [4294967295, 1], nothing: 2, out_of: 4294967298 }
}

test "a table with no weight always gives nothing" {
  expect roll_of("") == Roll { shares: [], nothing: 1, out_of: 1 }
  expect roll_of(`"entries": [{"item": "a", "weight": 0}]`)
    == Roll { shares: [0], nothing: 1, out_of: 1 }
}
