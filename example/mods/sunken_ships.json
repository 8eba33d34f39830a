{
  "changes": [
    {"op": "put_table", "table": "shipwreck", "contents": {
      "rolls": "3-6",
      "entries": [
        {"item": "kelp", "weight": 40, "count": "1-5"},
        {"table": "gems", "weight": 10},
        {"item": "tide_compass", "weight": 2},
        {"table": "relics", "weight": 1}
      ]
    }},
    {"op": "add_chest", "table": "shipwreck"},
    {"op": "set", "field": "essential", "item": "tide_compass", "to": true}
  ]
}
