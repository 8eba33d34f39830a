{
  "changes": [
    {"op": "remove_entry", "table": "supplies", "entry": "cake"},
    {"op": "set", "field": "nothing", "table": "dungeon", "to": 20},
    {"op": "set", "field": "weight", "table": "gems", "entry": "diamond", "to": 10}
  ]
}
