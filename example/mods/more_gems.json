{
  "changes": [
    {"op": "add_entry", "table": "gems", "entry": {"item": "ruby", "weight": 30}},
    {"op": "add_entry", "table": "gems", "entry": {"item": "opal", "weight": 25, "count": "0-2"}},
    {"op": "set", "field": "weight", "table": "gems", "entry": "diamond", "to": 35}
  ]
}
