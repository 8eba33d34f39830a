{
  "name": "Hollow Peaks",
  "mods": ["more_gems", "sunken_ships", "hard_times"],
  "chests": ["dungeon", "mineshaft"],
  "essential": ["portal_key"],
  "tables": {
    "dungeon": {
      "rolls": "2-4",
      "nothing": 10,
      "entries": [
        {"table": "supplies", "weight": 50},
        {"table": "gems", "weight": 15},
        {"item": "saddle", "weight": 12},
        {"table": "relics", "weight": 3}
      ]
    },
    "mineshaft": {
      "rolls": 3,
      "entries": [
        {"item": "rail", "weight": 30, "count": "4-8"},
        {"table": "supplies", "weight": 25},
        {"table": "gems", "weight": 5}
      ]
    },
    "supplies": {
      "rolls": "1-2",
      "entries": [
        {"item": "bread", "weight": 20, "count": "1-3"},
        {"item": "torch", "weight": 15, "count": "2-8"},
        {"item": "cake", "weight": 2}
      ]
    },
    "gems": {
      "entries": [
        {"item": "emerald", "weight": 60, "count": "1-2"},
        {"item": "diamond", "weight": 20}
      ]
    },
    "relics": {
      "nothing": 5,
      "entries": [
        {"item": "golden_apple", "weight": 4},
        {"item": "portal_key", "weight": 1}
      ]
    }
  }
}
