[
  {"year": 2026, "owner": "Ann", "class": "adult_male", "earned": 0.6, "tags": 1, "had_turn": true},
  {"year": 2026, "owner": "Bo", "class": "adult_male", "earned": 0.15},
  {"year": 2026, "owner": "Di", "class": "adult_male", "earned": 0.25}
]
