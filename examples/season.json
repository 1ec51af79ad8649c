{
  "year": 2027,
  "minimum_hectares": 20,
  "damage_bonus_percent": 100,
  "spread": false,
  "quotas": [
    {"class": "adult_male", "tags": 1, "coveted": true},
    {"class": "adult_female", "tags": 3}
  ],
  "land": {
    "holdings": [
      {"name": "Ash Hill", "owner": "Ann", "hectares": 45},
      {"name": "Birch Bank", "owner": "Bo", "hectares": 14.5, "damaged_hectares": 5},
      {"name": "Cedar Copse", "owner": "Cy", "hectares": 10.5},
      {"name": "Dell Wood", "owner": "Di", "hectares": 25},
      {"name": "Elm Corner", "owner": "Ed", "hectares": 5}
    ],
    "borders": [
      ["Ash Hill", "Birch Bank"],
      ["Birch Bank", "Cedar Copse"],
      ["Cedar Copse", "Dell Wood"],
      ["Dell Wood", "Elm Corner"]
    ],
    "partnerships": [["Birch Bank", "Cedar Copse"]]
  }
}
