{
  "year": 2027,
  "unused": [{"class": "adult_female", "number": 1}],
  "declined": ["Dell Wood"]
}
