test "credit is what was earned less the tags held, by owner and class" {
  ledger = Ledger.of([
    Award { year: 2025, owner: "Ann", class: :adult_male, earned: 0.4, tags: 1 },
    Award { year: 2025, owner: "Bo", class: :adult_male, earned: 0.6 },
    Award { year: 2026, owner: "Ann", class: :adult_male, earned: 0.25 },
    Award { year: 2026, owner: "Ann", class: :male_calf, earned: 2.5, tags: 2 },
  ])
  expect ledger.credit("Ann", :adult_male) == -0.35
  expect ledger.credit("Ann", :male_calf) == 0.5
  expect ledger.credit("Bo", :adult_male) == 0.6
  expect ledger.credit("Bo", :male_calf) == 0
}

test "the last turn is the latest one, in any class and any order" {
  ledger = Ledger.of([
    Award { year: 2024, owner: "Ann", class: :adult_male, tags: 1, had_turn: true },
    Award { year: 2025, owner: "Ann", class: :yearling_male, had_turn: true },
    Award { year: 2023, owner: "Ann", class: :adult_male, tags: 1, had_turn: true },
    Award { year: 2026, owner: "Ann", class: :male_calf, tags: 1 },
    Award { year: 2026, owner: "Bo", class: :male_calf, tags: 1 },
  ])
  expect ledger.last_turn("Ann") == LastTurn.in_earlier_year(2025)
  expect ledger.last_turn("Bo") == LastTurn.not_yet()
}

test "the open season's turns come after those of any year, in the order given" {
  var ledger = Ledger.of([
    Award { year: 0, owner: "Bo", class: :adult_male, had_turn: true },
    Award { year: 65_535, owner: "Cy", class: :adult_male, had_turn: true },
  ])
  for owner in ["Ed", "Di", "Ed"] { ledger.record_turn(owner) }
  turns = ["Ann", "Bo", "Cy", "Di", "Ed"].map(owner => ledger.last_turn(owner))
  expect turns == [
    LastTurn.not_yet(),
    LastTurn.in_earlier_year(0),
    LastTurn.in_earlier_year(65_535),
    LastTurn.in_open_season(1),
    LastTurn.in_open_season(2),
  ]
  for at in 1..turns.size { expect turns[at - 1].rank < turns[at].rank }
}

test "a history that would overflow is refused" {
  award = Award { year: 2025, owner: "Ann", class: :adult_male, tags: 4_000_000_000 }
  expect Ledger.of(List.filled(250, award)).credit("Ann", :adult_male) == -1_000_000_000_000
  expect Ledger.of(List.filled(251, award)) fails HistoryTooLarge {}
}
