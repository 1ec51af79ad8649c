import ./samples { holders, valley }

test "each class is dealt to the groups that are owed most" {
  allocation = allocate(
    valley([Quota { class: :adult_female, tags: 4 }, Quota { class: :male_calf, tags: 0 }]),
    [],
  )
  expect allocation.pools.map(holders) == ["Ann Bo Ann Di", ""]

  ledger = Ledger.of(allocation.awards())
  expect ["Ann", "Bo", "Cy", "Di", "Ed"].map(owner => ledger.credit(owner, :adult_female))
    == [0, -0.28, 0.48, -0.2, 0]
}

test "if no group qualifies, no tag is issued and nobody earns" {
  allocation = allocate(
    Season { ..valley([Quota { class: :adult_female, tags: 4 }]), minimum_hectares: 51 },
    [],
  )
  expect allocation.pools.map(holders) == [""]
  expect allocation.awards().is_empty()
}

test "a class can't have two quotas" {
  quota = Quota { class: :adult_male, tags: 1 }
  expect allocate(valley([quota, quota]), []) fails RepeatedQuota { class: :adult_male }
}

test "the coveted classes share one rotation" {
  quotas = [
    Quota { class: :adult_male, tags: 1, coveted: true },
    Quota { class: :yearling_male, tags: 1, coveted: true },
    Quota { class: :male_calf, tags: 1 },
  ]
  expect allocate(valley(quotas), []).pools.map(holders) == ["Ann", "Bo", "Ann"]
}

test "over a hundred seasons, one tag a year goes round in proportion to land" {
  var season = valley([Quota { class: :adult_male, tags: 1, coveted: each(false, true) }])
  var history = List<Award>(), winners = List<Text>()
  for _ in 0..100 {
    allocation = allocate(season, history)
    winners.push(holders(allocation.pools[0]))
    history.append(allocation.awards())
    season.year += 1
  }

  expect winners[..3] == ["Ann", "Bo", "Di"]
  expect ["Ann", "Bo", "Cy", "Di", "Ed"].map(owner => winners.count(winner => winner == owner))
    == [50, 18, 12, 20, 0]
}
