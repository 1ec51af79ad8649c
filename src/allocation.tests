import ./ledger { LastTurn }
import ./samples { holders, valley }

test "each class is dealt to the groups that are owed most" {
  allocation = allocate(
    valley([Quota { class: :adult_female, tags: 4 }, Quota { class: :male_calf, tags: 0 }]),
    [],
  )
  expect allocation.pools.map(holders) == ["Ann Ann Bo Di", ""]

  ledger = Ledger.of(allocation.awards())
  expect ["Ann", "Bo", "Cy", "Di", "Ed"].map(owner => ledger.credit(owner, :adult_female))
    == [0, -0.28, 0.48, -0.2, 0]
}

test "if no group qualifies, no tag is issued and nobody earns" {
  allocation = allocate(
    Season { ..valley([Quota { class: :adult_female, tags: 4 }]), minimum_hectares: 51 },
    [],
  )
  expect allocation.pools.map(holders) == [""]
  expect allocation.awards().is_empty()
}

test "a class can't have two quotas" {
  quota = Quota { class: :adult_male, tags: 1 }
  expect allocate(valley([quota, quota]), []) fails RepeatedQuota { class: :adult_male }
}

test "the coveted classes share one rotation" {
  quotas = [
    Quota { class: :adult_male, tags: 1, coveted: true },
    Quota { class: :yearling_male, tags: 1, coveted: true },
    Quota { class: :male_calf, tags: 1 },
  ]
  expect allocate(valley(quotas), []).pools.map(holders) == ["Ann", "Bo", "Ann"]
}

test "the pools keep the order of their quotas, wherever the coveted ones are listed" {
  quotas = [
    Quota { class: :male_calf, tags: 1 },
    Quota { class: :yearling_male, tags: 1, coveted: true },
    Quota { class: :adult_female, tags: 2 },
    Quota { class: :adult_male, tags: 1, coveted: true },
  ]
  pools = allocate(valley(quotas), []).pools
  expect pools.map(pool => pool.quota) == quotas
  expect pools.map(holders) == ["Ann", "Ann", "Ann Bo", "Bo"]
}

test "over a hundred seasons, one tag a year goes round in proportion to land" {
  var season = valley([Quota { class: :adult_male, tags: 1, coveted: each(false, true) }])
  var history = List<Award>(), winners = List<Text>()
  for _ in 0..100 {
    allocation = allocate(season, history)
    winners.push(holders(allocation.pools[0]))
    history.append(allocation.awards())
    season.year += 1
  }

  expect winners[..3] == ["Ann", "Bo", "Di"]
  expect ["Ann", "Bo", "Cy", "Di", "Ed"].map(owner => winners.count(winner => winner == owner))
    == [50, 18, 12, 20, 0]
}

// The tags are held by Ann, Ann, Bo and Di.
fn four_hinds() -> Allocation {
  allocate(valley([Quota { class: :adult_female, tags: 4 }]), [])
}

fn hinds(numbers: [Int]) -> Report {
  Report { year: 2027, unused: numbers.map(number => TagId { class: :adult_female, number }) }
}

test "an unused tag goes to the next in line, and its charge goes with it" {
  var allocation = four_hinds()
  allocation.reassign(hinds([2, 2]), [])
  expect holders(allocation.pools[0]) == "Ann Cy Bo Di"

  ledger = Ledger.of(allocation.awards())
  expect ledger.credit("Ann", :adult_female) == 1
  expect ledger.credit("Cy", :adult_female) == -0.52
  expect ledger.last_turn("Ann") == LastTurn.not_yet()
}

test "a group that declines gets no more" {
  var allocation = four_hinds()
  allocation.reassign(Report { ..hinds([1, 2]), declined: ["Birch"] }, [])
  expect holders(allocation.pools[0]) == "Di Di Bo Di"
}

test "a tag that nobody can take stays with its holder, who is still charged" {
  var allocation = four_hinds()
  allocation.reassign(hinds([1, 3, 4]), [])
  expect holders(allocation.pools[0]) == "Ann Ann Bo Di"
  expect allocation.awards() == four_hinds().awards()
}

test "a coveted tag goes on round the rotation, and uses both owners' turns" {
  var allocation = allocate(
    valley([
      Quota { class: :adult_male, tags: 1, coveted: true },
      Quota { class: :yearling_male, tags: 1, coveted: true },
    ]),
    [],
  )
  allocation.reassign(Report { year: 2027, unused: [TagId { class: :adult_male, number: 1 }] }, [])
  expect allocation.pools.map(holders) == ["Di", "Bo"]

  ledger = Ledger.of(allocation.awards())
  expect ledger.credit("Ann", :adult_male) == 0.5
  expect ledger.last_turn("Ann") == LastTurn.in_earlier_year(2027)
    and ledger.last_turn("Di") == LastTurn.in_earlier_year(2027)
}

test "a mistaken report is refused, and so is a second midseason" {
  var allocation = four_hinds()
  expect allocation.reassign(Report { ..hinds([1]), year: 2026 }, []) fails :wrong_year(2027)
  expect allocation.reassign(hinds([1, each(0, 5)]), []) fails :unknown_tag(_)
  expect allocation.reassign(
    Report { year: 2027, unused: [TagId { class: :male_calf, number: 1 }] },
    [],
  ) fails :unknown_tag(_)
  expect allocation.reassign(Report { ..hinds([1]), declined: ["Elm"] }, []) fails :unknown_group(
    "Elm"
  )
  expect allocation == four_hinds()

  allocation.reassign(hinds([1]), [])
  expect allocation.reassign(hinds([1]), []) fails :already_reassigned
}
