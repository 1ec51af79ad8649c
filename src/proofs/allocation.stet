// The lemmas that the proofs about a season use.

part of allocation

proof fn division_counts_once(grouping: Grouping, land: Land, minimum: Area) {
  require land.is_valid(), grouping.divides(land, minimum)
  claim counts_once(grouping)

  holdings = holdings_of(grouping)
  prove every holding in holdings { land.holdings.has(holding) }
  prove every holding in holdings { holdings.count(other => other.name == holding.name) == 1 } by {
    counts_add_up(grouping.qualified + grouping.too_small, holding.name)
  }
}

proof fn counts_add_up(groups: [Group], name: Text) {
  claim groups.flat_map(group => group.holdings).count(holding => holding.name == name)
    == times_counted(groups, name)
}

// What becomes of the ordinary tags changes nothing about who took the coveted ones.
proof fn coveted_takers_stay(before: [Pool], first: [Pool], second: [Pool], year: Year) {
  require first.size == second.size
  require every at, pool in first {
    pool.quota == second[at].quota and (not pool.quota.coveted or pool == second[at])
  }

  claim turns_of_takers(before, first, year) == turns_of_takers(before, second, year)
  claim takers_in(before, first, coveted: true) == takers_in(before, second, coveted: true)

  if first.size > 0 {
    coveted_takers_stay(before, first[..first.size - 1], second[..first.size - 1], year)
  }
}
