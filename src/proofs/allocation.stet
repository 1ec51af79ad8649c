// The lemmas that the proofs about a season use.

part of allocation

proof fn division_counts_once(grouping: Grouping, land: Land, minimum: Area) {
  require land.is_valid(), grouping.divides(land, minimum)
  claim counts_once(grouping)

  holdings = holdings_of(grouping)
  prove every holding in holdings { land.holdings.has(holding) }
  prove every holding in holdings { holdings.count(other => other.name == holding.name) == 1 } by {
    counts_add_up(grouping.qualified + grouping.too_small, holding.name)
  }
}

proof fn counts_add_up(groups: [Group], name: Text) {
  claim groups.flat_map(group => group.holdings).count(holding => holding.name == name)
    == times_counted(groups, name)
}
