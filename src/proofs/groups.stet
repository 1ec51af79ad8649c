// The terms and lemmas that the proofs about forming groups use.

part of groups

spec fn one_if(condition: Bool) -> Int {
  if condition { 1 } else { 0 }
}

spec fn are_from(unplaced: Map<Text, Holding>, land: Land) -> Bool {
  every name, holding in unplaced { holding.name == name and land.holdings.has(holding) }
}

// How many times a holding of this name is among those placed and those left.
spec fn copies(placed: [Holding], unplaced: Map<Text, Holding>, name: Text) -> Int {
  placed.count(holding => holding.name == name) + one_if(unplaced.has(name))
}

// Holdings that belong together are both unplaced, or neither is.
spec fn has_whole_pieces(unplaced: Map<Text, Holding>, land: Land) -> Bool {
  every first in land.holdings {
    every second in land.holdings {
      if belong_together(land, first, second) {
        unplaced.has(first.name) == unplaced.has(second.name)
      }
    }
  }
}

// Nothing that belongs with one of these holdings is still unplaced.
spec fn is_exhausted(holdings: [Holding], unplaced: Map<Text, Holding>, land: Land) -> Bool {
  every inside in holdings {
    every other in land.holdings {
      not (belong_together(land, inside, other) and unplaced.has(other.name))
    }
  }
}

// A group that took all that it could out of whole pieces is one, and leaves the others whole.
proof fn takes_a_piece(
  group: Group,
  before: Map<Text, Holding>,
  after: Map<Text, Holding>,
  land: Land,
) {
  require land.is_valid(), has_whole_pieces(before, land), is_exhausted(group.holdings, after, land)
  require is_connected(group.holdings, land.borders)
  require every holding in group.holdings {
    land.holdings.has(holding) and land.agreed(group.holdings[0], holding)
  }

  require every name: Text {
    copies(group.holdings, after, name) == one_if(before.has(name))
  }

  claim is_piece_of(group, land), has_whole_pieces(after, land)

  prove every holding in land.holdings {
    before.has(holding.name) == (group.holdings.has(holding) or after.has(holding.name))
  } by {
    prove copies(group.holdings, after, holding.name) == one_if(before.has(holding.name))
  }

  prove is_complete(group.holdings, land)
}

// Each holding's neighbors are just those that it belongs with.
spec fn are_neighbors_in(neighbors: Map<Text, List<Text>>, land: Land) -> Bool {
  every first in land.holdings {
    every second in land.holdings {
      lists(neighbors, first.name, second.name) == belong_together(land, first, second)
    }
  }
}
