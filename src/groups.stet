// Combines adjoining holdings into groups, and finds those that are large enough to qualify.

part proofs/groups

import json { Json }
import ./land { Area, Border, Hectares, Holding, Land, LandError, agreement_is_shared }

// One connected piece of land. Each holding after the first adjoins one that's listed before it.
pub data Group is Json { holdings: List<Holding> } where holdings.size > 0

// A group is named after its first holding in alphabetical order.
pub fn Group.name(self) -> Str { @holdings[0].name }

pub fn Group.hectares(self) -> Hectares { @holdings.sum(holding => holding.hectares) }

spec fn are_measurable(groups: [Group]) -> Bool {
  every group in groups {
    group.holdings.sum(holding => holding.hectares.units) <= Int.max_value()
  }
}

// Both lists are in order of name.
pub data Grouping is Json { qualified: List<Group>, too_small: List<Group> }

internal spec fn Grouping.is_measurable(self) -> Bool {
  are_measurable(@qualified) and are_measurable(@too_small)
}

pub spec fn adjoin(borders: [Border], first: Text, second: Text) -> Bool {
  any border in borders {
    (border.0 == first and border.1 == second) or (border.0 == second and border.1 == first)
  }
}

// One can walk from the first holding to any other without leaving these holdings.
pub spec fn is_connected(holdings: [Holding], borders: [Border]) -> Bool {
  every i in 1..holdings.size {
    any j in 0..i { adjoin(borders, holdings[j].name, holdings[i].name) }
  }
}

pub spec fn qualifies(group: Group, land: Land, minimum: Area) -> Bool {
  is_connected(group.holdings, land.borders)
    and group.holdings.sum(holding => holding.hectares.units) >= minimum.units
    and every holding in group.holdings { land.holdings.has(holding) }
}

pub spec fn times_counted(groups: [Group], name: Text) -> Int {
  claim result >= 0

  groups.sum(group => group.holdings.count(holding => holding.name == name))
}

// The two adjoin, and their owners agreed to hunt them together.
pub spec fn belong_together(land: Land, first: Holding, second: Holding) -> Bool {
  adjoin(land.borders, first.name, second.name) and land.agreed(first, second)
}

// Nobody here is put with someone that they never agreed to.
pub spec fn all_agreed(holdings: [Holding], land: Land) -> Bool {
  every first in holdings {
    every second in holdings { land.agreed(first, second) }
  }
}

// No other holding belongs with one of these.
pub spec fn is_complete(holdings: [Holding], land: Land) -> Bool {
  every inside in holdings {
    every other in land.holdings {
      not belong_together(land, inside, other) or holdings.has(other)
    }
  }
}

// The group is one whole piece of a partnership's land, or of an owner's.
pub spec fn is_piece_of(group: Group, land: Land) -> Bool {
  opaque
  is_connected(group.holdings, land.borders)
    and all_agreed(group.holdings, land)
    and is_complete(group.holdings, land)
    and every holding in group.holdings { land.holdings.has(holding) }
}

// The land is divided into its pieces, and just those that meet the minimum qualify.
internal spec fn Grouping.divides(self, land: Land, minimum: Area) -> Bool {
  (every group in @qualified { is_piece_of(group, land) and qualifies(group, land, minimum) })
    and (every group in @too_small {
      is_piece_of(group, land)
        and group.holdings.sum(holding => holding.hectares.units) < minimum.units
    })
    and every holding in land.holdings {
      times_counted(@qualified, holding.name) + times_counted(@too_small, holding.name) == 1
    }
}

// Puts each holding in exactly one group. If a partnership's land is in several pieces, each piece
// is a group, and has to meet the minimum by itself.
pub fn form_groups(land: Land, minimum: Area) -> Grouping fails LandError {
  claim succeeds == land.is_valid()
  claim if succeeds { result.divides(land, minimum) and result.is_measurable() }
  claim if succeeds {
    every name: Text { times_counted(result.qualified, name) <= 1 }
  }

  neighbors = neighbors_by_name(land)
  var unplaced = Map<Text, Holding>()
  for holding in land.holdings { unplaced[holding.name] = holding }

  var grouping = Grouping { qualified: [], too_small: [] }
  spec all = unplaced
  names = unplaced.keys().sorted()
  prove every holding in land.holdings { all.has(holding.name) and names.has(holding.name) }
  for at, name in names {
    invariant every done in names[..at] { not unplaced.has(done) }
    invariant are_from(unplaced, land), grouping.is_measurable()

    // Each group takes a whole piece, so none is ever left with part of one.
    invariant has_whole_pieces(unplaced, land)

    invariant every group in grouping.qualified {
      is_piece_of(group, land) and qualifies(group, land, minimum)
    }

    invariant every group in grouping.too_small {
      is_piece_of(group, land)
        and group.holdings.sum(holding => holding.hectares.units) < minimum.units
    }

    // Each holding is in just one place: a qualifying group, a small one, or still unplaced.
    invariant every other: Text {
      times_counted(grouping.qualified, other)
          + times_counted(grouping.too_small, other)
          + one_if(unplaced.has(other))
        == one_if(all.has(other))
    }

    spec before = unplaced
    first = unplaced.swap_remove(name) else continue
    group = grow_group(first, neighbors, edit unplaced, proof_only(land))
    proof takes_a_piece(group, before, unplaced, land)
    if group.hectares() >= minimum {
      grouping.qualified.push(group)
    } else {
      grouping.too_small.push(group)
    }
  }

  grouping
}

// Returns the holdings that each one is directly joined to.
fn neighbors_by_name(land: Land) -> Map<Text, List<Text>> fails LandError {
  claim succeeds == land.is_valid()
  claim if succeeds { are_neighbors_in(result, land) }

  neighbors_over(land.links())
}

pub spec fn lists(neighbors: Map<Text, List<Text>>, name: Text, other: Text) -> Bool {
  neighbors.get(name) is some(others) and others.has(other)
}

// Returns the holdings that each one reaches over one of these borders.
pub fn neighbors_over(links: [Border]) -> Map<Text, List<Text>> {
  claim every name: Text, other: Text { lists(result, name, other) == adjoin(links, name, other) }

  var neighbors = Map<Text, List<Text>>()
  for at, (first, second) in links {
    invariant every name: Text, other: Text {
      lists(neighbors, name, other) == adjoin(links[..at], name, other)
    }

    neighbors.get_or_insert(first, []).push(second)
    neighbors.get_or_insert(second, []).push(first)
  }

  neighbors
}

// Makes a group of `first` and all that's joined to it, and takes those out of `unplaced`.
fn grow_group(
  first: Holding,
  neighbors: Map<Text, List<Text>>,
  edit unplaced: Map<Text, Holding>,
  land: ProofOnly<Land>,
) -> Group {
  proved require land.is_valid(), are_neighbors_in(neighbors, land)
  proved require are_from(unplaced, land), land.holdings.has(first)

  claim is_connected(result.holdings, land.borders), are_from(unplaced, land)
  claim result.holdings[0] == first, is_exhausted(result.holdings, unplaced, land)
  claim every holding in result.holdings {
    land.holdings.has(holding) and land.agreed(first, holding)
  }

  claim every name, _ in unplaced { (old unplaced).has(name) }
  claim every name: Text {
    copies(result.holdings, unplaced, name) == copies([first], old unplaced, name)
  }

  var holdings: List<Holding> = [first], visited = 0
  while visited < holdings.size {
    invariant is_connected(holdings, land.borders), are_from(unplaced, land)
    invariant visited <= holdings.size, holdings.size > 0, holdings[0] == first
    invariant is_exhausted(holdings[..visited], unplaced, land)
    invariant every holding in holdings {
      land.holdings.has(holding) and land.agreed(first, holding)
    }

    spec current = holdings[visited]
    if neighbors.get(holdings[visited].name) is some(names) {
      for at, next in names {
        invariant is_connected(holdings, land.borders), are_from(unplaced, land)
        invariant visited < holdings.size, holdings[visited] == current, holdings[0] == first
        invariant is_exhausted(holdings[..visited], unplaced, land)
        invariant every holding in holdings {
          land.holdings.has(holding) and land.agreed(first, holding)
        }

        invariant every done in names[..at] { not unplaced.has(done) }

        if unplaced.swap_remove(next) is some(holding) {
          prove belong_together(land, current, holding)
          proof agreement_is_shared(land, current, first, holding)
          holdings.push(holding)
        }
      }
    }

    visited += 1
  }

  Group { holdings }
}
