// Combines adjoining holdings into groups, and finds those that are large enough to qualify.

import json { Json }
import ./land { Area, Border, Hectares, Holding, Land, LandError }

// One connected piece of land. Each holding after the first adjoins one that's listed before it.
pub data Group is Json { holdings: List<Holding> } where holdings.size > 0

// A group is named after its first holding in alphabetical order.
pub fn Group.name(self) -> Str { @holdings[0].name }

pub fn Group.hectares(self) -> Hectares { @holdings.sum(holding => holding.hectares) }

// Both lists are in order of name.
pub data Grouping is Json { qualified: List<Group>, too_small: List<Group> }

pub spec fn adjoin(borders: [Border], first: Text, second: Text) -> Bool {
  any border in borders {
    (border.0 == first and border.1 == second) or (border.0 == second and border.1 == first)
  }
}

// One can walk from the first holding to any other without leaving these holdings.
pub spec fn is_connected(holdings: [Holding], borders: [Border]) -> Bool {
  every i in 1..holdings.size {
    any j in 0..i { adjoin(borders, holdings[j].name, holdings[i].name) }
  }
}

pub spec fn qualifies(group: Group, land: Land, minimum: Area) -> Bool {
  is_connected(group.holdings, land.borders)
    and group.holdings.sum(holding => holding.hectares.units) >= minimum.units
    and every holding in group.holdings { land.holdings.has(holding) }
}

pub spec fn times_counted(groups: [Group], name: Text) -> Int {
  claim result >= 0

  groups.sum(group => group.holdings.count(holding => holding.name == name))
}

// Puts each holding in exactly one group. If a partnership's land is in several pieces, each piece
// is a group, and has to meet the minimum by itself.
pub fn form_groups(land: Land, minimum: Area) -> Grouping fails LandError {
  claim if succeeds {
    every group in result.qualified { qualifies(group, land, minimum) }
  }

  claim if succeeds {
    every group in result.too_small { group.hectares() < minimum }
  }

  claim if succeeds {
    every name: Text { times_counted(result.qualified, name) <= 1 }
  }

  // No holding is left out.
  claim if succeeds {
    every holding in land.holdings {
      times_counted(result.qualified, holding.name) + times_counted(result.too_small, holding.name)
        == 1
    }
  }

  neighbors = neighbors_by_name(land)
  var unplaced = Map<Text, Holding>()
  for holding in land.holdings { unplaced[holding.name] = holding }

  var grouping = Grouping { qualified: [], too_small: [] }
  spec all = unplaced
  names = unplaced.keys().sorted()
  prove every holding in land.holdings { all.has(holding.name) and names.has(holding.name) }
  for at, name in names {
    invariant every done in names[..at] { not unplaced.has(done) }
    invariant are_from(unplaced, land)
    invariant every group in grouping.qualified { qualifies(group, land, minimum) }

    // Each holding is in just one place: a qualifying group, a small one, or still unplaced.
    invariant every other: Text {
      times_counted(grouping.qualified, other)
          + times_counted(grouping.too_small, other)
          + one_if(unplaced.has(other))
        == one_if(all.has(other))
    }

    first = unplaced.swap_remove(name) else continue
    group = grow_group(first, neighbors, edit unplaced, proof_only(land))
    if group.hectares() >= minimum {
      grouping.qualified.push(group)
    } else {
      grouping.too_small.push(group)
    }
  }

  grouping
}

spec fn one_if(condition: Bool) -> Int {
  if condition { 1 } else { 0 }
}

spec fn are_from(unplaced: Map<Text, Holding>, land: Land) -> Bool {
  every name, holding in unplaced { holding.name == name and land.holdings.has(holding) }
}

spec fn all_adjoin(neighbors: Map<Text, List<Text>>, borders: [Border]) -> Bool {
  every name, others in neighbors {
    every other in others { adjoin(borders, name, other) }
  }
}

// Returns the holdings that each one is directly joined to.
fn neighbors_by_name(land: Land) -> Map<Text, List<Text>> fails LandError {
  claim if succeeds { all_adjoin(result, land.borders) }

  var neighbors = Map<Text, List<Text>>()
  for (first, second) in land.links() {
    invariant all_adjoin(neighbors, land.borders)

    neighbors.get_or_insert(first, []).push(second)
    neighbors.get_or_insert(second, []).push(first)
  }

  neighbors
}

// How many times a holding of this name is among those placed and those left.
spec fn copies(placed: [Holding], unplaced: Map<Text, Holding>, name: Text) -> Int {
  placed.count(holding => holding.name == name) + one_if(unplaced.has(name))
}

// Makes a group of `first` and all that's joined to it, and takes those out of `unplaced`.
fn grow_group(
  first: Holding,
  neighbors: Map<Text, List<Text>>,
  edit unplaced: Map<Text, Holding>,
  land: ProofOnly<Land>,
) -> Group {
  proved require all_adjoin(neighbors, land.borders)
  proved require are_from(unplaced, land), land.holdings.has(first)

  claim is_connected(result.holdings, land.borders), are_from(unplaced, land)
  claim every holding in result.holdings { land.holdings.has(holding) }
  claim every name, _ in unplaced { (old unplaced).has(name) }
  claim every name: Text {
    copies(result.holdings, unplaced, name) == copies([first], old unplaced, name)
  }

  var holdings: List<Holding> = [first], visited = 0
  while visited < holdings.size {
    invariant is_connected(holdings, land.borders)

    if neighbors.get(holdings[visited].name) is some(names) {
      for next in names {
        if unplaced.swap_remove(next) is some(holding) { holdings.push(holding) }
      }
    }

    visited += 1
  }

  Group { holdings }
}
