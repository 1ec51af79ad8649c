// The lemmas that the proofs about a season use.

part of allocation

proof fn division_counts_once(grouping: Grouping, land: Land, minimum: Area) {
  require land.is_valid(), grouping.divides(land, minimum)
  claim counts_once(grouping)

  holdings = holdings_of(grouping)
  prove every holding in holdings { land.holdings.has(holding) }
  prove every holding in holdings { holdings.count(other => other.name == holding.name) == 1 } by {
    counts_add_up(grouping.qualified + grouping.too_small, holding.name)
  }
}

proof fn counts_add_up(groups: [Group], name: Text) {
  claim groups.flat_map(group => group.holdings).count(holding => holding.name == name)
    == times_counted(groups, name)
}

// What becomes of the other pools changes nothing about who took the tags of these.
proof fn takers_stay(before: [Pool], first: [Pool], second: [Pool], positions: [Int]) {
  require every at in positions { first.get(at) == second.get(at) }

  claim takers_in(before, first, positions) == takers_in(before, second, positions)
  claim open_turns_of_takers(before, first, positions)
    == open_turns_of_takers(before, second, positions)

  if positions.size > 0 {
    takers_stay(before, first, second, positions[..positions.size - 1])
  }
}

// A report that's accepted lists a tag, and that tag then names who handed it back.
proof fn report_is_marked(after: Allocation, before: Allocation, report: Report, earlier: [Award]) {
  require before.accepts(report), after.follows(before, report)
  require after.is_reassigned_in_turn(before, report, earlier)
  claim after.has_tag_handed_back()

  tag = report.unused[0]
  prove report.handed_back(tag.class).has(tag.number)
  at = before.pools.find_where(pool => pool.quota.class == tag.class) else return
  order = before.midseason_order()
  step = order.find(at) else return
  prove is_reassigned_after(at, order[..step], after.pools, before, report, earlier)
  prove after.pools[at].tags[tag.number - 1].handed_back_by is not none
}

proof fn holdings_keep_names(before: [Group], after: [Group]) {
  require have_same_land(before, after)
  claim after.flat_map(group => group.holdings).map(holding => holding.name)
    == before.flat_map(group => group.holdings).map(holding => holding.name)

  if before.size > 0 {
    last = before.size - 1
    holdings_keep_names(before[..last], after[..last])
    prove after[last].holdings.map(holding => holding.name)
      == before[last].holdings.map(holding => holding.name)
  }
}

proof fn same_land_counts_once(before: Grouping, after: Grouping) {
  require counts_once(before)
  require have_same_land(before.qualified, after.qualified)
  require have_same_land(before.too_small, after.too_small)
  claim counts_once(after)

  holdings_keep_names(before.qualified + before.too_small, after.qualified + after.too_small)
  prove every at, holding in holdings_of(after) { holding.name == holdings_of(before)[at].name }
}
