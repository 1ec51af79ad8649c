// The lemmas that the proofs about a season use.

part of allocation

proof fn division_counts_once(grouping: Grouping, land: Land, minimum: Area) {
  require land.is_valid(), grouping.divides(land, minimum)
  claim counts_once(grouping)

  holdings = holdings_of(grouping)
  prove every holding in holdings { land.holdings.has(holding) }
  prove every holding in holdings { holdings.count(other => other.name == holding.name) == 1 } by {
    counts_add_up(grouping.qualified + grouping.too_small, holding.name)
  }
}

proof fn counts_add_up(groups: [Group], name: Text) {
  claim groups.flat_map(group => group.holdings).count(holding => holding.name == name)
    == times_counted(groups, name)
}

// What becomes of the other pools changes nothing about who took the tags of these.
proof fn takers_stay(before: [Pool], first: [Pool], second: [Pool], positions: [Int]) {
  require every at in positions { first.get(at) == second.get(at) }

  claim takers_in(before, first, positions) == takers_in(before, second, positions)
  claim open_turns_of_takers(before, first, positions)
    == open_turns_of_takers(before, second, positions)

  if positions.size > 0 {
    takers_stay(before, first, second, positions[..positions.size - 1])
  }
}

// A report that's accepted lists a tag, and that tag then names who handed it back.
proof fn report_is_marked(after: Allocation, before: Allocation, report: Report, earlier: [Award]) {
  require before.accepts(report), after.follows(before, report)
  require after.is_reassigned_in_turn(before, report, earlier)
  claim after.has_tag_handed_back()

  tag = report.unused[0]
  prove report.handed_back(tag.class).has(tag.number)
  at = before.pools.find_where(pool => pool.quota.class == tag.class) else return
  order = before.midseason_order()
  step = order.find(at) else return
  prove is_reassigned_after(at, order[..step], after.pools, before, report, earlier)
  prove after.pools[at].tags[tag.number - 1].handed_back_by is not none
}

proof fn holdings_keep_names(before: [Group], after: [Group], renaming: Renaming) {
  require renaming.keeps_groups(before, after)
  claim after.flat_map(group => group.holdings).map(holding => holding.name)
    == before.flat_map(group => group.holdings).map(holding => holding.name)

  if before.size > 0 {
    last = before.size - 1
    holdings_keep_names(before[..last], after[..last], renaming)
    prove after[last].holdings.map(holding => holding.name)
      == before[last].holdings.map(holding => holding.name)
  }
}

proof fn renaming_counts_once(before: Grouping, after: Grouping, renaming: Renaming) {
  require counts_once(before)
  require renaming.keeps_groups(before.qualified, after.qualified)
  require renaming.keeps_groups(before.too_small, after.too_small)
  claim counts_once(after)

  holdings_keep_names(
    before.qualified + before.too_small,
    after.qualified + after.too_small,
    renaming,
  )
  prove every at, holding in holdings_of(after) { holding.name == holdings_of(before)[at].name }
}

proof fn pools_are_renamed(before: [Pool], after: [Pool], renaming: Renaming) {
  require after.size == before.size
  require every at, pool in after {
    pool.open_turns() == renaming.open_turns(before[at].open_turns())
  }

  claim open_turns_in(after) == renaming.open_turns(open_turns_in(before))

  if before.size > 0 {
    pools_are_renamed(before[..before.size - 1], after[..before.size - 1], renaming)
  }
}

proof fn gains_are_moved(
  before: [Pool],
  after: [Pool],
  owner: Text,
  class: Class,
  renaming: Renaming,
) {
  require after.size == before.size
  require every at, pool in after {
    pool.gain(owner, class) == renaming.amount(
      owner,
      before[at].gain(owner, class),
      before[at].gain(renaming.from, class),
    )
  }

  claim after.sum(pool => pool.gain(owner, class)) == renaming.amount(
    owner,
    before.sum(pool => pool.gain(owner, class)),
    before.sum(pool => pool.gain(renaming.from, class)),
  )

  if before.size > 0 {
    gains_are_moved(before[..before.size - 1], after[..before.size - 1], owner, class, renaming)
  }
}

// Only those who have land gain or lose anything in a season.
internal proof fn gain_needs_land(season: Allocation, owner: Text, class: Class) {
  require season.is_sound()
  claim season.has_land(owner) or season.gain(owner, class) == 0

  if season.has_land(owner) { return }
  prove every pool in season.pools {
    every share in pool.shares { share.seat.owner != owner }
  }
}
