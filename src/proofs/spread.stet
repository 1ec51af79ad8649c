// The terms and lemmas that the proofs about a spread season's opening use.

part of pool

spec fn Stock.starts_from(self, in_line: [Share], earlier: [Award]) -> Bool {
  tally = Tally { classes: [@quota.class], earnings: @shares, holders: [] }
  @start.starts_from(tally, false, in_line, earlier)
}

spec fn Stock.is_shared_among(self, groups: [Group], damage_bonus: Percent) -> Bool {
  follow_land(@shares, groups, damage_bonus, @quota.tags)
    and @shares.is_empty() == groups.is_empty()
    and (@shares.is_empty() or @shares.sum(share => share.earned.units) == @quota.tags * 1_000_000)
}

// Only its tags have changed.
spec fn Stock.follows(self, before: Stock) -> Bool {
  @quota == before.quota and @shares == before.shares and @start == before.start
}

spec fn are_needs(needs: [Credit], round: Round) -> Bool {
  needs.size == round.shares.size
    and every at, share in round.shares { needs[at].units == need_in(round, share.seat) }
}

spec fn tags_left(stocks: [Stock]) -> Int {
  stocks.sum(stock => stock.quota.tags - stock.holders.size)
}

spec fn are_in_line(takers: [Taker], shares: [Share]) -> Bool {
  every taker in takers {
    taker.position < shares.size and shares[taker.position].seat == taker.seat
  }
}

// Charging the owner's seats and the group's is what the round does when the seat is given a tag.
proof fn charge_keeps_needs(before: [Credit], after: [Credit], round: Round, seat: Seat) {
  require has_distinct_seats(round.shares), has_seat(round.shares, seat)
  require are_needs(before, round), after.size == before.size
  require every at, need in after {
    need.units
      == before[at].units
        - 1_000_000 * positions_of_owner(round.shares, seat.owner).count_of(at)
        - 1_000_000 * positions_of_group(round.shares, seat.group).count_of(at)
  }

  claim are_needs(after, round.after([seat]))

  tag_is_charged(round, seat)
  prove every at, share in round.shares {
    positions_of_owner(round.shares, seat.owner).count_of(at)
      == if share.seat.owner == seat.owner { 1 } else { 0 }
  }

  prove every at, share in round.shares {
    positions_of_group(round.shares, seat.group).count_of(at)
      == if share.seat.group == seat.group { 1 } else { 0 }
  }
}

// A tag comes off its owner's balance and what its group is owed, and nobody else's.
proof fn tag_is_charged(round: Round, seat: Seat) {
  require has_distinct_seats(round.shares), has_seat(round.shares, seat)

  claim every owner: Text {
    round.after([seat]).balance(owner)
      == round.balance(owner) - if owner == seat.owner { 1_000_000 } else { 0 }
  }

  claim every group: Text {
    round.after([seat]).owed_to(group)
      == round.owed_to(group) - if group == seat.group { 1_000_000 } else { 0 }
  } by {
    group_is_charged(round, seat, group)
  }
}

proof fn group_is_charged(round: Round, seat: Seat, group: Text) {
  require has_distinct_seats(round.shares), has_seat(round.shares, seat)
  claim round.after([seat]).owed_to(group)
    == round.owed_to(group) - if group == seat.group { 1_000_000 } else { 0 }

  charged = round.shares.find_where(share => share.seat == seat) else return
  positions = positions_of_group(round.shares, group)
  prove positions.count_of(charged) == if group == seat.group { 1 } else { 0 }
  prove every at in positions {
    round.after([seat]).owed(at) == round.owed(at) - if at == charged { 1_000_000 } else { 0 }
  }
}

proof fn largest_sums_go_first(dealing: Dealing, quotas: [Quota]) {
  require are_dealt_by_need(dealing.deals, dealing.takers, quotas, dealing.classes)
  claim dealing.passes_nobody_over(quotas)
}

proof fn gains_add_up(pools: [Pool], owner: Text) {
  claim gain_in(pools.flat_map(pool => pool.shares), holders_in(pools), owner)
    == Class.all.sum(class => pools.sum(pool => pool.gain(owner, class)))

  last = pools.last() else return
  rest = pools[..pools.size - 1]
  gains_add_up(rest, owner)
  prove pools == rest + [last]
  prove gain_in(last.shares, last.tags.map(tag => tag.holder), owner)
    == last.gain(owner, last.quota.class)
  prove Class.all.sum(class => last.gain(owner, class)) == last.gain(owner, last.quota.class)
  prove every class: Class {
    pools.sum(pool => pool.gain(owner, class))
      == rest.sum(pool => pool.gain(owner, class)) + last.gain(owner, class)
  }
}
