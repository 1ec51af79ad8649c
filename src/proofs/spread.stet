// The terms and lemmas that the proofs about a spread season's opening use.

part of pool

spec fn Stock.starts_from(self, in_line: [Share], earlier: [Award]) -> Bool {
  tally = Tally { classes: [@quota.class], earnings: @shares, holders: [] }
  @start.starts_from(tally, false, in_line, earlier)
}

spec fn Stock.is_shared_among(self, groups: [Group], damage_bonus: Percent) -> Bool {
  follow_land(@shares, groups, damage_bonus, @quota.tags)
    and @shares.is_empty() == groups.is_empty()
    and (@shares.is_empty() or @shares.sum(share => share.earned.units) == @quota.tags * 1_000_000)
}

// Only its tags have changed.
spec fn Stock.follows(self, before: Stock) -> Bool {
  @quota == before.quota and @shares == before.shares and @start == before.start
}

spec fn are_sums(sums: [Credit], round: Round) -> Bool {
  sums.size == round.shares.size
    and every at, share in round.shares { sums[at].units == sum_in(round, share.seat) }
}

spec fn tags_left(stocks: [Stock]) -> Int {
  stocks.sum(stock => stock.quota.tags - stock.holders.size)
}

spec fn are_in_line(takers: [Taker], shares: [Share]) -> Bool {
  every taker in takers {
    taker.seat_index < shares.size and shares[taker.seat_index].seat == taker.seat
  }
}

// Charging the owner's seats and the group's is what the round does when the seat is given a tag.
proof fn charge_keeps_sums(before: [Credit], after: [Credit], round: Round, seat: Seat) {
  require has_distinct_seats(round.shares), has_seat(round.shares, seat)
  require are_sums(before, round), after.size == before.size
  require every at, sum in after {
    sum.units
      == before[at].units
        - 1_000_000 * positions_of_owner(round.shares, seat.owner).count_of(at)
        - 1_000_000 * positions_of_group(round.shares, seat.group).count_of(at)
  }

  claim are_sums(after, round.after([seat]))

  tag_is_charged(round, seat)
  prove every at, share in round.shares {
    positions_of_owner(round.shares, seat.owner).count_of(at)
      == if share.seat.owner == seat.owner { 1 } else { 0 }
  }

  prove every at, share in round.shares {
    positions_of_group(round.shares, seat.group).count_of(at)
      == if share.seat.group == seat.group { 1 } else { 0 }
  }
}

// A tag comes off its owner's balance and what its group is owed, and nobody else's.
proof fn tag_is_charged(round: Round, seat: Seat) {
  require has_distinct_seats(round.shares), has_seat(round.shares, seat)

  claim every owner: Text {
    round.after([seat]).balance(owner)
      == round.balance(owner) - if owner == seat.owner { 1_000_000 } else { 0 }
  }

  claim every group: Text {
    round.after([seat]).owed_to(group)
      == round.owed_to(group) - if group == seat.group { 1_000_000 } else { 0 }
  } by {
    group_is_charged(round, seat, group)
  }
}

proof fn group_is_charged(round: Round, seat: Seat, group: Text) {
  require has_distinct_seats(round.shares), has_seat(round.shares, seat)
  claim round.after([seat]).owed_to(group)
    == round.owed_to(group) - if group == seat.group { 1_000_000 } else { 0 }

  charged = round.shares.find_where(share => share.seat == seat) else return
  positions = positions_of_group(round.shares, group)
  prove positions.count_of(charged) == if group == seat.group { 1 } else { 0 }
  prove every at in positions {
    round.after([seat]).owed(at) == round.owed(at) - if at == charged { 1_000_000 } else { 0 }
  }
}

// Each seat's queue has just its takers whose tags have no class yet, in the order settled.
spec fn are_waiting(waiting: Map<Int, List<Int>>, takers: [Taker], deals: [Deal]) -> Bool {
  opaque
  (every seat_index, queue in waiting {
    queue.size > 0 and is_rising(queue) and every taker_index in queue {
      0 <= taker_index < takers.size
        and takers[taker_index].seat_index == seat_index
        and is_waiting(taker_index, deals)
    }
  })
    and every taker_index, taker in takers {
      if is_waiting(taker_index, deals) {
        waiting.get(taker.seat_index) is some(queue) and queue.has(taker_index)
      }
    }
}

spec fn is_rising(queue: [Int]) -> Bool {
  every i in 0..queue.size {
    every j in 0..i { queue[j] < queue[i] }
  }
}

proof fn first_stops_waiting(
  before: Map<Int, List<Int>>,
  after: Map<Int, List<Int>>,
  takers: [Taker],
  deals: [Deal],
  deal: Deal,
) {
  require are_waiting(before, takers, deals), 0 <= deal.taker_index < takers.size
  require before.get(takers[deal.taker_index].seat_index) is some(queue)
    and queue.first() == deal.taker_index
    and if queue.size > 1 {
      after.get(takers[deal.taker_index].seat_index) == queue[1..]
    } else {
      not after.has(takers[deal.taker_index].seat_index)
    }

  require every other: Int {
    other == takers[deal.taker_index].seat_index or after.get(other) == before.get(other)
  }

  claim are_waiting(after, takers, deals + [deal])
}

// If there's a candidate, it's a seat's first waiting taker, with their sum in a class that has
// tags left.
spec fn is_candidate_or_none(
  best: Candidate?,
  waiting: Map<Int, List<Int>>,
  stocks: [Stock],
) -> Bool {
  own = best else return true
  stock = stocks.get(own.quota_index) else return false
  stock.has_left() and any seat_index, queue in waiting {
    queue.first() == own.taker_index and stock.sums.get(seat_index) == own.sum
  }
}

// The seat's first waiting taker has no better right to this stock than `best` has to its own.
spec fn yields(
  seat_index: Int,
  queue: [Int],
  quota_index: Int,
  stock: Stock,
  best: Candidate?,
) -> Bool {
  own = best else return false
  sum = stock.sums.get(seat_index) else return false
  sum < own.sum
    or (sum == own.sum
      and queue.first() is some(taker_index)
      and (own.taker_index < taker_index
        or (own.taker_index == taker_index and own.quota_index <= quota_index)))
}

proof fn best_has_largest_sum(
  best: Candidate,
  waiting: Map<Int, List<Int>>,
  stocks: [Stock],
  takers: [Taker],
  shares: [Share],
  deals: [Deal],
) {
  require are_waiting(waiting, takers, deals),
    are_in_line(takers, shares),
    0 <= best.taker_index < takers.size
  require every at, stock in stocks {
    stock.start.shares == shares and stock.holders == seats_dealt(deals, at)
  }

  require is_candidate_or_none(best, waiting, stocks)
  require every quota_index, stock in stocks {
    every seat_index, queue in waiting {
      not stock.has_left() or yields(seat_index, queue, quota_index, stock, best)
    }
  }

  claim waiting.get(takers[best.taker_index].seat_index) is some(queue)
    and queue.first() == best.taker_index
  claim has_largest_sum(
    Deal {
      seat: takers[best.taker_index].seat,
      taker_index: best.taker_index,
      quota_index: best.quota_index,
    },
    deals,
    takers.map(taker => taker.seat),
    stocks.map(stock => stock.quota),
    stocks.map(stock => Round { ..stock.start }),
  )

  prove is_waiting(best.taker_index, deals)
    and stocks[best.quota_index].sums[takers[best.taker_index].seat_index] == best.sum
  prove every taker_index, taker in takers {
    if is_waiting(taker_index, deals) {
      waiting.get(taker.seat_index) is some(queue) and queue.size > 0 and queue[0] <= taker_index
    }
  }
}

proof fn deal_is_added(
  deals: [Deal],
  deal: Deal,
  takers: [Seat],
  quotas: [Quota],
  classes: [Round],
) {
  require are_dealt_by_sum(deals, takers, quotas, classes)
  require has_largest_sum(deal, deals, takers, quotas, classes)
  claim are_dealt_by_sum(deals + [deal], takers, quotas, classes)
}

proof fn largest_sums_go_first(dealing: Dealing, quotas: [Quota]) {
  require are_dealt_by_sum(dealing.deals, dealing.takers, quotas, dealing.classes)
  claim dealing.passes_nobody_over(quotas)
}

proof fn gains_add_up(pools: [Pool], owner: Text) {
  claim gain_in(pools.flat_map(pool => pool.shares), holders_in(pools), owner)
    == Class.all.sum(class => pools.sum(pool => pool.gain(owner, class)))

  last = pools.last() else return
  rest = pools[..pools.size - 1]
  gains_add_up(rest, owner)
  prove pools == rest + [last]
  prove gain_in(last.shares, last.tags.map(tag => tag.holder), owner)
    == last.gain(owner, last.quota.class)
  prove Class.all.sum(class => last.gain(owner, class)) == last.gain(owner, last.quota.class)
  prove every class: Class {
    pools.sum(pool => pool.gain(owner, class))
      == rest.sum(pool => pool.gain(owner, class)) + last.gain(owner, class)
  }
}
