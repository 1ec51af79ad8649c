// Deals a spread season's ordinary tags together. Totals in all six classes settle who takes them,
// and then each class's own balances decide which class each one is from. spread_rule.stet states
// the rule.

part of pool

// An ordinary quota whose tags are being dealt.
type Stock {
  quota: Quota,
  shares: List<Share>,
  holders: List<Seat>,
  sums: List<Credit>,  // For each seat in line, its sum in this class.
  start: ProofOnly<Round>,
}
  claim has_distinct_seats(@start.shares)
  claim every share in @start.shares { has_seat(@shares, share.seat) }
  claim @holders.size <= @quota.tags, every seat in @holders { has_seat(@shares, seat) }
  claim are_sums(@sums, @start.after(@holders))

// `shares` has what each seat earns of this quota. `in_line` has the same seats, and every stock
// follows its order, so that a taker's `seat_index` finds their sum in any class.
fn Stock.new(quota: Quota, shares: [Share], in_line: [Share], ledger: Ledger) -> Stock {
  proved require has_distinct_seats(in_line),
    every share in in_line { has_seat(shares, share.seat) }

  claim result.quota == quota, result.shares == shares, result.holders.is_empty()
  claim result.starts_from(in_line, ledger.awards)

  by_owner = positions_by(in_line, seat => seat.owner)
  accounts = Accounts([quota.class], in_line, by_owner, shares, [], ledger)
  var owed_by_group = Map<Text, Credit>()
  for at, share in in_line {
    invariant every group: Text {
      (owed_by_group.get(group) else 0).units
        == range_list(0, at)
          .filter(i => in_line[i].seat.group == group)
          .sum(i => accounts.round.owed(i))
    }

    owed_by_group.get_or_insert(share.seat.group, 0) += accounts.owed[at]
  }

  // Both the owner and the group count, so that both get a fair mix of classes.
  sums = List.filled_by(in_line.size, at => {
    accounts.balances[at] + owed_by_group[in_line[at].seat.group]
  })

  Stock { quota, shares, holders: [], sums, start: accounts.round }
}

fn Stock.has_left(self) -> Bool { @holders.size < @quota.tags }

// The lists have the indexes of all the owner's seats, and of all the group's.
fn Stock.give(edit self, seat: Seat, of_owner: [Int], of_group: [Int]) {
  proved require @has_left(), has_seat(@start.shares, seat)
  proved require of_owner == positions_of_owner(@start.shares, seat.owner)
  proved require of_group == positions_of_group(@start.shares, seat.group)

  claim @follows(old self), @holders == old @holders + [seat]

  charge(edit @sums, of_owner)
  charge(edit @sums, of_group)
  proof charge_keeps_sums(old @sums, @sums, @start.after(@holders), seat)
  @holders.push(seat)
}

fn Stock.pool(self) -> Pool {
  proved require @shares.is_empty()
    or (not @has_left() and @shares.sum(share => share.earned.units) == @quota.tags * 1_000_000)

  claim result.quota == @quota, result.shares == @shares
  claim result.tags.map(tag => tag.holder) == @holders
  claim result.tags.size == if @shares.is_empty() { 0 } else { @quota.tags }
  claim result.has_seated_tags(), every tag in result.tags { tag.handed_back_by is none }

  Pool { quota: @quota, shares: @shares, tags: @holders.map(holder => Tag { holder }) }
}

// Issues the ordinary quotas in full, unless there's nobody to issue them to.
internal fn deal_together(
  quotas: [Quota],
  coveted: [Pool],
  groups: [Group],
  damage_bonus: Percent,
  take ledger: Ledger,
) -> List<Pool> {
  proved require ledger.open_turns.is_empty()
  proved require every quota in quotas { quota.tags <= max_quota }

  claim result.map(pool => pool.quota) == quotas
  claim every pool in result { pool.is_issued_to(groups, damage_bonus) }
  claim every pool in result {
    pool.shares == share_out(groups, damage_bonus, pool.quota.tags)
  }

  claim are_dealt_together(result, coveted, groups, damage_bonus, old ledger.awards)

  // Every class has these same seats and weights. They stand in line, and earn nothing themselves.
  in_line = share_out(groups, damage_bonus, 0)
  var stocks = List<Stock>()
  for at, quota in quotas {
    invariant stocks.size == at
    invariant every i, stock in stocks {
      stock.quota == quotas[i]
        and stock.holders.is_empty()
        and stock.starts_from(in_line, ledger.awards)
        and stock.shares == share_out(groups, damage_bonus, stock.quota.tags)
        and stock.is_shared_among(groups, damage_bonus)
    }

    stocks.push(Stock(quota, share_out(groups, damage_bonus, quota.tags), in_line, ledger))
  }

  earnings = coveted.flat_map(pool => pool.shares) + stocks.flat_map(stock => stock.shares)
  holders = coveted.flat_map(pool => pool.tags.map(tag => tag.holder))
  line = Line(Class.all, false, in_line, earnings, holders, ledger)
  spec totals = line.round
  spec first = stocks
  count = if in_line.is_empty() { 0 } else { stocks.sum(stock => Int(stock.quota.tags)) }
  takers = settle_takers(line, in_line, count, edit ledger)
  deals = give_classes(edit stocks, takers, in_line)
  spec dealing = Dealing {
    totals,
    classes: first.map(stock => Round { ..stock.start }),
    takers: takers.map(taker => taker.seat),
    deals,
  }

  proof largest_sums_go_first(dealing, quotas)

  var pools = List<Pool>()
  for at, stock in stocks {
    invariant pools.size == at
    invariant pools.flat_map(pool => pool.shares) == first[..at].flat_map(done => done.shares)
    invariant every i, pool in pools {
      pool.quota == stocks[i].quota
        and pool.shares == stocks[i].shares
        and pool.tags.map(tag => tag.holder) == stocks[i].holders
        and pool.is_issued_to(groups, damage_bonus)
    }

    pools.push(stock.pool())
  }

  prove pools.map(pool => pool.quota) == quotas
  prove first.map(stock => stock.quota) == quotas
  prove dealing.explains(pools, coveted, groups, damage_bonus, old ledger.awards)
  pools
}

// The seat that takes one tag, and its index among the seats in line.
data Taker { seat: Seat, seat_index: Size }

// Returns the takers of `count` tags, in the order that they're settled.
fn settle_takers(
  take line: Line,
  in_line: [Share],
  count: Int,
  edit ledger: Ledger,
) -> List<Taker> {
  proved require count >= 0, line.round.shares == in_line, not line.round.is_coveted
  proved require line.round.earlier == ledger.awards, ledger.open_turns.is_empty()

  claim result.size == count, are_in_line(result, in_line)
  claim are_settled_in_turn(result.map(taker => taker.seat), (old line).round)

  spec totals = line.round
  var takers = List<Taker>()
  for done in 0..count {
    invariant takers.size == done, are_in_line(takers, in_line)
    invariant ledger.awards == old ledger.awards, ledger.open_turns.is_empty()
    invariant line.round == totals.after(takers.map(taker => taker.seat))
    invariant are_settled_in_turn(takers.map(taker => taker.seat), totals)

    seat_index = line.serve(edit ledger) else panic("every share's group is in line")
    takers.push(Taker { seat: in_line[seat_index].seat, seat_index })
  }

  takers
}

// Gives each taker's tag its class, one at a time, and charges it at once.
fn give_classes(
  edit stocks: List<Stock>,
  takers: [Taker],
  in_line: [Share],
) -> ProofOnly<List<Deal>> {
  proved require are_in_line(takers, in_line)
  proved require every stock in stocks {
    stock.holders.is_empty() and stock.start.shares == in_line
  }

  claim result.size == takers.size, stocks.size == old stocks.size
  claim every at, stock in stocks {
    stock.follows((old stocks)[at]) and stock.holders == seats_dealt(result, at)
  }

  claim tags_left(stocks) == tags_left(old stocks) - takers.size
  claim are_dealt_by_sum(
    result,
    takers.map(taker => taker.seat),
    (old stocks).map(stock => stock.quota),
    (old stocks).map(stock => Round { ..stock.start }),
  )

  by_owner = positions_by(in_line, seat => seat.owner)
  by_group = positions_by(in_line, seat => seat.group)
  var waiting = waiting_by_seat(takers)
  spec seats = takers.map(taker => taker.seat)
  spec quotas = stocks.map(stock => stock.quota)
  spec classes = stocks.map(stock => Round { ..stock.start })
  spec var deals = List<Deal>()
  for done in 0..takers.size {
    invariant deals.size == done, stocks.size == old stocks.size
    invariant every at, stock in stocks {
      stock.follows((old stocks)[at]) and stock.holders == seats_dealt(deals, at)
    }

    invariant tags_left(stocks) == tags_left(old stocks) - done
    invariant are_waiting(waiting, takers, deals)
    invariant are_dealt_by_sum(deals, seats, quotas, classes)

    next = largest_sum(waiting, stocks) else panic("a tag is waiting, and a class has one left")
    Taker { seat, seat_index } = takers[next.taker_index]
    spec deal = Deal { seat, taker_index: next.taker_index, quota_index: next.quota_index }
    prove stocks.map(stock => stock.quota) == quotas
    prove stocks.map(stock => Round { ..stock.start }) == classes
    proof best_has_largest_sum(next, waiting, stocks, takers, in_line, deals)
    proof deal_is_added(deals, deal, seats, quotas, classes)
    prove by_owner.get(seat.owner) == positions_of_owner(in_line, seat.owner)
    prove by_group.get(seat.group) == positions_of_group(in_line, seat.group)
    stocks[next.quota_index].give(seat, by_owner[seat.owner], by_group[seat.group])
    spec before = waiting
    waiting[seat_index].remove(0)
    if waiting[seat_index].is_empty() { waiting.swap_remove(seat_index) }
    proof first_stops_waiting(before, waiting, takers, deals, deal)
    spec deals = deals + [deal]
  }

  proof_only(deals)
}

// Returns the indexes of each seat's takers, in the order settled, by the seat's own index.
fn waiting_by_seat(takers: [Taker]) -> Map<Int, List<Int>> {
  claim are_waiting(result, takers, [])

  var waiting = Map<Int, List<Int>>()
  for at, taker in takers {
    invariant are_waiting(waiting, takers[..at], [])

    waiting.get_or_insert(taker.seat_index, []).push(at)
  }

  waiting
}

// A waiting taker, an ordinary quota, and the taker's sum in that quota's class.
data Candidate { taker_index: Int, quota_index: Int, sum: Credit }

// `waiting` has a queue for each seat whose tags don't all have a class. Those in one queue have
// the same sums, so only its first can be next.
fn largest_sum(waiting: Map<Int, List<Int>>, stocks: [Stock]) -> Candidate? {
  claim is_candidate_or_none(result, waiting, stocks)
  claim every quota_index, stock in stocks {
    every seat_index, queue in waiting {
      not stock.has_left() or yields(seat_index, queue, quota_index, stock, result)
    }
  }

  var best: Candidate? = none
  for quota_index, stock in stocks {
    if not stock.has_left() { continue }
    for seat_index, queue in waiting {
      invariant is_candidate_or_none(best, waiting, stocks),
        if best is some(other) { other.quota_index <= quota_index }

      // No seat had a better right to an earlier stock.
      invariant every at, done in stocks[..quota_index] {
        every other, own in waiting { not done.has_left() or yields(other, own, at, done, best) }
      }

      // Nor has any so far to this one.
      invariant every other, own in waiting {
        _rest.has(other) or yields(other, own, quota_index, stock, best)
      }

      sum = stock.sums[seat_index]
      if best is some(other)
          and (sum < other.sum or (sum == other.sum and queue[0] >= other.taker_index)) {
        continue
      }

      best = Candidate { taker_index: queue[0], quota_index, sum }
    }
  }

  best
}
