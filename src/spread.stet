// Deals a spread season's ordinary tags together. Totals in all six classes settle who takes them,
// and then each class's own balances decide which class each one is from.

part of pool

// All six classes count, with all that's earned in these pools.
internal spec fn totals_in(pools: [Pool], holders: [Seat]) -> Tally {
  Tally { classes: Class.all, earnings: pools.flat_map(pool => pool.shares), holders }
}

internal spec fn holders_in(pools: [Pool]) -> [Seat] {
  pools.flat_map(pool => pool.tags.map(tag => tag.holder))
}

// What the ordinary tags go by is the sum of an owner's six balances, as the statement has them.
pub proof fn total_is_sum_of_balances(round: Round, pools: [Pool], owner: Text) {
  require round.tally() == totals_in(pools, holders_in(pools))
  claim round.balance(owner) == Class.all.sum(class => {
    credit_in(round.earlier, owner, class) + pools.sum(pool => pool.gain(owner, class))
  })

  gains_add_up(pools, owner)
}

// The seat's tag, which has this position among those settled, came from the ordinary quota at this
// position.
spec data Deal { seat: Seat, tag: Int, quota: Int }

spec fn seats_dealt(deals: [Deal], quota: Int) -> [Seat] {
  deals.filter(deal => deal.quota == quota).map(deal => deal.seat)
}

// Where the totals and each ordinary class started, the order in which the takers were settled, and
// the order in which their tags got a class.
spec data Dealing { totals: Round, classes: List<Round>, takers: List<Seat>, deals: List<Deal> }

// The takers can be put in an order in which each was next by totals, and their tags in one in
// which each had the largest sum of all that were waiting. The coveted tags count from the start.
internal spec fn are_dealt_together(
  ordinary: [Pool],
  coveted: [Pool],
  groups: [Group],
  damage_bonus: Percent,
  earlier: [Award],
) -> Bool {
  opaque
  any dealing: Dealing {
    dealing.explains(ordinary, coveted, groups, damage_bonus, earlier)
  }
}

spec fn Dealing.explains(
  self,
  ordinary: [Pool],
  coveted: [Pool],
  groups: [Group],
  damage_bonus: Percent,
  earlier: [Award],
) -> Bool {
  follow_land(@totals.shares, groups, damage_bonus, 0)
    and @totals.starts_from(
      totals_in(coveted + ordinary, holders_in(coveted)),
      false,
      @totals.shares,
      earlier,
    )
    and @totals.passing.is_empty()
    and @classes.size == ordinary.size
    and (every at, pool in ordinary {
      @classes[at].starts_from(pool.tally([]), false, @totals.shares, earlier)
        and pool.tags.map(tag => tag.holder) == seats_dealt(@deals, at)
    })
    and are_settled_in_turn(@takers, @totals)
    and @deals.size == @takers.size
    and are_dealt_by_need(@deals, @takers, ordinary.map(pool => pool.quota), @classes)
    and @passes_nobody_over(ordinary.map(pool => pool.quota))
}

// While my tag waits for its class, nobody with a smaller sum than my largest is served.
spec fn Dealing.passes_nobody_over(self, quotas: [Quota]) -> Bool {
  opaque
  every at, deal in @deals {
    need_if_left(deal.seat, deal.quota, @deals[..at], quotas, @classes) is some(served)
      and every mine in @deals[at..] {
        every quota in 0..quotas.size {
          if need_if_left(mine.seat, quota, @deals[..at], quotas, @classes) is some(sum) {
            sum <= served
          }
        }
      }
  }
}

spec fn are_settled_in_turn(takers: [Seat], totals: Round) -> Bool {
  every at, seat in takers { totals.after(takers[..at]).is_next(seat, []) }
}

spec fn are_dealt_by_need(
  deals: [Deal],
  takers: [Seat],
  quotas: [Quota],
  classes: [Round],
) -> Bool {
  every at, deal in deals { is_needed_most(deal, deals[..at], takers, quotas, classes) }
}

spec fn is_waiting(tag: Int, deals: [Deal]) -> Bool {
  every deal in deals { deal.tag != tag }
}

// The tag is waiting, its class has tags left, and no other such pair has a larger sum. A tie goes
// to the tag that was settled first, and then to the quota that's listed first.
spec fn is_needed_most(
  deal: Deal,
  before: [Deal],
  takers: [Seat],
  quotas: [Quota],
  classes: [Round],
) -> Bool {
  opaque
  own = need_if_left(deal.seat, deal.quota, before, quotas, classes) else return false
  takers.get(deal.tag) == deal.seat and is_waiting(deal.tag, before) and every tag, seat in takers {
    every at in 0..quotas.size {
      if is_waiting(tag, before)
          and need_if_left(seat, at, before, quotas, classes) is some(other) {
        other < own or (other == own and (deal.tag < tag or (deal.tag == tag and deal.quota <= at)))
      }
    }
  }
}

spec fn need_if_left(
  seat: Seat,
  at: Int,
  before: [Deal],
  quotas: [Quota],
  classes: [Round],
) -> Int? {
  holders = seats_dealt(before, at)
  if holders.size >= (try quotas.get(at)).tags { return none }
  need_in((try classes.get(at)).after(holders), seat)
}

spec fn need_in(round: Round, seat: Seat) -> Int {
  round.balance(seat.owner) + round.owed_to(seat.group)
}

// An ordinary quota whose tags are being dealt.
type Stock {
  quota: Quota,
  shares: List<Share>,
  holders: List<Seat>,
  needs: List<Credit>,  // For each seat in line, its sum in this class.
  start: ProofOnly<Round>,
}
  claim has_distinct_seats(@start.shares)
  claim every share in @start.shares { has_seat(@shares, share.seat) }
  claim @holders.size <= @quota.tags, every seat in @holders { has_seat(@shares, seat) }
  claim are_needs(@needs, @start.after(@holders))

// `in_line` has the same seats as `shares`.
fn Stock.new(quota: Quota, shares: [Share], in_line: [Share], ledger: Ledger) -> Stock {
  proved require has_distinct_seats(in_line),
    every share in in_line { has_seat(shares, share.seat) }

  claim result.quota == quota, result.shares == shares, result.holders.is_empty()
  claim result.starts_from(in_line, ledger.awards)

  line = Line([quota.class], false, in_line, shares, [], ledger)
  balances = line.balances_by_owner()
  owed = line.owed_by_group()

  // Both the owner and the group count, so that both get a fair mix of classes.
  needs = in_line.map(share => balances[share.seat.owner] + owed[share.seat.group])
  Stock { quota, shares, holders: [], needs, start: line.round }
}

fn Stock.has_left(self) -> Bool { @holders.size < @quota.tags }

// The lists have the positions in line of all the owner's seats, and of all the group's.
fn Stock.give(edit self, seat: Seat, of_owner: [Int], of_group: [Int]) {
  proved require @has_left(), has_seat(@start.shares, seat)
  proved require of_owner == positions_of_owner(@start.shares, seat.owner)
  proved require of_group == positions_of_group(@start.shares, seat.group)

  claim @follows(old self), @holders == old @holders + [seat]

  charge(edit @needs, of_owner)
  charge(edit @needs, of_group)
  proof charge_keeps_needs(old @needs, @needs, @start.after(@holders), seat)
  @holders.push(seat)
}

fn Stock.pool(self) -> Pool {
  proved require @shares.is_empty()
    or (not @has_left() and @shares.sum(share => share.earned.units) == @quota.tags * 1_000_000)

  claim result.quota == @quota, result.shares == @shares
  claim result.tags.map(tag => tag.holder) == @holders
  claim result.tags.size == if @shares.is_empty() { 0 } else { @quota.tags }
  claim result.has_seated_tags(), every tag in result.tags { tag.handed_back_by is none }

  Pool { quota: @quota, shares: @shares, tags: @holders.map(holder => Tag { holder }) }
}

// Issues the ordinary quotas in full, unless there's nobody to issue them to.
internal fn deal_together(
  quotas: [Quota],
  coveted: [Pool],
  groups: [Group],
  damage_bonus: Percent,
  take ledger: Ledger,
) -> List<Pool> {
  proved require ledger.turns.is_empty()
  proved require every quota in quotas { quota.tags <= 10_000 }

  claim result.map(pool => pool.quota) == quotas
  claim every pool in result { pool.is_issued_to(groups, damage_bonus) }
  claim every pool in result {
    pool.shares == share_out(groups, damage_bonus, pool.quota.tags)
  }

  claim are_dealt_together(result, coveted, groups, damage_bonus, old ledger.awards)

  // Every class has these same seats and weights.
  shares = share_out(groups, damage_bonus, 0)
  var stocks = List<Stock>()
  for at, quota in quotas {
    invariant stocks.size == at
    invariant every i, stock in stocks {
      stock.quota == quotas[i]
        and stock.holders.is_empty()
        and stock.starts_from(shares, ledger.awards)
        and stock.shares == share_out(groups, damage_bonus, stock.quota.tags)
        and stock.is_shared_among(groups, damage_bonus)
    }

    stocks.push(Stock(quota, share_out(groups, damage_bonus, quota.tags), shares, ledger))
  }

  earnings = coveted.flat_map(pool => pool.shares) + stocks.flat_map(stock => stock.shares)
  holders = coveted.flat_map(pool => pool.tags.map(tag => tag.holder))
  line = Line(Class.all, false, shares, earnings, holders, ledger)
  spec totals = line.round
  spec first = stocks
  count = if shares.is_empty() { 0 } else { stocks.sum(stock => Int(stock.quota.tags)) }
  takers = settle_takers(line, shares, count, edit ledger)
  deals = give_classes(edit stocks, takers, shares)
  spec dealing = Dealing {
    totals,
    classes: first.map(stock => Round { ..stock.start }),
    takers: takers.map(taker => taker.seat),
    deals,
  }

  proof largest_sums_go_first(dealing, quotas)

  var pools = List<Pool>()
  for at, stock in stocks {
    invariant pools.size == at
    invariant pools.flat_map(pool => pool.shares) == first[..at].flat_map(done => done.shares)
    invariant every i, pool in pools {
      pool.quota == stocks[i].quota
        and pool.shares == stocks[i].shares
        and pool.tags.map(tag => tag.holder) == stocks[i].holders
        and pool.is_issued_to(groups, damage_bonus)
    }

    pools.push(stock.pool())
  }

  prove pools.map(pool => pool.quota) == quotas
  prove first.map(stock => stock.quota) == quotas
  prove dealing.explains(pools, coveted, groups, damage_bonus, old ledger.awards)
  pools
}

// The seat that takes a tag, and its position in line.
data Taker { seat: Seat, position: Size }

// Returns the takers of `count` tags, in the order that they're settled. `shares` has the seats in
// the line.
fn settle_takers(take line: Line, shares: [Share], count: Int, edit ledger: Ledger) -> List<Taker> {
  proved require count >= 0, line.round.shares == shares, not line.round.is_coveted
  proved require line.round.earlier == ledger.awards, ledger.turns.is_empty()

  claim result.size == count, are_in_line(result, shares)
  claim are_settled_in_turn(result.map(taker => taker.seat), (old line).round)

  spec totals = line.round
  var takers = List<Taker>()
  for done in 0..count {
    invariant takers.size == done, are_in_line(takers, shares)
    invariant ledger.awards == old ledger.awards, ledger.turns.is_empty()
    invariant line.round == totals.after(takers.map(taker => taker.seat))
    invariant are_settled_in_turn(takers.map(taker => taker.seat), totals)

    position = line.serve(edit ledger) else panic("every share's group is in line")
    takers.push(Taker { seat: shares[position].seat, position })
  }

  takers
}

// Gives each taker's tag its class, one at a time, and charges it at once.
fn give_classes(
  edit stocks: List<Stock>,
  takers: [Taker],
  shares: [Share],
) -> ProofOnly<List<Deal>> {
  proved require are_in_line(takers, shares)
  proved require every stock in stocks { stock.holders.is_empty() and stock.start.shares == shares }

  claim result.size == takers.size, stocks.size == old stocks.size
  claim every at, stock in stocks {
    stock.follows((old stocks)[at]) and stock.holders == seats_dealt(result, at)
  }

  claim tags_left(stocks) == tags_left(old stocks) - takers.size
  claim are_dealt_by_need(
    result,
    takers.map(taker => taker.seat),
    (old stocks).map(stock => stock.quota),
    (old stocks).map(stock => Round { ..stock.start }),
  )

  by_owner = positions_by_owner(shares)
  by_group = positions_by_group(shares)
  var waiting = tags_by_position(takers)
  spec seats = takers.map(taker => taker.seat)
  spec quotas = stocks.map(stock => stock.quota)
  spec classes = stocks.map(stock => Round { ..stock.start })
  spec var deals = List<Deal>()
  for done in 0..takers.size {
    invariant deals.size == done, stocks.size == old stocks.size
    invariant every at, stock in stocks {
      stock.follows((old stocks)[at]) and stock.holders == seats_dealt(deals, at)
    }

    invariant tags_left(stocks) == tags_left(old stocks) - done
    invariant are_waiting(waiting, takers, deals)
    invariant are_dealt_by_need(deals, seats, quotas, classes)

    next = most_needed(waiting, stocks) else panic("a tag is waiting, and a class has one left")
    Taker { seat, position } = takers[next.tag]
    spec deal = Deal { seat, tag: next.tag, quota: next.quota }
    prove stocks.map(stock => stock.quota) == quotas
    prove stocks.map(stock => Round { ..stock.start }) == classes
    proof best_is_needed_most(next, waiting, stocks, takers, shares, deals)
    proof deal_is_added(deals, deal, seats, quotas, classes)
    prove by_owner.get(seat.owner) == positions_of_owner(shares, seat.owner)
    prove by_group.get(seat.group) == positions_of_group(shares, seat.group)
    stocks[next.quota].give(seat, by_owner[seat.owner], by_group[seat.group])
    spec before = waiting
    waiting[position].remove(0)
    if waiting[position].is_empty() { waiting.swap_remove(position) }
    proof first_stops_waiting(before, waiting, takers, deals, deal)
    spec deals = deals + [deal]
  }

  proof_only(deals)
}

fn positions_by_group(shares: [Share]) -> Map<Text, List<Int>> {
  claim every share in shares {
    result.get(share.seat.group) == positions_of_group(shares, share.seat.group)
  }

  var positions = Map<Text, List<Int>>()
  for at, share in shares {
    invariant every group: Text {
      (positions.get(group) else []) == range_list(0, at).filter(i => shares[i].seat.group == group)
    }

    invariant every done in shares[..at] { positions.has(done.seat.group) }

    positions.get_or_insert(share.seat.group, []).push(at)
  }

  positions
}

// Returns the tags of each position in line that takes any, in the order settled.
fn tags_by_position(takers: [Taker]) -> Map<Int, List<Int>> {
  claim are_waiting(result, takers, [])

  var waiting = Map<Int, List<Int>>()
  for tag, taker in takers {
    invariant are_waiting(waiting, takers[..tag], [])

    waiting.get_or_insert(taker.position, []).push(tag)
  }

  waiting
}

// A waiting tag, and its taker's sum in the class of an ordinary quota.
data Candidate { tag: Int, quota: Int, sum: Credit }

// For each position in line whose seat has tags without a class, `waiting` has them in the order
// settled. They all have the same sums, so only the first can be next.
fn most_needed(waiting: Map<Int, List<Int>>, stocks: [Stock]) -> Candidate? {
  claim is_candidate_or_none(result, waiting, stocks)
  claim every quota, stock in stocks {
    every position, tags in waiting {
      not stock.has_left() or yields(position, tags, quota, stock, result)
    }
  }

  var best: Candidate? = none
  for quota, stock in stocks {
    if not stock.has_left() { continue }
    for position, tags in waiting {
      invariant is_candidate_or_none(best, waiting, stocks),
        if best is some(other) { other.quota <= quota }
      invariant every at, done in stocks[..quota] {
        every other, own in waiting { not done.has_left() or yields(other, own, at, done, best) }
      }

      invariant every other, own in waiting {
        _rest.has(other) or yields(other, own, quota, stock, best)
      }

      sum = stock.needs[position]
      if best is some(other) and (sum < other.sum or (sum == other.sum and tags[0] >= other.tag)) {
        continue
      }

      best = Candidate { tag: tags[0], quota, sum }
    }
  }

  best
}
