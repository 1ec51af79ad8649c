// Deals a spread season's ordinary tags together. Totals in all six classes decide who gets the
// next tag, and each class's own balances decide which class it's from.

part of pool

// All six classes count, with all that's earned in these pools.
internal spec fn totals_in(pools: [Pool], holders: [Seat]) -> Tally {
  Tally { classes: Class.all, earnings: pools.flat_map(pool => pool.shares), holders }
}

internal spec fn holders_in(pools: [Pool]) -> [Seat] {
  pools.flat_map(pool => pool.tags.map(tag => tag.holder))
}

// What the ordinary tags go by is the sum of an owner's six balances, as the statement has them.
pub proof fn total_is_sum_of_balances(round: Round, pools: [Pool], owner: Text) {
  require round.tally() == totals_in(pools, holders_in(pools))
  claim round.balance(owner) == Class.all.sum(class => {
    credit_in(round.earlier, owner, class) + pools.sum(pool => pool.gain(owner, class))
  })

  gains_add_up(pools, owner)
}

// The seat was given a tag of the ordinary quota at this position.
spec data Deal { seat: Seat, quota: Int }

spec fn seats_dealt(deals: [Deal], quota: Int) -> [Seat] {
  deals.filter(deal => deal.quota == quota).map(deal => deal.seat)
}

// Where the totals and each ordinary class started, and the order in which the tags were dealt.
spec data Dealing { totals: Round, classes: List<Round>, deals: List<Deal> }

// The tags can be put in an order in which each went to the seat that was next by totals, and came
// from the class that it needed most. The coveted tags count from the start.
internal spec fn are_dealt_together(
  ordinary: [Pool],
  coveted: [Pool],
  groups: [Group],
  damage_bonus: Percent,
  earlier: [Award],
) -> Bool {
  opaque
  any dealing: Dealing {
    dealing.explains(ordinary, coveted, groups, damage_bonus, earlier)
  }
}

spec fn Dealing.explains(
  self,
  ordinary: [Pool],
  coveted: [Pool],
  groups: [Group],
  damage_bonus: Percent,
  earlier: [Award],
) -> Bool {
  follow_land(@totals.shares, groups, damage_bonus, 0)
    and @totals.starts_from(
      totals_in(coveted + ordinary, holders_in(coveted)),
      false,
      @totals.shares,
      earlier,
    )
    and @totals.passing.is_empty()
    and @classes.size == ordinary.size
    and (every at, pool in ordinary {
      @classes[at].starts_from(pool.tally([]), false, pool.shares, earlier)
        and pool.tags.map(tag => tag.holder) == seats_dealt(@deals, at)
    })
    and @is_in_turn(ordinary.map(pool => pool.quota), [])
    and @passes_nobody_over(ordinary.map(pool => pool.quota))
}

// While my tag waits for its class, nobody with a smaller sum than my largest is served.
spec fn Dealing.passes_nobody_over(self, quotas: [Quota]) -> Bool {
  opaque
  every at, deal in @deals {
    need_if_left(deal.seat, deal.quota, @deals[..at], quotas, @classes) is some(served)
      and every mine in @deals[at..] {
        every quota in 0..quotas.size {
          if need_if_left(mine.seat, quota, @deals[..at], quotas, @classes) is some(sum) {
            sum <= served
          }
        }
      }
  }
}

spec fn Dealing.is_in_turn(self, quotas: [Quota], turns: [Text]) -> Bool {
  every at, deal in @deals {
    @totals.after(@deals[..at].map(done => done.seat)).is_next(deal.seat, turns)
      and is_needed_most(deal, @deals[..at], quotas, @classes)
  }
}

// The class has tags left, and no other that has any is needed more, or as much and listed before
// it.
spec fn is_needed_most(deal: Deal, before: [Deal], quotas: [Quota], classes: [Round]) -> Bool {
  opaque
  own = need_if_left(deal.seat, deal.quota, before, quotas, classes) else return false
  every at in 0..quotas.size {
    if need_if_left(deal.seat, at, before, quotas, classes) is some(other) {
      other < own or (other == own and deal.quota <= at)
    }
  }
}

spec fn need_if_left(
  seat: Seat,
  at: Int,
  before: [Deal],
  quotas: [Quota],
  classes: [Round],
) -> Int? {
  holders = seats_dealt(before, at)
  if holders.size >= (try quotas.get(at)).tags { return none }
  round = (try classes.get(at)).after(holders)
  round.balance(seat.owner) + round.owed_to(seat.group)
}

// An ordinary quota whose tags are being dealt.
type Stock {
  quota: Quota,
  shares: List<Share>,
  holders: List<Seat>,
  balances: Map<Text, Credit>,  // Each owner's, in this class.
  owed: Map<Text, Credit>,      // Each group's.
  start: ProofOnly<Round>,
}
  claim @start.shares == @shares, has_distinct_seats(@shares)
  claim @holders.size <= @quota.tags, every seat in @holders { has_seat(@shares, seat) }
  claim every share in @shares {
    (@balances.get(share.seat.owner) else 0).units
        == @start.after(@holders).balance(share.seat.owner)
      and (@owed.get(share.seat.group) else 0).units
        == @start.after(@holders).owed_to(share.seat.group)
  }

fn Stock.new(quota: Quota, shares: [Share], ledger: Ledger) -> Stock {
  proved require has_distinct_seats(shares)

  claim result.quota == quota, result.shares == shares, result.holders.is_empty()
  claim result.starts_from(ledger.awards)

  line = Line([quota.class], false, shares, shares, [], ledger)
  Stock {
    quota,
    shares,
    holders: [],
    balances: line.balances_by_owner(),
    owed: line.owed_by_group(),
    start: line.round,
  }
}

fn Stock.has_left(self) -> Bool { @holders.size < @quota.tags }

// Both the owner and the group count, so that both get a fair mix of classes.
fn Stock.need(self, seat: Seat) -> Credit { @balances[seat.owner] + @owed[seat.group] }

fn Stock.give(edit self, seat: Seat) {
  proved require @has_left(), has_seat(@shares, seat)

  claim @follows(old self), @holders == old @holders + [seat]

  proof tag_is_charged(@start.after(@holders), seat)
  @balances[seat.owner] -= 1
  @owed[seat.group] -= 1
  @holders.push(seat)
}

fn Stock.pool(self) -> Pool {
  proved require @shares.is_empty()
    or (not @has_left() and @shares.sum(share => share.earned.units) == @quota.tags * 1_000_000)

  claim result.quota == @quota, result.shares == @shares
  claim result.tags.map(tag => tag.holder) == @holders
  claim result.tags.size == if @shares.is_empty() { 0 } else { @quota.tags }
  claim result.has_seated_tags(), every tag in result.tags { tag.handed_back_by is none }

  Pool { quota: @quota, shares: @shares, tags: @holders.map(holder => Tag { holder }) }
}

// Gives the seat a tag of the class that it needs most, and returns that class's position.
fn give_most_needed(edit stocks: List<Stock>, seat: Seat, deals: ProofOnly<List<Deal>>) -> Int {
  proved require any stock in stocks { stock.has_left() }
  proved require every at, stock in stocks {
    has_seat(stock.shares, seat) and stock.holders == seats_dealt(deals, at)
  }

  claim stocks.size == old stocks.size
  claim every at, stock in stocks {
    stock.follows((old stocks)[at])
      and stock.holders == seats_dealt(deals + [Deal { seat, quota: result }], at)
  }

  claim is_needed_most(
    Deal { seat, quota: result },
    deals,
    (old stocks).map(stock => stock.quota),
    (old stocks).map(stock => Round { ..stock.start }),
  )

  best = stocks.find_min_by(stock => (not stock.has_left(), -stock.need(seat)))
    else panic("a class has tags left")
  stocks[best].give(seat)
  best
}

// Issues the ordinary quotas in full, unless there's nobody to issue them to.
internal fn deal_together(
  quotas: [Quota],
  coveted: [Pool],
  groups: [Group],
  damage_bonus: Percent,
  take ledger: Ledger,
) -> List<Pool> {
  proved require ledger.turns.is_empty()
  proved require every quota in quotas { quota.tags <= 10_000 }

  claim result.map(pool => pool.quota) == quotas
  claim every pool in result { pool.is_issued_to(groups, damage_bonus) }
  claim every pool in result {
    pool.shares == share_out(groups, damage_bonus, pool.quota.tags)
  }

  claim are_dealt_together(result, coveted, groups, damage_bonus, old ledger.awards)

  var stocks = List<Stock>()
  for at, quota in quotas {
    invariant stocks.size == at
    invariant every i, stock in stocks {
      stock.quota == quotas[i]
        and stock.holders.is_empty()
        and stock.starts_from(ledger.awards)
        and stock.shares == share_out(groups, damage_bonus, stock.quota.tags)
        and stock.is_shared_among(groups, damage_bonus)
    }

    stocks.push(Stock(quota, share_out(groups, damage_bonus, quota.tags), ledger))
  }

  earnings = coveted.flat_map(pool => pool.shares) + stocks.flat_map(stock => stock.shares)
  holders = coveted.flat_map(pool => pool.tags.map(tag => tag.holder))

  // Every class has these same seats and weights.
  shares = share_out(groups, damage_bonus, 0)
  line = Line(Class.all, false, shares, earnings, holders, ledger)
  spec first = stocks
  dealing = deal_stocks(edit stocks, line, shares, edit ledger)

  var pools = List<Pool>()
  for at, stock in stocks {
    invariant pools.size == at
    invariant pools.flat_map(pool => pool.shares) == first[..at].flat_map(done => done.shares)
    invariant every i, pool in pools {
      pool.quota == stocks[i].quota
        and pool.shares == stocks[i].shares
        and pool.tags.map(tag => tag.holder) == stocks[i].holders
        and pool.is_issued_to(groups, damage_bonus)
    }

    pools.push(stock.pool())
  }

  prove pools.map(pool => pool.quota) == quotas
  prove first.map(stock => stock.quota) == quotas
  prove dealing.explains(pools, coveted, groups, damage_bonus, old ledger.awards)
  pools
}

// Gives out every tag, one at a time. `shares` has the seats in the line.
fn deal_stocks(
  edit stocks: List<Stock>,
  take line: Line,
  shares: [Share],
  edit ledger: Ledger,
) -> ProofOnly<Dealing> {
  proved require line.round.earlier == ledger.awards,
    line.round.shares == shares,
    not line.round.is_coveted
  proved require every stock in stocks {
    stock.holders.is_empty() and every share in shares { has_seat(stock.shares, share.seat) }
  }

  claim result.totals == (old line).round
  claim result.classes == (old stocks).map(stock => Round { ..stock.start })
  claim result.is_in_turn((old stocks).map(stock => stock.quota), old ledger.turns)
  claim stocks.size == old stocks.size
  claim every at, stock in stocks {
    stock.follows((old stocks)[at])
      and stock.holders == seats_dealt(result.deals, at)
      and (shares.is_empty() or not stock.has_left())
  }

  spec quotas = stocks.map(stock => stock.quota)
  spec totals = line.round
  spec classes = stocks.map(stock => Round { ..stock.start })
  spec var deals = List<Deal>()
  while not shares.is_empty() and stocks.any(stock => stock.has_left()) {
    invariant ledger.awards == old ledger.awards,
      ledger.turns == old ledger.turns,
      stocks.size == old stocks.size
    invariant line.round == totals.after(deals.map(deal => deal.seat))
    invariant every at, stock in stocks {
      stock.follows((old stocks)[at]) and stock.holders == seats_dealt(deals, at)
    }

    invariant Dealing { totals, classes, deals }.is_in_turn(quotas, old ledger.turns)

    next = line.serve(edit ledger) else panic("every share's group is in line")
    seat = shares[next].seat
    prove stocks.map(stock => stock.quota) == quotas
    prove stocks.map(stock => Round { ..stock.start }) == classes
    best = give_most_needed(edit stocks, seat, proof_only(deals))
    spec deal = Deal { seat, quota: best }
    proof deal_is_added(Dealing { totals, classes, deals }, deal, quotas, old ledger.turns)
    spec deals = deals + [deal]
  }

  proof_only(Dealing { totals, classes, deals })
}
