// Deals a spread season's ordinary tags together. Totals in all six classes decide who gets the
// next tag, and each class's own balances decide which class it's from.

part of pool

// All six classes count, with all that's earned in these pools.
internal spec fn totals_in(pools: [Pool], holders: [Seat]) -> Tally {
  Tally { classes: Class.all, earnings: pools.flat_map(pool => pool.shares), holders }
}

internal spec fn holders_in(pools: [Pool]) -> [Seat] {
  pools.flat_map(pool => pool.tags.map(tag => tag.holder))
}

// The seat was given a tag of the ordinary quota at this position.
spec data Deal { seat: Seat, quota: Int }

spec fn seats_dealt(deals: [Deal], quota: Int) -> [Seat] {
  deals.filter(deal => deal.quota == quota).map(deal => deal.seat)
}

// Where the totals and each ordinary class started, and the order in which the tags were dealt.
spec data Dealing { totals: Round, classes: List<Round>, deals: List<Deal> }

// The tags can be put in an order in which each went to the seat that was next by totals, and came
// from the class that it needed most. The coveted tags count from the start.
internal spec fn are_dealt_together(
  ordinary: [Pool],
  coveted: [Pool],
  groups: [Group],
  damage_bonus: Percent,
  earlier: [Award],
) -> Bool {
  opaque
  any dealing: Dealing {
    totals = dealing.totals
    follow_land(totals.shares, groups, damage_bonus, 0)
      and totals.starts_from(
        totals_in(coveted + ordinary, holders_in(coveted)),
        false,
        totals.shares,
        earlier,
      )
      and totals.passing.is_empty()
      and dealing.classes.size == ordinary.size
      and (every at, pool in ordinary {
        dealing.classes[at].starts_from(pool.tally([]), false, pool.shares, earlier)
          and pool.tags.map(tag => tag.holder) == seats_dealt(dealing.deals, at)
      })
      and dealing.is_in_turn(ordinary.map(pool => pool.quota), turns_in(earlier))
  }
}

spec fn Dealing.is_in_turn(self, quotas: [Quota], turns: [Turn]) -> Bool {
  every at, deal in @deals {
    @totals.after(@deals[..at].map(done => done.seat)).is_next(deal.seat, turns)
      and is_needed_most(deal, @deals[..at], quotas, @classes)
  }
}

// The class has tags left, and no other that has any is needed more, or as much and listed before
// it.
spec fn is_needed_most(deal: Deal, before: [Deal], quotas: [Quota], classes: [Round]) -> Bool {
  opaque
  own = need_if_left(deal.seat, deal.quota, before, quotas, classes) else return false
  every at in 0..quotas.size {
    if need_if_left(deal.seat, at, before, quotas, classes) is some(other) {
      other < own or (other == own and deal.quota <= at)
    }
  }
}

spec fn need_if_left(
  seat: Seat,
  at: Int,
  before: [Deal],
  quotas: [Quota],
  classes: [Round],
) -> Int? {
  holders = seats_dealt(before, at)
  if holders.size >= (try quotas.get(at)).tags { return none }
  round = (try classes.get(at)).after(holders)
  round.balance(seat.owner) + round.owed_to(seat.group)
}

// An ordinary quota whose tags are being dealt.
type Stock {
  quota: Quota,
  shares: List<Share>,
  tags: List<Tag>,
  balances: Map<Text, Credit>,  // Each owner's, in this class.
  owed: Map<Text, Credit>,      // Each group's.
}

fn Stock.new(quota: Quota, take shares: List<Share>, ledger: Ledger) -> Stock {
  proved require has_distinct_seats(shares)

  line = Line([quota.class], false, shares, shares, [], ledger)
  Stock { quota, tags: [], balances: line.balances_by_owner(), owed: line.owed_by_group(), shares }
}

fn Stock.has_left(self) -> Bool { @tags.size < @quota.tags }

// Both the owner and the group count, so that both get a fair mix of classes.
fn Stock.need(self, seat: Seat) -> Credit { @balances[seat.owner] + @owed[seat.group] }

fn Stock.give(edit self, seat: Seat) {
  @balances[seat.owner] -= 1
  @owed[seat.group] -= 1
  @tags.push(Tag { holder: seat })
}

// Issues the ordinary quotas in full, unless there's nobody to issue them to.
internal fn deal_together(
  quotas: [Quota],
  coveted: [Pool],
  groups: [Group],
  damage_bonus: Percent,
  take ledger: Ledger,
  year: Year,
) -> List<Pool> {
  proved require ledger.turns == turns_in(ledger.awards)
  proved require every quota in quotas { quota.tags <= 10_000 }

  claim result.map(pool => pool.quota) == quotas
  claim every pool in result { pool.is_issued_to(groups, damage_bonus) }
  claim are_dealt_together(result, coveted, groups, damage_bonus, old ledger.awards)

  var stocks =
    quotas.map(quota => Stock(quota, share_out(groups, damage_bonus, quota.tags), ledger))
  earnings = coveted.flat_map(pool => pool.shares) + stocks.flat_map(stock => stock.shares)
  holders = coveted.flat_map(pool => pool.tags.map(tag => tag.holder))

  // Every class has these same seats and weights.
  shares = share_out(groups, damage_bonus, 0)
  var line = Line(Class.all, false, shares, earnings, holders, ledger)
  while stocks.any(stock => stock.has_left()) {
    seat = shares[line.serve(edit ledger, year) else break].seat
    at = stocks.find_min_by(stock => (not stock.has_left(), -stock.need(seat)))
      else panic("a class has tags left")
    stocks[at].give(seat)
  }

  stocks.map(stock => Pool { quota: stock.quota, shares: stock.shares, tags: stock.tags })
}
