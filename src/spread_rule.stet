// Says who takes a spread season's ordinary tags, and which class each one is from. Only claims use
// this, and spread.stet is proved to follow it.

part of pool

// All six classes count, with all that's earned in these pools.
internal spec fn totals_in(pools: [Pool], holders: [Seat]) -> Tally {
  Tally { classes: Class.all, earnings: pools.flat_map(pool => pool.shares), holders }
}

internal spec fn holders_in(pools: [Pool]) -> [Seat] {
  pools.flat_map(pool => pool.tags.map(tag => tag.holder))
}

// What the ordinary tags go by is the sum of an owner's six balances, as the statement has them.
pub proof fn total_is_sum_of_balances(round: Round, pools: [Pool], owner: Text) {
  require round.tally() == totals_in(pools, holders_in(pools))
  claim round.balance(owner) == Class.all.sum(class => {
    credit_in(round.earlier, owner, class) + pools.sum(pool => pool.gain(owner, class))
  })

  gains_add_up(pools, owner)
}

// The taker at this index among those settled gets a tag of the ordinary quota at this index.
spec data Deal { seat: Seat, taker_index: Int, quota_index: Int }

spec fn seats_dealt(deals: [Deal], quota_index: Int) -> [Seat] {
  deals.filter(deal => deal.quota_index == quota_index).map(deal => deal.seat)
}

// Where the totals and each ordinary class started, the order in which the takers were settled, and
// the order in which their tags got a class.
spec data Dealing { totals: Round, classes: List<Round>, takers: List<Seat>, deals: List<Deal> }

// The takers can be put in an order in which each was next by totals, and their tags in one in
// which each had the largest sum of all that were waiting. The coveted tags count from the start.
internal spec fn are_dealt_together(
  ordinary: [Pool],
  coveted: [Pool],
  groups: [Group],
  damage_bonus: Percent,
  earlier: [Award],
) -> Bool {
  opaque
  any dealing: Dealing {
    dealing.explains(ordinary, coveted, groups, damage_bonus, earlier)
  }
}

spec fn Dealing.explains(
  self,
  ordinary: [Pool],
  coveted: [Pool],
  groups: [Group],
  damage_bonus: Percent,
  earlier: [Award],
) -> Bool {
  follow_land(@totals.shares, groups, damage_bonus, 0)
    and @totals.starts_from(
      totals_in(coveted + ordinary, holders_in(coveted)),
      false,
      @totals.shares,
      earlier,
    )
    and @totals.passing.is_empty()
    and @classes.size == ordinary.size
    and (every at, pool in ordinary {
      @classes[at].starts_from(pool.tally([]), false, @totals.shares, earlier)
        and pool.tags.map(tag => tag.holder) == seats_dealt(@deals, at)
    })
    and are_settled_in_turn(@takers, @totals)
    and @deals.size == @takers.size
    and are_dealt_by_sum(@deals, @takers, ordinary.map(pool => pool.quota), @classes)
    and @passes_nobody_over(ordinary.map(pool => pool.quota))
}

// While my tag waits for its class, nobody with a smaller sum than my largest is served.
spec fn Dealing.passes_nobody_over(self, quotas: [Quota]) -> Bool {
  opaque
  every at, deal in @deals {
    sum_if_left(deal.seat, deal.quota_index, @deals[..at], quotas, @classes) is some(served)
      and every mine in @deals[at..] {
        every quota_index in 0..quotas.size {
          if sum_if_left(mine.seat, quota_index, @deals[..at], quotas, @classes) is some(sum) {
            sum <= served
          }
        }
      }
  }
}

spec fn are_settled_in_turn(takers: [Seat], totals: Round) -> Bool {
  every at, seat in takers { totals.after(takers[..at]).is_next(seat, []) }
}

spec fn are_dealt_by_sum(deals: [Deal], takers: [Seat], quotas: [Quota], classes: [Round]) -> Bool {
  every at, deal in deals { has_largest_sum(deal, deals[..at], takers, quotas, classes) }
}

spec fn is_waiting(taker_index: Int, deals: [Deal]) -> Bool {
  every deal in deals { deal.taker_index != taker_index }
}

// The taker is waiting, the class has tags left, and no other such pair has a larger sum.
spec fn has_largest_sum(
  deal: Deal,
  before: [Deal],
  takers: [Seat],
  quotas: [Quota],
  classes: [Round],
) -> Bool {
  opaque
  own = sum_if_left(deal.seat, deal.quota_index, before, quotas, classes) else return false
  takers.get(deal.taker_index) == deal.seat
    and is_waiting(deal.taker_index, before)
    and every taker_index, seat in takers {
      every quota_index in 0..quotas.size {
        if is_waiting(taker_index, before)
            and sum_if_left(seat, quota_index, before, quotas, classes) is some(other) {
          other < own or (other == own and deal.wins_tie(taker_index, quota_index))
        }
      }
    }
}

// A tie goes to the taker who was settled first, and then to the quota that's listed first.
spec fn Deal.wins_tie(self, taker_index: Int, quota_index: Int) -> Bool {
  @taker_index < taker_index or (@taker_index == taker_index and @quota_index <= quota_index)
}

// The seat's sum in a quota's class after these deals, or none if they used up its tags.
spec fn sum_if_left(
  seat: Seat,
  quota_index: Int,
  before: [Deal],
  quotas: [Quota],
  classes: [Round],
) -> Int? {
  holders = seats_dealt(before, quota_index)
  if holders.size >= (try quotas.get(quota_index)).tags { return none }
  sum_in((try classes.get(quota_index)).after(holders), seat)
}

// A seat's sum in a class is its owner's balance, plus what its group is owed.
spec fn sum_in(round: Round, seat: Seat) -> Int {
  round.balance(seat.owner) + round.owed_to(seat.group)
}
