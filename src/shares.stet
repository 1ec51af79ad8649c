// Works out the fraction of a class's tags that each owner earns in each group.

import json { Json }
import ./groups { Group }
import ./land { Holding, Name }
import ./ledger { Credit, Earned, TagCount }

// One owner in one group. An owner whose land is in several groups has a seat in each.
pub data Seat is Json { group: Name, owner: Name }

// Land with its bonus for damage, in hundredths of a square metre.
pub type Weight = Int where it > 0

pub data Share is Json { seat: Seat, weight: Weight, earned: Earned }

pub type Percent = u16

// Divides `tags` among the groups' owners, in proportion to their weights. The shares are in order
// of group and then of owner, and there are none if there are no groups.
pub fn share_out(groups: [Group], damage_bonus: Percent, tags: TagCount) -> List<Share> {
  claim result.is_empty() == groups.is_empty()
  claim result.is_empty() or result.sum(share => share.earned.units) == tags * 1_000_000
  claim every share in result { is_seat_in(groups, share.seat) }

  seats = weigh_seats(groups, damage_bonus)
  if seats.is_empty() { return [] }

  parts = Credit(tags).split_by_weights(seats.map(((_, weight)) => weight))
    else panic("every weight is positive")
  var shares = List<Share>()
  for at, (seat, weight) in seats { shares.push(Share { seat, weight, earned: parts[at] }) }

  shares
}

// The seat's owner has land in a group of that name.
pub spec fn is_seat_in(groups: [Group], seat: Seat) -> Bool {
  any group in groups {
    group.holdings[0].name == seat.group
      and any holding in group.holdings { holding.owner == seat.owner }
  }
}

fn weigh_seats(groups: [Group], damage_bonus: Percent) -> List<(Seat, Int)> {
  claim result.is_empty() == groups.is_empty()
  claim every item in result { is_seat_in(groups, item.0) }

  var weights = Map<Seat, Int>()
  for at, group in groups {
    invariant weights.is_empty() == (at == 0)
    invariant every seat, _ in weights { is_seat_in(groups, seat) }

    for holding in group.holdings {
      invariant every seat, _ in weights { is_seat_in(groups, seat) }

      seat = Seat { group: group.name(), owner: holding.owner }
      weights.get_or_insert(seat, 0) += weight_of(holding, damage_bonus)
    }
  }

  // The order is by name, so that ties never depend on how the land was listed.
  var seats = weights.map((seat, weight) => (seat, weight))
  seats.sort_by(((seat, _)) => (seat.group[..], seat.owner[..]))
  seats
}

fn weight_of(holding: Holding, damage_bonus: Percent) -> Weight {
  holding.hectares.units * 100 + holding.damaged_hectares.units * damage_bonus
}
