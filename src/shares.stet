// Works out the fraction of a class's tags that each owner earns in each group.

part proofs/shares

import json { Json }
import ./groups { Group }
import ./land { Holding, Name }
import ./ledger { Credit, Earned, TagCount }

// One owner in one group. An owner whose land is in several groups has a seat in each.
pub data Seat is Json { group: Name, owner: Name }

// Land with its bonus for damage, in hundredths of a square metre.
pub type Weight = Int where it > 0

pub data Share is Json { seat: Seat, weight: Weight, earned: Earned }

pub type Percent = u16

// `part` is less than one unit away from the fraction `weight / total` of `whole`.
pub spec fn is_proportional(part: Int, whole: Int, weight: Int, total: Int) -> Bool {
  whole * weight - total < part * total < whole * weight + total
}

// A holding's area, and the bonus percentage of its damaged area. This is in a Weight's units.
spec fn counted_area(holding: Holding, damage_bonus: Percent) -> Int {
  100 * holding.hectares.units + damage_bonus * holding.damaged_hectares.units
}

spec fn total_area(groups: [Group], damage_bonus: Percent) -> Int {
  groups.sum(group => group.holdings.sum(holding => counted_area(holding, damage_bonus)))
}

spec fn area_owned(owner: Text, groups: [Group], damage_bonus: Percent) -> Int {
  groups.sum(group => area_among(owner, group.holdings, damage_bonus))
}

spec fn area_among(owner: Text, holdings: [Holding], damage_bonus: Percent) -> Int {
  holdings.sum(holding => if holding.owner == owner {
    counted_area(holding, damage_bonus)
  } else {
    0
  })
}

spec fn area_of(seat: Seat, groups: [Group], damage_bonus: Percent) -> Int {
  groups.sum(group => area_within(seat, group.holdings[0].name, group.holdings, damage_bonus))
}

spec fn area_within(seat: Seat, group: Text, holdings: [Holding], damage_bonus: Percent) -> Int {
  holdings.sum(holding => {
    if seat.group == group and seat.owner == holding.owner {
      counted_area(holding, damage_bonus)
    } else {
      0
    }
  })
}

pub spec fn has_distinct_seats(shares: [Share]) -> Bool { shares.all_distinct(share => share.seat) }

// Each owner earns their land's part of the tags, and has one share in each of their groups, which
// is that land's part of their earnings. Both are to a millionth.
pub spec fn follow_land(
  shares: [Share],
  groups: [Group],
  damage_bonus: Percent,
  tags: TagCount,
) -> Bool {
  has_distinct_seats(shares)
    and (every seat: Seat { has_seat(shares, seat) == is_seat_in(groups, seat) })
    and every share in shares {
      share.weight == area_of(share.seat, groups, damage_bonus)
        and earns_by_land(share.seat.owner, shares, groups, damage_bonus, tags)
        and is_proportional(
          share.earned.units,
          earned_by_owner(shares, share.seat.owner),
          share.weight,
          area_owned(share.seat.owner, groups, damage_bonus),
        )
    }
}

// What the owner earns in all their groups, in millionths.
pub spec fn earned_by_owner(shares: [Share], owner: Text) -> Int {
  shares.sum(share => if share.seat.owner == owner { share.earned.units } else { 0 })
}

// What all the group's owners earn there, in millionths.
pub spec fn earned_by_group(shares: [Share], group: Text) -> Int {
  shares.sum(share => if share.seat.group == group { share.earned.units } else { 0 })
}

// The owner earns their land's part of the tags to a millionth, however that land is grouped.
spec fn earns_by_land(
  owner: Text,
  shares: [Share],
  groups: [Group],
  damage_bonus: Percent,
  tags: TagCount,
) -> Bool {
  opaque
  is_proportional(
    earned_by_owner(shares, owner),
    tags * 1_000_000,
    area_owned(owner, groups, damage_bonus),
    total_area(groups, damage_bonus),
  )
}

// An owner whose land's part is a whole number of tags earns exactly that.
pub proof fn whole_tags_are_earned_exactly(
  shares: [Share],
  groups: [Group],
  damage_bonus: Percent,
  tags: TagCount,
  owner: Text,
  due: Int,
) {
  require follow_land(shares, groups, damage_bonus, tags)
  require any share in shares { share.seat.owner == owner }
  require tags * area_owned(owner, groups, damage_bonus) == due * total_area(groups, damage_bonus)
  claim earned_by_owner(shares, owner) == due * 1_000_000
}

pub spec fn has_seat(shares: [Share], seat: Seat) -> Bool {
  any share in shares { share.seat == seat }
}

// Divides `tags` among the groups' owners, in proportion to their weights. The shares are in order
// of group and then of owner, and there are none if there are no groups.
pub fn share_out(groups: [Group], damage_bonus: Percent, tags: TagCount) -> List<Share> {
  claim result.is_empty() == groups.is_empty()
  claim result.is_empty() or result.sum(share => share.earned.units) == tags * 1_000_000
  claim every share in result { is_seat_in(groups, share.seat) }
  claim follow_land(result, groups, damage_bonus, tags)

  seats = weigh_seats(groups, damage_bonus)
  if seats.is_empty() { return [] }

  var shares = share_by_owner(seats, tags)
  spec unsorted = shares
  shares.sort_by(share => (share.seat.group[..], share.seat.owner[..]))
  prove every owner: Text {
    earned_by_owner(shares, owner) == earned_by_owner(unsorted, owner)
  }

  prove every share in shares { unsorted.has(share) }
  prove every seat: Seat { has_seat(shares, seat) == has_seat(unsorted, seat) }
  prove every seat: Seat { has_seat(unsorted, seat) == is_seat_in(groups, seat) }
  prove every share in shares {
    earns_by_land(share.seat.owner, shares, groups, damage_bonus, tags)
  }

  shares
}

// Each owner's earnings are rounded once, or an owner of several woods could gain or lose a
// millionth for each, and a whole tag with them. `seats` is in order of owner, so a tie for a
// millionth goes to the earlier name.
fn share_by_owner(seats: [(Seat, Int)], tags: TagCount) -> List<Share> {
  proved require seats.all_distinct(item => item.0)

  claim has_distinct_seats(result)
  claim every item in seats { has_seat(result, item.0) }
  claim result.sum(share => share.earned.units) == tags * 1_000_000
  claim every share in result {
    is_weighed(share, earned_by_owner(result, share.seat.owner), seats, tags)
  }

  by_owner = seats.group_by(((seat, _)) => Text(seat.owner))
  owners = by_owner.entry_list()
  weights = owners.map(owner => owner.value.sum(((_, weight)) => weight))
  earnings = Credit(tags).split_by_weights(weights) else panic("every weight is positive")
  proof sum_by_groups(seats, item => Text(item.0.owner), by_owner, item => item.1)
  prove weights.sum() == seats.sum(item => item.1)
  prove owners.all_distinct(owner => owner.key)
  var shares = List<Share>()
  for at, owner in owners {
    invariant has_distinct_seats(shares)
    invariant every done in owners[..at] {
      every item in done.value { has_seat(shares, item.0) }
    }

    invariant shares.sum(share => share.earned.units) == earnings[..at].sum(earned => earned.units)
    invariant every share in shares {
      any done in owners[..at] { done.key == share.seat.owner }
    }

    invariant every share in shares {
      is_weighed(share, earned_by_owner(shares, share.seat.owner), seats, tags)
    }

    prove owner.value == seats.filter(item => item.0.owner == owner.key)
    prove weights[at] == weight_owned(seats, owner.key)
    prove is_proportional(earnings[at].units, tags * 1_000_000, weights[at], weights.sum())
    own = divide_among(owner.value, earnings[at])
    prove every share in own { share.seat.owner == owner.key }
    prove every share in shares { share.seat.owner != owner.key }
    prove every share in own { is_weighed(share, earnings[at].units, seats, tags) }
    prove owner.value.all_distinct(item => item.0)
    prove has_distinct_seats(own)
    proof owner_is_added(shares, own, owner.key)
    shares.append(own)
  }

  shares
}

// Divides one owner's earnings among their seats.
fn divide_among(seats: [(Seat, Int)], earned: Credit) -> List<Share> {
  claim result.size == seats.size, result.sum(share => share.earned.units) == earned.units
  claim every at, share in result {
    share.seat == seats[at].0
      and share.weight == seats[at].1
      and is_proportional(share.earned.units, earned.units, share.weight, seats.sum(item => item.1))
  }

  parts = earned.split_by_weights(seats.map(((_, weight)) => weight))
    else panic("every weight is positive")
  var shares = List<Share>()
  for at, (seat, weight) in seats {
    invariant shares.size == at

    shares.push(Share { seat, weight, earned: parts[at] })
  }

  shares
}

// The seat's owner has land in a group of that name.
pub spec fn is_seat_in(groups: [Group], seat: Seat) -> Bool {
  any group in groups {
    group.holdings[0].name == seat.group
      and any holding in group.holdings { holding.owner == seat.owner }
  }
}

fn weigh_seats(groups: [Group], damage_bonus: Percent) -> List<(Seat, Int)> {
  claim result.is_empty() == groups.is_empty()
  claim every seat: Seat {
    (any item in result { item.0 == seat }) == is_seat_in(groups, seat)
  }

  claim every item in result { item.1 == area_of(item.0, groups, damage_bonus) }
  claim result.sum(item => item.1) == total_area(groups, damage_bonus)
  claim every owner: Text {
    weight_owned(result, owner) == area_owned(owner, groups, damage_bonus)
  }

  claim result.all_distinct(item => item.0)

  var weights = Map<Seat, Int>()
  for at, group in groups {
    invariant weights.is_empty() == (at == 0)
    invariant every seat: Seat { weights.has(seat) == is_seat_in(groups[..at], seat) }
    invariant every seat: Seat {
      (weights.get(seat) else 0) == area_of(seat, groups[..at], damage_bonus)
    }

    invariant weights.values().sum() == total_area(groups[..at], damage_bonus)
    invariant every owner: Text {
      weight_kept(weights, owner) == area_owned(owner, groups[..at], damage_bonus)
    }

    for index, holding in group.holdings {
      invariant every seat: Seat {
        weights.has(seat)
          == (is_seat_in(groups[..at], seat)
            or (seat.group == group.holdings[0].name
              and any done in group.holdings[..index] { done.owner == seat.owner }))
      }

      invariant every seat: Seat {
        (weights.get(seat) else 0)
          == area_of(seat, groups[..at], damage_bonus)
            + area_within(seat, group.holdings[0].name, group.holdings[..index], damage_bonus)
      }

      invariant weights.values().sum()
        == total_area(groups[..at], damage_bonus)
          + group.holdings[..index].sum(done => counted_area(done, damage_bonus))
      invariant every owner: Text {
        weight_kept(weights, owner)
          == area_owned(owner, groups[..at], damage_bonus)
            + area_among(owner, group.holdings[..index], damage_bonus)
      }

      seat = Seat { group: group.name(), owner: holding.owner }
      weights.get_or_insert(seat, 0) += weight_of(holding, damage_bonus)
    }
  }

  // The order is by owner and then by group, so that ties never depend on how the land was listed.
  var seats = weights.map((seat, weight) => (seat, weight))
  seats.sort_by(((seat, _)) => (seat.owner[..], seat.group[..]))
  seats
}

fn weight_of(holding: Holding, damage_bonus: Percent) -> Weight {
  holding.hectares.units * 100 + holding.damaged_hectares.units * damage_bonus
}
