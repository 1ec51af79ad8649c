// The terms and lemmas that the proofs about earning use.

part of shares

spec fn weight_owned(seats: [(Seat, Int)], owner: Text) -> Int {
  seats.sum(item => if item.0.owner == owner { item.1 } else { 0 })
}

spec fn weight_kept(weights: Map<Seat, Int>, owner: Text) -> Int {
  weights.entry_list().sum(entry => if entry.key.owner == owner { entry.value } else { 0 })
}

// The share's owner has `earned` in all, which is their seats' part of the tags, and the share is
// its own seat's part of that.
spec fn is_weighed(share: Share, earned: Int, seats: [(Seat, Int)], tags: TagCount) -> Bool {
  opaque
  owned = weight_owned(seats, share.seat.owner)
  (any item in seats { item.0 == share.seat and item.1 == share.weight })
    and is_proportional(earned, tags * 1_000_000, owned, seats.sum(item => item.1))
    and is_proportional(share.earned.units, earned, share.weight, owned)
}

// Adding one owner's shares leaves the others' earnings as they were.
proof fn owner_is_added(shares: [Share], own: [Share], owner: Text) {
  require every share in shares { share.seat.owner != owner }
  require every share in own { share.seat.owner == owner }
  require has_distinct_seats(shares), has_distinct_seats(own)

  claim has_distinct_seats(shares + own)
  claim earned_by_owner(shares + own, owner) == own.sum(share => share.earned.units)
  claim every other: Text {
    other == owner or earned_by_owner(shares + own, other) == earned_by_owner(shares, other)
  }
}
