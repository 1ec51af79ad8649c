// The lemma that the proof about dividing credit uses.

part of accounts

// Dividing one owner's credit leaves the others' as it was.
proof fn others_stay_divided(
  owner: Text,
  before: [Credit],
  after: [Credit],
  shares: [Share],
  earlier: [Award],
  class: Class,
) {
  require before.size == shares.size, after.size == shares.size
  require every i in 0..shares.size { shares[i].seat.owner == owner or after[i] == before[i] }
  claim every other: Text {
    if other != owner
        and is_divided(
          credit_in(earlier, other, class),
          positions_of_owner(shares, other),
          before,
          shares,
        ) {
      is_divided(credit_in(earlier, other, class), positions_of_owner(shares, other), after, shares)
    }
  }
}
