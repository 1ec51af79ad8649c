// The lemmas that the proofs about renaming a pool's owner use.

part of pool

spec fn held_by(tags: [Tag], owner: Text) -> Int {
  tags.sum(tag => if tag.holder.owner == owner { 1_000_000 } else { 0 })
}

proof fn tags_are_renamed(before: [Tag], after: [Tag], renaming: Renaming) {
  require after.size == before.size
  require every at, tag in after {
    tag.holder == renaming.seat(before[at].holder)
      and tag.handed_back_by == before[at].handed_back_by.map(seat => renaming.seat(seat))
  }

  claim after.map(tag => tag.holder)
    == before.map(tag => tag.holder).map(seat => renaming.seat(seat))
  claim after.filter_map(tag => tag.handed_back_by)
    == before.filter_map(tag => tag.handed_back_by).map(seat => renaming.seat(seat))
  claim every owner: Text {
    held_by(after, owner)
      == renaming.amount(owner, held_by(before, owner), held_by(before, renaming.from))
  }

  if before.size > 0 {
    tags_are_renamed(before[..before.size - 1], after[..before.size - 1], renaming)
  }
}

proof fn earnings_are_moved(shares: [Share], renaming: Renaming) {
  claim every owner: Text {
    shares.sum(share => renaming.earning(share, owner)) == renaming.amount(
      owner,
      earned_by_owner(shares, owner),
      earned_by_owner(shares, renaming.from),
    )
  }
}
