// The lemmas that the proofs about renaming an owner use.

part of book

proof fn turns_are_renamed(awards: [Award], renaming: Renaming) {
  claim dated_turns_in(awards.map(award => renaming.award(award)))
    == renaming.dated_turns(dated_turns_in(awards))

  if awards.size > 0 { turns_are_renamed(awards[..awards.size - 1], renaming) }
}

proof fn credit_is_moved(awards: [Award], renaming: Renaming) {
  claim every owner: Text, class: Class {
    credit_in(awards.map(award => renaming.award(award)), owner, class) == renaming.amount(
      owner,
      credit_in(awards, owner, class),
      credit_in(awards, renaming.from, class),
    )
  }
}

spec fn held_by(tags: [Tag], owner: Text) -> Int {
  tags.sum(tag => if tag.holder.owner == owner { 1_000_000 } else { 0 })
}

proof fn tags_are_renamed(before: [Tag], after: [Tag], renaming: Renaming) {
  require after.size == before.size
  require every at, tag in after {
    tag.holder == renaming.seat(before[at].holder)
      and tag.handed_back_by == before[at].handed_back_by.map(seat => renaming.seat(seat))
  }

  claim after.map(tag => tag.holder)
    == before.map(tag => tag.holder).map(seat => renaming.seat(seat))
  claim after.filter_map(tag => tag.handed_back_by)
    == before.filter_map(tag => tag.handed_back_by).map(seat => renaming.seat(seat))
  claim every owner: Text {
    held_by(after, owner)
      == renaming.amount(owner, held_by(before, owner), held_by(before, renaming.from))
  }

  if before.size > 0 {
    tags_are_renamed(before[..before.size - 1], after[..before.size - 1], renaming)
  }
}

proof fn earnings_are_moved(shares: [Share], renaming: Renaming) {
  claim every owner: Text {
    shares.sum(share => renaming.earning(share, owner)) == renaming.amount(
      owner,
      earned_by_owner(shares, owner),
      earned_by_owner(shares, renaming.from),
    )
  }
}

proof fn pools_are_renamed(before: [Pool], after: [Pool], renaming: Renaming) {
  require after.size == before.size
  require every at, pool in after {
    pool.open_turns() == renaming.open_turns(before[at].open_turns())
  }

  claim open_turns_in(after) == renaming.open_turns(open_turns_in(before))

  if before.size > 0 {
    pools_are_renamed(before[..before.size - 1], after[..before.size - 1], renaming)
  }
}

proof fn gains_are_moved(
  before: [Pool],
  after: [Pool],
  owner: Text,
  class: Class,
  renaming: Renaming,
) {
  require after.size == before.size
  require every at, pool in after {
    pool.gain(owner, class) == renaming.amount(
      owner,
      before[at].gain(owner, class),
      before[at].gain(renaming.from, class),
    )
  }

  claim after.sum(pool => pool.gain(owner, class)) == renaming.amount(
    owner,
    before.sum(pool => pool.gain(owner, class)),
    before.sum(pool => pool.gain(renaming.from, class)),
  )

  if before.size > 0 {
    gains_are_moved(before[..before.size - 1], after[..before.size - 1], owner, class, renaming)
  }
}

// Only those who have land gain or lose anything in a season.
proof fn gain_needs_land(season: Allocation, owner: Text, class: Class) {
  require season.is_sound()
  claim has_land(season, owner) or season.gain(owner, class) == 0

  if has_land(season, owner) { return }
  prove every pool in season.pools {
    every share in pool.shares { share.seat.owner != owner }
  }
}

proof fn credit_needs_owner(book: Book, owner: Text, class: Class) {
  claim book.has_owner(owner) or book.credit(owner, class) == 0

  if book.current is some(season) { gain_needs_land(season, owner, class) }
}
