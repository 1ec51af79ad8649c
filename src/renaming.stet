// Changes an owner's name in the book, and in each kind of record within it. renaming_rule.stet
// says what has to stay as it was.

part of book

data Renaming { from: Name, to: Name }

// Changes an owner's name wherever the book has it. Holdings and groups keep theirs.
pub fn Book.rename(edit self, from: Name, to: Name) fails BookError {
  claim succeeds == (old self).accepts_rename(from, to)
  claim if fails or to == from { self == old self }
  claim if succeeds and to != from {
    renaming = Renaming { from, to }
    renaming.keeps_records(old self, self) and renaming.moves_account(old self, self)
  }

  // The old name is gone, and nobody is given what's another owner's.
  claim if succeeds and to != from { not @names(from) }
  claim if succeeds { Renaming { from, to }.wrongs_nobody(old self, self) }

  @check_rename(from, to)
  if to == from { return }

  renaming = Renaming { from, to }
  proof turns_are_renamed(@earlier, renaming)
  proof credit_is_moved(@earlier, renaming)
  prove every class: Class {
    if not @has_owner(to) { @credit(to, class) == 0 }
  } by {
    credit_needs_owner(self, to, class)
  }

  self = Book {
    earlier: @earlier.map(award => renaming.award(award)),
    current: @current.map(season => renaming.season(season)),
  }
}

fn Book.check_rename(self, from: Name, to: Name) fails BookError {
  claim succeeds == @accepts_rename(from, to)

  owners = Set.of(@owners())
  if not owners.has(from) { fail BookError.unknown_owner(from) }

  // If an old book has both spellings, they're one owner, whose accounts belong together.
  key = spelling_key(to)
  if key == spelling_key(from) { return }

  for owner in owners {
    if owner != to and spelling_key(owner) == key { fail BookError.similar_owners(owner, to) }
  }

  if owners.has(to) { fail BookError.name_taken(to) }
}

// Returns everyone who has an earlier award or land in the open season, with repeats.
fn Book.owners(self) -> List<Name> {
  claim every name: Text {
    (any owner in result { owner == name }) == @has_owner(name)
  }

  @earlier.map(award => award.owner)
    + if @current is some(season) { landowners(season) } else { [] }
}

// Returns the owner of each holding, even one that's below the minimum.
fn landowners(season: Allocation) -> List<Name> {
  claim every name: Text {
    (any owner in result { owner == name }) == has_land(season, name)
  }

  (season.grouping.qualified + season.grouping.too_small).flat_map(
    group => group.holdings.map(holding => holding.owner)
  )
}

fn Renaming.season(self, season: Allocation) -> Allocation {
  proved require season.is_sound()

  claim @keeps_season(season, result)
  claim result.is_sound()
  claim @to == @from or not is_named_in(result, @from)
  claim open_turns_in(result.pools) == @open_turns(open_turns_in(season.pools))
  claim every owner: Text, class: Class {
    result.gain(owner, class)
      == @amount(owner, season.gain(owner, class), season.gain(@from, class))
  }

  grouping = Grouping {
    qualified: season.grouping.qualified.map(group => @group(group)),
    too_small: season.grouping.too_small.map(group => @group(group)),
  }

  pools = season.pools.map(pool => @pool(pool))
  prove every pool in season.pools {
    every share in pool.shares { is_seat_in(grouping.qualified, @seat(share.seat)) }
  }

  proof pools_are_renamed(season.pools, pools, self)
  prove every owner: Text, class: Class {
    pools.sum(pool => pool.gain(owner, class))
      == @amount(owner, season.gain(owner, class), season.gain(@from, class))
  } by {
    gains_are_moved(season.pools, pools, owner, class, self)
  }

  season.with_owners(grouping, pools)
}

fn Renaming.pool(self, pool: Pool) -> Pool {
  claim @keeps_pool(pool, result)
  claim has_distinct_seats(result.shares)
  claim every share in result.shares {
    any was in pool.shares { @seat(was.seat) == share.seat }
  }

  claim if pool.has_seated_tags() { result.has_seated_tags() }
  claim result.open_turns() == @open_turns(pool.open_turns())
  claim every owner: Text, class: Class {
    result.gain(owner, class) == @amount(owner, pool.gain(owner, class), pool.gain(@from, class))
  }

  tags = pool.tags.map(tag => Tag {
    holder: @seat(tag.holder),
    handed_back_by: tag.handed_back_by.map(seat => @seat(seat)),
  })

  proof tags_are_renamed(pool.tags, tags, self)
  proof earnings_are_moved(pool.shares, self)
  pool.with_owners(@shares(pool.shares), tags)
}

fn Renaming.shares(self, shares: [Share]) -> List<Share> {
  claim has_distinct_seats(result), are_in_order(result)
  claim every share in shares { has_seat(result, @seat(share.seat)) }
  claim every share in result {
    any was in shares { @seat(was.seat) == share.seat }
  }

  claim result.sum(share => share.earned.units) == shares.sum(share => share.earned.units)
  claim every owner: Text {
    result.sum(share => if share.seat.owner == owner { share.earned.units } else { 0 })
      == shares.sum(share => @earning(share, owner))
  }

  // An old book may have two spellings of the owner in one group, whose shares now become one.
  by_seat = shares.group_by(share => @seat(share.seat))
  joined = by_seat.map((seat, own) => Share {
    seat,
    weight: own.sum(share => Int(share.weight)),
    earned: own.sum(share => Credit.units(share.earned.units)),
  })

  proof sum_by_groups(shares, share => @seat(share.seat), by_seat, share => share.earned.units)
  prove joined.map(share => Int(share.earned.units))
    == by_seat.entry_list().map(entry => entry.value.sum(share => share.earned.units))
  prove joined.sum(share => share.earned.units) == shares.sum(share => share.earned.units)
  prove every owner: Text {
    joined.sum(share => if share.seat.owner == owner { share.earned.units } else { 0 })
      == shares.sum(share => @earning(share, owner))
  } by {
    sum_by_groups(shares, share => @seat(share.seat), by_seat, share => @earning(share, owner))
    prove every seat, own in by_seat {
      own.sum(share => @earning(share, owner))
        == if seat.owner == owner { own.sum(share => share.earned.units) } else { 0 }
    }

    prove joined.map(share => if share.seat.owner == owner { Int(share.earned.units) } else { 0 })
      == by_seat.entry_list().map(entry => entry.value.sum(share => @earning(share, owner)))
  }

  // A tie at midseason goes to the earlier share, so the new name has to take its place in order.
  joined.sorted_by(share => (share.seat.group[..], share.seat.owner[..]))
}

fn Renaming.owner(self, owner: Name) -> Name {
  if owner == @from { @to } else { owner }
}

fn Renaming.award(self, award: Award) -> Award { Award { ..award, owner: @owner(award.owner) } }

fn Renaming.group(self, group: Group) -> Group {
  Group {
    holdings: group.holdings.map(holding => Holding { ..holding, owner: @owner(holding.owner) }),
  }
}

fn Renaming.seat(self, seat: Seat) -> Seat { Seat { ..seat, owner: @owner(seat.owner) } }
