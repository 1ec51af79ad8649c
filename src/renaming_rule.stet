// Says which renames are accepted, and what one changes. Only claims use this, and renaming.stet is
// proved to follow it.

part of book

spec fn Book.accepts_rename(self, from: Text, to: Text) -> Bool {
  is_free = every other: Text {
    not @has_owner(other) or spelling_key(other) != spelling_key(to)
  }

  @has_owner(from) and (spelling_key(to) == spelling_key(from) or is_free)
}

spec fn Book.has_owner(self, name: Text) -> Bool {
  (any award in @earlier { award.owner == name })
    or (@current is some(season) and has_land(season, name))
}

spec fn has_land(season: Allocation, owner: Text) -> Bool {
  any group in season.grouping.qualified + season.grouping.too_small {
    any holding in group.holdings { holding.owner == owner }
  }
}

// The name is on an award, a holding, a share or a tag.
spec fn Book.names(self, owner: Text) -> Bool {
  (any award in @earlier { award.owner == owner })
    or (@current is some(season) and is_named_in(season, owner))
}

spec fn is_named_in(season: Allocation, owner: Text) -> Bool {
  has_land(season, owner) or any pool in season.pools {
    (any share in pool.shares { share.seat.owner == owner }) or any tag in pool.tags {
      tag.holder.owner == owner or (tag.handed_back_by is some(seat) and seat.owner == owner)
    }
  }
}

// Owners who end up with one name were already spellings of one, and unless two spellings are
// joined, no owner gains or loses.
spec fn Renaming.wrongs_nobody(self, before: Book, after: Book) -> Bool {
  joins_spellings = before.has_owner(@to) and spelling_key(@to) == spelling_key(@from)
  (every first: Text, second: Text {
    if before.has_owner(first)
        and before.has_owner(second)
        and @name_of(first) == @name_of(second) {
      spelling_key(first) == spelling_key(second)
    }
  })
    and every owner: Text, class: Class {
      if before.has_owner(owner) and not joins_spellings {
        after.credit(@name_of(owner), class) == before.credit(owner, class)
      }
    }
}

// What an owner is called afterward.
spec fn Renaming.name_of(self, owner: Text) -> Text {
  if owner == @from { @to } else { owner }
}

// The awards, the groups and the tags differ in nothing but the name.
spec fn Renaming.keeps_records(self, before: Book, after: Book) -> Bool {
  after.earlier.size == before.earlier.size
    and (every at, award in after.earlier {
      award.owner == @name_of(before.earlier[at].owner)
        and award == Award { ..before.earlier[at], owner: award.owner }
    })
    and match before.current {
      some(was) => after.current is some(season) and @keeps_season(was, season)
      none => after.current is none
    }
}

// No group was formed again, and no tag was dealt again.
spec fn Renaming.keeps_season(self, before: Allocation, after: Allocation) -> Bool {
  after.year == before.year
    and after.is_reassigned == before.is_reassigned
    and after.terms == before.terms
    and after.is_spread == before.is_spread
    and @keeps_groups(before.grouping.qualified, after.grouping.qualified)
    and @keeps_groups(before.grouping.too_small, after.grouping.too_small)
    and after.pools.size == before.pools.size
    and every at, pool in after.pools { @keeps_pool(before.pools[at], pool) }
}

// The groups have the same holdings, in the same order, and only their owners' names differ.
spec fn Renaming.keeps_groups(self, before: [Group], after: [Group]) -> Bool {
  after.size == before.size and every i, group in after {
    group.holdings.size == before[i].holdings.size and every j, holding in group.holdings {
      holding.owner == @name_of(before[i].holdings[j].owner)
        and holding == Holding { ..before[i].holdings[j], owner: holding.owner }
    }
  }
}

// Each tag stays with its group, and the shares are in order of the new names.
spec fn Renaming.keeps_pool(self, before: Pool, after: Pool) -> Bool {
  after.quota == before.quota
    and are_in_order(after.shares)
    and after.tags.size == before.tags.size
    and every at, tag in after.tags {
      @keeps_seat(before.tags[at].holder, tag.holder) and match before.tags[at].handed_back_by {
        some(was) => tag.handed_back_by is some(seat) and @keeps_seat(was, seat)
        none => tag.handed_back_by is none
      }
    }
}

spec fn Renaming.keeps_seat(self, before: Seat, after: Seat) -> Bool {
  after.group == before.group and after.owner == @name_of(before.owner)
}

spec fn are_in_order(shares: [Share]) -> Bool {
  shares.map(share => (share.seat.group, share.seat.owner)).is_sorted()
}

// The new name has the old one's credit and turns, and nobody else's change.
spec fn Renaming.moves_account(self, before: Book, after: Book) -> Bool {
  after.all_dated_turns() == @dated_turns(before.all_dated_turns())
    and every owner: Text, class: Class {
      after.credit(owner, class)
        == @amount(owner, before.credit(owner, class), before.credit(@from, class))
    }
}

// What's under a name afterward, if it had `own`, and the old name had `moved`.
spec fn Renaming.amount(self, owner: Text, own: Int, moved: Int) -> Int {
  (if owner == @from { 0 } else { own }) + if owner == @to { moved } else { 0 }
}

// What a share earns for the owner of this name afterward, in millionths.
spec fn Renaming.earning(self, share: Share, owner: Text) -> Int {
  if @name_of(share.seat.owner) == owner { share.earned.units } else { 0 }
}

spec fn Renaming.dated_turns(self, turns: [DatedTurn]) -> [DatedTurn] {
  turns.map(turn => DatedTurn { owner: @name_of(turn.owner), year: turn.year })
}

spec fn Renaming.open_turns(self, turns: [OpenTurn]) -> [OpenTurn] {
  turns.map(turn => OpenTurn { owner: @name_of(turn.owner) })
}
