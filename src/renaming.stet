// Changes an owner's name in each kind of record that has one.

import ./groups { Group }
import ./land { Holding, Name }
import ./ledger { Award, Credit, DatedTurn, OpenTurn, dated_turns_in }
import ./shares { Seat, Share, has_distinct_seats, has_seat }

pub data Renaming { from: Name, to: Name }

// What an owner is called afterward.
pub spec fn Renaming.name_of(self, owner: Text) -> Text {
  if owner == @from { @to } else { owner }
}

pub spec fn Renaming.open_turns(self, turns: [OpenTurn]) -> [OpenTurn] {
  turns.map(turn => OpenTurn { owner: @name_of(turn.owner) })
}

pub spec fn Renaming.keeps_seat(self, before: Seat, after: Seat) -> Bool {
  after.group == before.group and after.owner == @name_of(before.owner)
}

// What's under a name afterward, if it had `own`, and the old name had `moved`.
pub spec fn Renaming.amount(self, owner: Text, own: Int, moved: Int) -> Int {
  (if owner == @from { 0 } else { own }) + if owner == @to { moved } else { 0 }
}

// What a share earns for the owner of this name afterward, in millionths.
pub spec fn Renaming.earning(self, share: Share, owner: Text) -> Int {
  if @name_of(share.seat.owner) == owner { share.earned.units } else { 0 }
}

pub spec fn Renaming.dated_turns(self, turns: [DatedTurn]) -> [DatedTurn] {
  turns.map(turn => DatedTurn { owner: @name_of(turn.owner), year: turn.year })
}

// The groups have the same holdings, in the same order, and only their owners' names differ.
pub spec fn Renaming.keeps_groups(self, before: [Group], after: [Group]) -> Bool {
  after.size == before.size and every i, group in after {
    group.holdings.size == before[i].holdings.size and every j, holding in group.holdings {
      holding.owner == @name_of(before[i].holdings[j].owner)
        and holding == Holding { ..before[i].holdings[j], owner: holding.owner }
    }
  }
}

pub fn Renaming.owner(self, owner: Name) -> Name {
  if owner == @from { @to } else { owner }
}

pub fn Renaming.award(self, award: Award) -> Award { Award { ..award, owner: @owner(award.owner) } }

pub proof fn turns_are_renamed(awards: [Award], renaming: Renaming) {
  claim dated_turns_in(awards.map(award => renaming.award(award)))
    == renaming.dated_turns(dated_turns_in(awards))

  if awards.size > 0 { turns_are_renamed(awards[..awards.size - 1], renaming) }
}

pub fn Renaming.group(self, group: Group) -> Group {
  Group {
    holdings: group.holdings.map(holding => Holding { ..holding, owner: @owner(holding.owner) }),
  }
}

pub fn Renaming.seat(self, seat: Seat) -> Seat { Seat { ..seat, owner: @owner(seat.owner) } }

pub spec fn are_in_order(shares: [Share]) -> Bool {
  shares.map(share => (share.seat.group, share.seat.owner)).is_sorted()
}

pub fn Renaming.shares(self, shares: [Share]) -> List<Share> {
  claim has_distinct_seats(result), are_in_order(result)
  claim every share in shares { has_seat(result, @seat(share.seat)) }
  claim every share in result {
    any was in shares { @seat(was.seat) == share.seat }
  }

  claim result.sum(share => share.earned.units) == shares.sum(share => share.earned.units)
  claim every owner: Text {
    result.sum(share => if share.seat.owner == owner { share.earned.units } else { 0 })
      == shares.sum(share => @earning(share, owner))
  }

  // An old book may have two spellings of the owner in one group, whose shares now become one.
  by_seat = shares.group_by(share => @seat(share.seat))
  joined = by_seat.map((seat, own) => Share {
    seat,
    weight: own.sum(share => Int(share.weight)),
    earned: own.sum(share => Credit.units(share.earned.units)),
  })

  proof sum_by_groups(shares, share => @seat(share.seat), by_seat, share => share.earned.units)
  prove joined.map(share => Int(share.earned.units))
    == by_seat.entry_list().map(entry => entry.value.sum(share => share.earned.units))
  prove joined.sum(share => share.earned.units) == shares.sum(share => share.earned.units)
  prove every owner: Text {
    joined.sum(share => if share.seat.owner == owner { share.earned.units } else { 0 })
      == shares.sum(share => @earning(share, owner))
  } by {
    sum_by_groups(shares, share => @seat(share.seat), by_seat, share => @earning(share, owner))
    prove every seat, own in by_seat {
      own.sum(share => @earning(share, owner))
        == if seat.owner == owner { own.sum(share => share.earned.units) } else { 0 }
    }

    prove joined.map(share => if share.seat.owner == owner { Int(share.earned.units) } else { 0 })
      == by_seat.entry_list().map(entry => entry.value.sum(share => @earning(share, owner)))
  }

  // A tie at midseason goes to the earlier share, so the new name has to take its place in order.
  joined.sorted_by(share => (share.seat.group[..], share.seat.owner[..]))
}
