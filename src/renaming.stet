// Changes an owner's name in each kind of record that has one.

import ./groups { Group }
import ./land { Holding, Name }
import ./ledger { Award, Credit }
import ./shares { Seat, Share }

pub data Renaming { from: Name, to: Name }

pub fn Renaming.owner(self, owner: Name) -> Name {
  if owner == @from { @to } else { owner }
}

pub fn Renaming.award(self, award: Award) -> Award { Award { ..award, owner: @owner(award.owner) } }

pub fn Renaming.group(self, group: Group) -> Group {
  Group {
    holdings: group.holdings.map(holding => Holding { ..holding, owner: @owner(holding.owner) }),
  }
}

pub fn Renaming.seat(self, seat: Seat) -> Seat { Seat { ..seat, owner: @owner(seat.owner) } }

pub fn Renaming.shares(self, shares: [Share]) -> List<Share> {
  // An old book may have two spellings of the owner in one group, whose shares now become one.
  var joined = shares.group_by(share => @seat(share.seat)).map((seat, own) => Share {
    seat,
    weight: own.sum(share => Int(share.weight)),
    earned: own.sum(share => Credit.units(share.earned.units)),
  })

  // A tie at midseason goes to the earlier share, so the new name has to take its place in order.
  joined.sort_by(share => (share.seat.group[..], share.seat.owner[..]))
  joined
}
