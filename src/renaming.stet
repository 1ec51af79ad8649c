// Changes an owner's name in each kind of record that has one.

import ./groups { Group }
import ./land { Holding, Name }
import ./ledger { Award }
import ./shares { Seat, Share }

pub data Renaming { from: Name, to: Name }

pub fn Renaming.owner(self, owner: Name) -> Name {
  if owner == @from { @to } else { owner }
}

pub fn Renaming.award(self, award: Award) -> Award { Award { ..award, owner: @owner(award.owner) } }

pub fn Renaming.group(self, group: Group) -> Group {
  Group {
    holdings: group.holdings.map(holding => Holding { ..holding, owner: @owner(holding.owner) }),
  }
}

pub fn Renaming.seat(self, seat: Seat) -> Seat { Seat { ..seat, owner: @owner(seat.owner) } }

// A tie at midseason goes to the earlier share, so they're put back in order of group and owner.
pub fn Renaming.shares(self, shares: [Share]) -> List<Share> {
  shares
    .map(share => Share { ..share, seat: @seat(share.seat) })
    .sorted_by(share => (share.seat.group[..], share.seat.owner[..]))
}
