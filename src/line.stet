// Decides who gets the next tag of one class: first the group, and then the owner within it.

import ./ledger { Class, Credit, Ledger, Year, no_turn }
import ./shares { Seat, Share }

// How strong a group's or an owner's claim is.
data Standing { owed: Credit, last_turn: i32 }

// Returns the position of the one who goes next, and the earliest of those that tie.
fn first_in_line(standings: [Standing], is_coveted: Bool) -> Int? {
  claim (result is none) == standings.is_empty()
  claim if result is some(at) {
    0 <= at < standings.size
      and every other in standings { not is_passed_over(other, standings[at], is_coveted) }
  }

  standings.find_min_by(standing => {
    // Only those who are owed something rotate, or the smallest groups would sink ever deeper in
    // debt.
    is_rotating = is_coveted and standing.owed > 0
    (if is_rotating { Int(standing.last_turn) } else { Int.max_value() }, -standing.owed)
  })
}

// It would wrong `other` to give the tag to `chosen`.
spec fn is_passed_over(other: Standing, chosen: Standing, is_coveted: Bool) -> Bool {
  if other.owed > 0 and chosen.owed <= 0 { return true }
  if is_coveted {
    other.owed > 0 and other.last_turn < chosen.last_turn
  } else {
    other.owed > chosen.owed
  }
}

// `share` is a position in the shares that the line was made from.
data Member { share: Size, owner: Text, owed: Credit }
data Party { group: Text, members: List<Member> }

pub type Line { is_coveted: Bool, parties: List<Party> }

// Each seat is owed its part of its owner's credit in the ledger, and what it earned this season,
// less a tag for each time that it's in `holders`.
pub fn Line.new(
  class: Class,
  is_coveted: Bool,
  shares: [Share],
  holders: [Seat],
  ledger: Ledger,
) -> Line {
  brought = credit_brought(class, shares, ledger)
  var held = Map<Seat, Int>()
  for seat in holders { held.increment(seat) }

  var members = Map<Text, List<Member>>()
  for at, share in shares {
    owed = brought[at] + share.earned - Credit(held.get(share.seat) else 0)
    members.get_or_insert(share.seat.group, [])
      .push(Member { share: at, owner: share.seat.owner, owed })
  }

  Line { is_coveted, parties: members.map((group, list) => Party { group, members: list }) }
}

// Returns the earlier credit that goes with each share. An owner who is in several groups brings a
// part to each, by weight, so that it isn't counted twice.
fn credit_brought(class: Class, shares: [Share], ledger: Ledger) -> List<Credit> {
  var positions = Map<Text, List<Int>>()
  for at, share in shares { positions.get_or_insert(share.seat.owner, []).push(at) }

  var brought = List.filled(shares.size, Credit(0))
  for owner, own in positions {
    parts = ledger.credit(owner, class).split_by_weights(own.map(at => shares[at].weight))
      else panic("every weight is positive")
    for index, at in own { brought[at] = parts[index] }
  }

  brought
}

pub fn Line.remove_groups(edit self, names: Set<Text>) {
  @parties.retain(party => not names.has(party.group))
}

// Gives out one tag, and returns the position of the share that holds it, or none if no group is in
// line. A coveted tag is recorded in the ledger as its holder's turn.
pub fn Line.serve(edit self, edit ledger: Ledger, year: Year) -> Size? {
  groups = @parties.map(party => party.standing(ledger))
  edit members = @parties[try first_in_line(groups, @is_coveted)].members
  owners = members.map(member => member.standing(ledger))
  edit holder = members[first_in_line(owners, @is_coveted) else panic("a group has an owner")]

  holder.owed -= 1
  if @is_coveted { ledger.record_turn(holder.owner, year) }
  holder.share
}

fn Member.standing(self, ledger: Ledger) -> Standing {
  Standing {
    owed: @owed,
    last_turn: if ledger.last_turn(@owner) is some(year) { i32(year) } else { no_turn },
  }
}

// A group's last turn is the latest of any of its owners, so regrouping can't jump the line.
fn Party.standing(self, ledger: Ledger) -> Standing {
  var total = Standing { owed: 0, last_turn: no_turn }
  for member in @members {
    own = member.standing(ledger)
    total = Standing { owed: total.owed + own.owed, last_turn: max(total.last_turn, own.last_turn) }
  }

  total
}
