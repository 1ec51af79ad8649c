// The terms and lemmas that tie a Line to the Round that it stands for.

part of line

spec fn Standing.place(self) -> Place {
  Place { owed: @owed.units, last_turn: @last_turn, has_credit: @has_credit }
}

spec fn are_balances(balances: [Credit], round: Round) -> Bool {
  balances.size == round.shares.size
    and every at, share in round.shares { balances[at].units == round.balance(share.seat.owner) }
}

spec fn are_positions(positions: Map<Text, List<Int>>, shares: [Share]) -> Bool {
  (every owner, own in positions { own == positions_of_owner(shares, owner) })
    and every share in shares { positions.has(share.seat.owner) }
}

// The members are the shares at these positions, and each is owed what the round says.
spec fn are_members(members: [Member], positions: [Int], round: Round) -> Bool {
  members.size == positions.size and every i, member in members {
    member.share == positions[i]
      and member.share < round.shares.size
      and member.owner == round.shares[member.share].seat.owner
      and member.owed.units == round.owed(member.share)
  }
}

spec fn Party.stands_for(self, round: Round) -> Bool {
  not round.passing.has(@group)
    and @members.size > 0
    and are_members(@members, positions_of_group(round.shares, @group), round)
}

// There's one party for each group that's in line.
spec fn stand_for(parties: [Party], round: Round) -> Bool {
  parties.all_distinct(party => party.group)
    and (every party in parties { party.stands_for(round) })
    and every share in round.shares {
      round.passing.has(share.seat.group)
        or any party in parties { party.group == share.seat.group }
    }
}

proof fn place_of_party(party: Party, round: Round, turns: [Turn]) {
  require party.stands_for(round)
  claim round.group_place(party.group, turns) == Place {
    owed: party.members.sum(member => member.owed.units),
    last_turn: latest(party.members.map(member => last_turn_in(turns, member.owner))),
    has_credit: any member in party.members { round.has_credit(member.share) },
  }

  positions = positions_of_group(round.shares, party.group)
  prove party.members.map(member => Int(member.owed.units)) == positions.map(at => round.owed(at))
  prove party.members.map(member => last_turn_in(turns, member.owner))
    == positions.map(at => round.last_turn(at, turns))
}

proof fn positions_are_exact(shares: [Share], group: Text) {
  claim every at: Int {
    positions_of_group(shares, group).has(at)
      == (0 <= at < shares.size and shares[at].seat.group == group)
  }

  claim positions_of_group(shares, group).all_distinct(at => at)
}

// Dividing one owner's credit leaves the others' as it was.
proof fn others_stay_divided(
  owner: Text,
  before: [Credit],
  after: [Credit],
  shares: [Share],
  earlier: [Award],
  class: Class,
) {
  require before.size == shares.size, after.size == shares.size
  require every i in 0..shares.size { shares[i].seat.owner == owner or after[i] == before[i] }
  claim every other: Text {
    if other != owner
        and is_divided(
          credit_in(earlier, other, class),
          positions_of_owner(shares, other),
          before,
          shares,
        ) {
      is_divided(credit_in(earlier, other, class), positions_of_owner(shares, other), after, shares)
    }
  }
}

// Charging one member a tag is what the round does when it adds that seat to its holders.
proof fn charge_keeps_parties(
  before: [Party],
  after: [Party],
  party: Int,
  member: Int,
  round: Round,
  served: Round,
) {
  require stand_for(before, round), has_distinct_seats(round.shares)
  require 0 <= party < before.size, 0 <= member < before[party].members.size
  require served == Round {
    ..round,
    holders: round.holders + [round.shares[before[party].members[member].share].seat],
  }

  require after.size == before.size
  require every i in 0..after.size {
    after[i].group == before[i].group
      and after[i].members.size == before[i].members.size
      and every j, own in before[i].members {
        after[i].members[j].share == own.share
          and after[i].members[j].owner == own.owner
          and after[i].members[j].owed.units
            == own.owed.units - if i == party and j == member { 1_000_000 } else { 0 }
      }
  }

  claim stand_for(after, served)

  charged = before[party].members[member].share
  positions_are_exact(round.shares, before[party].group)
  prove every at in 0..round.shares.size {
    served.owed(at) == round.owed(at) - if at == charged { 1_000_000 } else { 0 }
  }
}
