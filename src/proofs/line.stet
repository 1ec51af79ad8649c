// The terms and lemmas that tie a Line to the Round that it stands for.

part of line

spec fn Standing.place(self) -> Place {
  Place { owed: @owed.units, turn_rank: @last_turn.rank, has_credit: @has_credit }
}

// The members are the shares at these positions, and each is owed what the round says.
spec fn are_members(members: [Member], positions: [Int], round: Round) -> Bool {
  members.size == positions.size and every i, member in members {
    member.share == positions[i]
      and member.share < round.shares.size
      and member.owner == round.shares[member.share].seat.owner
      and member.owed.units == round.owed(member.share)
  }
}

spec fn Party.stands_for(self, round: Round) -> Bool {
  not round.passing.has(@group)
    and @members.size > 0
    and are_members(@members, positions_of_group(round.shares, @group), round)
}

// There's one party for each group that's in line.
spec fn stand_for(parties: [Party], round: Round) -> Bool {
  parties.all_distinct(party => party.group)
    and (every party in parties { party.stands_for(round) })
    and every share in round.shares {
      round.passing.has(share.seat.group)
        or any party in parties { party.group == share.seat.group }
    }
}

proof fn place_of_party(party: Party, round: Round, turns: [OpenTurn]) {
  require party.stands_for(round)
  claim round.group_place(party.group, turns) == Place {
    owed: party.members.sum(member => member.owed.units),
    turn_rank: latest(
      party.members.map(member => last_turn_rank(round.earlier, turns, member.owner))
    ),
    has_credit: any member in party.members { round.has_credit(member.share) },
  }

  positions = positions_of_group(round.shares, party.group)
  prove party.members.map(member => Int(member.owed.units)) == positions.map(at => round.owed(at))
  prove party.members.map(member => last_turn_rank(round.earlier, turns, member.owner))
    == positions.map(at => round.turn_rank(at, turns))
}

proof fn positions_are_exact(shares: [Share], group: Text) {
  claim every at: Int {
    positions_of_group(shares, group).has(at)
      == (0 <= at < shares.size and shares[at].seat.group == group)
  }

  claim positions_of_group(shares, group).all_distinct(at => at)
}

// Charging one member a tag is what the round does when it adds that seat to its holders.
proof fn charge_keeps_parties(
  before: [Party],
  after: [Party],
  party: Int,
  member: Int,
  round: Round,
  served: Round,
) {
  require stand_for(before, round), has_distinct_seats(round.shares)
  require 0 <= party < before.size, 0 <= member < before[party].members.size
  require served == Round {
    ..round,
    holders: round.holders + [round.shares[before[party].members[member].share].seat],
  }

  require after.size == before.size
  require every i in 0..after.size {
    after[i].group == before[i].group
      and after[i].members.size == before[i].members.size
      and every j, own in before[i].members {
        after[i].members[j].share == own.share
          and after[i].members[j].owner == own.owner
          and after[i].members[j].owed.units
            == own.owed.units - if i == party and j == member { 1_000_000 } else { 0 }
      }
  }

  claim stand_for(after, served)

  charged = before[party].members[member].share
  positions_are_exact(round.shares, before[party].group)
  prove every at in 0..round.shares.size {
    served.owed(at) == round.owed(at) - if at == charged { 1_000_000 } else { 0 }
  }
}

// It comes off the owner's balance in each of their groups.
proof fn charge_keeps_balances(
  before: [Credit],
  after: [Credit],
  charged: Int,
  round: Round,
  served: Round,
) {
  require are_balances(before, round), 0 <= charged < round.shares.size
  require served == Round { ..round, holders: round.holders + [round.shares[charged].seat] }
  require after.size == before.size
  require every at, balance in after {
    balance.units
      == before[at].units
        - 1_000_000 * positions_of_owner(round.shares, round.shares[charged].seat.owner)
          .count_of(at)
  }

  claim are_balances(after, served)

  owner = round.shares[charged].seat.owner
  prove every at, share in round.shares {
    positions_of_owner(round.shares, owner).count_of(at)
      == if share.seat.owner == owner { 1 } else { 0 }
  }
}

// If there's a position, it's that of a member who is due a whole tag.
spec fn Line.is_due_or_none(self, first: (Int, Int)?) -> Bool {
  (party, member) = first else return true
  0 <= party < @parties.size
    and 0 <= member < @parties[party].members.size
    and @round.balance(@parties[party].members[member].owner) >= 1_000_000
}

// The member isn't due a whole tag, or has no better right to it than the one at `first`.
spec fn Line.yields(self, member: Member, first: (Int, Int)?) -> Bool {
  own = @round.balance(member.owner)
  if own < 1_000_000 { return true }
  (p, m) = first else return false
  party = @parties.get(p) else return false
  best = party.members.get(m) else return false
  if own != @round.balance(best.owner) { return own < @round.balance(best.owner) }
  if member.owner != best.owner { best.owner < member.owner } else { member.owed <= best.owed }
}

// Each share that's in line has a member.
proof fn share_has_member(parties: [Party], round: Round, at: Int) {
  require stand_for(parties, round), 0 <= at < round.shares.size
  claim round.passing.has(round.shares[at].seat.group) or any party in parties {
    party.group == round.shares[at].seat.group and any member in party.members {
      member.share == at
        and member.owner == round.shares[at].seat.owner
        and member.owed.units == round.owed(at)
    }
  }

  positions_are_exact(round.shares, round.shares[at].seat.group)
}

proof fn whole_tag_is_next(line: Line, party: Int, member: Int, turns: [OpenTurn]) {
  require line.is_due_or_none((party, member))
  require every other in line.parties {
    every own in other.members { line.yields(own, (party, member)) }
  }

  claim line.round.is_next(line.round.shares[line.parties[party].members[member].share].seat, turns)

  round = line.round
  best = line.parties[party].members[member]
  prove every at, share in round.shares {
    round.passing.has(share.seat.group)
      or (round.balance(share.seat.owner) <= round.balance(best.owner)
        and (share.seat.owner != best.owner or round.owed(at) <= round.owed(best.share)))
  } by {
    share_has_member(line.parties, round, at)
  }
}

proof fn first_in_group_is_next(line: Line, party: Int, member: Int, turns: [OpenTurn]) {
  require 0 <= party < line.parties.size, 0 <= member < line.parties[party].members.size
  require every other in line.parties {
    every own in other.members { line.yields(own, none) }
  }

  require line.round.wrongs_nobody(
    line.parties[party].members[member].share,
    line.parties[party].group,
    turns,
  )
  claim line.round.is_next(line.round.shares[line.parties[party].members[member].share].seat, turns)

  round = line.round
  first = line.parties[party].members[member]
  group = line.parties[party].group
  prove every at, share in round.shares {
    round.passing.has(share.seat.group) or round.balance(share.seat.owner) < 1_000_000
  } by {
    share_has_member(line.parties, round, at)
  }

  prove every at in 0..round.shares.size {
    if not round.passing.has(round.shares[at].seat.group) and round.has_credit(at) {
      round.has_credit(first.share)
    }
  } by {
    credit_goes_first(round, first.share, group, at, turns)
  }
}

// If anyone in line has credit, so does the first group, and so does its first owner.
proof fn credit_goes_first(round: Round, first: Int, group: Text, other: Int, turns: [OpenTurn]) {
  require round.wrongs_nobody(first, group, turns)
  require 0 <= other < round.shares.size
  require not round.passing.has(round.shares[other].seat.group), round.has_credit(other)
  claim round.has_credit(first)

  theirs = round.shares[other].seat.group
  prove round.group_place(theirs, turns).has_credit
  prove round.groups_in_line(turns).has(round.group_place(theirs, turns))
  prove any place in round.seats_of(group, turns) { place.has_credit }
}

// The round lists a group once for each of its seats, and the line lists it once.
proof fn parties_are_the_line(parties: [Party], places: [Place], round: Round, turns: [OpenTurn]) {
  require stand_for(parties, round), places.size == parties.size
  require every i, party in parties { places[i] == round.group_place(party.group, turns) }
  claim every place in places { round.groups_in_line(turns).has(place) }
  claim every place in round.groups_in_line(turns) { places.has(place) }

  prove every party in parties {
    round.groups_in_line(turns).has(round.group_place(party.group, turns))
  } by {
    prove round.shares[party.members[0].share].seat.group == party.group
  }
}

proof fn first_of_same_places(chosen: Place, line: [Place], same: [Place], is_coveted: Bool) {
  require every place in line { same.has(place) }
  require every place in same { line.has(place) }
  require is_first(chosen, line, is_coveted)
  claim is_first(chosen, same, is_coveted)
}
