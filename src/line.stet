// Decides who gets the next tag, by their balances in one class or in several. An owner who is due
// a whole tag goes first. Otherwise it chooses the group, and then the owner within it.

part proofs/line

import ./accounts { Accounts, are_balances, are_positions, charge, positions_by }
import ./ledger { Class, Credit, LastTurn, Ledger, OpenTurn, last_turn_rank, later_of }
import ./round {
  Place, Round, Tally, groups_where, is_first, latest, positions_of_group, positions_of_owner,
}
import ./shares { Seat, Share, has_distinct_seats }

// How strong a group's or an owner's claim is. It has credit if an owner's balance is above zero.
data Standing { owed: Credit, last_turn: LastTurn, has_credit: Bool }

// Having waited longer for a coveted tag makes up for being owed this much less, and no more.
const max_passed_over: Credit = 0.5

// Returns the position of the one who goes next, and the earliest of those that tie.
fn first_in_line(standings: [Standing], is_coveted: Bool) -> Int? {
  claim (result is none) == standings.is_empty()
  claim if result is some(at) {
    0 <= at < standings.size
      and is_first(standings[at].place(), standings.map(other => other.place()), is_coveted)
  }

  // This is the one who's owed most, of those who aren't skipped for having no credit.
  leader = try standings.find_min_by(standing => (not standing.has_credit, -standing.owed))
  if not is_coveted { return leader }

  least_owed = standings[leader].owed - max_passed_over
  standings.find_min_by(standing => {
    // Only those who are owed something rotate, or the smallest groups would sink ever deeper in
    // debt.
    is_rotating = standing.owed > 0 and standing.owed >= least_owed
    turn_rank = if is_rotating { standing.last_turn.rank } else { Int.max_value() }
    (not standing.has_credit, turn_rank, -standing.owed)
  })
}

// `share` is a position in the shares that the line was made from.
data Member { share: Size, owner: Text, owed: Credit }
data Party { group: Text, members: List<Member> }

pub type Line {
  is_coveted: Bool,
  parties: List<Party>,
  balances: List<Credit>,           // For each share, its owner's balance across all their groups.
  positions: Map<Text, List<Int>>,  // Where each owner's shares are.
  pub readonly round: ProofOnly<Round>,
}
  claim @is_coveted == @round.is_coveted, has_distinct_seats(@round.shares)
  claim stand_for(@parties, @round)
  claim are_balances(@balances, @round), are_positions(@positions, @round.shares)

// Lines up the seats of `shares`, which are owed what `Accounts.new` says.
pub fn Line.new(
  classes: [Class],
  is_coveted: Bool,
  shares: [Share],
  earnings: [Share],
  holders: [Seat],
  ledger: Ledger,
) -> Line {
  proved require has_distinct_seats(shares)

  claim result.round.starts_from(
    Tally { classes, earnings, holders },
    is_coveted,
    shares,
    ledger.awards,
  )
  claim result.round.passing.is_empty()

  positions = positions_by(shares, seat => seat.owner)
  accounts = Accounts(classes, shares, positions, earnings, holders, ledger)
  spec round = Round { ..accounts.round, is_coveted }
  var members = Map<Text, List<Member>>()
  for at, share in shares {
    invariant every group: Text {
      are_members(
        members.get(group) else [],
        range_list(0, at).filter(i => shares[i].seat.group == group),
        round,
      )
    }

    invariant every _, list in members { list.size > 0 }
    invariant every done in shares[..at] { members.has(done.seat.group) }

    members.get_or_insert(share.seat.group, [])
      .push(Member { share: at, owner: share.seat.owner, owed: accounts.owed[at] })
  }

  parties = members.map((group, list) => Party { group, members: list })
  Line { is_coveted, parties, balances: accounts.balances, positions, round: proof_only(round) }
}

pub fn Line.remove_groups(edit self, names: Set<Text>) {
  claim @round == Round {
    ..old @round,
    passing: old @round.passing + groups_where(old @round.shares, name => names.has(name)),
  }

  spec removed = groups_where(@round.shares, name => names.has(name))
  @parties.retain(party => not names.has(party.group))
  @round = proof_only(Round { ..@round, passing: @round.passing + removed })
}

// Gives out one tag, and returns the position of the share that holds it, or none if no group is in
// line. A coveted tag is recorded in the ledger as its holder's turn.
pub fn Line.serve(edit self, edit ledger: Ledger) -> Size? {
  proved require ledger.awards == @round.earlier

  claim ledger.awards == old ledger.awards
  claim match result {
    some(at) => at < @round.shares.size
      and (old @round).is_next(@round.shares[at].seat, old ledger.open_turns)
      and @round == Round { ..old @round, holders: old @round.holders + [@round.shares[at].seat] }
      and ledger.open_turns
        == old ledger.open_turns
          + if @round.is_coveted { [OpenTurn { owner: @round.shares[at].seat.owner }] } else { [] }
    none => @round == old @round
      and ledger.open_turns == old ledger.open_turns
      and every share in @round.shares { @round.passing.has(share.seat.group) }
  }

  (party, member) = try @next(ledger)
  spec before = @parties
  edit holder = @parties[party].members[member]
  holder.owed -= 1
  charge(edit @balances, @positions[holder.owner])
  if @is_coveted { ledger.record_turn(holder.owner) }
  at = holder.share
  spec served = Round { ..@round, holders: @round.holders + [@round.shares[at].seat] }
  proof charge_keeps_parties(before, @parties, party, member, @round, served)
  proof charge_keeps_balances(old @balances, @balances, at, @round, served)
  @round = proof_only(served)
  at
}

// Returns the position of the party that goes next, and of the member within it.
fn Line.next(self, ledger: Ledger) -> (Int, Int)? {
  proved require ledger.awards == @round.earlier

  claim match result {
    some((party, member)) => 0 <= party < @parties.size
      and 0 <= member < @parties[party].members.size
      and @round.is_next(
        @round.shares[@parties[party].members[member].share].seat,
        ledger.open_turns,
      )
    none => @parties.is_empty()
  }

  if @next_due_whole_tag() is some((party, member)) {
    proof whole_tag_is_next(self, party, member, ledger.open_turns)
    return (party, member)
  }

  (party, member) = try @next_by_group(ledger)
  proof first_in_group_is_next(self, party, member, ledger.open_turns)
  (party, member)
}

// Of the owners who are due a whole tag, finds the one with the largest balance, in the group where
// they're owed most.
fn Line.next_due_whole_tag(self) -> (Int, Int)? {
  claim @is_due_or_none(result)
  claim every party in @parties {
    every member in party.members { @yields(member, result) }
  }

  // This is much quicker than visiting each party.
  if @balances.all(balance => balance < 1) { return none }

  var first: (Int, Int)? = none
  for i, party in @parties {
    invariant @is_due_or_none(first)

    for j, member in party.members {
      invariant @is_due_or_none(first)
      invariant every done in @parties[..i] {
        every own in done.members { @yields(own, first) }
      }

      invariant every own in party.members[..j] { @yields(own, first) }

      if @balances[member.share] < 1 { continue }
      if first is some((p, m)) and not @outranks(member, @parties[p].members[m]) { continue }
      first = (i, j)
    }
  }

  first
}

fn Line.outranks(self, member: Member, other: Member) -> Bool {
  (own, theirs) = (@balances[member.share], @balances[other.share])
  if own != theirs { return own > theirs }
  if member.owner != other.owner { member.owner < other.owner } else { member.owed > other.owed }
}

// Finds the party that's first in line, and the member who's first within it.
fn Line.next_by_group(self, ledger: Ledger) -> (Int, Int)? {
  proved require ledger.awards == @round.earlier

  claim match result {
    some((party, member)) => 0 <= party < @parties.size
      and 0 <= member < @parties[party].members.size
      and @round.wrongs_nobody(
        @parties[party].members[member].share,
        @parties[party].group,
        ledger.open_turns,
      )
    none => @parties.is_empty()
  }

  groups = @parties.map(party => party.standing(@balances, ledger))
  prove every i, party in @parties {
    groups[i].place() == @round.group_place(party.group, ledger.open_turns)
  } by {
    place_of_party(party, @round, ledger.open_turns)
  }

  party = try first_in_line(groups, @is_coveted)
  members = @parties[party].members
  owners = members.map(member => member.standing(@balances, ledger))
  member = first_in_line(owners, @is_coveted) else panic("a group has an owner")
  spec places = groups.map(group => group.place())
  proof parties_are_the_line(@parties, places, @round, ledger.open_turns)
  proof first_of_same_places(
    groups[party].place(),
    places,
    @round.groups_in_line(ledger.open_turns),
    @is_coveted,
  )
  prove every i, own in members {
    owners[i].place() == @round.seat_place(own.share, ledger.open_turns)
  }

  prove owners.map(owner => owner.place())
    == @round.seats_of(@parties[party].group, ledger.open_turns)
  (party, member)
}

fn Member.standing(self, balances: [Credit], ledger: Ledger) -> Standing {
  claim result.owed == @owed
    and result.last_turn.rank == last_turn_rank(ledger.awards, ledger.open_turns, @owner)
  claim result.has_credit == (balances[@share] > 0)

  Standing { owed: @owed, last_turn: ledger.last_turn(@owner), has_credit: balances[@share] > 0 }
}

// A group's last turn is the latest of any of its owners, so regrouping can't jump the line.
fn Party.standing(self, balances: [Credit], ledger: Ledger) -> Standing {
  claim result.owed.units == @members.sum(member => member.owed.units)
  claim result.last_turn.rank == latest(
    @members.map(member => last_turn_rank(ledger.awards, ledger.open_turns, member.owner))
  )
  claim result.has_credit == any member in @members { balances[member.share] > 0 }

  var total = Standing { owed: 0, last_turn: LastTurn.not_yet(), has_credit: false }
  for member in @members {
    own = member.standing(balances, ledger)
    total = Standing {
      owed: total.owed + own.owed,
      last_turn: later_of(total.last_turn, own.last_turn),
      has_credit: total.has_credit or own.has_credit,
    }
  }

  total
}
