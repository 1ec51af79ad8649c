// Decides who gets the next tag, by their balances in one class or in several. An owner who is due
// a whole tag goes first. Otherwise it chooses the group, and then the owner within it.

part proofs/line

import ./ledger { Award, Class, Credit, Ledger, credit_in, last_turn_in, no_turn }
import ./round {
  Place, Round, Tally, gain_at, gain_in, groups_where, is_brought_from, is_divided, is_first,
  latest, positions_of_group, positions_of_owner,
}
import ./shares { Seat, Share, has_distinct_seats, is_proportional }

// How strong a group's or an owner's claim is. It has credit if an owner's balance is above zero.
data Standing { owed: Credit, last_turn: Int, has_credit: Bool }

// Having waited longer for a coveted tag makes up for being owed this much less, and no more.
const max_passed_over: Credit = 0.5

// Returns the position of the one who goes next, and the earliest of those that tie.
fn first_in_line(standings: [Standing], is_coveted: Bool) -> Int? {
  claim (result is none) == standings.is_empty()
  claim if result is some(at) {
    0 <= at < standings.size
      and is_first(standings[at].place(), standings.map(other => other.place()), is_coveted)
  }

  // This is the one who's owed most, of those who aren't skipped for having no credit.
  leader = try standings.find_min_by(standing => (not standing.has_credit, -standing.owed))
  if not is_coveted { return leader }

  least_owed = standings[leader].owed - max_passed_over
  standings.find_min_by(standing => {
    // Only those who are owed something rotate, or the smallest groups would sink ever deeper in
    // debt.
    is_rotating = standing.owed > 0 and standing.owed >= least_owed
    turn = if is_rotating { standing.last_turn } else { Int.max_value() }
    (not standing.has_credit, turn, -standing.owed)
  })
}

// `share` is a position in the shares that the line was made from.
data Member { share: Size, owner: Text, owed: Credit }
data Party { group: Text, members: List<Member> }

pub type Line {
  is_coveted: Bool,
  parties: List<Party>,
  balances: List<Credit>,           // For each share, its owner's balance across all their groups.
  positions: Map<Text, List<Int>>,  // Where each owner's shares are.
  pub readonly round: ProofOnly<Round>,
}
  claim @is_coveted == @round.is_coveted, has_distinct_seats(@round.shares)
  claim stand_for(@parties, @round)
  claim are_balances(@balances, @round), are_positions(@positions, @round.shares)

// Lines up the seats of `shares`. Each is owed its part of its owner's credit in each of the
// classes, and what it has in `earnings`, less a tag for each time that it's in `holders`.
pub fn Line.new(
  classes: [Class],
  is_coveted: Bool,
  shares: [Share],
  earnings: [Share],
  holders: [Seat],
  ledger: Ledger,
) -> Line {
  proved require has_distinct_seats(shares)

  claim result.round.starts_from(
    Tally { classes, earnings, holders },
    is_coveted,
    shares,
    ledger.awards,
  )
  claim result.round.passing.is_empty()

  positions = positions_by_owner(shares)
  brought = classes.map(class => credit_brought(class, shares, positions, ledger))
  seat_gains = gains_by_seat(earnings, holders)
  spec round = Round {
    classes,
    is_coveted,
    earlier: ledger.awards,
    shares,
    brought,
    earnings,
    holders,
    passing: [],
  }

  var members = Map<Text, List<Member>>()
  for at, share in shares {
    invariant every group: Text {
      are_members(
        members.get(group) else [],
        range_list(0, at).filter(i => shares[i].seat.group == group),
        round,
      )
    }

    invariant every _, list in members { list.size > 0 }
    invariant every done in shares[..at] { members.has(done.seat.group) }

    owed = brought.sum(parts => parts[at]) + (seat_gains.get(share.seat) else 0)
    members.get_or_insert(share.seat.group, [])
      .push(Member { share: at, owner: share.seat.owner, owed })
  }

  parties = members.map((group, list) => Party { group, members: list })
  gains = gains_by_owner(earnings, holders)
  balances = shares.map(share => {
    credit_across(classes, share.seat.owner, ledger) + (gains.get(share.seat.owner) else 0)
  })

  Line { is_coveted, parties, balances, positions, round: proof_only(round) }
}

fn credit_across(classes: [Class], owner: Text, ledger: Ledger) -> Credit {
  claim result.units == classes.sum(class => credit_in(ledger.awards, owner, class))

  classes.sum(class => ledger.credit(owner, class))
}

// Returns what each seat earns, less the tags that it holds.
fn gains_by_seat(shares: [Share], holders: [Seat]) -> Map<Seat, Credit> {
  claim every seat: Seat {
    (result.get(seat) else 0).units == gain_at(shares, holders, seat)
  }

  var gains = Map<Seat, Credit>()
  for share in shares { gains.get_or_insert(share.seat, 0) += share.earned }
  for seat in holders { gains.get_or_insert(seat, 0) -= 1 }
  gains
}

// Returns what each owner earns in all their groups, less the tags that they hold.
fn gains_by_owner(shares: [Share], holders: [Seat]) -> Map<Text, Credit> {
  claim every owner: Text {
    (result.get(owner) else 0).units == gain_in(shares, holders, owner)
  }

  var gains = Map<Text, Credit>()
  for share in shares { gains.get_or_insert(share.seat.owner, 0) += share.earned }
  for seat in holders { gains.get_or_insert(seat.owner, 0) -= 1 }
  gains
}

pub fn positions_by_owner(shares: [Share]) -> Map<Text, List<Int>> {
  claim are_positions(result, shares)

  var positions = Map<Text, List<Int>>()
  for at, share in shares {
    invariant every owner: Text {
      (positions.get(owner) else []) == range_list(0, at).filter(i => shares[i].seat.owner == owner)
    }

    invariant every done in shares[..at] { positions.has(done.seat.owner) }

    positions.get_or_insert(share.seat.owner, []).push(at)
  }

  positions
}

// Returns the earlier credit that goes with each share. An owner who is in several groups brings a
// part to each, by weight, so that it isn't counted twice.
fn credit_brought(
  class: Class,
  shares: [Share],
  positions: Map<Text, List<Int>>,
  ledger: Ledger,
) -> List<Credit> {
  proved require are_positions(positions, shares)
  claim is_brought_from(result, shares, ledger.awards, class)

  var brought = List.filled(shares.size, Credit(0))
  for owner, own in positions {
    invariant brought.size == shares.size
    invariant every other, _ in positions {
      _rest.has(other)
        or is_divided(
          credit_in(ledger.awards, other, class),
          positions_of_owner(shares, other),
          brought,
          shares,
        )
    }

    parts = ledger.credit(owner, class).split_by_weights(own.map(at => shares[at].weight))
      else panic("every weight is positive")
    spec before = brought
    prove own.all_distinct(at => at)
    prove every at in own { 0 <= at < shares.size and shares[at].seat.owner == owner }
    for index, at in own {
      invariant brought.size == shares.size
      invariant every i in 0..index { brought[own[i]] == parts[i] }
      invariant every i in 0..shares.size {
        shares[i].seat.owner == owner or brought[i] == before[i]
      }

      brought[at] = parts[index]
    }

    spec credit = credit_in(ledger.awards, owner, class)
    spec total = own.sum(at => shares[at].weight)
    prove own.map(at => brought[at]) == parts
    prove own.sum(at => brought[at].units) == parts.sum(part => part.units)
    prove total == own.map(at => shares[at].weight).sum()
    prove every at in own {
      is_proportional(brought[at].units, credit, shares[at].weight, total)
    }

    prove own.sum(at => brought[at].units) == credit
    prove is_divided(credit, own, brought, shares)
    proof others_stay_divided(owner, before, brought, shares, ledger.awards, class)
  }

  brought
}

pub fn Line.balances_by_owner(self) -> Map<Text, Credit> {
  claim every share in @round.shares {
    (result.get(share.seat.owner) else 0).units == @round.balance(share.seat.owner)
  }

  var balances = Map<Text, Credit>()
  for owner, own in @positions {
    invariant every other, _ in @positions {
      _rest.has(other) or (balances.get(other) else 0).units == @round.balance(other)
    }

    at = own[0]
    prove positions_of_owner(@round.shares, owner).has(at)
    balances[owner] = @balances[at]
  }

  balances
}

// Returns what each group in line is owed.
pub fn Line.owed_by_group(self) -> Map<Text, Credit> {
  claim every share in @round.shares {
    @round.passing.has(share.seat.group)
      or (result.get(share.seat.group) else 0).units == @round.owed_to(share.seat.group)
  }

  var owed = Map<Text, Credit>()
  for at, party in @parties {
    invariant every done in @parties[..at] {
      (owed.get(done.group) else 0).units == @round.owed_to(done.group)
    }

    prove party.members.map(member => Int(member.owed.units))
      == positions_of_group(@round.shares, party.group).map(i => @round.owed(i))
    owed[party.group] = party.members.sum(member => member.owed)
  }

  owed
}

pub fn Line.remove_groups(edit self, names: Set<Text>) {
  claim @round == Round {
    ..old @round,
    passing: old @round.passing + groups_where(old @round.shares, name => names.has(name)),
  }

  spec removed = groups_where(@round.shares, name => names.has(name))
  @parties.retain(party => not names.has(party.group))
  @round = proof_only(Round { ..@round, passing: @round.passing + removed })
}

// Gives out one tag, and returns the position of the share that holds it, or none if no group is in
// line. A coveted tag is recorded in the ledger as its holder's turn.
pub fn Line.serve(edit self, edit ledger: Ledger) -> Size? {
  proved require ledger.awards == @round.earlier

  claim ledger.awards == old ledger.awards
  claim match result {
    some(at) => at < @round.shares.size
      and (old @round).is_next(@round.shares[at].seat, old ledger.turns)
      and @round == Round { ..old @round, holders: old @round.holders + [@round.shares[at].seat] }
      and ledger.turns
        == old ledger.turns
          + if @round.is_coveted { [Text(@round.shares[at].seat.owner)] } else { [] }
    none => @round == old @round
      and ledger.turns == old ledger.turns
      and every share in @round.shares { @round.passing.has(share.seat.group) }
  }

  (party, member) = try @next(ledger)
  spec before = @parties
  edit holder = @parties[party].members[member]
  holder.owed -= 1
  charge(edit @balances, @positions[holder.owner])
  if @is_coveted { ledger.record_turn(holder.owner) }
  at = holder.share
  spec served = Round { ..@round, holders: @round.holders + [@round.shares[at].seat] }
  proof charge_keeps_parties(before, @parties, party, member, @round, served)
  proof charge_keeps_balances(old @balances, @balances, at, @round, served)
  @round = proof_only(served)
  at
}

// Takes a whole tag off the balance at each position.
pub fn charge(edit balances: List<Credit>, positions: [Int]) {
  claim balances.size == old balances.size
  claim every at, balance in balances {
    balance.units == (old balances)[at].units - 1_000_000 * positions.count_of(at)
  }

  for at in positions { balances[at] -= 1 }
}

// Returns the position of the party that goes next, and of the member within it.
fn Line.next(self, ledger: Ledger) -> (Int, Int)? {
  proved require ledger.awards == @round.earlier

  claim match result {
    some((party, member)) => 0 <= party < @parties.size
      and 0 <= member < @parties[party].members.size
      and @round.is_next(@round.shares[@parties[party].members[member].share].seat, ledger.turns)
    none => @parties.is_empty()
  }

  if @next_due_whole_tag() is some((party, member)) {
    proof whole_tag_is_next(self, party, member, ledger.turns)
    return (party, member)
  }

  (party, member) = try @next_by_group(ledger)
  proof first_in_group_is_next(self, party, member, ledger.turns)
  (party, member)
}

// Of the owners who are due a whole tag, finds the one with the largest balance, in the group where
// they're owed most.
fn Line.next_due_whole_tag(self) -> (Int, Int)? {
  claim @is_due_or_none(result)
  claim every party in @parties {
    every member in party.members { @yields(member, result) }
  }

  // This is much quicker than visiting each party.
  if @balances.all(balance => balance < 1) { return none }

  var first: (Int, Int)? = none
  for i, party in @parties {
    invariant @is_due_or_none(first)

    for j, member in party.members {
      invariant @is_due_or_none(first)
      invariant every done in @parties[..i] {
        every own in done.members { @yields(own, first) }
      }

      invariant every own in party.members[..j] { @yields(own, first) }

      if @balances[member.share] < 1 { continue }
      if first is some((p, m)) and not @outranks(member, @parties[p].members[m]) { continue }
      first = (i, j)
    }
  }

  first
}

fn Line.outranks(self, member: Member, other: Member) -> Bool {
  (own, theirs) = (@balances[member.share], @balances[other.share])
  if own != theirs { return own > theirs }
  if member.owner != other.owner { member.owner < other.owner } else { member.owed > other.owed }
}

// Finds the party that's first in line, and the member who's first within it.
fn Line.next_by_group(self, ledger: Ledger) -> (Int, Int)? {
  proved require ledger.awards == @round.earlier

  claim match result {
    some((party, member)) => 0 <= party < @parties.size
      and 0 <= member < @parties[party].members.size
      and @round.wrongs_nobody(
        @parties[party].members[member].share,
        @parties[party].group,
        ledger.turns,
      )
    none => @parties.is_empty()
  }

  groups = @parties.map(party => party.standing(@balances, ledger))
  prove every i, party in @parties {
    groups[i].place() == @round.group_place(party.group, ledger.turns)
  } by {
    place_of_party(party, @round, ledger.turns)
  }

  party = try first_in_line(groups, @is_coveted)
  members = @parties[party].members
  owners = members.map(member => member.standing(@balances, ledger))
  member = first_in_line(owners, @is_coveted) else panic("a group has an owner")
  spec places = groups.map(group => group.place())
  proof parties_are_the_line(@parties, places, @round, ledger.turns)
  proof first_of_same_places(
    groups[party].place(),
    places,
    @round.groups_in_line(ledger.turns),
    @is_coveted,
  )
  prove every i, own in members {
    owners[i].place() == @round.seat_place(own.share, ledger.turns)
  }

  prove owners.map(owner => owner.place()) == @round.seats_of(@parties[party].group, ledger.turns)
  (party, member)
}

fn Member.standing(self, balances: [Credit], ledger: Ledger) -> Standing {
  claim result.owed == @owed
    and result.last_turn == last_turn_in(ledger.awards, ledger.turns, @owner)
  claim result.has_credit == (balances[@share] > 0)

  Standing { owed: @owed, last_turn: ledger.last_turn(@owner), has_credit: balances[@share] > 0 }
}

// A group's last turn is the latest of any of its owners, so regrouping can't jump the line.
fn Party.standing(self, balances: [Credit], ledger: Ledger) -> Standing {
  claim result.owed.units == @members.sum(member => member.owed.units)
  claim result.last_turn
    == latest(@members.map(member => last_turn_in(ledger.awards, ledger.turns, member.owner)))
  claim result.has_credit == any member in @members { balances[member.share] > 0 }

  var total = Standing { owed: 0, last_turn: no_turn, has_credit: false }
  for member in @members {
    own = member.standing(balances, ledger)
    total = Standing {
      owed: total.owed + own.owed,
      last_turn: max(total.last_turn, own.last_turn),
      has_credit: total.has_credit or own.has_credit,
    }
  }

  total
}
