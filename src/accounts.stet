// Works out each owner's balance, and what each seat is owed, before a round of tags is given out.

part proofs/accounts

import ./ledger { Award, Class, Credit, Ledger, credit_in }
import ./round { Round, Tally, gain_at, gain_in, is_brought_from, is_divided, positions_of_owner }
import ./shares { Seat, Share, is_proportional }

pub type Accounts {
  pub readonly owed: List<Credit>,      // For each share, what its seat is owed.
  pub readonly balances: List<Credit>,  // For each share, its owner's balance in all their groups.
  pub readonly round: ProofOnly<Round>,
}
  claim @owed.size == @round.shares.size, every at, owed in @owed { owed.units == @round.owed(at) }
  claim are_balances(@balances, @round)

pub spec fn are_balances(balances: [Credit], round: Round) -> Bool {
  balances.size == round.shares.size
    and every at, share in round.shares { balances[at].units == round.balance(share.seat.owner) }
}

pub spec fn are_positions(positions: Map<Text, List<Int>>, shares: [Share]) -> Bool {
  (every owner, own in positions { own == positions_of_owner(shares, owner) })
    and every share in shares { positions.has(share.seat.owner) }
}

// Each seat of `shares` is owed its part of its owner's credit in each of the classes, and what it
// has in `earnings`, less a tag for each time that it's in `holders`.
pub fn Accounts.new(
  classes: [Class],
  shares: [Share],
  by_owner: Map<Text, List<Int>>,
  earnings: [Share],
  holders: [Seat],
  ledger: Ledger,
) -> Accounts {
  proved require are_positions(by_owner, shares)

  claim result.round.starts_from(Tally { classes, earnings, holders }, false, shares, ledger.awards)
  claim result.round.passing.is_empty()

  brought = classes.map(class => credit_brought(class, shares, by_owner, ledger))
  spec round = Round {
    classes,
    is_coveted: false,
    earlier: ledger.awards,
    shares,
    brought,
    earnings,
    holders,
    passing: [],
  }

  seat_gains = gains_by_seat(earnings, holders)
  owed = List.filled_by(shares.size, at => {
    brought.sum(parts => parts[at]) + (seat_gains.get(shares[at].seat) else 0)
  })

  gains = gains_by_owner(earnings, holders)
  balances = shares.map(share => {
    credit_across(classes, share.seat.owner, ledger) + (gains.get(share.seat.owner) else 0)
  })

  Accounts { owed, balances, round: proof_only(round) }
}

// Returns the positions of the shares under each name, which is their seat's owner or its group.
pub fn positions_by(shares: [Share], name_of: pure fn(Seat) -> Text) -> Map<Text, List<Int>> {
  claim every name, own in result {
    own == range_list(0, shares.size).filter(at => name_of(shares[at].seat) == name)
  }

  claim every share in shares { result.has(name_of(share.seat)) }

  var positions = Map<Text, List<Int>>()
  for at, share in shares {
    invariant every name: Text {
      (positions.get(name) else [])
        == range_list(0, at).filter(i => name_of(shares[i].seat) == name)
    }

    invariant every done in shares[..at] { positions.has(name_of(done.seat)) }

    positions.get_or_insert(name_of(share.seat), []).push(at)
  }

  positions
}

// Takes a whole tag off the balance at each position.
pub fn charge(edit balances: List<Credit>, positions: [Int]) {
  claim balances.size == old balances.size
  claim every at, balance in balances {
    balance.units == (old balances)[at].units - 1_000_000 * positions.count_of(at)
  }

  for at in positions { balances[at] -= 1 }
}

fn credit_across(classes: [Class], owner: Text, ledger: Ledger) -> Credit {
  claim result.units == classes.sum(class => credit_in(ledger.awards, owner, class))

  classes.sum(class => ledger.credit(owner, class))
}

// Returns what each seat earns, less the tags that it holds.
fn gains_by_seat(shares: [Share], holders: [Seat]) -> Map<Seat, Credit> {
  claim every seat: Seat {
    (result.get(seat) else 0).units == gain_at(shares, holders, seat)
  }

  var gains = Map<Seat, Credit>()
  for share in shares { gains.get_or_insert(share.seat, 0) += share.earned }
  for seat in holders { gains.get_or_insert(seat, 0) -= 1 }
  gains
}

// Returns what each owner earns in all their groups, less the tags that they hold.
fn gains_by_owner(shares: [Share], holders: [Seat]) -> Map<Text, Credit> {
  claim every owner: Text {
    (result.get(owner) else 0).units == gain_in(shares, holders, owner)
  }

  var gains = Map<Text, Credit>()
  for share in shares { gains.get_or_insert(share.seat.owner, 0) += share.earned }
  for seat in holders { gains.get_or_insert(seat.owner, 0) -= 1 }
  gains
}

// Returns the earlier credit that goes with each share. An owner who is in several groups brings a
// part to each, by weight, so that it isn't counted twice.
fn credit_brought(
  class: Class,
  shares: [Share],
  positions: Map<Text, List<Int>>,
  ledger: Ledger,
) -> List<Credit> {
  proved require are_positions(positions, shares)
  claim is_brought_from(result, shares, ledger.awards, class)

  var brought = List.filled(shares.size, Credit(0))
  for owner, own in positions {
    invariant brought.size == shares.size
    invariant every other, _ in positions {
      _rest.has(other)
        or is_divided(
          credit_in(ledger.awards, other, class),
          positions_of_owner(shares, other),
          brought,
          shares,
        )
    }

    parts = ledger.credit(owner, class).split_by_weights(own.map(at => shares[at].weight))
      else panic("every weight is positive")
    spec before = brought
    prove own.all_distinct(at => at)
    prove every at in own { 0 <= at < shares.size and shares[at].seat.owner == owner }
    for index, at in own {
      invariant brought.size == shares.size
      invariant every i in 0..index { brought[own[i]] == parts[i] }
      invariant every i in 0..shares.size {
        shares[i].seat.owner == owner or brought[i] == before[i]
      }

      brought[at] = parts[index]
    }

    spec credit = credit_in(ledger.awards, owner, class)
    spec total = own.sum(at => shares[at].weight)
    prove own.map(at => brought[at]) == parts
    prove own.sum(at => brought[at].units) == parts.sum(part => part.units)
    prove total == own.map(at => shares[at].weight).sum()
    prove every at in own {
      is_proportional(brought[at].units, credit, shares[at].weight, total)
    }

    prove own.sum(at => brought[at].units) == credit
    prove is_divided(credit, own, brought, shares)
    proof others_stay_divided(owner, before, brought, shares, ledger.awards, class)
  }

  brought
}
