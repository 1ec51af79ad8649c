// Says who's next for a tag, from the book's own facts. Only claims use this, and line.stet is
// proved to follow it.

import ./ledger { Award, Class, Credit, OpenTurn, credit_in, last_turn_rank, no_turn_rank }
import ./shares { Seat, Share, is_proportional }

// What a group or an owner is owed, in millionths of a tag, the rank of their last turn, and
// whether an owner there has a balance above zero.
pub spec data Place { owed: Int, turn_rank: Int, has_credit: Bool }

spec fn is_skipped(place: Place, line: [Place]) -> Bool {
  not place.has_credit and any other in line { other.has_credit }
}

// It's owed something, and no more than half a tag less than anyone who isn't skipped.
spec fn is_in_rotation(place: Place, line: [Place]) -> Bool {
  place.owed > 0 and every other in line {
    is_skipped(other, line) or other.owed - place.owed <= 500_000
  }
}

// It would wrong `other` to give the tag to `chosen`.
spec fn is_passed_over(other: Place, chosen: Place, line: [Place], is_coveted: Bool) -> Bool {
  // However long someone has waited, that never outweighs more than half a tag.
  if other.owed - chosen.owed > 500_000 { return true }
  if other.owed > 0 and chosen.owed <= 0 { return true }
  if is_coveted and is_in_rotation(other, line) and other.turn_rank != chosen.turn_rank {
    other.turn_rank < chosen.turn_rank
  } else {
    other.owed > chosen.owed
  }
}

pub spec fn is_first(chosen: Place, line: [Place], is_coveted: Bool) -> Bool {
  not is_skipped(chosen, line) and every other in line {
    is_skipped(other, line) or not is_passed_over(other, chosen, line, is_coveted)
  }
}

// What counts toward a balance: the earlier credit in these classes, and these earnings and tags.
pub spec data Tally { classes: List<Class>, earnings: List<Share>, holders: List<Seat> }

// The dealing of one class, or of several as if they were one, just before a tag is given out.
pub spec data Round {
  classes: List<Class>,  // Those whose earlier credit counts.
  is_coveted: Bool,
  earlier: List<Award>,
  shares: List<Share>,          // One for each seat.
  brought: List<List<Credit>>,  // For each class, the earlier credit that goes with each share.
  earnings: List<Share>,        // This season's shares, in every class that counts.
  holders: List<Seat>,          // A seat is listed once for each tag that it has been given.
  passing: List<Text>,          // The groups that take no more.
}

pub spec fn Round.tally(self) -> Tally {
  Tally { classes: @classes, earnings: @earnings, holders: @holders }
}

// Nobody has been served yet, and the owners of these shares bring the credit that the earlier
// awards left. That settles each seat's part of each class to a millionth, and exactly if the owner
// is in just one group.
pub spec fn Round.starts_from(
  self,
  tally: Tally,
  is_coveted: Bool,
  shares: [Share],
  earlier: [Award],
) -> Bool {
  @tally() == tally
    and @is_coveted == is_coveted
    and @earlier == earlier
    and @shares == shares
    and @brought.size == @classes.size
    and every at, class in @classes { is_brought_from(@brought[at], shares, earlier, class) }
}

// The round once these seats have each been given a tag.
pub spec fn Round.after(self, seats: [Seat]) -> Round {
  Round { ..self, holders: @holders + seats }
}

pub spec fn groups_where(shares: [Share], test: fn(Text) -> Bool) -> [Text] {
  shares.map(share => Text(share.seat.group)).filter(group => test(group))
}

pub spec fn positions_of_owner(shares: [Share], owner: Text) -> [Int] {
  range_list(0, shares.size).filter(at => shares[at].seat.owner == owner)
}

pub spec fn positions_of_group(shares: [Share], group: Text) -> [Int] {
  range_list(0, shares.size).filter(at => shares[at].seat.group == group)
}

// Each owner brings all of their credit from the earlier awards, divided among their shares by
// weight, to a millionth.
pub spec fn is_brought_from(
  brought: [Credit],
  shares: [Share],
  earlier: [Award],
  class: Class,
) -> Bool {
  brought.size == shares.size and every share in shares {
    is_divided(
      credit_in(earlier, share.seat.owner, class),
      positions_of_owner(shares, share.seat.owner),
      brought,
      shares,
    )
  }
}

pub spec fn is_divided(credit: Int, positions: [Int], brought: [Credit], shares: [Share]) -> Bool {
  opaque
  (every at in positions { 0 <= at < brought.size and at < shares.size })
    and positions.sum(at => brought[at].units) == credit
    and every at in positions {
      is_proportional(
        brought[at].units,
        credit,
        shares[at].weight,
        positions.sum(own => shares[own].weight),
      )
    }
}

// What a share brought and earned, less a whole tag for each that its seat has been given.
pub spec fn Round.owed(self, at: Int) -> Int {
  share = @shares.get(at) else return 0
  @brought.sum(parts => (parts.get(at) else 0).units) + gain_at(@earnings, @holders, share.seat)
}

pub spec fn gain_at(shares: [Share], holders: [Seat], seat: Seat) -> Int {
  shares.sum(share => if share.seat == seat { share.earned.units } else { 0 })
    - 1_000_000 * holders.count_of(seat)
}

pub spec fn Round.owed_to(self, group: Text) -> Int {
  positions_of_group(@shares, group).sum(at => @owed(at))
}

// All that the owner earns this season, less their tags in every group.
pub spec fn gain_in(shares: [Share], holders: [Seat], owner: Text) -> Int {
  shares.sum(share => if share.seat.owner == owner { share.earned.units } else { 0 })
    - 1_000_000 * holders.count(seat => seat.owner == owner)
}

pub spec fn Round.balance(self, owner: Text) -> Int {
  @classes.sum(class => credit_in(@earlier, owner, class)) + gain_in(@earnings, @holders, owner)
}

pub spec fn Round.turn_rank(self, at: Int, turns: [OpenTurn]) -> Int {
  share = @shares.get(at) else return no_turn_rank
  last_turn_rank(@earlier, turns, share.seat.owner)
}

pub spec fn latest(ranks: [Int]) -> Int {
  claim result >= no_turn_rank
  claim every rank in ranks { rank <= result }
  claim result == no_turn_rank or ranks.has(result)

  last = ranks.last() else return no_turn_rank
  max(latest(ranks[..ranks.size - 1]), last)
}

pub spec fn Round.has_credit(self, at: Int) -> Bool {
  @shares.get(at) is some(share) and @balance(share.seat.owner) > 0
}

pub spec fn Round.seat_place(self, at: Int, turns: [OpenTurn]) -> Place {
  Place { owed: @owed(at), turn_rank: @turn_rank(at, turns), has_credit: @has_credit(at) }
}

// A group is owed all that its seats are, and its last turn is the latest of theirs.
pub spec fn Round.group_place(self, group: Text, turns: [OpenTurn]) -> Place {
  opaque
  positions = positions_of_group(@shares, group)
  Place {
    owed: positions.sum(at => @owed(at)),
    turn_rank: latest(positions.map(at => @turn_rank(at, turns))),
    has_credit: any at in positions { @has_credit(at) },
  }
}

// The seat is in line, and giving it the tag passes nobody over.
pub spec fn Round.is_next(self, seat: Seat, turns: [OpenTurn]) -> Bool {
  opaque
  any at, share in @shares {
    share.seat == seat
      and not @passing.has(seat.group)
      and @respects_balances(seat.owner)
      and if @balance(seat.owner) >= 1_000_000 {
        @is_owed_most_at(at, seat.owner)
      } else {
        @wrongs_nobody(at, seat.group, turns)
      }
  }
}

// However land is grouped, a tag never goes to an owner with no credit while one in line has some,
// or to one with a smaller balance while one in line is due a whole tag.
pub spec fn Round.respects_balances(self, taker: Text) -> Bool {
  every other in @shares {
    due = @balance(other.seat.owner)
    @passing.has(other.seat.group)
      or ((due <= 0 or @balance(taker) > 0) and (due < 1_000_000 or @balance(taker) >= due))
  }
}

// The owner is owed no more in any other group that's in line.
pub spec fn Round.is_owed_most_at(self, at: Int, owner: Text) -> Bool {
  every i, other in @shares {
    other.seat.owner != owner or @passing.has(other.seat.group) or @owed(i) <= @owed(at)
  }
}

pub spec fn Round.groups_in_line(self, turns: [OpenTurn]) -> [Place] {
  @shares
    .filter(share => not @passing.has(share.seat.group))
    .map(share => @group_place(share.seat.group, turns))
}

pub spec fn Round.seats_of(self, group: Text, turns: [OpenTurn]) -> [Place] {
  positions_of_group(@shares, group).map(at => @seat_place(at, turns))
}

// The group is first among those in line, and the seat is first within it.
pub spec fn Round.wrongs_nobody(self, at: Int, group: Text, turns: [OpenTurn]) -> Bool {
  is_first(@group_place(group, turns), @groups_in_line(turns), @is_coveted)
    and is_first(@seat_place(at, turns), @seats_of(group, turns), @is_coveted)
}
