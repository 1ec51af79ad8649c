// One class's tags in one season: who earned them, and who holds them.

part spread, spread_rule, proofs/spread

import json { Json }
import ./accounts { Accounts, charge, positions_by }
import ./groups { Group }
import ./ledger {
  Award, Class, Credit, Ledger, OpenTurn, TagCount, Year, credit_in, dated, dated_turns_in,
}
import ./line { Line }
import ./round { Round, Tally, gain_in, positions_of_group, positions_of_owner }
import ./shares { Percent, Seat, Share, follow_land, has_distinct_seats, has_seat, share_out }

pub data Quota is Json { class: Class, tags: TagCount, coveted: Bool = false }

// Each tag takes memory, so a mistyped quota could use it all up. A saved season may have more.
pub const max_quota = 10_000

// The tag is for the seat's group's land, and is charged to the seat's owner.
pub data Tag is Json {
  holder: Seat,
  handed_back_by: Seat? = none,  // This is the holder too, if no other group could take the tag.
}

// A tag's number is its position in `tags`, counting from 1.
pub type Pool {
  pub readonly quota: Quota,
  pub readonly shares: List<Share>,
  pub readonly tags: List<Tag>,
}
  claim @tags.size <= @quota.tags, "has more tags than its quota"
  claim @shares.sum(share => share.earned.units) == @tags.size * 1_000_000,
    "has shares that don't add up to its tags"

pub Pool is Json

// Returns this pool with as many tags and as much earned, under other owners' names.
internal fn Pool.with_owners(self, take shares: List<Share>, take tags: List<Tag>) -> Pool {
  proved require tags.size == @tags.size
  proved require shares.sum(share => share.earned.units) == @shares.sum(share => share.earned.units)

  Pool { quota: @quota, shares, tags }
}

// Whoever holds a tag, or handed one back, has a share.
internal spec fn Pool.has_seated_tags(self) -> Bool {
  every tag in @tags {
    has_seat(@shares, tag.holder)
      and if tag.handed_back_by is some(seat) { has_seat(@shares, seat) } else { true }
  }
}

// The shares follow the groups' land, and the whole quota has just been issued to their seats.
internal spec fn Pool.is_issued_to(self, groups: [Group], damage_bonus: Percent) -> Bool {
  follow_land(@shares, groups, damage_bonus, @quota.tags)
    and @tags.size == (if groups.is_empty() { 0 } else { @quota.tags })
    and @has_seated_tags()
    and every tag in @tags { tag.handed_back_by is none }
}

// Each tag went to the seat that was next, given the earlier awards, this season's turns from
// before this class was dealt, and the tags that came before it.
internal spec fn Pool.is_dealt_in_turn(self, earlier: [Award], turns: [OpenTurn]) -> Bool {
  opaque
  @shares.is_empty() or any start: Round {
    start.starts_from(@tally([]), @quota.coveted, @shares, earlier)
      and start.passing.is_empty()
      and are_in_turn(@tags.map(tag => tag.holder), start, @quota, turns)
  }
}

// Each of the seats was next, once those before it had been given their tags.
spec fn are_in_turn(seats: [Seat], start: Round, quota: Quota, turns: [OpenTurn]) -> Bool {
  every at, seat in seats {
    start.after(seats[..at]).is_next(seat, turns + quota.open_turns(seats[..at]))
  }
}

// Issues the whole quota, unless there's nobody to issue it to. Coveted turns go in the ledger.
internal fn Pool.deal(quota: Quota, shares: [Share], edit ledger: Ledger) -> Pool {
  proved require quota.tags <= max_quota, has_distinct_seats(shares)
  proved require shares.is_empty()
    or shares.sum(share => share.earned.units) == quota.tags * 1_000_000

  claim result.quota == quota and result.shares == shares
  claim result.tags.size == if shares.is_empty() { 0 } else { quota.tags }
  claim result.has_seated_tags(), every tag in result.tags { tag.handed_back_by is none }
  claim result.is_dealt_in_turn(old ledger.awards, old ledger.open_turns)
  claim ledger.awards == old ledger.awards,
    ledger.open_turns == old ledger.open_turns + result.open_turns()

  if shares.is_empty() { return Pool { quota, shares, tags: [] } }

  var line = Line([quota.class], quota.coveted, shares, shares, [], ledger), tags = List<Tag>()
  spec start = line.round
  for count in 0..quota.tags {
    invariant tags.size == count, ledger.awards == old ledger.awards
    invariant line.round == start.after(tags.map(tag => tag.holder))
    invariant ledger.open_turns
      == old ledger.open_turns + quota.open_turns(tags.map(tag => tag.holder))
    invariant are_in_turn(tags.map(tag => tag.holder), start, quota, old ledger.open_turns)

    at = line.serve(edit ledger) else panic("every share's group is in line")
    tags.push(Tag { holder: shares[at].seat })
  }

  prove tags.filter_map(tag => tag.handed_back_by) == []
  Pool { quota, shares, tags }
}

// Only this class counts.
internal spec fn Pool.tally(self, holders: [Seat]) -> Tally {
  Tally { classes: [@quota.class], earnings: @shares, holders }
}

// The new holders of the tags that have changed hands, in order of number.
pub spec fn takers(before: [Tag], after: [Tag]) -> [Seat] {
  last = after.last() else return []
  at = after.size - 1
  has_moved = before.get(at)?.holder != last.holder
  takers(before, after[..at]) + if has_moved { [last.holder] } else { [] }
}

// The group declines, or hands back one of this pool's tags.
spec fn Pool.is_passing(self, group: Text, unused: [Int], declined: [Text]) -> Bool {
  declined.has(group) or any at, tag in @tags { unused.has(at + 1) and tag.holder.group == group }
}

// Every unused tag moved unless every group passed, and each went to the seat that was next by the
// tally, among the groups that didn't. It names who handed it back, so that their turn stays spent.
internal spec fn Pool.is_reassigned_in_turn(
  self,
  before: Pool,
  tally: Tally,
  unused: [Int],
  declined: [Text],
  earlier: [Award],
  turns: [OpenTurn],
) -> Bool {
  opaque
  is_wanted = any share in @shares { not before.is_passing(share.seat.group, unused, declined) }
  (every at, tag in @tags {
    was = before.tags.get(at)?.holder
    if unused.has(at + 1) {
      tag.handed_back_by == was and (tag.holder != was) == is_wanted
    } else {
      tag.holder == was
    }
  })
    and any start: Round {
      start.starts_from(tally, @quota.coveted, @shares, earlier)
        and (every share in @shares {
          start.passing.has(share.seat.group)
            == before.is_passing(share.seat.group, unused, declined)
        })
        and are_in_turn(takers(before.tags, @tags), start, @quota, turns)
    }
}

// Lines up the seats by their balances in this pool's class.
internal fn Pool.line_by_class(self, ledger: Ledger) -> Line {
  proved require has_distinct_seats(@shares)

  Line([@quota.class], @quota.coveted, @shares, @shares, @tags.map(tag => tag.holder), ledger)
}

// Passes the tags with these numbers to the groups that are next in line, and returns the takers. A
// group that hands one back takes none, and if nobody can take a tag, it stays where it is.
internal fn Pool.reassign(
  edit self,
  take line: Line,
  unused: [Int],
  declined: [Text],
  edit ledger: Ledger,
) -> List<Seat> {
  proved require line.round.starts_from(line.round.tally(), @quota.coveted, @shares, ledger.awards)
  proved require line.round.passing.is_empty()

  claim result == takers(old @tags, @tags)
  claim @quota == old @quota and @shares == old @shares and @tags.size == old @tags.size
  claim every at, tag in @tags { tag == (old @tags)[at] or unused.has(at + 1) }
  claim every at, tag in @tags {
    tag.holder == (old @tags)[at].holder or has_seat(@shares, tag.holder)
  }

  claim if (old self).has_seated_tags() { @has_seated_tags() }
  claim @is_reassigned_in_turn(
    old self,
    (old line).round.tally(),
    unused,
    declined,
    old ledger.awards,
    old ledger.open_turns,
  )
  claim ledger.awards == old ledger.awards
  claim ledger.open_turns == old ledger.open_turns + @quota.open_turns(takers(old @tags, @tags))

  spec before = self
  numbers = Set.of(unused)
  var passing = Set.of(declined)
  for at, tag in @tags {
    invariant every group: Text {
      passing.has(group)
        == (declined.has(group)
          or any i in 0..at { unused.has(i + 1) and @tags[i].holder.group == group })
    }

    if numbers.has(at + 1) { passing.add(tag.holder.group) }
  }

  line.remove_groups(passing)
  spec start = line.round
  spec is_wanted = any share in @shares {
    not before.is_passing(share.seat.group, unused, declined)
  }

  prove start.starts_from((old line).round.tally(), @quota.coveted, @shares, old ledger.awards)
  prove every share in @shares {
    start.passing.has(share.seat.group) == before.is_passing(share.seat.group, unused, declined)
  }

  var taken = List<Seat>()
  for at in 0..@tags.size {
    invariant @quota == before.quota, @shares == before.shares, @tags.size == before.tags.size
    invariant every i in at..@tags.size { @tags[i] == before.tags[i] }
    invariant every i in 0..at {
      if unused.has(i + 1) {
        @tags[i].handed_back_by == before.tags[i].holder
          and (@tags[i].holder != before.tags[i].holder) == is_wanted
          and (not is_wanted or has_seat(@shares, @tags[i].holder))
      } else {
        @tags[i] == before.tags[i]
      }
    }

    invariant ledger.awards == old ledger.awards, taken == takers(before.tags, @tags[..at])
    invariant line.round == start.after(takers(before.tags, @tags[..at]))
    invariant ledger.open_turns
      == old ledger.open_turns + @quota.open_turns(takers(before.tags, @tags[..at]))
    invariant are_in_turn(takers(before.tags, @tags[..at]), start, @quota, old ledger.open_turns)

    if not numbers.has(at + 1) { continue }
    spec done = @tags[..at]
    @tags[at].handed_back_by = @tags[at].holder
    if line.serve(edit ledger) is some(next) {
      prove not start.passing.has(@shares[next].seat.group)
      prove is_wanted and @shares[next].seat != before.tags[at].holder
      @tags[at].holder = @shares[next].seat
      taken.push(@shares[next].seat)
      prove @tags[..at] == done
      prove takers(before.tags, @tags[..at + 1]) == takers(before.tags, done) + [@shares[next].seat]
    } else {
      prove @tags[..at] == done
      prove takers(before.tags, @tags[..at + 1]) == takers(before.tags, done)
    }
  }

  taken
}

// What the owner earned here, less a whole tag for each that they hold, in millionths.
internal spec fn Pool.gain(self, owner: Text, class: Class) -> Int {
  if class != @quota.class { return 0 }
  @shares.sum(share => if share.seat.owner == owner { share.earned.units } else { 0 })
    - @tags.sum(tag => if tag.holder.owner == owner { 1_000_000 } else { 0 })
}

// The turns that are used up, if these seats are each given a tag of this quota.
internal spec fn Quota.open_turns(self, seats: [Seat]) -> [OpenTurn] {
  if @coveted { seats.map(seat => OpenTurn { owner: seat.owner }) } else { [] }
}

// Everyone who holds a coveted tag has had a turn, and so has everyone who handed one back. The
// holders come first, so this is the order in which the turns were given only until midseason.
internal spec fn Pool.open_turns(self) -> [OpenTurn] {
  @quota.open_turns(@tags.map(tag => tag.holder))
    + @quota.open_turns(@tags.filter_map(tag => tag.handed_back_by))
}

// Brings a ledger of the earlier seasons up to date with the turns that this pool has given.
internal fn Pool.record_turns(self, edit ledger: Ledger) {
  claim ledger.awards == old ledger.awards
  claim ledger.open_turns == old ledger.open_turns + @open_turns()

  if not @quota.coveted { return }
  seats = @tags.map(tag => tag.holder) + @tags.filter_map(tag => tag.handed_back_by)
  for seat in seats {
    invariant ledger.awards == old ledger.awards

    ledger.record_turn(seat.owner)
  }
}

// Returns this pool's lines for the association's history. Their turns are in the order of
// `open_turns`, so after a midseason, those who handed a tag back come after those who took one.
internal fn Pool.awards(self, year: Year) -> List<Award> {
  claim every owner: Text, class: Class { credit_in(result, owner, class) == @gain(owner, class) }
  claim dated_turns_in(result) == dated(@open_turns(), year)

  earnings = @shares.map(share => Award {
    year,
    owner: share.seat.owner,
    class: @quota.class,
    earned: share.earned,
  })

  charges = @tags.map(tag => Award {
    year,
    owner: tag.holder.owner,
    class: @quota.class,
    tags: 1,
    had_turn: @quota.coveted,
  })

  // Whoever handed back a coveted tag isn't charged for it, but has had their turn.
  spent_turns = @tags
    .filter_map(tag => if @quota.coveted { tag.handed_back_by } else { none })
    .map(seat => Award { year, owner: seat.owner, class: @quota.class, had_turn: true })
  prove every owner: Text, class: Class { credit_in(spent_turns, owner, class) == 0 }
  prove every owner: Text, class: Class {
    credit_in(earnings + charges, owner, class) == @gain(owner, class)
  }

  prove dated_turns_in(earnings) == []
  prove dated_turns_in(charges) == dated(@quota.open_turns(@tags.map(tag => tag.holder)), year)
  prove dated_turns_in(spent_turns)
    == dated(@quota.open_turns(@tags.filter_map(tag => tag.handed_back_by)), year)
  earnings + charges + spent_turns
}
