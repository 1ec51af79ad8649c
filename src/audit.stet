// Finds what's wrong with a saved season that was edited by hand. It runs whenever a book is read,
// so it takes time in proportion to the season's size.

part of allocation

pub type Flaw = repeated_holding(Text) | repeated_share(Seat) | stray_share(Seat) | stray_tag(Seat)

pub Flaw is Shown {
  fn text(self) -> Text {
    match self {
      :repeated_holding(name) => "the holding '{name}' is counted twice"
      :repeated_share(seat) => "'{seat.owner}' has two shares in the group '{seat.group}'"
      :stray_share(seat) =>
        "'{seat.owner}' has a share, but no land in a qualifying group named '{seat.group}'"
      :stray_tag(seat) =>
        "a tag names '{seat.owner}', who has no share in a group named '{seat.group}'"
    }
  }
}

// No holding is counted twice, and only owners in qualifying groups have shares and tags.
pub spec fn Allocation.is_sound(self) -> Bool {
  counts_once(@grouping) and every pool in @pools { is_within(pool, @grouping.qualified) }
}

spec fn holdings_of(grouping: Grouping) -> [Holding] {
  (grouping.qualified + grouping.too_small).flat_map(group => group.holdings)
}

spec fn counts_once(grouping: Grouping) -> Bool {
  opaque
  holdings_of(grouping).all_distinct(holding => unicode.name_key(holding.name))
}

spec fn is_within(pool: Pool, groups: [Group]) -> Bool {
  has_distinct_seats(pool.shares)
    and (every seat: Seat { not has_seat(pool.shares, seat) or is_seat_in(groups, seat) })
    and pool.has_seated_tags()
}

pub fn Allocation.flaw(self) -> Flaw? {
  claim (result is none) == @is_sound()

  if repeated_holding(@grouping) is some(name) { return :repeated_holding(name) }
  seats = seats_in(@grouping.qualified)
  for pool in @pools {
    if flaw_in_pool(pool, seats, proof_only(@grouping.qualified)) is some(flaw) { return flaw }
  }

  none
}

fn repeated_holding(grouping: Grouping) -> Text? {
  claim (result is none) == counts_once(grouping)

  holdings = (grouping.qualified + grouping.too_small).flat_map(group => group.holdings)
  var spellings = Set<Text>()
  for at, holding in holdings {
    invariant holdings[..at].all_distinct(done => unicode.name_key(done.name))
    invariant every key: Text {
      spellings.has(key) == any i in 0..at { unicode.name_key(holdings[i].name) == key }
    }

    if not spellings.add(unicode.name_key(holding.name)) { return holding.name }
  }

  none
}

fn seats_in(groups: [Group]) -> Set<Seat> {
  claim every seat: Seat { result.has(seat) == is_seat_in(groups, seat) }

  var seats = Set<Seat>()
  for at, group in groups {
    invariant every seat: Seat { seats.has(seat) == is_seat_in(groups[..at], seat) }

    for holding in group.holdings {
      seats.add(Seat { group: group.name(), owner: holding.owner })
    }
  }

  seats
}

fn flaw_in_pool(pool: Pool, seats: Set<Seat>, groups: ProofOnly<List<Group>>) -> Flaw? {
  proved require every seat: Seat { seats.has(seat) == is_seat_in(groups, seat) }
  claim (result is none) == is_within(pool, groups)

  var sharing = Set<Seat>()
  for at, share in pool.shares {
    invariant has_distinct_seats(pool.shares[..at])
    invariant every seat: Seat { sharing.has(seat) == has_seat(pool.shares[..at], seat) }

    if not seats.has(share.seat) { return :stray_share(share.seat) }
    if not sharing.add(share.seat) { return :repeated_share(share.seat) }
  }

  for tag in pool.tags {
    if not sharing.has(tag.holder) { return :stray_tag(tag.holder) }
    if tag.handed_back_by is some(seat) and not sharing.has(seat) { return :stray_tag(seat) }
  }

  none
}
