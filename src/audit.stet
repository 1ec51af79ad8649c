// Finds what's wrong with a saved season that was edited by hand. It runs whenever a book is read,
// so it takes time in proportion to the season's size.

part of allocation

pub type Flaw =
  | repeated_holding(Text)
  | too_small(Text)
  | too_large(Text)
  | cut_off(Text)
  | repeated_share(Seat)
  | stray_share(Seat)
  | stray_tag(Seat)

pub Flaw is Shown {
  fn text(self) -> Text {
    match self {
      :repeated_holding(name) => "the holding '{name}' is counted twice"
      :too_small(group) => "the group '{group}' qualifies with less than the minimum area"
      :too_large(group) => "the group '{group}' has more than ten billion hectares"
      :cut_off(name) => "the holding '{name}' adjoins none that's listed before it in its group"
      :repeated_share(seat) => "'{seat.owner}' has two shares in the group '{seat.group}'"
      :stray_share(seat) =>
        "'{seat.owner}' has a share, but no land in a qualifying group named '{seat.group}'"
      :stray_tag(seat) =>
        "a tag names '{seat.owner}', who has no share in a group named '{seat.group}'"
    }
  }
}

// No holding is counted twice, the qualifying groups meet the terms, and only their owners have
// shares and tags.
internal spec fn Allocation.is_sound(self) -> Bool {
  counts_once(@grouping)
    and @grouping.is_measurable()
    and (if @terms is some(terms) { terms.are_met_by(@grouping.qualified) } else { true })
    and every pool in @pools { is_within(pool, @grouping.qualified) }
}

spec fn Terms.are_met_by(self, groups: [Group]) -> Bool {
  every group in groups {
    is_connected(group.holdings, @borders)
      and group.holdings.sum(holding => holding.hectares.units) >= @minimum_hectares.units
  }
}

spec fn holdings_of(grouping: Grouping) -> [Holding] {
  (grouping.qualified + grouping.too_small).flat_map(group => group.holdings)
}

// This is looser than `spelling_key`, so that a book saved before that rule can still be read.
spec fn counts_once(grouping: Grouping) -> Bool {
  opaque
  holdings_of(grouping).all_distinct(holding => unicode.name_key(holding.name))
}

spec fn is_within(pool: Pool, groups: [Group]) -> Bool {
  has_distinct_seats(pool.shares)
    and (every seat: Seat { not has_seat(pool.shares, seat) or is_seat_in(groups, seat) })
    and pool.has_seated_tags()
}

internal fn Allocation.flaw(self) -> Flaw? {
  claim (result is none) == @is_sound()

  if repeated_holding(@grouping) is some(name) { return :repeated_holding(name) }
  if first_too_large(@grouping.qualified) is some(flaw) { return flaw }
  if first_too_large(@grouping.too_small) is some(flaw) { return flaw }
  if @terms is some(terms) and terms.flaw_in(@grouping.qualified) is some(flaw) { return flaw }
  seats = seats_in(@grouping.qualified)
  for pool in @pools {
    if flaw_in_pool(pool, seats, proof_only(@grouping.qualified)) is some(flaw) { return flaw }
  }

  none
}

fn repeated_holding(grouping: Grouping) -> Text? {
  claim (result is none) == counts_once(grouping)

  holdings = (grouping.qualified + grouping.too_small).flat_map(group => group.holdings)
  var spellings = Set<Text>()
  for at, holding in holdings {
    invariant holdings[..at].all_distinct(done => unicode.name_key(done.name))
    invariant every key: Text {
      spellings.has(key) == any i in 0..at { unicode.name_key(holdings[i].name) == key }
    }

    if not spellings.add(unicode.name_key(holding.name)) { return holding.name }
  }

  none
}

// An edited book may have more land than `Group.hectares` can add up.
fn square_metres(group: Group) -> i128 {
  group.holdings.sum(holding => i128(holding.hectares.units))
}

fn first_too_large(groups: [Group]) -> Flaw? {
  found = try groups.first_where(group => square_metres(group) > Int.max_value())
  :too_large(found.name())
}

fn Terms.flaw_in(self, groups: [Group]) -> Flaw? {
  claim (result is none) == @are_met_by(groups)

  neighbors = neighbors_over(@borders)
  for group in groups {
    if square_metres(group) < @minimum_hectares.units { return :too_small(group.name()) }
    if first_cut_off(group.holdings, neighbors, proof_only(@borders)) is some(name) {
      return :cut_off(name)
    }
  }

  none
}

fn first_cut_off(
  holdings: [Holding],
  neighbors: Map<Text, List<Text>>,
  borders: ProofOnly<List<Border>>,
) -> Text? {
  proved require every name: Text, other: Text {
    lists(neighbors, name, other) == adjoin(borders, name, other)
  }

  claim (result is none) == is_connected(holdings, borders)

  var reached = Set<Text>()
  for at, holding in holdings {
    invariant is_connected(holdings[..at], borders)
    invariant every name: Text {
      reached.has(name) == any i in 0..at { holdings[i].name == name }
    }

    is_reached = neighbors.get(holding.name) is some(names) and names.any(name => reached.has(name))
    prove every i in 0..at {
      adjoin(borders, holdings[i].name, holding.name)
        == lists(neighbors, holding.name, holdings[i].name)
    }

    if at > 0 and not is_reached { return holding.name }
    reached.add(holding.name)
  }

  none
}

fn seats_in(groups: [Group]) -> Set<Seat> {
  claim every seat: Seat { result.has(seat) == is_seat_in(groups, seat) }

  var seats = Set<Seat>()
  for at, group in groups {
    invariant every seat: Seat { seats.has(seat) == is_seat_in(groups[..at], seat) }

    for holding in group.holdings {
      seats.add(Seat { group: group.name(), owner: holding.owner })
    }
  }

  seats
}

fn flaw_in_pool(pool: Pool, seats: Set<Seat>, groups: ProofOnly<List<Group>>) -> Flaw? {
  proved require every seat: Seat { seats.has(seat) == is_seat_in(groups, seat) }
  claim (result is none) == is_within(pool, groups)

  var sharing = Set<Seat>()
  for at, share in pool.shares {
    invariant has_distinct_seats(pool.shares[..at])
    invariant every seat: Seat { sharing.has(seat) == has_seat(pool.shares[..at], seat) }

    if not seats.has(share.seat) { return :stray_share(share.seat) }
    if not sharing.add(share.seat) { return :repeated_share(share.seat) }
  }

  for tag in pool.tags {
    if not sharing.has(tag.holder) { return :stray_tag(tag.holder) }
    if tag.handed_back_by is some(seat) and not sharing.has(seat) { return :stray_tag(seat) }
  }

  none
}
