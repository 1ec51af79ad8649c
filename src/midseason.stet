// Reassigns the tags that are handed back at midseason.

part of allocation

pub data TagId is Json { class: Class, number: Int }

// It lists the unused tags and not the used ones, so an omission can't issue a filled tag again.
pub data Report is Json {
  year: Year,
  unused: List<TagId>,
  declined: List<Text> = [],  // The groups that want no more tags.
}

pub type ReportError =
  | wrong_year(open: Year)
  | already_reassigned
  | unknown_tag(TagId)
  | unknown_group(Text)
  | nothing_unused

pub ReportError is Shown {
  fn text(self) -> Text {
    match self {
      :wrong_year(open) => "the report isn't for the open season, which is {open}"
      :already_reassigned => "this season's unused tags have already been reassigned"
      :unknown_tag(tag) => "no {tag.class.name} tag has the number {tag.number}"
      :unknown_group(name) => "no qualifying group is named '{name}'"
      :nothing_unused => "the report hands back no tag, so there's nothing to reassign"
    }
  }
}

// `earlier` is the same awards that `allocate` was given.
internal fn Allocation.reassign(edit self, report: Report, earlier: [Award]) {
  proved require @is_sound()

  claim succeeds == ((old self).accepts(report) and is_within_limit(earlier))
  claim if fails { self == old self }
  claim if old @is_reassigned { fails }
  claim if succeeds { @is_reassigned and @has_tag_handed_back() }
  claim @follows(old self, report)
  claim @is_sound()
  claim if succeeds { @is_reassigned_in_turn(old self, report, earlier) }

  @check(report)
  var ledger = Ledger.of(earlier)
  for at, pool in @pools {
    invariant ledger.awards == earlier, ledger.open_turns == open_turns_in(@pools[..at])

    pool.record_turns(edit ledger)
  }

  @reassign_pools(report, ledger)
  @is_reassigned = true
  proof report_is_marked(self, old self, report, earlier)
}

fn Allocation.reassign_pools(edit self, report: Report, take ledger: Ledger) {
  proved require @is_sound(), ledger.open_turns == open_turns_in(@pools)

  claim @follows(old self, report), @is_sound()
  claim @is_reassigned_in_turn(old self, report, old ledger.awards)

  // These make up a spread season's totals. Whoever hands a tag back stays among the holders, so it
  // counts against them until all are dealt.
  earnings: List<Share> = if @is_spread { @pools.flat_map(pool => pool.shares) } else { [] }
  var holders = @pools.flat_map(pool => pool.tags.map(tag => tag.holder))

  spec before = self
  order = @pools_to_reassign()
  for step, at in order {
    invariant @follows(before, report), @is_sound(), ledger.awards == old ledger.awards
    invariant every left in order[step..] { @pools[left] == before.pools[left] }
    invariant holders == holders_in(before.pools) + takers_in(before.pools, @pools, order[..step])
    invariant ledger.open_turns
      == open_turns_in(before.pools) + open_turns_of_takers(before.pools, @pools, order[..step])
    invariant every i in 0..step {
      is_reassigned_after(order[i], order[..i], @pools, before, report, ledger.awards)
    }

    line = if @goes_by_totals(@pools[at].quota) {
      Line(Class.all, false, @pools[at].shares, earnings, holders, ledger)
    } else {
      @pools[at].line_by_class(ledger)
    }

    spec so_far = @pools
    unused = report.unused_numbers(@pools[at].quota.class)
    holders.append(@pools[at].reassign(line, unused, report.declined, edit ledger))
    proof takers_stay(before.pools, so_far, @pools, order[..step])
    prove every i in 0..step {
      is_reassigned_after(order[i], order[..i], @pools, before, report, ledger.awards)
    } by {
      takers_stay(before.pools, so_far, @pools, order[..i])
    }
  }
}

// Returns the pools' positions. Those that go by totals are last, so that they count every coveted
// tag's new holder.
fn Allocation.pools_to_reassign(self) -> List<Int> {
  claim result == @midseason_order()

  positions = List.filled_by(@pools.size, at => at)
  positions.filter(at => not @goes_by_totals(@pools[at].quota))
    + positions.filter(at => @goes_by_totals(@pools[at].quota))
}

fn Allocation.goes_by_totals(self, quota: Quota) -> Bool { @is_spread and not quota.coveted }

// It's this season's first report, hands back a tag, and names only tags that were issued and
// groups that qualify.
internal spec fn Allocation.accepts(self, report: Report) -> Bool {
  report.year == @year
    and not @is_reassigned
    and report.unused.size > 0
    and (every tag in report.unused {
      any pool in @pools {
        pool.quota.class == tag.class and 1 <= tag.number <= pool.tags.size
      }
    })
    and every name in report.declined {
      any group in @grouping.qualified { group.holdings[0].name == name }
    }
}

internal spec fn Allocation.has_tag_handed_back(self) -> Bool {
  any pool in @pools {
    any tag in pool.tags { tag.handed_back_by is not none }
  }
}

// Nobody is passed over.
internal spec fn Allocation.is_reassigned_in_turn(
  self,
  before: Allocation,
  report: Report,
  earlier: [Award],
) -> Bool {
  order = before.midseason_order()
  @pools.size == before.pools.size and every step, at in order {
    is_reassigned_after(at, order[..step], @pools, before, report, earlier)
  }
}

// The position of every pool, as listed, except that a spread season's ordinary ones come last.
spec fn Allocation.midseason_order(self) -> [Int] {
  claim result.all_distinct(at => at)
  claim every at: Int { result.has(at) == (0 <= at < @pools.size) }

  positions = range_list(0, @pools.size)
  positions.filter(at => not @is_spread or @pools[at].quota.coveted)
    + positions.filter(at => @is_spread and not @pools[at].quota.coveted)
}

// The pool at this position was reassigned in turn, after those at the positions in `done`. Their
// takers' turns follow those of the season's opening. It goes by its own class, unless it's a
// spread season's ordinary pool. Then every tag still counts against whoever held it, and each in
// `done` against its taker too.
spec fn is_reassigned_after(
  at: Int,
  done: [Int],
  after: [Pool],
  before: Allocation,
  report: Report,
  earlier: [Award],
) -> Bool {
  pool = after.get(at) else return false
  was = before.pools.get(at) else return false
  tally = if before.is_spread and not pool.quota.coveted {
    totals_in(before.pools, holders_in(before.pools) + takers_in(before.pools, after, done))
  } else {
    was.tally(was.tags.map(tag => tag.holder))
  }

  pool.is_reassigned_in_turn(
    was,
    tally,
    report.handed_back(pool.quota.class),
    report.declined,
    earlier,
    open_turns_in(before.pools) + open_turns_of_takers(before.pools, after, done),
  )
}

// The new holders in the pools at these positions.
spec fn takers_in(before: [Pool], after: [Pool], positions: [Int]) -> [Seat] {
  at = positions.last() else return []
  was = before.get(at) else return []
  pool = after.get(at) else return []
  takers_in(before, after, positions[..positions.size - 1]) + takers(was.tags, pool.tags)
}

spec fn open_turns_of_takers(before: [Pool], after: [Pool], positions: [Int]) -> [OpenTurn] {
  at = positions.last() else return []
  was = before.get(at) else return []
  pool = after.get(at) else return []
  open_turns_of_takers(before, after, positions[..positions.size - 1])
    + pool.quota.open_turns(takers(was.tags, pool.tags))
}

// The groups are as they were before, and so is every tag that the report doesn't list.
internal spec fn Allocation.follows(self, before: Allocation, report: Report) -> Bool {
  @year == before.year
    and @grouping == before.grouping
    and @terms == before.terms
    and @is_spread == before.is_spread
    and @pools.size == before.pools.size
    and every at, pool in @pools { only_unused_moved(before.pools[at], pool, report) }
}

// No tag was added or removed, and one that moved was handed back, and went to one of the pool's
// seats.
spec fn only_unused_moved(before: Pool, after: Pool, report: Report) -> Bool {
  after.quota == before.quota
    and after.shares == before.shares
    and after.tags.size == before.tags.size
    and every at, tag in after.tags {
      (tag == before.tags[at] or report.handed_back(after.quota.class).has(at + 1))
        and (tag.holder == before.tags[at].holder or has_seat(after.shares, tag.holder))
    }
}

// The numbers of the tags of this class that the report hands back.
spec fn Report.handed_back(self, class: Class) -> [Int] {
  @unused.filter(tag => tag.class == class).map(tag => tag.number)
}

fn Report.unused_numbers(self, class: Class) -> List<Int> {
  claim result == @handed_back(class)

  @unused.filter(tag => tag.class == class).map(tag => tag.number)
}

fn Allocation.check(self, report: Report) fails ReportError {
  claim succeeds == @accepts(report)

  if report.year != @year { fail :wrong_year(@year) }
  if @is_reassigned { fail :already_reassigned }
  for tag in report.unused {
    is_issued =
      @pools.any(pool => pool.quota.class == tag.class and 1 <= tag.number <= pool.tags.size)
    if not is_issued { fail :unknown_tag(tag) }
  }

  names = Set.of(@grouping.qualified.map(group => Text(group.name())))
  for name in report.declined {
    if not names.has(name) { fail :unknown_group(name) }
  }

  if report.unused.is_empty() { fail :nothing_unused }
}
