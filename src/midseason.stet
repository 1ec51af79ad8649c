// Reassigns the tags that are handed back at midseason.

part of allocation

pub data TagId is Json { class: Class, number: Int }

// It lists the unused tags and not the used ones, so an omission can't issue a filled tag again.
pub data Report is Json {
  year: Year,
  unused: List<TagId>,
  declined: List<Text> = [],  // The groups that want no more tags.
}

pub type ReportError =
  | wrong_year(open: Year)
  | already_reassigned
  | unknown_tag(TagId)
  | unknown_group(Text)
  | nothing_unused

pub ReportError is Shown {
  fn text(self) -> Text {
    match self {
      :wrong_year(open) => "the report isn't for the open season, which is {open}"
      :already_reassigned => "this season's unused tags have already been reassigned"
      :unknown_tag(tag) => "no {tag.class.name} tag has the number {tag.number}"
      :unknown_group(name) => "no qualifying group is named '{name}'"
      :nothing_unused => "the report hands back no tag, so there's nothing to reassign"
    }
  }
}

// `earlier` is the same awards that `allocate` was given.
internal fn Allocation.reassign(edit self, report: Report, earlier: [Award]) {
  proved require @is_sound()

  claim succeeds == ((old self).accepts(report) and is_within_limit(earlier))
  claim if fails { self == old self }
  claim if old @is_reassigned { fails }
  claim if succeeds { @is_reassigned and @has_tag_handed_back() }
  claim @follows(old self, report)
  claim @is_sound()
  claim if succeeds { @is_reassigned_in_turn(old self, report, earlier) }

  @check(report)
  var ledger = Ledger.of(earlier)

  // Until now, the season's awards have its turns in the order that they were given.
  awards = @awards()
  for at, award in awards {
    invariant ledger.awards == earlier,
      ledger.open_turns == dated_turns_in(awards[..at]).map(turn => OpenTurn { owner: turn.owner })

    if award.had_turn { ledger.record_turn(award.owner) }
  }

  // Whoever hands a tag back stays in this list, so it counts against them until all are dealt.
  var holders = @pools.flat_map(pool => pool.tags.map(tag => tag.holder))
  spec before = self
  holders.append(@reassign_alone(report, edit ledger))
  spec middle = @pools
  if @is_spread {
    @reassign_by_totals(report, holders, edit ledger, proof_only(before))
    proof coveted_takers_stay(before.pools, middle, @pools)
    prove every at in 0..@pools.size {
      open_turns_of_takers(before.pools, @pools[..at])
        == open_turns_of_takers(before.pools, middle[..at])
    }
  }

  @is_reassigned = true
  proof report_is_marked(self, before, report, earlier)
}

// Reassigns the tags that go by their own class's balances, and returns their takers.
fn Allocation.reassign_alone(edit self, report: Report, edit ledger: Ledger) -> List<Seat> {
  proved require @is_sound(), ledger.open_turns == open_turns_in(@pools)

  claim @follows(old self, report), @is_sound()
  claim ledger.awards == old ledger.awards
  claim ledger.open_turns == old ledger.open_turns + open_turns_of_takers(old @pools, @pools)
  claim if @is_spread { result == takers_in(old @pools, @pools, coveted: true) }
  claim every at, pool in @pools {
    if @goes_by_totals(pool.quota) {
      pool == (old @pools)[at]
    } else {
      is_reassigned_alone(pool, @pools[..at], old self, report, ledger.awards)
    }
  }

  spec before = self
  var taken = List<Seat>()
  for at in 0..@pools.size {
    invariant @follows(before, report), @is_sound()
    invariant every i in at..@pools.size { @pools[i] == before.pools[i] }
    invariant ledger.open_turns
      == old ledger.open_turns + open_turns_of_takers(before.pools, @pools[..at])
    invariant if @is_spread {
      taken == takers_in(before.pools, @pools[..at], coveted: true)
    }

    invariant every i in 0..at {
      if @goes_by_totals(@pools[i].quota) {
        @pools[i] == before.pools[i]
      } else {
        is_reassigned_alone(@pools[i], @pools[..i], before, report, ledger.awards)
      }
    }

    if @goes_by_totals(@pools[at].quota) { continue }
    spec done = @pools[..at]
    line = @pools[at].line(ledger)
    unused = report.numbers(@pools[at].quota.class)
    taken.append(@pools[at].reassign(line, unused, report.declined, edit ledger))
    prove @pools[..at] == done
  }

  taken
}

// Reassigns a spread season's ordinary tags, once its coveted ones have been.
fn Allocation.reassign_by_totals(
  edit self,
  report: Report,
  take holders: List<Seat>,
  edit ledger: Ledger,
  before: ProofOnly<Allocation>,
) {
  proved require @follows(before, report), @is_sound()
  proved require every at, pool in @pools { pool.quota.coveted or pool == before.pools[at] }

  claim @follows(before, report), @is_sound()
  claim every at, pool in @pools {
    if pool.quota.coveted {
      pool == (old @pools)[at]
    } else {
      pool.is_reassigned_in_turn(
        before.pools[at],
        totals_in(
          before.pools,
          old holders + takers_in(before.pools, @pools[..at], coveted: false),
        ),
        report.listed(pool.quota.class),
        report.declined,
        old ledger.awards,
        old ledger.open_turns,
      )
    }
  }

  earnings = @pools.flat_map(pool => pool.shares)
  prove earnings == before.pools.flat_map(pool => pool.shares)
  for at in 0..@pools.size {
    invariant @follows(before, report), @is_sound()
    invariant every i in at..@pools.size { @pools[i] == (old @pools)[i] }
    invariant ledger.awards == old ledger.awards, ledger.open_turns == old ledger.open_turns
    invariant holders == old holders + takers_in(before.pools, @pools[..at], coveted: false)
    invariant every i in 0..at {
      if @pools[i].quota.coveted {
        @pools[i] == (old @pools)[i]
      } else {
        @pools[i].is_reassigned_in_turn(
          before.pools[i],
          totals_in(
            before.pools,
            old holders + takers_in(before.pools, @pools[..i], coveted: false),
          ),
          report.listed(@pools[i].quota.class),
          report.declined,
          ledger.awards,
          ledger.open_turns,
        )
      }
    }

    if @pools[at].quota.coveted { continue }
    line = Line(Class.all, false, @pools[at].shares, earnings, holders, ledger)
    unused = report.numbers(@pools[at].quota.class)
    holders.append(@pools[at].reassign(line, unused, report.declined, edit ledger))
  }
}

fn Allocation.goes_by_totals(self, quota: Quota) -> Bool { @is_spread and not quota.coveted }

// It's this season's first report, hands back a tag, and names only tags that were issued and
// groups that qualify.
internal spec fn Allocation.accepts(self, report: Report) -> Bool {
  report.year == @year
    and not @is_reassigned
    and report.unused.size > 0
    and (every tag in report.unused {
      any pool in @pools {
        pool.quota.class == tag.class and 1 <= tag.number <= pool.tags.size
      }
    })
    and every name in report.declined {
      any group in @grouping.qualified { group.holdings[0].name == name }
    }
}

internal spec fn Allocation.has_tag_handed_back(self) -> Bool {
  any pool in @pools {
    any tag in pool.tags { tag.handed_back_by is not none }
  }
}

// Nobody is passed over.
internal spec fn Allocation.is_reassigned_in_turn(
  self,
  before: Allocation,
  report: Report,
  earlier: [Award],
) -> Bool {
  @pools.size == before.pools.size and every at, pool in @pools {
    if before.is_spread and not pool.quota.coveted {
      is_reassigned_by_totals(at, @pools, before, report, earlier)
    } else {
      is_reassigned_alone(pool, @pools[..at], before, report, earlier)
    }
  }
}

// The pool is listed just after `done`, and goes by its own class. The turns are those of the
// season's opening, and then those of the takers in the classes that were reassigned before.
spec fn is_reassigned_alone(
  pool: Pool,
  done: [Pool],
  before: Allocation,
  report: Report,
  earlier: [Award],
) -> Bool {
  was = before.pools.get(done.size) else return false
  pool.is_reassigned_in_turn(
    was,
    was.tally(was.tags.map(tag => tag.holder)),
    report.listed(pool.quota.class),
    report.declined,
    earlier,
    open_turns_in(before.pools) + open_turns_of_takers(before.pools, done),
  )
}

// Every tag still counts against whoever held it. So do all the coveted tags that have been taken
// since, and the ordinary ones of the quotas that are listed before this position.
spec fn is_reassigned_by_totals(
  at: Int,
  after: [Pool],
  before: Allocation,
  report: Report,
  earlier: [Award],
) -> Bool {
  pool = after.get(at) else return false
  was = before.pools.get(at) else return false
  holders = holders_in(before.pools)
    + takers_in(before.pools, after, coveted: true)
    + takers_in(before.pools, after[..at], coveted: false)
  pool.is_reassigned_in_turn(
    was,
    totals_in(before.pools, holders),
    report.listed(pool.quota.class),
    report.declined,
    earlier,
    open_turns_in(before.pools) + open_turns_of_takers(before.pools, after),
  )
}

spec fn takers_in(before: [Pool], after: [Pool], coveted: Bool) -> [Seat] {
  last = after.last() else return []
  at = after.size - 1
  was = before.get(at) else return []
  takers_in(before, after[..at], coveted)
    + if last.quota.coveted == coveted { takers(was.tags, last.tags) } else { [] }
}

spec fn open_turns_of_takers(before: [Pool], after: [Pool]) -> [OpenTurn] {
  last = after.last() else return []
  at = after.size - 1
  was = before.get(at) else return []
  open_turns_of_takers(before, after[..at]) + last.quota.open_turns(takers(was.tags, last.tags))
}

// The groups are as they were before, and so is every tag that the report doesn't list.
internal spec fn Allocation.follows(self, before: Allocation, report: Report) -> Bool {
  @year == before.year
    and @grouping == before.grouping
    and @terms == before.terms
    and @is_spread == before.is_spread
    and @pools.size == before.pools.size
    and every at, pool in @pools { only_unused_moved(before.pools[at], pool, report) }
}

// No tag was added or removed, and one that moved was handed back, and went to one of the pool's
// seats.
spec fn only_unused_moved(before: Pool, after: Pool, report: Report) -> Bool {
  after.quota == before.quota
    and after.shares == before.shares
    and after.tags.size == before.tags.size
    and every at, tag in after.tags {
      (tag == before.tags[at] or report.lists(after.quota.class, at + 1))
        and (tag.holder == before.tags[at].holder or has_seat(after.shares, tag.holder))
    }
}

internal spec fn Report.lists(self, class: Class, number: Int) -> Bool {
  any tag in @unused { tag.class == class and tag.number == number }
}

spec fn Report.listed(self, class: Class) -> [Int] {
  @unused.filter(tag => tag.class == class).map(tag => tag.number)
}

fn Report.numbers(self, class: Class) -> List<Int> {
  claim result == @listed(class)
  claim every number: Int { result.has(number) == @lists(class, number) }

  @unused.filter(tag => tag.class == class).map(tag => tag.number)
}

fn Allocation.check(self, report: Report) fails ReportError {
  claim succeeds == @accepts(report)

  if report.year != @year { fail :wrong_year(@year) }
  if @is_reassigned { fail :already_reassigned }
  for tag in report.unused {
    is_issued =
      @pools.any(pool => pool.quota.class == tag.class and 1 <= tag.number <= pool.tags.size)
    if not is_issued { fail :unknown_tag(tag) }
  }

  names = Set.of(@grouping.qualified.map(group => Text(group.name())))
  for name in report.declined {
    if not names.has(name) { fail :unknown_group(name) }
  }

  if report.unused.is_empty() { fail :nothing_unused }
}
