// Reassigns the tags that are handed back at midseason.

part of allocation

pub data TagId is Json { class: Class, number: Int }

// It lists the unused tags and not the used ones, so an omission can't issue a filled tag again.
pub data Report is Json {
  year: Year,
  unused: List<TagId>,
  declined: List<Text> = [],  // The groups that want no more tags.
}

pub type ReportError =
  | wrong_year(open: Year)
  | already_reassigned
  | unknown_tag(TagId)
  | unknown_group(Text)

pub ReportError is Shown {
  fn text(self) -> Text {
    match self {
      :wrong_year(open) => "the report isn't for the open season, which is {open}"
      :already_reassigned => "this season's unused tags have already been reassigned"
      :unknown_tag(tag) => "no {tag.class.name} tag has the number {tag.number}"
      :unknown_group(name) => "no qualifying group is named '{name}'"
    }
  }
}

// `earlier` is the same awards that `allocate` was given.
pub fn Allocation.reassign(edit self, report: Report, earlier: [Award]) {
  proved require @is_sound()

  claim if fails { self == old self }
  claim if old @is_reassigned { fails }
  claim if succeeds { @is_reassigned }
  claim @follows(old self, report)
  claim @is_sound()

  @check(report)
  var ledger = Ledger.of(earlier)
  for award in @awards() {
    if award.had_turn { ledger.record_turn(award.owner, @year) }
  }

  declined = Set.of(report.declined)
  for at in 0..@pools.size {
    unused = report.numbers(@pools[at].quota.class)
    @pools[at].reassign(unused, declined, edit ledger, @year)
  }

  @is_reassigned = true
}

// The groups are as they were before, and so is every tag that the report doesn't list.
pub spec fn Allocation.follows(self, before: Allocation, report: Report) -> Bool {
  @year == before.year
    and @grouping == before.grouping
    and @terms == before.terms
    and @pools.size == before.pools.size
    and every at, pool in @pools { only_unused_moved(before.pools[at], pool, report) }
}

// No tag was added or removed, and one that moved was handed back, and went to one of the pool's
// seats.
spec fn only_unused_moved(before: Pool, after: Pool, report: Report) -> Bool {
  after.quota == before.quota
    and after.shares == before.shares
    and after.tags.size == before.tags.size
    and every at, tag in after.tags {
      (tag == before.tags[at] or report.lists(after.quota.class, at + 1))
        and (tag.holder == before.tags[at].holder or has_seat(after.shares, tag.holder))
    }
}

pub spec fn Report.lists(self, class: Class, number: Int) -> Bool {
  any tag in @unused { tag.class == class and tag.number == number }
}

fn Report.numbers(self, class: Class) -> Set<Int> {
  claim every number: Int { result.has(number) == @lists(class, number) }

  var numbers = Set<Int>()
  for tag in @unused {
    if tag.class == class { numbers.add(tag.number) }
  }

  numbers
}

fn Allocation.check(self, report: Report) fails ReportError {
  if report.year != @year { fail :wrong_year(@year) }
  if @is_reassigned { fail :already_reassigned }
  for tag in report.unused {
    is_issued =
      @pools.any(pool => pool.quota.class == tag.class and 1 <= tag.number <= pool.tags.size)
    if not is_issued { fail :unknown_tag(tag) }
  }

  names = Set.of(@grouping.qualified.map(group => Text(group.name())))
  for name in report.declined {
    if not names.has(name) { fail :unknown_group(name) }
  }
}
