// What each owner brought into the open season, and what they carry forward.

part of book

// One owner's account in one class. `earned` and `tags` are the current season's.
pub data Balance {
  owner: Text,
  class: Class,
  brought: Credit,
  earned: Credit,
  tags: Int,
  carried: Credit,
}

// The row starts from the earlier awards, ends at the owner's whole credit, and adds up.
spec fn Book.is_right(self, row: Balance) -> Bool {
  row.brought.units == credit_in(@earlier, row.owner, row.class)
    and row.carried.units == @credit(row.owner, row.class)
    and row.carried.units == row.brought.units + row.earned.units - row.tags * 1_000_000
}

spec fn is_listed(rows: [Balance], owner: Text, class: Class) -> Bool {
  any row in rows { row.owner == owner and row.class == class }
}

// Returns a balance for each owner and class that has credit, debt or an award this season, in
// order of owner and then class. An owner who has no land now is still listed.
pub fn Book.statement(self) -> List<Balance> fails HistoryTooLarge {
  claim succeeds == is_within_limit(@awards())
  claim if succeeds {
    every row in result { @is_right(row) }
  }

  // Nobody's credit or debt is left out, or listed twice.
  claim if succeeds {
    every owner: Text, class: Class {
      @credit(owner, class) == 0 or is_listed(result, owner, class)
    }
  }

  claim if succeeds { result.all_distinct(row => (row.owner, row.class)) }

  awards = @awards()
  prove awards == @earlier + awards[@earlier.size..]
  before = Ledger.of(@earlier)
  after = Ledger.of(awards)
  this_season = awards[@earlier.size..].group_by(award => (award.owner, award.class))

  var rows = List<Balance>()
  owners = Set.of(awards.map(award => award.owner)).keys().sorted()
  prove owners.all_distinct(owner => owner)
  prove every award in awards { owners.has(award.owner) }
  for at, owner in owners {
    invariant every row in rows { @is_right(row) and owners[..at].has(row.owner) }
    invariant rows.all_distinct(row => (row.owner, row.class))
    invariant every done in owners[..at] {
      every class: Class { @credit(done, class) == 0 or is_listed(rows, done, class) }
    }

    for index, class in Class.all {
      invariant every row in rows {
        @is_right(row)
          and (owners[..at].has(row.owner)
            or (row.owner == owner and Class.all[..index].has(row.class)))
      }

      invariant rows.all_distinct(row => (row.owner, row.class))
      invariant every done in owners[..at] {
        every other: Class { @credit(done, other) == 0 or is_listed(rows, done, other) }
      }

      invariant every done in Class.all[..index] {
        @credit(owner, done) == 0 or is_listed(rows, owner, done)
      }

      own = this_season.get((owner, class)) else []
      prove own
        == awards[@earlier.size..].filter(award => award.owner == owner and award.class == class)
      prove credit_in(awards[@earlier.size..], owner, class)
        == own.sum(award => award.earned.units) - 1_000_000 * own.sum(award => Int(award.tags))
      carried = after.credit(owner, class)
      if own.is_empty() and carried == 0 { continue }
      rows.push(Balance {
        owner,
        class,
        brought: before.credit(owner, class),
        earned: own.sum(award => Credit.units(award.earned.units)),
        tags: own.sum(award => Int(award.tags)),
        carried,
      })
    }
  }

  prove every owner: Text, class: Class {
    (any known in owners { known == owner }) or credit_in(awards, owner, class) == 0
  }

  rows
}

// One owner's rows of the statement, added up.
pub data Total { owner: Text, brought: Credit, earned: Credit, tags: Int, carried: Credit }

spec fn adds_up(total: Total, rows: [Balance]) -> Bool {
  own = rows.filter(row => row.owner == total.owner)
  not own.is_empty()
    and total.brought.units == own.sum(row => row.brought.units)
    and total.earned.units == own.sum(row => row.earned.units)
    and total.tags == own.sum(row => row.tags)
    and total.carried.units == own.sum(row => row.carried.units)
}

// Returns a total for each owner in the statement, in the same order.
pub fn Book.totals(self) -> List<Total> fails HistoryTooLarge {
  claim succeeds == is_within_limit(@awards())
  claim if succeeds {
    every total in result { adds_up(total, @statement()) }
  }

  claim if succeeds {
    every row in @statement() {
      any total in result { total.owner == row.owner }
    }
  }

  claim if succeeds { result.all_distinct(total => total.owner) }

  @statement().group_by(row => row.owner).map((owner, rows) => Total {
    owner,
    brought: rows.sum(row => row.brought),
    earned: rows.sum(row => row.earned),
    tags: rows.sum(row => row.tags),
    carried: rows.sum(row => row.carried),
  })
}
