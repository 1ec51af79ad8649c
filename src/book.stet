// The association's record from season to season. Callers of the library start here.

part renaming, renaming_rule, statement, proofs/renaming

import json { Json }
import ./allocation {
  Allocation, Flaw, QuotaTooLarge, RepeatedQuota, Report, ReportError, Season, allocate,
  open_turns_in,
}
import ./groups { Group, Grouping }
import ./land { Holding, LandError, Name }
import ./ledger {
  Award, Class, Credit, DatedTurn, HistoryTooLarge, Ledger, OpenTurn, Year, credit_in, dated,
  dated_turns_in, is_within_limit,
}
import ./pool { Pool, Tag }
import ./shares { Seat, Share, earned_by_owner, has_distinct_seats, has_seat, is_seat_in }
import ./spelling { spelled_out, spelling_key }

// `earlier` has the awards of every season before the current one.
pub type Book { pub readonly earlier: List<Award>, pub readonly current: Allocation? = none }
  // A book that's read is tested against the first claim, which is the quick way to test the
  // second.
  claim if @current is some(season) { season.flaw() is none }
  claim if @current is some(season) { season.is_sound() }

pub Book is Json { is_saved = true }

data Unaudited is Json { current: Allocation }

// Explains why a book's JSON can't be read, if that's because its season has a flaw.
pub fn flaw_in_json(contents: [u8]) -> Flaw? {
  book = try json.try_decode<Unaudited>(try contents.utf8())
  book.current.flaw()
}

// A saved season is final, so a mistyped year would block all those before it.
const max_years_ahead = 10

pub type BookError =
  | no_season
  | not_later(last: Year)
  | too_far_ahead(year: Year, last: Year)
  | similar_owners(Text, Text)
  | unknown_owner(Text)
  | name_taken(Text)

pub BookError is Shown {
  fn text(self) -> Text {
    match self {
      :no_season => "no season has been opened"
      :not_later(last) => "the book already goes up to {last}, so the season has to be later"
      :too_far_ahead(year, last) =>
        "the season {year} is more than {max_years_ahead} years after the book's last year, {last}"
      :similar_owners(known, other) =>
        "the owner '{spelled_out(other)}' is also spelled '{spelled_out(known)}'"
      :unknown_owner(name) => "no owner is named '{spelled_out(name)}'"
      :name_taken(name) =>
        "'{spelled_out(name)}' is another owner, and a rename can't mix two owners' accounts"
    }
  }
}

// Starts a book with any awards that the association made before it kept one.
pub fn Book.new(earlier: [Award]) -> Book fails BookError | HistoryTooLarge {
  claim succeeds
    == (is_within_limit(earlier) and are_spelled_one_way(earlier.map(award => award.owner)))
  claim if succeeds { result.earlier == earlier and result.current is none }

  // A history that can't be added up is refused now, and not at each later use.
  _ = Ledger.of(earlier)
  check_spelling(earlier.map(award => award.owner))
  Book { earlier }
}

// All that the owner has earned in a class, less all the tags that they've held, in millionths.
internal spec fn Book.credit(self, owner: Text, class: Class) -> Int {
  credit_in(@earlier, owner, class)
    + if @current is some(season) { season.gain(owner, class) } else { 0 }
}

// Every turn that anyone has had at a coveted tag, in the earlier seasons and the current one.
internal spec fn Book.all_dated_turns(self) -> [DatedTurn] {
  dated_turns_in(@earlier)
    + if @current is some(season) { dated(open_turns_in(season.pools), season.year) } else { [] }
}

// Returns the awards of every season, including the current one.
pub fn Book.awards(self) -> List<Award> {
  claim @earlier.is_prefix_of(result)
  claim dated_turns_in(result) == @all_dated_turns()
  claim every owner: Text, class: Class { credit_in(result, owner, class) == @credit(owner, class) }

  if @current is some(season) { @earlier + season.awards() } else { @earlier }
}

// `awards` is all of the book's.
spec fn Book.accepts(self, season: Season, awards: [Award]) -> Bool {
  is_timely = if @current is some(current) {
    current.year < season.year <= current.year + 10
  } else {
    (every award in @earlier { season.year > award.year })
      and (@earlier.is_empty() or any award in @earlier { season.year <= award.year + 10 })
  }

  owners = awards.map(award => award.owner) + season.land.holdings.map(holding => holding.owner)
  is_timely and season.is_valid() and is_within_limit(awards) and are_spelled_one_way(owners)
}

// Closes the current season, and allocates the next.
pub fn Book.open_season(edit self, season: Season)
    fails BookError | LandError | RepeatedQuota | QuotaTooLarge | HistoryTooLarge {
  claim succeeds == (old self).accepts(season, (old self).awards())
  claim if fails { self == old self }
  claim if succeeds { @current == allocate(season, @earlier) }

  // However the groups have changed, everyone starts with the credit or debt that they had.
  claim (old @earlier).is_prefix_of(@earlier)
  claim if succeeds {
    every owner: Text, class: Class {
      credit_in(@earlier, owner, class) == (old self).credit(owner, class)
    }
  }

  // They keep their place in the rotation too.
  claim if succeeds { dated_turns_in(@earlier) == (old self).all_dated_turns() }

  if @last_year() is some(last) {
    if season.year <= last { fail BookError.not_later(last) }
    if season.year - last > max_years_ahead { fail BookError.too_far_ahead(season.year, last) }
  }

  earlier = @awards()
  check_spelling(
    earlier.map(award => award.owner) + season.land.holdings.map(holding => holding.owner)
  )
  current = allocate(season, earlier)
  self = Book { earlier, current }
}

// Reassigns the current season's unused tags.
pub fn Book.reassign(edit self, report: Report) fails BookError | ReportError | HistoryTooLarge {
  claim succeeds
    == ((old @current) is some(before) and before.accepts(report) and is_within_limit(@earlier))
  claim if fails { self == old self }
  claim @earlier == old @earlier
  claim if (old @current) is some(before) {
    @current is some(after) and after.follows(before, report)
  }

  claim if succeeds and (old @current) is some(before) {
    @current is some(after) and after.is_reassigned_in_turn(before, report, @earlier)
  }

  // The season's one midseason is never spent without a tag being handed back.
  claim if succeeds { @current is some(after) and after.has_tag_handed_back() }

  edit season = @current else fail BookError.no_season
  season.reassign(report, @earlier)
}

fn Book.last_year(self) -> Year? {
  if @current is some(season) { season.year } else { @earlier.map(award => award.year).max() }
}

spec fn are_spelled_one_way(owners: [Text]) -> Bool {
  every first in owners {
    every second in owners {
      first == second or spelling_key(first) != spelling_key(second)
    }
  }
}

// Credit is kept by name, so "ann" typed for "Ann" would leave her balance behind.
fn check_spelling(owners: [Text]) fails BookError {
  claim succeeds == are_spelled_one_way(owners)

  var spellings = Map<Text, Text>()
  distinct = Set.of(owners)
  for owner in distinct {
    invariant every key, known in spellings { owners.has(known) and spelling_key(known) == key }
    invariant every done in owners { _rest.has(done) or spellings.get(spelling_key(done)) == done }

    known = spellings.get_or_insert(spelling_key(owner), owner)
    if known != owner { fail :similar_owners(known, owner) }
  }
}
