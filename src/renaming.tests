// What a book is like after an owner changes their name.

import json
import ./allocation { Season }
import ./book { Book }
import ./pool { Quota }
import ./samples { carried, current, handing_back, hind, opened, season_of, sharing, stag, wood }
import ./summary { summarize }

const hind_handed_back = handing_back([(:adult_female, 1)])

fn holder(book: Book) -> Seat { current(book).pools[0].tags[0].holder }

// Ann holds the hind, and Ed has too little land.
fn with_ed() -> Book {
  var season = sharing("Ann Bo", [hind])
  season.land.holdings.push(wood("Ed", "Ed", 5))
  opened(season)
}

test "credit follows an owner who's renamed before the first season" {
  var book = Book([Award { year: 2026, owner: "Ann", class: :adult_female, earned: 0.6 }])
  book.rename("Ann", "Zoe")
  expect summarize(book) == """
    No season yet

    Credit to carry forward
    owner  class          brought    earned  tags   carried
    Zoe    adult_female  0.600000  0.000000     0  0.600000

    """

  book.open_season(sharing("Zoe Bo", [hind]))
  expect holder(book).owner == "Zoe" and carried(book) == "Bo 0.5, Zoe 0.1"
}

test "a new name doesn't get a new turn" {
  turn = Award { year: 2026, owner: "Ann", class: :adult_male, earned: 1, tags: 1, had_turn: true }
  var book = Book([turn])
  book.rename("Ann", "Abi")
  book.open_season(sharing("Abi Bo", [stag]))
  expect holder(book).owner == "Bo"
}

test "after midseason, the new name is on the land, the credit and the tag that was handed back" {
  var book = opened(Season { ..sharing("Ann Bo Cy", [hind]), spread: true })
  book.reassign(hind_handed_back)
  book.rename("Ann", "Zoe")
  expect summarize(book) == """
    Season 2027, spread, after midseason

    Qualifying groups
    group  hectares  holding  owner
    Ann          25  Ann      Zoe
    Bo           25  Bo       Bo
    Cy           25  Cy       Cy

    Below the minimum area: none

    Tags for adult_female: 1 of 1 issued
    number  group  holder
         1  Bo     Bo      handed back by Zoe

    Credit to carry forward
    owner  class          brought    earned  tags    carried
    Bo     adult_female  0.000000  0.333333     1  -0.666667
    Cy     adult_female  0.000000  0.333333     0   0.333333
    Zoe    adult_female  0.000000  0.333334     0   0.333334

    Tags by group
    group    earned  tags
    Ann    0.333334     0
    Bo     0.333333     1
    Cy     0.333333     0

    Totals to carry forward
    owner   brought    earned  tags    carried
    Bo     0.000000  0.333333     1  -0.666667
    Cy     0.000000  0.333333     0   0.333333
    Zoe    0.000000  0.333334     0   0.333334

    """

  expect book.reassign(hind_handed_back) fails :already_reassigned
}

test "a tie at midseason is settled by the new name" {
  var season = Season { ..sharing("Ann Bo Cy", [hind]), spread: each(false, true) }
  season.land.holdings[0].hectares = 150
  season.land.borders = [("Bo", "Cy")]
  season.land.partnerships = [["Bo", "Cy"]]
  var book = opened(season), unchanged = opened(season)
  expect holder(book).owner == "Ann"

  book.rename("Bo", "Zoe")
  book.reassign(hind_handed_back)
  unchanged.reassign(hind_handed_back)
  expect holder(book) == Seat { group: "Bo", owner: "Cy" }
  expect holder(unchanged) == Seat { group: "Bo", owner: "Bo" }
}

test "an owner whose only land is below the minimum can be renamed" {
  var book = with_ed()
  before = summarize(book)
  row = "Below the minimum area\ngroup  hectares  holding  owner\nEd            5  Ed       "
  expect before.contains("{row}Ed\n")
  book.rename("Ed", "Ted")
  expect summarize(book) == before.replace("{row}Ed\n", "{row}Ted\n")
}

test "a name can be spelled another way, or left as it is" {
  var book = opened(sharing("ann", [hind]))
  book.rename("ann", "Ann")
  expect holder(book) == Seat { group: "ann", owner: "Ann" }

  before = book
  book.rename("Ann", "Ann")
  expect book == before
  book.open_season(Season { ..sharing("Ann", [hind]), year: 2028 })
}

test "the old name has to be an owner's, spelled exactly" {
  var book = with_ed()
  name = each("Al", "ANN", "Ann ")
  expect book.rename(name, each("Zoe", name)) fails :unknown_owner(_)
  expect book == with_ed()
}

test "the old name is forgotten, though a holding still has it" {
  var book = with_ed()
  book.rename("Ann", "Zoe")
  expect book.rename("Ann", "Abi") fails :unknown_owner("Ann")
  book.open_season(Season { ..sharing("Ann", [hind]), year: 2028 })
  expect carried(book) == "Ann 0, Bo 0.5, Zoe -0.5"
}

test "the new name can't be another spelling of someone else's" {
  var book = with_ed()
  expect book.rename("Ann", each("BO", "Bo\u{200e}")) fails :similar_owners("Bo", _)
  expect book.rename("Ann", "ed") fails :similar_owners("Ed", "ed")
  expect book == with_ed()
}

fn expect_name_taken(before: Book, from: Name, to: Name) {
  var book = copy before
  expect book.rename(from, to) fails :name_taken(taken) and taken == to
  expect book == before
}

test "the new name can't be another owner's, whatever either of them has in the open season" {
  // Ann has a debt, Bo has credit, and Ed has neither.
  for (from, to) in [("Ann", "Bo"), ("Bo", "Ann"), ("Ann", "Ed"), ("Ed", "Bo")] {
    expect_name_taken(with_ed(), from, to)
  }

  even = opened(sharing("Ann Bo", [Quota { ..hind, tags: 2 }]))
  expect carried(even) == "Ann 0, Bo 0"
  expect_name_taken(even, "Ann", "Bo")

  expect_name_taken(opened(sharing("Ann Bo", [])), "Ann", "Bo")

  too_small = season_of([wood("Ann", "Ann"), wood("Ed", "Ed", 5), wood("Fay", "Fay", 5)], [hind])
  expect_name_taken(opened(too_small), "Ed", "Fay")
}

test "the new name can't be another owner's, whatever their earlier awards add up to" {
  al = Award { year: 2026, owner: "Al", class: :male_calf, earned: 1, tags: 1 }
  ann = Award { ..al, owner: "Ann" }
  anns_awards: List<List<Award>> = [
    [Award { ..ann, earned: 1.000001 }],
    [Award { ..ann, tags: 2 }],
    [Award { ..ann, had_turn: true }],
    [Award { ..ann, tags: 0 }, Award { ..ann, class: :adult_male, earned: 0 }],
  ]
  for awards in anns_awards {
    expect_name_taken(Book(awards + [al]), "Ann", "Al")
    expect_name_taken(Book(awards + [al]), "Al", "Ann")
  }

  even = Award { ..ann, class: :adult_female }
  expect_name_taken(Book([even, Award { ..even, owner: "Bo" }]), "Ann", "Bo")

  // Edd is a slip for Ed, whose two woods would have qualified together.
  var mistyped = sharing("Ann", [hind])
  mistyped.land.holdings.append([wood("Ed", "Ed", 15), wood("Edd", "Edd", 15)])
  mistyped.land.borders = [("Ed", "Edd")]
  expect_name_taken(opened(mistyped, [Award { ..al, owner: "Ed" }]), "Edd", "Ed")
}

const book_without_terms: Str = embed "../test/data/book_without_terms.json"

test "an owner in an old book can be renamed, and renamed back" {
  before = json.decode_saved<Book>(book_without_terms)
  var book = copy before
  book.rename("Bo", "Zoe")
  expect json.decode_saved<Book>(json.encode(book)) == book and book != before
  book.rename("Zoe", "Bo")
  expect book == before
}

// Bo has two spellings, and each has a share in the group Birch Bank.
fn with_bo_twice() -> Book {
  json.decode_saved<Book>(book_without_terms.replace(`"Cy"`, `"Bo\u200e"`))
}

test "an owner whom an old book spells in two ways can be made one, and the book goes on" {
  var book = with_bo_twice()
  next = Season { ..sharing("Ann", [hind]), year: 2028 }
  expect book.open_season(next) fails :similar_owners(_, _)

  (from, to) = each(("Bo\u{200e}", "Bo"), ("Bo", "Bo\u{200e}"))
  book.rename(from, to)
  expect json.decode_saved<Book>(json.encode(book)) == book
  expect book.statement().filter(row => row.owner == to).map(row => row.carried) == [0.45, -0.1]
  expect book.current.map(season => season.pools[1].shares[1])
    == Share { seat: Seat { group: "Birch Bank", owner: to }, weight: 30_000_000, earned: 0.9 }

  book.reassign(hind_handed_back)
  book.open_season(next)
}

test "until then, others can be renamed, but not to either spelling" {
  var book = with_bo_twice()
  expect book.rename("Ed", each("Bo", "Bo\u{200e}")) fails :similar_owners(_, _)
  book.rename("Ann", "Zoe")
  expect book.totals().map(total => total.owner) == ["Bo", "Bo\u{200e}", "Di", "Zoe"]
}
