// Who gets each tag in a spread season.

import ./allocation { GroupTotal, Season }
import ./book { Book, Total }
import ./ledger { Award, Class, Credit }
import ./pool { Quota }
import ./samples {
  after_midseason, calf, current, hind, join, opened, season_of, sharing, stag, tag_groups,
  tag_owners, wood, yearly,
}
import ./summary { summarize }

fn spread(owners: Str, quotas: [Quota]) -> Season {
  Season { ..sharing(owners, quotas), spread: true }
}

fn totals_carried(book: Book) -> List<Credit> { book.totals().map(total => total.carried) }

fn one_of_each() -> Season {
  spread("Ann Bo Cy Di Ed Flo", Class.all.map(class => Quota { class, tags: 1 }))
}

test "six equal owners get one tag each, and another class the next year" {
  var book = opened(one_of_each())
  expect tag_owners(book) == ["Ann", "Bo", "Cy", "Di", "Ed", "Flo"]

  book.open_season(Season { ..one_of_each(), year: 2028 })
  expect tag_owners(book) == ["Bo", "Ann", "Di", "Cy", "Flo", "Ed"]
}

test "so do six partners" {
  var season = one_of_each()
  join(edit season.land, ["Ann", "Bo", "Cy", "Di", "Ed", "Flo"])
  expect tag_owners(opened(season)) == ["Ann", "Bo", "Cy", "Di", "Ed", "Flo"]
}

test "if the season isn't spread, the first by name gets all six" {
  book = opened(Season { ..one_of_each(), spread: false })
  expect tag_owners(book) == List.filled(6, Text("Ann"))
  expect not summarize(book).contains(each("spread", "Tags by group", "Totals to carry forward"))
}

test "a coveted tag goes first wherever it's listed, and counts in the totals" {
  book = opened(spread("Ann Bo Cy Di", [hind, calf, stag]))
  expect tag_owners(book) == ["Bo", "Cy", "Ann"]
  expect current(book).tags_by_group().map(row => (row.earned, row.tags))
    == [(0.75, 1), (0.75, 1), (0.75, 1), (0.75, 0)]
  expect totals_carried(book) == [-0.25, -0.25, -0.25, 0.75]
}

fn ten_woods_and_small_owners() -> Season {
  owners = List.filled_by(28, at => "S{(at + 1).zero_pad(2)}").join(" ")
  var season = spread(owners, [Quota { ..hind, tags: 5 }, Quota { ..calf, tags: 5 }])
  for number in 1..=10 {
    season.land.holdings.push(wood("A{number.zero_pad(2)}", "Ann", 30))
  }

  season
}

test "an owner of ten woods gets her three whole tags first, in a mix of classes" {
  book = opened(ten_woods_and_small_owners())
  expect tag_groups(book) == ["A01 A03 S01 S02 S03", "A02 S04 S05 S06 S07"]
  expect book.statement().filter(row => row.owner == "Ann").map(row => row.carried) == [-0.5, 0.5]
  expect totals_carried(book)[0] == 0
}

fn bos_old_credit() -> List<Award> {
  [Award { year: 2026, owner: "Bo", class: :female_calf, earned: 0.6 }]
}

test "credit in a class with no quota counts in the total, and stays in its class" {
  var book = opened(spread("Ann Bo", [hind]), bos_old_credit())
  expect tag_owners(book) == ["Bo"]
  expect book.totals()[1] == Total { owner: "Bo", brought: 0.6, earned: 0.5, tags: 1, carried: 0.1 }
  expect book.statement().last().map(row => (row.class, row.carried)) == (:female_calf, 0.6)

  (is_spread, taker) = each((false, "Bo"), (true, "Ann"))
  next = spread("Ann Bo", [Quota { class: :female_calf, tags: 1 }])
  book.open_season(Season { ..next, year: 2028, spread: is_spread })
  expect tag_owners(book) == [taker]
}

test "the class goes by the taker's balance and by what her whole group is owed" {
  var season = spread("", [hind, calf])
  season.land.holdings = [wood("Ann", "Ann", 50), wood("Bo", "Bo", 10), wood("Cy", "Cy", 40)]
  join(edit season.land, ["Ann", "Bo"])
  expect tag_owners(opened(season)) == ["Ann", "Cy"]

  bos_hind = Award { year: 2026, owner: "Bo", class: :adult_female, tags: 1 }
  expect tag_owners(opened(season, [bos_hind])) == ["Cy", "Ann"]

  anns = Award { year: 2026, owner: "Ann", class: :adult_female, earned: 0.5 }
  expect tag_owners(opened(season, [bos_hind, anns])) == ["Ann", "Cy"]
  expect tag_owners(opened(season, [bos_hind, Award { ..anns, earned: 0.499999 }])) == ["Cy", "Ann"]
}

test "a class with no tags left is never chosen, however much it's needed" {
  season = spread("Ann Bo", [Quota { class: :female_calf, tags: 0 }, hind])
  expect tag_owners(opened(season, bos_old_credit())) == ["", "Bo"]
}

test "a spread season may have no ordinary quota, no quota at all, or no qualifying group" {
  expect tag_owners(opened(spread("Ann Bo", [stag]))) == ["Ann"]
  expect tag_owners(opened(spread("Ann Bo", []))) == []
  expect tag_owners(opened(Season { ..spread("Ann Bo", [hind, stag]), minimum_hectares: 26 }))
    == ["", ""]
}

// Returns how many hinds and how many calves the owner has had.
fn mix(book: Book, owner: Str) -> List<Int> {
  own = book.awards().filter(award => award.owner == owner)
  [hind, calf].map(
    quota => own.filter(award => award.class == quota.class).sum(award => Int(award.tags))
  )
}

test "a partner and a small owner both get their part of each class" {
  var season = spread("", [hind, calf])
  season.land.holdings = [wood("Ash", "Ann", 60), wood("Birch", "Bo", 40), wood("Cedar", "Cy", 20)]
  join(edit season.land, ["Ash", "Birch"])
  books = yearly(season, 30)
  expect ["Ann", "Bo", "Cy"].map(owner => mix(books[29], owner)) == [[15, 15], [10, 10], [5, 5]]
  expect books[..6].map(book => tag_owners(book)[0]) == ["Ann", "Cy", "Bo", "Ann", "Ann", "Bo"]
  expect books[..6].map(book => tag_owners(book)[1]) == ["Bo", "Ann", "Ann", "Bo", "Cy", "Ann"]
}

test "beside a large owner, nobody strays by a whole tag in a class" {
  var season = spread("", [Quota { ..hind, tags: 2 }, calf])
  season.land.holdings = [
    wood("Ash", "Ann", 40),
    wood("Birch", "Bo", 100),
    wood("Beech", "Bo", 20),
    wood("Cedar", "Cy", 20),
  ]
  books = yearly(season, 40)
  expect ["Ann", "Bo", "Cy"].map(owner => mix(books[39], owner)) == [[18, 9], [54, 26], [8, 5]]
  expect books.all(book => book.statement().all(row => -1 < row.carried < 1))
}

test "if hinds and calves are offered in alternate years, one owner may get all the hinds" {
  var book = Book([])
  for at in 0..10 {
    quota = if at % 2 == 0 { hind } else { calf }
    book.open_season(Season { ..spread("Ann Bo", [quota]), year: u16(2027 + at) })
  }

  expect mix(book, "Ann") == [5, 0] and mix(book, "Bo") == [0, 5]
}

fn two_hinds_and_a_calf() -> Book {
  opened(spread("Ann Bo Cy Di", [Quota { ..hind, tags: 2 }, calf]))
}

test "a tag that's handed back counts against its holder until every class is dealt" {
  book = two_hinds_and_a_calf()
  expect tag_owners(book) == ["Ann Bo", "Cy"]

  after = after_midseason(book, [(:male_calf, 1), (:adult_female, 2)])
  expect tag_owners(after) == ["Ann Di", "Ann"]
  expect totals_carried(after) == [-1.25, 0.75, 0.75, -0.25]
  expect current(after).tags_by_group().map(row => row.tags) == [2, 0, 0, 1]
}

test "a coveted tag is reassigned first, and counts in its taker's total" {
  book = opened(spread("Ann Bo Cy Di", [hind, calf, stag]))
  expect tag_owners(after_midseason(book, [(:adult_male, 1), (:adult_female, 1)], ["Bo", "Cy"]))
    == ["Ann", "Cy", "Di"]
}

// Ann has Ash to herself, and her Birch is in a partnership with Bo's Cedar.
fn five_woods() -> Season {
  holdings = [
    wood("Ash", "Ann", 40),
    wood("Birch", "Ann", 20),
    wood("Cedar", "Bo", 20),
    wood("Dell", "Cy", 30),
    wood("Elm", "Di", 30),
  ]
  var season = season_of(holdings, [Quota { ..hind, tags: 2 }, Quota { ..calf, tags: 2 }, stag])
  join(edit season.land, ["Birch", "Cedar"])
  season
}

const one_of_each_class: List<(Class, Int)> = [
  (:male_calf, 1),
  (:adult_female, 2),
  (:adult_male, 1),
]

test "tags of three classes that are handed back go to three owners" {
  book = opened(Season { ..five_woods(), spread: true })
  expect tag_owners(book) == ["Ann Cy", "Ann Di", "Ann"]
  expect tag_groups(book) == ["Ash Dell", "Birch Elm", "Ash"]

  after = after_midseason(book, one_of_each_class)
  expect tag_owners(after) == ["Ann Bo", "Di Di", "Cy"]
  expect totals_carried(after) == [1.142857, -0.285715, 0.07143, -0.928572]
}

test "if the season isn't spread, one owner takes all three" {
  book = opened(five_woods())
  expect tag_owners(book) == ["Ann Bo", "Ann Bo", "Ann"]
  expect tag_groups(book) == ["Ash Birch", "Ash Birch", "Ash"]
  expect tag_owners(after_midseason(book, one_of_each_class)) == ["Ann Cy", "Cy Bo", "Cy"]
}

test "a group that hands back a tag may still take one of another class" {
  book = opened(spread("Ann Bo", [hind, calf]))
  expect tag_owners(book) == ["Ann", "Bo"]
  expect tag_owners(after_midseason(book, [(:adult_female, 1), (:male_calf, 1)])) == ["Bo", "Ann"]
}

test "a tag that nobody can take stays with its holder, who is still charged" {
  book = opened(spread("Ann Bo", [hind, calf]))
  after = after_midseason(book, [(:adult_female, 1)], ["Bo"])
  expect tag_owners(after) == ["Ann", "Bo"] and after.statement() == book.statement()
}

test "a group is listed though it earns nothing, and an owner though her rows cancel out" {
  credit = Award { year: 2026, owner: "Cy", class: :male_calf, earned: 1 }
  book =
    opened(spread("Ann", []), [credit, Award { ..credit, class: :adult_male, earned: 0, tags: 1 }])
  expect current(book).tags_by_group() == [GroupTotal { group: "Ann", earned: 0, tags: 0 }]
  expect book.totals() == [Total { owner: "Cy", brought: 0, earned: 0, tags: 0, carried: 0 }]
}
