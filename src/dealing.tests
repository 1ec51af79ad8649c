// Who gets each tag, in associations where one owner has much more land than the rest.

import ./allocation { Report, Season, TagId }
import ./book { Book }
import ./land { Area, Holding, Land, Name }
import ./ledger { Award, Credit, Earned, TagCount }
import ./pool { Quota }

// Returns names such as S01, S02 and S03.
fn numbered(letter: Str, first: Int, last: Int) -> List<Text> {
  List.filled_by(last - first + 1, at => "{letter}{(first + at).zero_pad(2)}")
}

fn anns_woods(count: Int, hectares: Area) -> List<Holding> {
  numbered("A", 1, count).map(name => Holding { name, owner: "Ann", hectares })
}

fn small_owners(count: Int) -> List<Holding> {
  numbered("S", 1, count).map(name => Holding { name, owner: name, hectares: 25 })
}

fn season_of(holdings: [Holding], tags: TagCount, coveted: Bool) -> Season {
  Season {
    year: 2027,
    minimum_hectares: 20,
    quotas: [Quota { class: :adult_male, tags, coveted }],
    land: Land { holdings },
  }
}

// Returns the group that has each of the open season's tags.
fn takers(book: Book) -> List<Text> {
  season = book.current else panic("a season is open")
  season.pools[0].tags.map(tag => Text(tag.holder.group))
}

// Opens the same season year after year in a new book, and returns each year's takers.
fn yearly_takers(season: Season, years: Int) -> List<Text> {
  var book = Book([])
  List.filled_by(years, at => {
    book.open_season(Season { ..season, year: u16(season.year + at) })
    takers(book).join(" ")
  })
}

fn carried(book: Book, owner: Str) -> Credit? {
  book.statement().first_where(row => row.owner == owner)?.carried
}

fn hand_back(number: Int) -> Report {
  Report { year: 2027, unused: [TagId { class: :adult_male, number }] }
}

test "an owner of ten woods gets the three tags that she earned, and not all ten" {
  var book = Book([])
  book.open_season(season_of(anns_woods(10, 30) + small_owners(28), 10, coveted: false))
  expect takers(book) == numbered("A", 1, 3) + numbered("S", 1, 7)
  expect carried(book, "Ann") == 0

  book.reassign(hand_back(1))
  expect takers(book) == ["S08", "A02", "A03"] + numbered("S", 1, 7)
  expect carried(book, "Ann") == 1
}

test "a tag that's handed back can go to another of the holder's groups, if she's still due one" {
  var book = Book([Award { year: 2026, owner: "Ann", class: :adult_male, earned: 2 }])
  book.open_season(season_of(anns_woods(2, 25) + small_owners(2), 1, coveted: each(false, true)))
  expect takers(book) == ["A01"]

  book.reassign(hand_back(1))
  expect takers(book) == ["A02"] and carried(book, "Ann") == 1.5
}

test "an owner of ten small woods gets her two tags every year" {
  season = season_of(anns_woods(10, 20) + small_owners(32), 10, coveted: false)
  expect yearly_takers(season, 4)
    == [1, 9, 17, 25].map(first => "A01 A02 " + numbered("S", first, first + 7).join(" "))
}

test "an owner who earns two coveted tags a year gets them before the rotation" {
  season = season_of(anns_woods(1, 400) + small_owners(8), 3, coveted: true)
  expect yearly_takers(season, 8) == numbered("S", 1, 8).map(third => "A01 A01 {third}")
}

test "an owner of half the land gets half the stags, without a long wait" {
  season = season_of(anns_woods(1, 750) + small_owners(30), 1, coveted: true)
  expect yearly_takers(season, 8).join(" ") == "A01 S01 S02 A01 S03 A01 S04 A01"
}

test "so does a partnership with half the land, though none of its owners is due a whole tag" {
  partners = numbered("A", 1, 15)
  holdings = partners.map(name => Holding { name, owner: name, hectares: 50 })
  var season = season_of(holdings + small_owners(30), 1, coveted: true)
  season.land.partnerships.push(partners.map(name => Name(name)))
  for at in 1..partners.size { season.land.borders.push((partners[at - 1], partners[at])) }
  expect yearly_takers(season, 8).join(" ") == "A01 S01 S02 A01 S03 A01 S04 A01"
}

fn ann_and_bo(anns: Area, bos: Area) -> Season {
  holdings = [
    Holding { name: "Ann", owner: "Ann", hectares: anns },
    Holding { name: "Bo", owner: "Bo", hectares: bos },
  ]
  season_of(holdings, 1, coveted: true)
}

test "what rounding left over doesn't win a stag" {
  expect yearly_takers(ann_and_bo(100, 20), 6).join(" ") == "Ann Bo Ann Ann Ann Ann"
}

test "waiting longer makes up for half a tag, and not a millionth more" {
  (earned, taker) = each((Earned(1.25), "Bo"), (Earned(1.250001), "Ann"))
  var book = Book([
    Award { year: 2026, owner: "Ann", class: :adult_male, earned, tags: 1, had_turn: true },
    Award { year: 2025, owner: "Bo", class: :adult_male, earned: 0.75, tags: 1, had_turn: true },
  ])
  book.open_season(ann_and_bo(25, 25))
  expect takers(book) == [taker]
}

test "the largest quota is shared in full" {
  var book = Book([]), season = ann_and_bo(25, 25)
  season.quotas[0] = Quota { class: :adult_male, tags: 10_000, coveted: each(false, true) }
  book.open_season(season)
  expect book.statement().map(row => row.tags) == [5_000, 5_000]
}
