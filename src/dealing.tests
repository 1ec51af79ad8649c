// Who gets each tag, in associations where one owner has much more land than the rest.

import ./allocation { Season }
import ./book { Book }
import ./land { Area, Holding }
import ./ledger { Award, Earned, TagCount }
import ./pool { Quota }
import ./samples {
  carried, current, handing_back, hind, join, opened, season_of, stag, tag_groups, wood, yearly,
}

// Returns names such as S01, S02 and S03.
fn numbered(letter: Str, first: Int, last: Int) -> List<Text> {
  List.filled_by(last - first + 1, at => "{letter}{(first + at).zero_pad(2)}")
}

fn anns_woods(count: Int, hectares: Area) -> List<Holding> {
  numbered("A", 1, count).map(name => wood(name, "Ann", hectares))
}

fn small_owners(count: Int) -> List<Holding> {
  numbered("S", 1, count).map(name => wood(name, name))
}

fn sharing_stags(holdings: [Holding], tags: TagCount, coveted: Bool) -> Season {
  season_of(holdings, [Quota { ..stag, tags, coveted }])
}

test "an owner of ten woods gets the three tags that she earned, and not all ten" {
  var book = opened(sharing_stags(anns_woods(10, 30) + small_owners(28), 10, coveted: false))
  expect tag_groups(book) == ["A01 A02 A03 S01 S02 S03 S04 S05 S06 S07"]
  expect carried(book).starts_with("Ann 0, ")

  book.reassign(handing_back([(:adult_male, 1)]))
  expect tag_groups(book) == ["S08 A02 A03 S01 S02 S03 S04 S05 S06 S07"]
  expect carried(book).starts_with("Ann 1, ")
}

test "a tag that's handed back can go to another of the holder's groups, if she's still due one" {
  var book = Book([Award { year: 2026, owner: "Ann", class: :adult_male, earned: 2 }])
  book.open_season(
    sharing_stags(anns_woods(2, 25) + small_owners(2), 1, coveted: each(false, true))
  )
  expect tag_groups(book) == ["A01"]

  book.reassign(handing_back([(:adult_male, 1)]))
  expect tag_groups(book) == ["A02"] and carried(book).starts_with("Ann 1.5, ")
}

test "an owner of ten small woods gets her two tags every year" {
  season = sharing_stags(anns_woods(10, 20) + small_owners(32), 10, coveted: false)
  expect yearly(season, 4).flat_map(tag_groups)
    == [1, 9, 17, 25].map(first => "A01 A02 " + numbered("S", first, first + 7).join(" "))
}

test "an owner who earns two coveted tags a year gets them before the rotation" {
  season = sharing_stags(anns_woods(1, 400) + small_owners(8), 3, coveted: true)
  expect yearly(season, 8).flat_map(tag_groups)
    == numbered("S", 1, 8).map(third => "A01 A01 {third}")
}

test "an owner of half the land gets half the stags, without a long wait" {
  season = sharing_stags(anns_woods(1, 750) + small_owners(30), 1, coveted: true)
  expect yearly(season, 8).flat_map(tag_groups).join(" ") == "A01 S01 S02 A01 S03 A01 S04 A01"
}

test "so does a partnership with half the land, though none of its owners is due a whole tag" {
  partners = numbered("A", 1, 15)
  holdings = partners.map(name => wood(name, name, 50))
  var season = sharing_stags(holdings + small_owners(30), 1, coveted: true)
  join(edit season.land, partners)
  expect yearly(season, 8).flat_map(tag_groups).join(" ") == "A01 S01 S02 A01 S03 A01 S04 A01"
}

test "a qualifying wood may never get a tag, though its owners get their due" {
  holdings = [
    wood("Ash", "Ann", 20),
    wood("Birch", "Bo", 60),
    wood("Cedar", "Ann", 20),
    wood("Dell", "Bo", 20),
  ]
  var season = season_of(holdings, [Quota { ..hind, tags: 3 }])
  join(edit season.land, ["Ash", "Birch"])
  join(edit season.land, ["Cedar", "Dell"])
  for book in yearly(season, 20) {
    expect current(book).tags_by_group().map(row => (row.earned, row.tags)) == [(2, 3), (1, 0)]
    expect carried(book) == "Ann 0, Bo 0"
  }
}

fn ann_and_bo(anns: Area, bos: Area) -> Season {
  sharing_stags([wood("Ann", "Ann", anns), wood("Bo", "Bo", bos)], 1, coveted: true)
}

test "what rounding left over doesn't win a stag" {
  expect yearly(ann_and_bo(100, 20), 6).flat_map(tag_groups).join(" ") == "Ann Bo Ann Ann Ann Ann"
}

test "waiting longer makes up for half a tag, and not a millionth more" {
  (earned, taker) = each((Earned(1.25), "Bo"), (Earned(1.250001), "Ann"))
  var book = Book([
    Award { year: 2026, owner: "Ann", class: :adult_male, earned, tags: 1, had_turn: true },
    Award { year: 2025, owner: "Bo", class: :adult_male, earned: 0.75, tags: 1, had_turn: true },
  ])
  book.open_season(ann_and_bo(25, 25))
  expect tag_groups(book) == [taker]
}

test "the largest quota is shared in full" {
  var book = Book([]), season = ann_and_bo(25, 25)
  season.quotas[0] = Quota { class: :adult_male, tags: 10_000, coveted: each(false, true) }
  book.open_season(season)
  expect book.statement().map(row => row.tags) == [5_000, 5_000]
}
