// What owners earn, and the tags that follow, when their land is in several groups.

import json
import ./allocation { Season }
import ./book { Book }
import ./land { Area, Holding }
import ./ledger { Credit, TagCount }
import ./pool { Quota }
import ./samples { handing_back, hind, opened, season_of, tag_groups, wood }
import ./shares { Percent }

fn sharing_hinds(holdings: [Holding], tags: TagCount) -> Season {
  season_of(holdings, [Quota { ..hind, tags }])
}

// These are in order of owner.
fn earnings(book: Book) -> List<Credit> { book.statement().map(row => row.earned) }

fn three_woods_and_three_owners() -> Season {
  anns = ["Ash", "Birch", "Cedar"].map(name => wood(name, "Ann", 20))
  others = [wood("Dell", "Bo", 40), wood("Elm", "Cy", 40), wood("Fir", "Di", 40)]
  sharing_hinds(anns + others, 3)
}

test "an owner of a third of the land, in three woods, earns and gets one of three hinds" {
  var season = Season { ..three_woods_and_three_owners(), spread: each(false, true) }
  season.quotas[0].coveted = each(false, true)
  book = opened(season)
  expect earnings(book) == [1, 0.666667, 0.666667, 0.666666]
  expect tag_groups(book) == ["Ash Dell Elm"]
}

test "an owner of half the land, in two woods, earns and gets just one of two hinds" {
  holdings = [
    wood("Ash", "Ann", 40),
    wood("Birch", "Ann", 30),
    wood("Cedar", "Bo", 20),
    wood("Dell", "Bo", 30),
    wood("Elm", "Cy", 20),
  ]
  book = opened(sharing_hinds(holdings, 2))
  expect earnings(book) == [1, 0.714286, 0.285714]
  expect tag_groups(book) == ["Ash Dell"]
}

test "a leftover millionth goes to the earlier owner, whatever the woods are called" {
  holdings = [wood("Ash", "Cy", 25), wood("Birch", "Bo", 25), wood("Cedar", "Ann", 25)]
  book = opened(sharing_hinds(holdings, 1))
  expect earnings(book) == [0.333334, 0.333333, 0.333333]
  expect tag_groups(book) == ["Cedar"]
}

test "the bonus for damage changes what an owner earns, and which of her woods gets a tag" {
  (bonus, earned, groups) = each(
    (Percent(0), Credit(1.2), "Cedar Ash Cedar"),
    (Percent(50), Credit(1.363636), "Cedar Birch Cedar"),
    (Percent(250), Credit(1.8), "Birch Cedar Ash"),
  )
  damaged = Holding { ..wood("Birch", "Ann", 20), damaged_hectares: 20 }
  season = sharing_hinds([wood("Ash", "Ann", 20), damaged, wood("Cedar", "Bo", 60)], 3)
  book = opened(Season { ..season, damage_bonus_percent: bonus })
  expect earnings(book)[0] == earned and tag_groups(book) == [groups]
}

// This has the season of three woods and three owners, saved when each group's share was rounded.
const book_rounded_by_group: Str = embed "../test/data/book_rounded_by_group.json"

test "an old book keeps its earnings and tags, and its next season is rounded by owner" {
  var book = json.decode_saved<Book>(book_rounded_by_group)
  expect tag_groups(book) == ["Dell Elm Fir"]

  book.reassign(handing_back([(:adult_female, 3)]))
  expect tag_groups(book) == ["Dell Elm Ash"]
  expect earnings(book) == [0.999999, 0.666667, 0.666667, 0.666667]

  book.open_season(Season { ..three_woods_and_three_owners(), year: 2028 })
  expect earnings(book) == [1, 0.666667, 0.666667, 0.666666]
  expect book.statement()[0].brought == -0.000001
}

// Round areas often make an owner's part a whole number of tags.
type Small = Int where 0 <= it <= 3
data Plot { owner: Small, size: Small }

test "owners earn the same whether their woods are apart or adjoin" (plots: [Plot; 7], tags: u8) {
  var apart = sharing_hinds([], tags % 16)
  for at, plot in plots {
    apart.land.holdings.push(wood("h{at}", "o{plot.owner}", Area(20 + 10 * plot.size)))
  }

  var adjoining = copy apart
  for first in apart.land.holdings {
    for second in apart.land.holdings {
      if first != second { adjoining.land.borders.push((first.name, second.name)) }
    }
  }

  expect earnings(opened(apart)) == earnings(opened(adjoining))
}
