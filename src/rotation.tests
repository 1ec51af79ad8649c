// How coveted tags rotate within one season.

import json
import ./allocation { Report, Season, TagId }
import ./book { Book }
import ./land { Holding, Land }
import ./ledger { Class }
import ./pool { Quota }
import ./samples { holders }

// The owners have equal woods, and share one coveted tag in each of the first classes.
fn sharing(owners: [Text], class_count: Int) -> Season {
  Season {
    year: 2027,
    minimum_hectares: 20,
    quotas: Class.all[..class_count].map(class => Quota { class, tags: 1, coveted: true }),
    land: Land { holdings: owners.map(owner => Holding { name: owner, owner, hectares: 25 }) },
  }
}

fn opened(season: Season) -> Book {
  var book = Book([])
  book.open_season(season)
  book
}

fn takers(book: Book) -> List<Text> {
  season = book.current else panic("a season is open")
  season.pools.map(holders)
}

// Hands back the tags of these classes, in a book that has been saved and read again.
fn after_midseason(book: Book, classes: [Class]) -> Book {
  var saved = json.decode_saved<Book>(json.encode(book))
  saved.reassign(Report { year: 2027, unused: classes.map(class => TagId { class, number: 1 }) })
  saved
}

test "two equal owners take turns at six coveted classes, and swap them the next year" {
  season = Season { ..sharing(["Ann", "Bo"], 6), spread: each(false, true) }
  var book = opened(season)
  expect takers(book) == ["Ann", "Bo", "Ann", "Bo", "Ann", "Bo"]

  book.open_season(Season { ..season, year: 2028 })
  expect takers(book) == ["Bo", "Ann", "Bo", "Ann", "Bo", "Ann"]
}

test "at midseason, whoever's last turn came earlier in the season has waited longer" {
  book = opened(Season { ..sharing(["Ann", "Bo", "Cy"], 4), spread: each(false, true) })
  expect takers(book) == ["Ann", "Bo", "Cy", "Ann"]
  expect takers(after_midseason(book, [:yearling_male])) == ["Ann", "Bo", "Bo", "Ann"]
}

test "a turn keeps its place though the tag is handed back, and a taker's comes last" {
  book = opened(sharing(["Ann", "Bo", "Cy"], 4))
  after = after_midseason(book, [:adult_male, :adult_female, :yearling_male])
  expect takers(after) == ["Bo", "Cy", "Ann", "Ann"]
}

test "turns from an earlier season count by their year alone" {
  var book = opened(sharing(["Ann", "Bo"], 3))
  expect takers(book) == ["Ann", "Bo", "Ann"]

  quota = Quota { class: :female_calf, tags: 1, coveted: true }
  book.open_season(Season { ..sharing(["Ann", "Bo"], 0), year: 2028, quotas: [quota] })
  expect takers(book) == ["Ann"]
}

type OwnerCount = Int where 2 <= it <= 7

test "among equal owners, each tag goes to whoever has gone longest without one" (
  owner_count: OwnerCount,
  is_unused: [Bool; 6],
  spread: Bool,
) {
  // Those who have waited longest are first.
  var waiting = List.filled_by(owner_count, at => "o{at}"), expected = List<Text>()
  book = opened(Season { ..sharing(waiting, 6), spread })
  for _ in Class.all {
    taker = waiting.remove(0)
    expected.push(taker)
    waiting.push(taker)
  }

  expect takers(book) == expected

  unused = Class.all.filter(class => is_unused[Int(class)])
  if unused.is_empty() { return }
  for class in unused {
    taker = waiting.remove(if waiting[0] == expected[Int(class)] { 1 } else { 0 })
    expected[Int(class)] = taker
    waiting.push(taker)
  }

  expect takers(after_midseason(book, unused)) == expected
}
