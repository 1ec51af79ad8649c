// How coveted tags rotate within one season.

import ./allocation { Season }
import ./ledger { Class }
import ./pool { Quota }
import ./samples { after_midseason, opened, sharing, tag_owners }

// Returns a quota of one coveted tag in each of the first `count` classes.
fn coveted(count: Int) -> List<Quota> {
  Class.all[..count].map(class => Quota { class, tags: 1, coveted: true })
}

test "two equal owners take turns at six coveted classes, and swap them the next year" {
  season = Season { ..sharing("Ann Bo", coveted(6)), spread: each(false, true) }
  var book = opened(season)
  expect tag_owners(book) == ["Ann", "Bo", "Ann", "Bo", "Ann", "Bo"]

  book.open_season(Season { ..season, year: 2028 })
  expect tag_owners(book) == ["Bo", "Ann", "Bo", "Ann", "Bo", "Ann"]
}

test "at midseason, whoever's last turn came earlier in the season has waited longer" {
  book = opened(Season { ..sharing("Ann Bo Cy", coveted(4)), spread: each(false, true) })
  expect tag_owners(book) == ["Ann", "Bo", "Cy", "Ann"]
  expect tag_owners(after_midseason(book, [(:yearling_male, 1)])) == ["Ann", "Bo", "Bo", "Ann"]
}

test "a turn keeps its place though the tag is handed back, and a taker's comes last" {
  book = opened(sharing("Ann Bo Cy", coveted(4)))
  after = after_midseason(book, [(:adult_male, 1), (:adult_female, 1), (:yearling_male, 1)])
  expect tag_owners(after) == ["Bo", "Cy", "Ann", "Ann"]
}

test "turns from an earlier season count by their year alone" {
  var book = opened(sharing("Ann Bo", coveted(3)))
  expect tag_owners(book) == ["Ann", "Bo", "Ann"]

  quota = Quota { class: :female_calf, tags: 1, coveted: true }
  book.open_season(Season { ..sharing("Ann Bo", [quota]), year: 2028 })
  expect tag_owners(book) == ["Ann"]
}

type OwnerCount = Int where 2 <= it <= 7

test "among equal owners, each tag goes to whoever has gone longest without one" (
  owner_count: OwnerCount,
  is_unused: [Bool; 6],
  spread: Bool,
) {
  // Those who have waited longest are first.
  var waiting = List.filled_by(owner_count, at => "o{at}"), expected = List<Text>()
  book = opened(Season { ..sharing(waiting.join(" "), coveted(6)), spread })
  for _ in Class.all {
    taker = waiting.remove(0)
    expected.push(taker)
    waiting.push(taker)
  }

  expect tag_owners(book) == expected

  unused = Class.all.filter(class => is_unused[Int(class)])
  if unused.is_empty() { return }
  for class in unused {
    taker = waiting.remove(if waiting[0] == expected[Int(class)] { 1 } else { 0 })
    expected[Int(class)] = taker
    waiting.push(taker)
  }

  expect tag_owners(after_midseason(book, unused.map(class => (class, 1)))) == expected
}
