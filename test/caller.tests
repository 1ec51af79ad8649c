// Importing the library by name shows these tests only what another project would see.
import json
import deer_tags {
  Award, Book, BookError, GroupTotal, HistoryTooLarge, Holding, Land, LandError, Quota,
  QuotaTooLarge, RepeatedQuota, Report, ReportError, Season, Seat, TagId, Total,
}

fn one_stag() -> Season {
  Season {
    year: 2027,
    minimum_hectares: 20,
    quotas: [Quota { class: :adult_male, tags: 1, coveted: true }],
    land: Land {
      holdings: [
        Holding { name: "Ash", owner: "Ann", hectares: 30 },
        Holding { name: "Birch", owner: "Bo", hectares: 12 },
        Holding { name: "Cedar", owner: "Cy", hectares: 8 },
      ],
      borders: [("Birch", "Cedar")],
      partnerships: [["Birch", "Cedar"]],
    },
  }
}

test "a caller can run a season, read its results and save the book" {
  var book = Book([Award { year: 2026, owner: "Cy", class: :adult_male, earned: 0.5 }])
  book.open_season(one_stag())
  book.reassign(Report { year: 2027, unused: [TagId { class: :adult_male, number: 1 }] })

  season = book.current else panic("a season was just opened")
  expect season.grouping.qualified.map(group => "{group.name()} {group.hectares()}")
    == ["Ash 30.0000", "Birch 20.0000"]
  expect season.pools[0].tags[0].holder == Seat { group: "Ash", owner: "Ann" }
  expect season.pools[0].tags[0].handed_back_by == Seat { group: "Birch", owner: "Cy" }
  expect book.statement().map(row => "{row.owner} {row.carried}")
    == ["Ann -0.400000", "Bo 0.240000", "Cy 0.660000"]
  expect json.decode_saved<Book>(json.encode(book)) == book
}

test "a caller can spread a season, and read the totals of its groups and owners" {
  var book = Book([]), next = Season { ..one_stag(), spread: true }
  next.quotas.push(Quota { class: :male_calf, tags: 1 })
  book.open_season(next)

  season = book.current else panic("a season was just opened")
  expect season.is_spread
    and season.tags_by_group() == [
      GroupTotal { group: "Ash", earned: 1.2, tags: 1 },
      GroupTotal { group: "Birch", earned: 0.8, tags: 1 },
    ]
  expect book.totals()[0] == Total { owner: "Ann", brought: 0, earned: 1.2, tags: 1, carried: 0.2 }
}

test "a caller can tell each kind of refusal apart" {
  season = one_stag()
  award = Award { year: 2026, owner: "Ann", class: :adult_male, tags: 4_000_000_000 }
  expect Book(List.filled(251, award)) fails HistoryTooLarge {}

  var book = Book([])
  expect book.reassign(Report { year: 2027, unused: [] }) fails BookError.no_season
  expect book.open_season(Season {
    ..season,
    quotas: season.quotas + season.quotas,
  }) fails RepeatedQuota { class: :adult_male }

  expect book.open_season(Season {
    ..season,
    land: Land { ..season.land, holdings: [] },
  }) fails LandError.unknown_holding("Birch")

  expect book.open_season(Season {
    ..season,
    quotas: season.quotas + [Quota { class: :male_calf, tags: 10_001 }],
  }) fails QuotaTooLarge { class: :male_calf }

  book.open_season(season)
  expect book.open_season(Season { ..season, year: 2038 }) fails BookError.too_far_ahead(2038, 2027)
  expect book.reassign(Report { year: 2026, unused: [] }) fails ReportError.wrong_year(2027)
  expect book.reassign(Report { year: 2027, unused: [] }) fails ReportError.nothing_unused
}

test "a caller can rename an owner, and tell why a rename is refused" {
  var book = Book([])
  book.open_season(one_stag())
  book.rename("Ann", "Zoe")
  expect book.totals().map(total => total.owner) == ["Bo", "Cy", "Zoe"]
  expect book.rename("Ann", "Abi") fails BookError.unknown_owner("Ann")
  expect book.rename("Zoe", "BO") fails BookError.similar_owners("Bo", "BO")
  expect book.rename("Zoe", "Bo") fails BookError.name_taken("Bo")
}
