import ./allocation { TagId }
import ./ledger { HistoryTooLarge }
import ./pool { Quota }
import ./samples { calf, carried, handing_back, hind, opened, sharing, tag_owners, valley, wood }
import ./shares { Seat }
import ./summary { summarize }

fn one_hind(year: Year) -> Season { Season { ..valley([hind]), year } }

test "credit and debt wait for owners whose partnership ends, or who sell up" {
  var book = Book([])
  book.open_season(one_hind(2027))
  book.open_season(one_hind(2028))
  expect carried(book) == "Ann 0, Bo -0.64, Cy 0.24, Di 0.4"

  var apart = one_hind(2029)
  apart.land.partnerships.clear()
  apart.land.holdings[3].owner = "Flo"
  apart.land.holdings[3].hectares = 50
  book.open_season(apart)
  expect carried(book) == "Ann -0.5, Bo -0.64, Cy 0.24, Di 0.4, Flo 0.5"

  var regrouped = one_hind(2030)
  regrouped.land.partnerships = [["Ash", "Birch"], ["Cedar", "Dell"]]
  book.open_season(regrouped)
  expect carried(book) == "Ann 0, Bo -0.46, Cy 0.36, Di -0.4, Flo 0.5"
}

test "awards from before the book count, and midseason shows in the statement" {
  var book = Book([Award { year: 2020, owner: "Di", class: :adult_female, earned: 0.75 }])
  book.open_season(one_hind(2027))
  di = Balance {
    owner: "Di",
    class: :adult_female,
    brought: 0.75,
    earned: 0.2,
    tags: 1,
    carried: -0.05,
  }

  expect book.statement().last() == di

  book.reassign(handing_back([(:adult_female, 1)]))
  expect book.statement().last() == Balance { ..di, tags: 0, carried: 0.95 }
  expect json.decode_saved<Book>(json.encode(book)) == book
}

test "a season can't be allocated twice, or out of order" {
  var book =
    Book([2026, 2020].map(year => Award { year: Year(year), owner: "Di", class: :male_calf }))
  expect book.open_season(one_hind(2026)) fails :not_later(2026)
  expect book.reassign(Report { year: 2026, unused: [] }) fails :no_season

  book.open_season(Season { ..valley([]), year: 2028 })
  expect book.open_season(one_hind(each(2027, 2028))) fails :not_later(2028)
}

test "a season can be ten years after the latest award, and no more" {
  var book =
    Book([2026, 2001].map(year => Award { year: Year(year), owner: "Di", class: :male_calf }))
  expect book.open_season(one_hind(2037)) fails :too_far_ahead(2037, 2026)
  book.open_season(one_hind(2036))
}

test "a season with no quotas bridges a gap of more than ten years" {
  season = Season { ..sharing("Ann Bo", [hind]), year: 2045 }
  var book = opened(Season { ..season, year: 2027 })
  expect tag_owners(book) == ["Ann"]
  expect book.open_season(season) fails :too_far_ahead(2045, 2027)

  book.open_season(Season { ..season, year: 2037, quotas: [] })
  book.open_season(season)
  expect book.statement()[1].brought == 0.5 and tag_owners(book) == ["Bo"]
}

test "a season with several slips is refused for one after another, as they're mended" {
  var book = opened(sharing("Ann Bo", [hind]))
  var season = sharing("ann Bo", [hind, hind, Quota { ..calf, tags: 10_001 }])
  season.land.borders = [("Bo", "Elm")]
  expect book.open_season(season) fails :not_later(2027)

  season.year = 2028
  expect book.open_season(season) fails :similar_owners("Ann", "ann")

  season.land.holdings[0] = wood("Ann", "Ann")
  expect book.open_season(season) fails QuotaTooLarge { class: :male_calf }

  season.quotas[2] = calf
  expect book.open_season(season) fails :unknown_holding("Elm")

  season.land.borders = []
  expect book.open_season(season) fails RepeatedQuota { class: :adult_female }

  season.quotas = [hind, calf]
  book.open_season(season)
}

test "a report with several slips is refused for one after another, as they're mended" {
  var book = opened(sharing("Ann Bo", [hind]))
  report = handing_back([(:adult_female, 2)], declined: ["Elm"])
  expect book.reassign(Report { ..report, year: 2026 }) fails :wrong_year(2027)
  expect book.reassign(report) fails :unknown_tag(TagId { class: :adult_female, number: 2 })
  expect book.reassign(Report { ..report, unused: [] }) fails :unknown_group("Elm")

  book.reassign(handing_back([(:adult_female, 1)]))
  expect book.reassign(handing_back([])) fails :already_reassigned
}

test "a book with no year in it accepts any, and can go on to the last one" {
  var book = Book([])
  book.open_season(one_hind(65_530))
  book.open_season(one_hind(65_535))
}

test "a debt can't be dropped by spelling a name differently" {
  debt = Award { year: 2026, owner: each("ANN", "Ann "), class: :adult_female, tags: 1 }
  var book = Book([debt])
  expect book.open_season(one_hind(2027)) fails :similar_owners(_, "Ann")
  expect Book([debt, Award { ..debt, owner: "Ann" }]) fails :similar_owners(_, "Ann")
}

test "a debt can't be dropped by an invisible character in a name" {
  var book = Book([Award { year: 2026, owner: "Ann\u{200e}", class: :adult_female, tags: 1 }])
  expect book.open_season(one_hind(2027)) fails :similar_owners(_, "Ann")
}

test "a book can't start with a history that would overflow" {
  award = Award { year: 2025, owner: "Ann", class: :adult_male, earned: 4_000_000_000 }
  expect Book(List.filled(251, award)) fails HistoryTooLarge {}
}

// Changes some of the JSON of a book in which Ann handed her tag back and Bo took it. Returns why
// that can't be read.
fn flaw_after_edit(from: Str, to: Str) -> Text {
  var book = Book([])
  book.open_season(one_hind(2027))
  book.reassign(handing_back([(:adult_female, 1)]))
  saved = json.encode(book)
  expect saved.count(from) == 1 and flaw_in_json(saved) is none

  edited = saved.replace(from, to)
  expect json.try_decode<Book>(edited) is none
  if flaw_in_json(edited) is some(flaw) { "{flaw}" } else { "no flaw" }
}

test "a book can't be read if a tag names someone without a share in that group" {
  (group, owner) = each(("Nowhere", "Bo"), ("Birch", "Zed"), ("Ash", "Bo"), ("Elm", "Ed"))
  from = each(`"holder":{"group":"Birch","owner":"Bo"}`, `back_by":{"group":"Ash","owner":"Ann"}`)
  to = "{from.cut(':').0}:{json.encode(Seat { group, owner })}"
  expect flaw_after_edit(from, to)
    == "a tag names '{owner}', who has no share in a group named '{group}'"
}

test "a book can't be read if a share is repeated, or isn't in a qualifying group" {
  di = `"seat":{"group":"Dell","owner":"Di"}`
  expect flaw_after_edit(di, `"seat":{"group":"Elm","owner":"Ed"}`)
    == "'Ed' has a share, but no land in a qualifying group named 'Elm'"
  expect flaw_after_edit(di, `"seat":{"group":"Ash","owner":"Ann"}`)
    == "'Ann' has two shares in the group 'Ash'"
}

test "a book can't be read if a holding is in it twice, under any spelling" {
  name = each("Ash", "ash ", "Birch")
  expect flaw_after_edit(each(`"name":"Cedar"`, `"name":"Elm"`), `"name":"` + name + `"`)
    == "the holding '{name}' is counted twice"
}

test "a book can't be read if a qualifying group is too small or in pieces" {
  expect flaw_after_edit(`"owner":"Di","hectares":20.0000`, `"owner":"Di","hectares":19.9999`)
    == "the group 'Dell' qualifies with less than the minimum area"

  cut_off = "adjoins none that's listed before it in its group"
  expect flaw_after_edit(`["Birch","Cedar"],`, "") == "the holding 'Cedar' {cut_off}"
  expect flaw_after_edit(`"name":"Cedar"`, `"name":"Fir"`) == "the holding 'Fir' {cut_off}"
}

test "a book can't be read if a group's area would overflow" {
  set_time_limit(120s)
  from = each(`"owner":"Di","hectares":20.0000`, `"owner":"Ed","hectares":5.0000`)
  var to = Text(from)
  for at in 0..92_234 {
    to.add(`},{"name":"` + "{at}" + `","owner":"Ed","hectares":10000000000`)
  }

  expect flaw_after_edit(from, to).ends_with("' has more than ten billion hectares")
}

const book_without_terms: Str = embed "../test/data/book_without_terms.json"

test "a book that was saved without its terms is still read, and goes on" {
  var book = json.decode_saved<Book>(book_without_terms)
  expect book.current?.year == 2027 and book.current?.terms is none
  book.reassign(handing_back([(:adult_female, 1)]))
  book.open_season(one_hind(2028))
  expect book.current?.terms is not none
}

test "a book that was saved before seasons could be spread opens as not spread" {
  book = json.decode_saved<Book>(each(book_without_terms, book_of_20277))
  expect book.current?.is_spread == false
}

test "a book with names that only look the same is still read, and goes on once they're mended" {
  saved = book_without_terms
    .replace("Elm Corner", "Ash\u{a0}Hill")
    .replace(`"year":2026,"owner":"Ann"`, `"year":2026,"owner":"Ann\u200e"`)
  var book = json.decode_saved<Book>(saved)
  book.reassign(handing_back([(:adult_female, 1)]))
  expect book.open_season(one_hind(2028)) fails :similar_owners("Ann\u{200e}", "Ann")

  book = json.decode_saved<Book>(saved.replace(`\u200e`, ""))
  book.open_season(one_hind(2028))
}

// This was saved before seasons were limited, or whole balances counted. Ann has three woods and
// both tags, though she earned little more than one.
const book_of_20277: Str = embed "../test/data/book_of_20277.json"

test "a book from before the limit on years keeps its tags, and goes on by today's rules" {
  var book = json.decode_saved<Book>(book_of_20277)
  expect tag_owners(book) == ["Ann Ann"]
  book.reassign(Report { year: 20_277, unused: [TagId { class: :adult_male, number: 1 }] })
  expect tag_owners(book) == ["S01 Ann"]
  expect book.open_season(one_hind(20_288)) fails :too_far_ahead(20_288, 20_277)
  book.open_season(one_hind(20_278))
}

test "a book with a quota over the limit is still read, and has its midseason" {
  tag = `{"holder":{"group":"S03","owner":"S03"}},`
  share = `"owner":"S03"},"weight":25000000,"earned":`
  saved = book_of_20277
    .replace(`"tags":2,`, `"tags":10002,`)
    .replace("{share}0.", "{share}10000.")
    .replace(`"tags":[`, `"tags":[` + tag.repeat(10_000))
  var book = json.decode_saved<Book>(saved)
  book.reassign(Report { year: 20_277, unused: [TagId { class: :adult_male, number: 10_002 }] })
  expect book.statement().map(row => row.tags) == [1, 1, 0, 10_000]
  book.open_season(one_hind(20_278))
}

test "an old book whose midseason went on an empty report refuses another, and goes on" {
  season = sharing("Ann Bo", [hind])
  saved = json.encode(opened(season)).replace(`"is_reassigned":false`, `"is_reassigned":true`)
  var book = json.decode_saved<Book>(saved)
  expect summarize(book).starts_with("Season 2027, after midseason\n")
  expect book.reassign(handing_back([(:adult_female, 1)])) fails :already_reassigned
  expect tag_owners(book) == ["Ann"]

  book.open_season(Season { ..season, year: 2028 })
  expect tag_owners(book) == ["Bo"] and carried(book) == "Ann 0, Bo 0"
}
