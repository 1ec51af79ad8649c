import ./allocation { Report, Season, TagId }
import ./ledger { Award }
import ./pool { Quota }
import ./samples { valley }

test "a new book has nothing to show" {
  expect summarize(Book([])) == "No season yet\n\nCredit to carry forward: none\n"
}

test "a season shows its groups, its tags and everyone's credit" {
  var book = Book([])
  book.open_season(valley([Quota { class: :adult_male, tags: 2, coveted: true }]))
  book.reassign(Report { year: 2027, unused: [TagId { class: :adult_male, number: 1 }] })
  expect summarize(book) == """
    Season 2027, after midseason

    Qualifying groups
    group  hectares  holding  owner
    Ash          50  Ash      Ann
    Birch        30  Birch    Bo
                     Cedar    Cy
    Dell         20  Dell     Di

    Below the minimum area
    group  hectares  holding  owner
    Elm           5  Elm      Ed

    Tags for adult_male (coveted): 2 of 2 issued
    number  group  holder
         1  Dell   Di      handed back by Ann
         2  Birch  Bo

    Credit to carry forward
    owner  class        brought    earned  tags    carried
    Ann    adult_male  0.000000  1.000000     0   1.000000
    Bo     adult_male  0.000000  0.360000     1  -0.640000
    Cy     adult_male  0.000000  0.240000     0   0.240000
    Di     adult_male  0.000000  0.400000     1  -0.600000

    """
}

test "tags that found no taker are pointed out" {
  season = valley([Quota { class: :male_calf, tags: 1 }])
  var book = Book([])
  book.open_season(Season { ..season, minimum_hectares: 50 })
  book.reassign(Report { year: 2027, unused: [TagId { class: :male_calf, number: 1 }] })
  expect summarize(book).contains("Ann     kept, as no other group could take it\n")

  book.open_season(Season { ..season, year: 2028, minimum_hectares: 51 })
  expect summarize(book).contains("Qualifying groups: none\n")
  expect summarize(book).contains("Tags for male_calf: 0 of 1 issued\n")
}

test "a spread season says so, and adds up the tags of each group and the credit of each owner" {
  quotas = [
    Quota { class: :male_calf, tags: 1 },
    Quota { class: :adult_male, tags: 1, coveted: true },
  ]
  var book = Book([Award { year: 2026, owner: "Ed", class: :female_calf, tags: 1 }])
  book.open_season(Season { ..valley(quotas), spread: true })
  expect summarize(book).starts_with("Season 2027, spread\n\n")

  book.reassign(Report { year: 2027, unused: [TagId { class: :male_calf, number: 1 }] })
  expect summarize(book).starts_with("Season 2027, spread, after midseason\n\n")
  expect summarize(book).ends_with("""
    Tags for male_calf: 1 of 1 issued
    number  group  holder
         1  Dell   Di      handed back by Bo

    Tags for adult_male (coveted): 1 of 1 issued
    number  group  holder
         1  Ash    Ann

    Credit to carry forward
    owner  class          brought    earned  tags    carried
    Ann    adult_male    0.000000  0.500000     1  -0.500000
    Ann    male_calf     0.000000  0.500000     0   0.500000
    Bo     adult_male    0.000000  0.180000     0   0.180000
    Bo     male_calf     0.000000  0.180000     0   0.180000
    Cy     adult_male    0.000000  0.120000     0   0.120000
    Cy     male_calf     0.000000  0.120000     0   0.120000
    Di     adult_male    0.000000  0.200000     0   0.200000
    Di     male_calf     0.000000  0.200000     1  -0.800000
    Ed     female_calf  -1.000000  0.000000     0  -1.000000

    Tags by group
    group    earned  tags
    Ash    1.000000     1
    Birch  0.600000     0
    Dell   0.400000     1

    Totals to carry forward
    owner    brought    earned  tags    carried
    Ann     0.000000  1.000000     1   0.000000
    Bo      0.000000  0.360000     0   0.360000
    Cy      0.000000  0.240000     0   0.240000
    Di      0.000000  0.400000     1  -0.600000
    Ed     -1.000000  0.000000     0  -1.000000

    """)
}

test "a spread season in which no group qualifies has no totals" {
  var book = Book([])
  season = valley([Quota { class: :male_calf, tags: 1 }])
  book.open_season(Season { ..season, minimum_hectares: 51, spread: true })
  expect summarize(book).ends_with("\n\nTags by group: none\n\nTotals to carry forward: none\n")
}
