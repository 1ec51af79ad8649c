// The seasons and helpers that several modules' tests share.

import json
import ./allocation { Allocation, Report, Season, TagId }
import ./book { Book }
import ./land { Area, Holding, Land, Name }
import ./ledger { Award, Class }
import ./pool { Pool, Quota }

pub const hind = Quota { class: :adult_female, tags: 1 }
pub const calf = Quota { class: :male_calf, tags: 1 }
pub const stag = Quota { class: :adult_male, tags: 1, coveted: true }

pub fn wood(name: Str, owner: Str, hectares: Area = 25) -> Holding {
  Holding { name, owner, hectares }
}

// The year is 2027, the minimum is 20 hectares, and none of the holdings adjoin.
pub fn season_of(holdings: [Holding], quotas: [Quota]) -> Season {
  Season { year: 2027, minimum_hectares: 20, quotas, land: Land { holdings } }
}

// Each owner has one wood of 25 hectares, which is named after them. `owners` has their names, with
// spaces between them.
pub fn sharing(owners: Str, quotas: [Quota]) -> Season {
  season_of(owners.words().map(owner => wood(owner, owner)), quotas)
}

// Makes partners of these holdings, each of which adjoins the next.
pub fn join(edit land: Land, names: [Text]) {
  for at in 1..names.size { land.borders.push((names[at - 1], names[at])) }
  land.partnerships.push(names.map(name => Name(name)))
}

// Ann qualifies alone, Bo and Cy qualify as partners, Di qualifies alone, and Ed has too little
// land.
pub fn valley(quotas: [Quota]) -> Season {
  Season {
    year: 2027,
    minimum_hectares: 20,
    quotas,
    land: Land {
      holdings: [
        Holding { name: "Ash", owner: "Ann", hectares: 50 },
        Holding { name: "Birch", owner: "Bo", hectares: 18 },
        Holding { name: "Cedar", owner: "Cy", hectares: 12 },
        Holding { name: "Dell", owner: "Di", hectares: 20 },
        Holding { name: "Elm", owner: "Ed", hectares: 5 },
      ],
      borders: [("Ash", "Birch"), ("Birch", "Cedar"), ("Cedar", "Dell"), ("Dell", "Elm")],
      partnerships: [["Birch", "Cedar"]],
    },
  }
}

pub fn opened(season: Season, earlier: [Award] = []) -> Book {
  var book = Book(earlier)
  book.open_season(season)
  book
}

// Opens the same season year after year in a new book, and returns the book as of each year.
pub fn yearly(season: Season, years: Int) -> List<Book> {
  var book = Book([])
  List.filled_by(years, at => {
    book.open_season(Season { ..season, year: u16(season.year + at) })
    copy book
  })
}

// Returns a report for 2027 that hands back the tag of each class and number.
pub fn handing_back(unused: [(Class, Int)], declined: [Text] = []) -> Report {
  Report { year: 2027, unused: unused.map(((class, number)) => TagId { class, number }), declined }
}

// The book is saved and read again first, as it is between two runs of the command.
pub fn after_midseason(book: Book, unused: [(Class, Int)], declined: [Text] = []) -> Book {
  var saved = json.decode_saved<Book>(json.encode(book))
  saved.reassign(handing_back(unused, declined))
  saved
}

pub fn current(book: Book) -> Allocation { book.current else panic("a season is open") }

pub fn holders(pool: Pool) -> Text { pool.tags.map(tag => tag.holder.owner).join(" ") }

// Returns the owners who hold each quota's tags.
pub fn tag_owners(book: Book) -> List<Text> { current(book).pools.map(holders) }

// Returns the groups that have each quota's tags.
pub fn tag_groups(book: Book) -> List<Text> {
  current(book).pools.map(pool => pool.tags.map(tag => tag.holder.group).join(" "))
}

// Returns what each row of the statement carries forward, as in "Ann -0.5, Bo 0.5".
pub fn carried(book: Book) -> Text {
  book.statement()
    .map(row => "{row.owner} {row.carried.text().without_trailing_zeros()}")
    .join(", ")
}
