// Uses the library directly. Two neighbors qualify as partners, and share a stag with a larger
// owner.
import deer_tags { Book, Holding, Land, Quota, Season }

fn main() {
  land = Land {
    holdings: [
      Holding { name: "Ash", owner: "Ann", hectares: 30 },
      Holding { name: "Birch", owner: "Bo", hectares: 12 },
      Holding { name: "Cedar", owner: "Cy", hectares: 8 },
    ],
    borders: [("Birch", "Cedar")],
    partnerships: [["Birch", "Cedar"]],
  }

  stag = Quota { class: :adult_male, tags: 1, coveted: true }

  var book = Book([])
  for year in 2027..2031 {
    book.open_season(Season {
      year: u16(year),
      minimum_hectares: 20,
      quotas: [stag],
      land: copy land,
    })

    season = book.current else panic("a season was just opened")
    for tag in season.pools[0].tags { Console.print("{year}: {tag.holder.owner}") }
  }

  for row in book.statement() { Console.print("{row.owner} carries {row.carried}") }
}
