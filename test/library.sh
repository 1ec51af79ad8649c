#!/bin/sh
# Adds the library to a new project, as README.md says to, and calls it from there.
set -eu

library=$(cd "$(dirname "$0")/.." && pwd)
stet new caller tool empty
cd caller
stet add "$library" woodland/deer_tags

cat > src/main.stet <<'END'
import woodland/deer_tags { Book, Holding, Land, Quota, Season }

fn main() {
  var book = Book([])
  book.open_season(Season {
    year: 2027,
    minimum_hectares: 20,
    quotas: [Quota { class: :adult_male, tags: 1 }],
    land: Land {
      holdings: [
        Holding { name: "Ash", owner: "Ann", hectares: 30 },
        Holding { name: "Birch", owner: "Bo", hectares: 20 },
      ],
    },
  })

  for row in book.statement() { Console.print("{row.owner} carries {row.carried}") }
}
END

stet run > out
printf 'Ann carries -0.400000\nBo carries 0.400000\n' | cmp - out
