// Credit and land are kept by name, and the claims compare names just as the code does. So these
// tests say independently which names are the same.
import deer_tags { Award, Book, BookError, Holding, Land, LandError, Season }

const unseen: List<Text> = [
  "",
  "\u{ad}",
  "\u{34f}",
  "\u{61c}",
  "\u{180e}",
  "\u{200b}",
  "\u{200c}",
  "\u{200d}",
  "\u{200e}",
  "\u{200f}",
  "\u{202a}",
  "\u{202c}",
  "\u{2060}",
  "\u{2069}",
  "\u{fe0f}",
  "\u{feff}",
  "\u{e0001}",
]

const spaces: List<Text> = [" ", "  ", "\t", "\u{a0}", "\u{2009}", "\u{202f}", "\u{3000}"]

// Each list has the ways to type one letter.
const letters: List<List<Text>> = [["a", "A"], ["e", "E"], ["é", "É", "e\u{301}"], ["1"]]

type Letter = Int where 0 <= it <= 3

// A name as people read it, which is two short words.
type Reading = [[Letter; 2]; 2]

// How one letter is typed, and what's typed before it.
data Keystroke { form: u8, unseen: u8, space: u8 }
data Typing { keys: [[Keystroke; 2]; 2], start: Bool, end: Keystroke? }

fn pick(choices: [Text], number: u8) -> Text { choices[Int(number) % choices.size] }

fn typed(reading: Reading, typing: Typing) -> Text {
  var name = ""
  for word in 0..2 {
    if word > 0 or typing.start { name.add(pick(spaces, typing.keys[word][0].space)) }
    for at, key in typing.keys[word] {
      name.add(pick(unseen, key.unseen) + pick(letters[reading[word][at]], key.form))
    }
  }

  if typing.end is some(key) { name.add(pick(spaces, key.space) + pick(unseen, key.unseen)) }
  name
}

fn season_with(holdings: [(Text, Text)]) -> Season {
  land = Land { holdings: holdings.map(((name, owner)) => Holding { name, owner, hectares: 20 }) }
  Season { year: 2027, minimum_hectares: 20, quotas: [], land }
}

fn debt(owner: Text) -> Award { Award { year: 2026, owner, class: :adult_male, tags: 1 } }

test "names that read the same are never two owners or two holdings" (
  reading: Reading,
  typings: [Typing; 2],
) {
  first = typed(reading, typings[0])
  second = typed(reading, typings[1])
  var book = Book([debt(first)])
  twice = season_with([(first, "Bo"), (second, "Bo")])
  expect book.open_season(twice) fails LandError.repeated_holding(_)
  if first == second { return }

  expect Book([debt(first), debt(second)]) fails BookError.similar_owners(_, _)
  expect book.open_season(season_with([("Ash", second)])) fails BookError.similar_owners(_, _)

  book = Book([])
  both = season_with([("Ash", first), ("Birch", second)])
  expect book.open_season(both) fails BookError.similar_owners(_, _)
}

test "names that differ by a letter or an accent are kept apart" (
  reading: Reading,
  typings: [Typing; 2],
  word: Bool,
  letter: Letter,
) {
  var other = reading
  other[if word { 1 } else { 0 }][1] = letter
  if other == reading { return }

  first = typed(reading, typings[0])
  second = typed(other, typings[1])
  var book = Book([debt(first)])
  book.open_season(season_with([(first, first), (second, second)]))
  expect book.statement().map(row => row.owner) == [first]
}
