// Turns at the coveted tags, and when each owner last had one. Awards keep only the year of a turn,
// so a list of dated turns may cover any seasons. A list of open turns covers just the open season,
// where their order counts.

part of ledger

// An owner was given a coveted tag in this year.
pub spec data DatedTurn { owner: Text, year: Year }

// An owner was given a coveted tag in the open season.
pub spec data OpenTurn { owner: Text }

pub spec fn dated_turns_in(awards: [Award]) -> [DatedTurn] {
  awards
    .filter(award => award.had_turn)
    .map(award => DatedTurn { owner: award.owner, year: award.year })
}

// The open season's turns as the history keeps them, where their order no longer counts.
pub spec fn dated(turns: [OpenTurn], year: Year) -> [DatedTurn] {
  turns.map(turn => DatedTurn { owner: turn.owner, year })
}

// The last turn of someone who has never had one, which is before every Year.
pub const no_turn: Int = -1

// The open season's turns are numbered from here, so that they come after every Year.
const first_open_turn: Int = 65_536

// When the owner last had a turn. Those of earlier seasons count by their year alone, and the open
// season's in the order that they were given.
pub spec fn last_turn_in(earlier: [Award], turns: [OpenTurn], owner: Text) -> Int {
  claim no_turn <= result < first_open_turn + turns.size

  last = turns.last() else return last_year_in(dated_turns_in(earlier), owner)
  at = turns.size - 1
  if last.owner == owner { first_open_turn + at } else { last_turn_in(earlier, turns[..at], owner) }
}

// The year of the owner's latest turn.
spec fn last_year_in(turns: [DatedTurn], owner: Text) -> Int {
  claim no_turn <= result < first_open_turn
  claim every turn in turns { turn.owner != owner or turn.year <= result }
  claim result == no_turn or any turn in turns { turn.owner == owner and turn.year == result }

  last = turns.last() else return no_turn
  before = last_year_in(turns[..turns.size - 1], owner)
  if last.owner == owner { max(before, Int(last.year)) } else { before }
}
