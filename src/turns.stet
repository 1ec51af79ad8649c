// Turns at the coveted tags, and when each owner last had one. Awards keep only the year of a turn,
// so a list of dated turns may cover any seasons. A list of open turns covers just the open season,
// where their order counts.

part of ledger

// An owner was given a coveted tag in this year.
pub spec data DatedTurn { owner: Text, year: Year }

// An owner was given a coveted tag in the open season.
pub spec data OpenTurn { owner: Text }

pub spec fn dated_turns_in(awards: [Award]) -> [DatedTurn] {
  awards
    .filter(award => award.had_turn)
    .map(award => DatedTurn { owner: award.owner, year: award.year })
}

// The open season's turns as the history keeps them, where their order no longer counts.
pub spec fn dated(turns: [OpenTurn], year: Year) -> [DatedTurn] {
  turns.map(turn => DatedTurn { owner: turn.owner, year })
}

// When an owner was last given a coveted tag of any class. Whoever has the lower rank has waited
// longer. It's one number and not a variant, since each tag compares it for everyone in line.
pub type LastTurn { pub readonly rank: Int }

// Every Year lies between these two.
pub const no_turn_rank: Int = -1
const first_open_rank: Int = 65_536

pub fn LastTurn.not_yet() -> LastTurn { LastTurn { rank: no_turn_rank } }
pub fn LastTurn.in_earlier_year(year: Year) -> LastTurn { LastTurn { rank: year } }

// The open season's first turn has the place 0.
pub fn LastTurn.in_open_season(place: Size) -> LastTurn {
  LastTurn { rank: first_open_rank + place }
}

pub fn later_of(first: LastTurn, second: LastTurn) -> LastTurn {
  LastTurn { rank: max(first.rank, second.rank) }
}

// The rank of the owner's last turn. Those of earlier seasons count by their year alone, and the
// open season's in the order that they were given.
pub spec fn last_turn_rank(earlier: [Award], turns: [OpenTurn], owner: Text) -> Int {
  claim no_turn_rank <= result < first_open_rank + turns.size

  last = turns.last() else return last_dated_rank(dated_turns_in(earlier), owner)
  at = turns.size - 1
  if last.owner == owner {
    first_open_rank + at
  } else {
    last_turn_rank(earlier, turns[..at], owner)
  }
}

// The year of the owner's latest turn is its rank.
spec fn last_dated_rank(turns: [DatedTurn], owner: Text) -> Int {
  claim no_turn_rank <= result < first_open_rank
  claim every turn in turns { turn.owner != owner or turn.year <= result }
  claim result == no_turn_rank or any turn in turns { turn.owner == owner and turn.year == result }

  last = turns.last() else return no_turn_rank
  before = last_dated_rank(turns[..turns.size - 1], owner)
  if last.owner == owner { max(before, Int(last.year)) } else { before }
}
