// Adds up awards into each owner's credit. Nothing here knows about groups or land, which is why
// changing either can't touch a balance.

part turns

import json { Json }
import ./land { Name }

// The sex and age of the animal that a tag is for.
pub type Class =
  | adult_male
  | adult_female
  | yearling_male
  | yearling_female
  | male_calf
  | female_calf

// The year in which a season opens.
pub type Year = u16

// A number of tags, to a millionth. A debt is negative.
pub type Credit = Decimal(6)

pub type TagCount = u32
pub type Earned = Credit where 0 <= it <= 4_294_967_295  // At most the largest TagCount.

// One line in the association's history. An owner may have several in one season and class.
pub data Award is Json {
  year: Year,
  owner: Name,
  class: Class,
  earned: Earned = 0,
  tags: TagCount = 0,
  had_turn: Bool = false,  // The owner was given a coveted tag, even if they handed it back.
}

// What an owner has earned in a class, less the tags that they've held.
pub spec fn credit_in(awards: [Award], owner: Text, class: Class) -> Int {
  awards.sum(award => {
    if award.owner == owner and award.class == class {
      award.earned.units - award.tags * 1_000_000
    } else {
      0
    }
  })
}

// With a history below this, any sum of balances fits in 64 bits.
const max_turnover: Credit = 1_000_000_000_000

// The earnings and tags add up to no more than a trillion.
pub spec fn is_within_limit(awards: [Award]) -> Bool {
  turnover_of(awards) <= 1_000_000_000_000 * 1_000_000
}

spec fn turnover_of(awards: [Award]) -> Int {
  awards.sum(award => award.earned.units + award.tags * 1_000_000)
}

pub data HistoryTooLarge {}

pub HistoryTooLarge is Shown {
  fn text(self) -> Text { "the awards add up to more than a trillion tags" }
}

pub type Ledger {
  balances: Map<(Text, Class), Credit>,
  last_turns: Map<Text, LastTurn>,
  turn_count: Size,
  pub readonly awards: ProofOnly<List<Award>>,         // Those that it was made from.
  pub readonly open_turns: ProofOnly<List<OpenTurn>>,  // Those recorded since, in order.
}
  claim every owner: Text, class: Class {
    (@balances.get((owner, class)) else 0).units == credit_in(@awards, owner, class)
  }
  claim every owner: Text {
    (@last_turns.get(owner) else LastTurn.not_yet()).rank
      == last_turn_rank(@awards, @open_turns, owner)
  }
  claim @turn_count == @open_turns.size

// The awards may be in any order.
pub fn Ledger.of(awards: [Award]) -> Ledger fails HistoryTooLarge {
  claim succeeds == is_within_limit(awards)
  claim if succeeds {
    every owner: Text, class: Class {
      result.credit(owner, class).units == credit_in(awards, owner, class)
    }
  }

  claim if succeeds { result.awards == awards and result.open_turns.is_empty() }

  var balances = Map<(Text, Class), Credit>()
  var last_turns = Map<Text, LastTurn>()
  var turnover: Credit = 0
  for at, award in awards {
    invariant turnover.units == turnover_of(awards[..at]), turnover <= max_turnover
    invariant every owner: Text, class: Class {
      (balances.get((owner, class)) else 0).units == credit_in(awards[..at], owner, class)
    }

    invariant every owner: Text {
      (last_turns.get(owner) else LastTurn.not_yet()).rank
        == last_dated_rank(dated_turns_in(awards[..at]), owner)
    }

    turnover += award.earned + Credit(award.tags)
    if turnover > max_turnover { fail HistoryTooLarge {} }
    balances.get_or_insert((award.owner, award.class), 0) += award.earned - Credit(award.tags)
    if award.had_turn {
      edit last_turn = last_turns.get_or_insert(award.owner, LastTurn.not_yet())
      last_turn = later_of(last_turn, LastTurn.in_earlier_year(award.year))
    }
  }

  Ledger {
    balances,
    last_turns,
    turn_count: 0,
    awards: proof_only(awards),
    open_turns: proof_only([]),
  }
}

// An owner who has no awards yet starts at 0.
pub fn Ledger.credit(self, owner: Text, class: Class) -> Credit {
  @balances.get((owner, class)) else 0
}

pub fn Ledger.last_turn(self, owner: Str) -> LastTurn {
  @last_turns.get(owner) else LastTurn.not_yet()
}

// Records the open season's next turn.
pub fn Ledger.record_turn(edit self, owner: Text) {
  claim @open_turns == old @open_turns + [OpenTurn { owner }]
  claim @awards == old @awards

  // Everyone else has now waited longer.
  claim every other: Text {
    other == owner
      or last_turn_rank(@awards, @open_turns, other) < last_turn_rank(@awards, @open_turns, owner)
  }

  @last_turns[owner] = LastTurn.in_open_season(@turn_count)
  @turn_count += 1
  @open_turns = proof_only(@open_turns + [OpenTurn { owner }])
}
