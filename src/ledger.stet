// Adds up awards into each owner's credit. Nothing here knows about groups or land, which is why
// changing either can't touch a balance.

import json { Json }
import ./land { Name }

// The sex and age of the animal that a tag is for.
pub type Class =
  | adult_male
  | adult_female
  | yearling_male
  | yearling_female
  | male_calf
  | female_calf

// The year in which a season opens.
pub type Year = u16

// A number of tags, to a millionth. A debt is negative.
pub type Credit = Decimal(6)

pub type TagCount = u32
pub type Earned = Credit where 0 <= it <= 4_294_967_295  // At most the largest TagCount.

// One line in the association's history. An owner may have several in one season and class.
pub data Award is Json {
  year: Year,
  owner: Name,
  class: Class,
  earned: Earned = 0,
  tags: TagCount = 0,
  had_turn: Bool = false,  // The owner was given a coveted tag, even if they handed it back.
}

// What an owner has earned in a class, less the tags that they've held.
pub spec fn credit_in(awards: [Award], owner: Text, class: Class) -> Int {
  awards.sum(award => {
    if award.owner == owner and award.class == class {
      award.earned.units - award.tags * 1_000_000
    } else {
      0
    }
  })
}

// With a history below this, any sum of balances fits in 64 bits.
const max_turnover: Credit = 1_000_000_000_000

pub data HistoryTooLarge {}

pub HistoryTooLarge is Shown {
  fn text(self) -> Text { "the awards add up to more than a trillion tags" }
}

pub type Ledger { balances: Map<(Text, Class), Credit>, last_turns: Map<Text, Year> }

// The awards may be in any order.
pub fn Ledger.of(awards: [Award]) -> Ledger fails HistoryTooLarge {
  claim if succeeds {
    every owner: Text, class: Class {
      result.credit(owner, class).units == credit_in(awards, owner, class)
    }
  }

  var ledger = Ledger { balances: Map(), last_turns: Map() }, turnover: Credit = 0
  for award in awards {
    turnover += award.earned + Credit(award.tags)
    if turnover > max_turnover { fail HistoryTooLarge {} }
    ledger.balances.get_or_insert((award.owner, award.class), 0) += award.earned
      - Credit(award.tags)
    if award.had_turn { ledger.record_turn(award.owner, award.year) }
  }

  ledger
}

// An owner who has no awards yet starts at 0.
pub fn Ledger.credit(self, owner: Text, class: Class) -> Credit {
  @balances.get((owner, class)) else 0
}

// The latest season in which the owner was given a coveted tag of any class.
pub fn Ledger.last_turn(self, owner: Str) -> Year? { @last_turns.get(owner) }

pub fn Ledger.record_turn(edit self, owner: Str, year: Year) {
  edit last_turn = @last_turns.get_or_insert(owner, year)
  last_turn = max(last_turn, year)
}
