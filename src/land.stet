// The members' land in one season: who owns what, which holdings adjoin, and who agreed to partner.

import json { Json }
import unicode
import ./spelling { spelled_out, spelling_key }

// Exact to a square metre.
pub type Hectares = Decimal(4)

// This is over twice the world's forest, and keeps all arithmetic on areas within 64 bits.
pub const max_hectares: Hectares = 10_000_000_000

pub type Area = Hectares where 0 <= it <= max_hectares
pub type Name = Text where not it.is_blank(), "can't be blank"

pub data Holding is Json {
  name: Name,
  owner: Name,
  hectares: Area,
  damaged_hectares: Area = 0,  // The part of it where deer have damaged young trees.
}
  where hectares > 0, "a holding needs some hectares",
    damaged_hectares <= hectares, "the damage is larger than the holding"

// The names of two holdings that adjoin, in either order.
pub type Border = (Name, Name)

pub data Land is Json {
  holdings: List<Holding>,
  borders: List<Border> = [],
  partnerships: List<List<Name>> = [],  // Each names the holdings whose owners agreed to join them.
}

pub type LandError =
  | repeated_holding(Text)
  | unknown_holding(Text)
  | borders_itself(Text)
  | two_partnerships(Text)
  | too_much_land

pub LandError is Shown {
  fn text(self) -> Text {
    match self {
      :repeated_holding(name) => "the holding '{spelled_out(name)}' is listed twice"
      :unknown_holding(name) => "there's no holding named '{name}'"
      :borders_itself(name) => "the holding '{name}' can't border itself"
      :two_partnerships(name) => "the holding '{name}' is in two partnerships"
      :too_much_land => "the holdings add up to more than ten billion hectares"
    }
  }
}

internal spec fn Land.has_holding(self, name: Text) -> Bool {
  any holding in @holdings { holding.name == name }
}

// The land doesn't contradict itself, and isn't too large.
internal spec fn Land.is_valid(self) -> Bool {
  @has_valid_holdings() and @has_valid_partnerships() and @has_valid_borders()
}

// `name_key` always returns, but the proof that a season passes the audit has to be told so.
spec fn Land.has_valid_holdings(self) -> Bool {
  @holdings.sum(holding => holding.hectares.units) <= max_hectares.units
    and (every holding in @holdings { unicode.name_key(holding.name) returns _ })
    and every i in 0..@holdings.size {
      every j in 0..i {
        spelling_key(@holdings[i].name) != spelling_key(@holdings[j].name)
      }
    }
}

spec fn Land.has_valid_partnerships(self) -> Bool {
  every i, names in @partnerships {
    every name in names {
      @has_holding(name) and every j in 0..i { not @partnerships[j].has(name) }
    }
  }
}

spec fn Land.has_valid_borders(self) -> Bool {
  every border in @borders {
    @has_holding(border.0) and @has_holding(border.1) and border.0 != border.1
  }
}

spec fn Land.is_partnered(self, name: Text) -> Bool {
  any names in @partnerships { names.has(name) }
}

// The two are in the same partnership, or they have the same owner and neither is in one.
internal spec fn Land.agreed(self, first: Holding, second: Holding) -> Bool {
  (any names in @partnerships { names.has(first.name) and names.has(second.name) })
    or (first.owner == second.owner
      and not @is_partnered(first.name)
      and not @is_partnered(second.name))
}

// This holds because no holding is in two partnerships.
pub proof fn agreement_is_shared(land: Land, hub: Holding, first: Holding, second: Holding) {
  require land.is_valid(), land.agreed(hub, first), land.agreed(hub, second)
  claim land.agreed(first, second)
}

// Holdings on the same side may be hunted together. A holding is on its partnership's side if it
// has one, and otherwise on its owner's, so that partners never get land that wasn't in their
// agreement.
type Side = partnership(Int) | owner(Text)

// Returns the borders that join two holdings into one group. Fails if the land contradicts itself.
internal fn Land.links(self) -> List<Border> fails LandError {
  claim succeeds == @is_valid()
  claim if succeeds {
    every link in result { @borders.has(link) }
  }

  claim if succeeds {
    every first in @holdings {
      every second in @holdings {
        result.has((first.name, second.name))
          == (@borders.has((first.name, second.name)) and @agreed(first, second))
      }
    }
  }

  sides = @sides()
  for (first, second) in @borders {
    if not sides.has(first) { fail :unknown_holding(first) }
    if not sides.has(second) { fail :unknown_holding(second) }
    if first == second { fail :borders_itself(first) }
  }

  @borders.filter(((first, second)) => sides.get(first) == sides.get(second))
}

spec fn is_side_of(side: Side, holding: Holding, partnerships: [List<Name>]) -> Bool {
  match side {
    :partnership(number) => 0 <= number < partnerships.size
      and every i, names in partnerships { names.has(holding.name) == (i == number) }
    :owner(owner) => owner == holding.owner
      and every names in partnerships { not names.has(holding.name) }
  }
}

// Returns each holding's side, by the holding's name.
fn Land.sides(self) -> Map<Text, Side> fails LandError {
  claim succeeds == (@has_valid_holdings() and @has_valid_partnerships())
  claim if succeeds {
    every name: Text { result.has(name) == @has_holding(name) }
  }

  claim if succeeds {
    every holding in @holdings { is_side_of(result[holding.name], holding, @partnerships) }
  }

  var sides = Map<Text, Side>(), spellings = Set<Text>(), total: Hectares = 0
  for at, holding in @holdings {
    invariant total.units == @holdings[..at].sum(done => done.hectares.units)
    invariant total <= max_hectares
    invariant every done in @holdings[..at] { unicode.name_key(done.name) returns _ }
    invariant every key: Text {
      spellings.has(key) == any i in 0..at { spelling_key(@holdings[i].name) == key }
    }

    invariant every i in 0..at {
      every j in 0..i {
        spelling_key(@holdings[i].name) != spelling_key(@holdings[j].name)
      }
    }

    invariant every name: Text {
      sides.has(name) == any i in 0..at { @holdings[i].name == name }
    }

    invariant every i in 0..at {
      sides[@holdings[i].name] is :owner(owner) and owner == @holdings[i].owner
    }

    // "Ash" and "ash " are one holding that was entered twice.
    if not spellings.add(spelling_key(holding.name)) { fail :repeated_holding(holding.name) }
    sides[holding.name] = :owner(holding.owner)
    total += holding.hectares
    if total > max_hectares { fail :too_much_land }
  }

  for number, names in @partnerships {
    invariant every name: Text { sides.has(name) == @has_holding(name) }
    invariant every i in 0..number {
      every name in @partnerships[i] { sides.get(name) is some(:partnership(n)) and n == i }
    }

    invariant every holding in @holdings {
      match sides[holding.name] {
        :partnership(n) => 0 <= n < number and @partnerships[n].has(holding.name)
        :owner(owner) => owner == holding.owner
      }
    }

    for at, name in names {
      invariant every other: Text { sides.has(other) == @has_holding(other) }
      invariant every i in 0..number {
        every other in @partnerships[i] { sides.get(other) is some(:partnership(n)) and n == i }
      }

      invariant every other in names[..at] {
        sides.get(other) is some(:partnership(n)) and n == number
      }

      invariant every holding in @holdings {
        match sides[holding.name] {
          :partnership(n) => 0 <= n <= number and @partnerships[n].has(holding.name)
          :owner(owner) => owner == holding.owner
        }
      }

      edit side = sides.get(name) else fail :unknown_holding(name)
      if side is :partnership(other) and other != number { fail :two_partnerships(name) }
      side = :partnership(number)
    }
  }

  sides
}
