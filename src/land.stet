// The members' land in one season: who owns what, which holdings adjoin, and who agreed to partner.

import json { Json }
import unicode

// Exact to a square metre.
pub type Hectares = Decimal(4)

// This is over twice the world's forest, and keeps all arithmetic on areas within 64 bits.
pub const max_hectares: Hectares = 10_000_000_000

pub type Area = Hectares where 0 <= it <= max_hectares
pub type Name = Text where not it.is_blank(), "can't be blank"

pub data Holding is Json {
  name: Name,
  owner: Name,
  hectares: Area,
  damaged_hectares: Area = 0,  // The part of it where deer have damaged young trees.
}
  where hectares > 0, "a holding needs some hectares",
    damaged_hectares <= hectares, "the damage is larger than the holding"

// The names of two holdings that adjoin, in either order.
pub type Border = (Name, Name)

pub data Land is Json {
  holdings: List<Holding>,
  borders: List<Border> = [],
  partnerships: List<List<Name>> = [],  // Each names the holdings whose owners agreed to join them.
}

pub type LandError =
  | repeated_holding(Text)
  | unknown_holding(Text)
  | borders_itself(Text)
  | two_partnerships(Text)
  | too_much_land

pub LandError is Shown {
  fn text(self) -> Text {
    match self {
      :repeated_holding(name) => "the holding '{name}' is listed twice"
      :unknown_holding(name) => "there's no holding named '{name}'"
      :borders_itself(name) => "the holding '{name}' can't border itself"
      :two_partnerships(name) => "the holding '{name}' is in two partnerships"
      :too_much_land => "the holdings add up to more than ten billion hectares"
    }
  }
}

// Holdings on the same side may be hunted together. A holding is on its partnership's side if it
// has one, and otherwise on its owner's, so that partners never get land that wasn't in their
// agreement.
type Side = partnership(Int) | owner(Text)

// Returns the borders that join two holdings into one group. Fails if the land contradicts itself.
pub fn Land.links(self) -> List<Border> fails LandError {
  claim if succeeds {
    every link in result { @borders.has(link) }
  }

  sides = @sides()
  for (first, second) in @borders {
    if not sides.has(first) { fail :unknown_holding(first) }
    if not sides.has(second) { fail :unknown_holding(second) }
    if first == second { fail :borders_itself(first) }
  }

  @borders.filter(((first, second)) => sides.get(first) == sides.get(second))
}

// Returns each holding's side, by the holding's name.
fn Land.sides(self) -> Map<Text, Side> fails LandError {
  var sides = Map<Text, Side>(), spellings = Set<Text>(), total: Hectares = 0
  for holding in @holdings {
    // "Ash" and "ash " are one holding that was entered twice.
    if not spellings.add(unicode.name_key(holding.name)) { fail :repeated_holding(holding.name) }
    sides[holding.name] = :owner(holding.owner)
    total += holding.hectares
    if total > max_hectares { fail :too_much_land }
  }

  for number, names in @partnerships {
    for name in names {
      edit side = sides.get(name) else fail :unknown_holding(name)
      if side is :partnership(other) and other != number { fail :two_partnerships(name) }
      side = :partnership(number)
    }
  }

  sides
}
