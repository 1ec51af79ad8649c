import ./ledger { Award, Earned, Year }
import ./shares { Weight }

fn share(group: Str, owner: Str, earned: Earned, weight: Weight = 1) -> Share {
  Share { seat: Seat { group, owner }, weight, earned }
}

fn turn(owner: Str, year: Year) -> Award {
  Award { year, owner, class: :yearling_male, had_turn: true }
}

// Returns who gets each of `count` tags.
fn served(shares: [Share], earlier: [Award], is_coveted: Bool, count: Int) -> Text {
  var ledger = Ledger.of(earlier)
  var line = Line([:adult_male], is_coveted, shares, shares, [], ledger)
  var seats = List<Text>()
  for _ in 0..count {
    seat = shares[line.serve(edit ledger) else break].seat
    seats.push("{seat.group}/{seat.owner}")
  }

  seats.join(" ")
}

test "the group that's owed most goes first, though each of its owners is owed less" {
  shares = [share("A", "Ann", 0.3), share("A", "Bo", 0.4), share("C", "Cy", 0.6)]
  expect served(shares, [], false, 2) == "A/Bo C/Cy"
}

test "a tie goes to the earlier name" {
  shares = [share("A", "Ann", 0.4), share("A", "Bo", 0.4), share("C", "Cy", 0.8)]
  expect served(shares, [], each(false, true), 1) == "A/Ann"
}

test "whole tags come before a group that's owed more, and before those who have waited longer" {
  shares = [share("A", "Bo", 0.9), share("A", "Cy", 0.9), share("D", "Di", 2)]
  expect served(shares, [turn("Di", 2026)], each(false, true), 3) == "D/Di D/Di A/Bo"
}

test "a tie for a whole tag goes to the earlier owner, and then to their earlier group" {
  shares = [
    share("A", "Bo", 1),
    share("B", "Ann", 0.2),
    share("C", "Ann", 0.4),
    share("D", "Ann", 0.4),
  ]
  expect served(shares, [turn("Ann", 2026)], each(false, true), 2) == "C/Ann A/Bo"
}

test "an owner with no balance left is skipped, but still counts in what their group is owed" {
  shares = [
    share("A", "Ann", 0.5),
    share("B", "Ann", 0.5),
    share("B", "Bo", 0.1),
    share("C", "Cy", 0.4),
  ]
  expect served(shares, [], false, 3) == "A/Ann B/Bo C/Cy"
}

test "if nobody has credit, nobody is skipped, and the group with the least debt is next" {
  shares = [share("A", "Ann", 0.5), share("B", "Ann", 0.5), share("C", "Cy", 0)]
  expect served(shares, [], each(false, true), 3) == "A/Ann B/Ann C/Cy"
}

test "an owner's credit is divided among their groups" {
  shares = [share("A", "Ann", 0, 1), share("B", "Ann", 0, 3), share("C", "Cy", 0.7)]
  earlier = [Award { year: 2026, owner: "Ann", class: :adult_male, earned: 1 }]
  expect served(shares, earlier, false, 3) == "B/Ann C/Cy A/Ann"
}

test "a coveted tag goes to whoever has waited longest" {
  shares = [share("A", "Ann", 0.5), share("B", "Bo", 0.4), share("C", "Cy", 0.1)]
  earlier = [turn("Ann", 2026), turn("Bo", 2020)]
  expect served(shares, earlier, true, 3) == "C/Cy B/Bo A/Ann"
  expect served(shares, earlier, false, 3) == "A/Ann B/Bo C/Cy"
}

test "waiting has the same limit within a group" {
  (earned, seat) = each((Earned(0.7), "A/Bo"), (Earned(0.700001), "A/Ann"))
  shares = [share("A", "Ann", earned), share("A", "Bo", 0.2)]
  expect served(shares, [turn("Ann", 2026)], true, 1) == seat
}

test "a skipped group doesn't set the limit on waiting, however much it's owed" {
  shares = [
    share("A", "Ann", 0.9),
    share("B", "Ann", 0),
    share("C", "Cy", 0.4),
    share("D", "Di", 0.1),
  ]
  var ledger = Ledger.of([turn("Cy", 2026)])
  var line = Line([:adult_male], true, shares, shares, [shares[1].seat], ledger)
  expect line.serve(edit ledger) == 3
}

test "waiting doesn't help someone in debt" {
  shares = [share("A", "Ann", 0.6), share("B", "Bo", 0.4)]
  earlier = [turn("Ann", 2026), Award { year: 2001, owner: "Bo", class: :adult_male, tags: 1 }]
  expect served(shares, earlier, true, 1) == "A/Ann"
}

test "a new partner doesn't hide a recent turn, but goes first within the group" {
  shares = [share("A", "Ann", 0.5), share("A", "New", 0.4), share("B", "Bo", 0.5)]
  expect served(shares, [turn("Ann", 2026), turn("Bo", 2025)], true, 2) == "B/Bo A/New"
}

test "an owner with two groups doesn't get two turns running" {
  shares = [share("A", "Ann", 0.9), share("B", "Ann", 0.9), share("C", "Cy", 0.4)]
  expect served(shares, [], true, 2) == "A/Ann C/Cy"
}

test "tags already held count, and a removed group gets none" {
  shares = [share("A", "Ann", 1.2), share("B", "Bo", 0.5), share("C", "Cy", 0.3)]
  var ledger = Ledger.of([])
  var line = Line([:adult_male], false, shares, shares, [shares[0].seat], ledger)
  line.remove_groups(Set.of<Text>(["B"]))
  expect line.serve(edit ledger) == 2
  line.remove_groups(Set.of<Text>(["A", "C"]))
  expect line.serve(edit ledger) is none
}

test "credit, earnings and tags in several classes count as one balance" {
  shares = [share("A", "Ann", 0.5), share("B", "Bo", 0.3), share("C", "Cy", 0.2)]
  var ledger = Ledger.of([
    Award { year: 2026, owner: "Cy", class: :male_calf, earned: 0.3 },
    Award { year: 2026, owner: "Bo", class: :female_calf, earned: 5 },
  ])
  var line =
    Line([:adult_male, :male_calf], false, shares, shares[..] + shares, [shares[0].seat], ledger)
  expect line.serve(edit ledger) == 2
  expect line.serve(edit ledger) == 1
  expect line.serve(edit ledger) == 0
}

test "each class's credit is divided among an owner's groups before they're added up" {
  // Both odd millionths go to Ann's first group, which is then owed more than Bo's.
  shares = [share("A", "Bo", 0.400001), share("B", "Ann", 0.4), share("C", "Ann", 0.4)]
  classes: List<Class> = [:adult_male, :male_calf]
  var ledger =
    Ledger.of(classes.map(class => Award { year: 2026, owner: "Ann", class, earned: 0.000001 }))
  var line = Line(classes, false, shares, shares, [], ledger)
  expect line.serve(edit ledger) == 1
}
