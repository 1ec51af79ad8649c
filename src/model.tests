// Runs generated seasons through a Book, and compares it with a slow model of README.md's rules.
// The model uses the library's data types, but calls none of its functions.

import ./allocation { Report, Season, TagId }
import ./book { Book }
import ./land { Hectares, Holding, Land }
import ./ledger { Class, Credit }
import ./pool { Quota }
import ./shares { Seat }

// With so few owners and holdings, groups often overlap, split and change hands.
type Small = Int where 0 <= it <= 3
data Plot { owner: Small, size: Small, damage: Small, partnership: Small }

data Plan {
  plots: [Plot; 6],
  borders: [[Bool; 6]; 6],
  minimum: Small,
  bonus: Small,
  quotas: [(Small, Bool); 2],
  unused: [[Bool; 3]; 2],
  declined: [Bool; 6],
}

const classes: [Class; 2] = [:adult_male, :female_calf]

fn season_of(plan: Plan, year: u16) -> Season {
  var land = Land { holdings: [], partnerships: [[], []] }
  for at, plot in plan.plots {
    land.holdings.push(Holding {
      name: "h{at}",
      owner: "o{plot.owner}",
      hectares: Hectares.units(70_001 * (plot.size + 1)),
      damaged_hectares: Hectares.units(20_000 * plot.damage),
    })

    if plot.partnership < 2 { land.partnerships[plot.partnership].push("h{at}") }
    for other in 0..6 {
      if other != at and plan.borders[at][other] { land.borders.push(("h{at}", "h{other}")) }
    }
  }

  Season {
    year,
    minimum_hectares: Hectares.units(140_002 * plan.minimum),
    damage_bonus_percent: u16(plan.bonus * 50),
    quotas: [0, 1].map(at => Quota {
      class: classes[at],
      tags: u32(plan.quotas[at].0),
      coveted: plan.quotas[at].1,
    }),
    land,
  }
}

// Gives each holding the lowest name that it can reach, and groups them by it.
fn model_groups(land: Land) -> Map<Text, List<Holding>> {
  var labels = Map.of(land.holdings, holding => (holding.name, holding.name))
  for _ in land.holdings {
    for a in land.holdings {
      for b in land.holdings {
        adjoin = land.borders.has((a.name, b.name)) or land.borders.has((b.name, a.name))
        are_partners = land.partnerships.any(names => names.has(a.name) and names.has(b.name))
        are_free = not land.partnerships.any(names => names.has(a.name) or names.has(b.name))
        if adjoin
            and (are_partners or (are_free and a.owner == b.owner))
            and labels[b.name] < labels[a.name] {
          labels[a.name] = copy labels[b.name]
        }
      }
    }
  }

  land.holdings.group_by(holding => Text(labels[holding.name]))
}

data Stake { seat: Seat, weight: Int, owed: Credit = 0 }
data Model { credit: Map<(Text, Class), Credit> = Map(), turns: Map<Text, Int> = Map() }

fn model_stakes(season: Season) -> List<Stake> {
  var stakes = List<Stake>()
  for group, holdings in model_groups(season.land) {
    if holdings.sum(holding => holding.hectares.units) < season.minimum_hectares.units { continue }
    for owner, own in holdings.group_by(holding => Text(holding.owner)) {
      weight = own.sum(
        holding => 100 * holding.hectares.units
          + season.damage_bonus_percent * holding.damaged_hectares.units
      )
      stakes.push(Stake { seat: Seat { group, owner }, weight })
    }
  }

  stakes.sorted_by(stake => "{stake.seat.group} {stake.seat.owner}")
}

fn Model.add(edit self, owner: Text, class: Class, amount: Credit) {
  @credit.get_or_insert((owner, class), 0) += amount
}

// Credits the owners with a quota, and returns what each seat is then owed.
fn Model.earn(edit self, season: Season, quota: Quota) -> List<Stake> {
  var stakes = model_stakes(season)
  earned = Credit(quota.tags).split_by_weights(stakes.map(stake => stake.weight)) else return []
  for at in 0..stakes.size {
    owner = stakes[at].seat.owner
    own = stakes.filter(stake => stake.seat.owner == owner)
    credit = @credit.get((owner, quota.class)) else 0
    parts = credit.split_by_weights(own.map(stake => stake.weight)) else panic("it has weight")
    stakes[at].owed = earned[at] + parts[stakes[..at].count(stake => stake.seat.owner == owner)]
  }

  for at, stake in stakes { @add(stake.seat.owner, quota.class, earned[at]) }
  stakes
}

// Returns the candidate that goes next, where each is a whole group or a single seat.
fn Model.choose(self, candidates: [List<Stake>], coveted: Bool) -> List<Stake>? {
  var left = copy candidates
  if coveted and left.any(stakes => owed(stakes) > 0) {
    left.retain(stakes => owed(stakes) > 0)
    earliest = try left.map(stakes => @last_turn(stakes)).min()
    left.retain(stakes => @last_turn(stakes) == earliest)
  }

  most = try left.map(stakes => owed(stakes)).max()
  left.first_where(stakes => owed(stakes) == most)
}

fn owed(stakes: [Stake]) -> Int { stakes.sum(stake => stake.owed.units) }

fn Model.last_turn(self, stakes: [Stake]) -> Int {
  stakes.filter_map(stake => @turns.get(stake.seat.owner)).max() else 0
}

fn Model.give(edit self, edit stakes: List<Stake>, quota: Quota, year: Int) -> Seat? {
  group = try @choose(stakes.group_by(stake => Text(stake.seat.group)).values(), quota.coveted)
  seat = (try @choose(group.map(stake => List.filled(1, stake)), quota.coveted))[0].seat
  for edit stake in stakes {
    if stake.seat == seat { stake.owed -= 1 }
  }

  @add(seat.owner, quota.class, -1)
  if quota.coveted { @turns[seat.owner] = year }
  seat
}

fn expect_same(book: Book, model: Model, holders: [List<Seat>]) {
  current = book.current else panic("a season is open")
  expect current.pools.map(pool => pool.tags.map(tag => tag.holder)) == holders

  rows = book.statement()
  for (owner, class), credit in model.credit {
    expect (rows.first_where(row => row.owner == owner and row.class == class)?.carried else 0)
      == credit
  }

  expect rows.all(row => row.carried == row.brought + row.earned - Credit(row.tags))
  expect rows.sum(row => row.carried.units) == 0
}

test "a book agrees with the model, however the land changes" (plans: [Plan; 4]) {
  var book = Book([]), model = Model {}
  for at, plan in plans {
    season = season_of(plan, u16(2027 + at))
    book.open_season(season)

    var stakes = season.quotas.map(quota => model.earn(season, quota))
    var holders: List<List<Seat>> = [[], []]
    for index, quota in season.quotas {
      for _ in 0..quota.tags {
        holders[index].push(model.give(edit stakes[index], quota, season.year) else break)
      }
    }

    expect_same(book, model, holders)

    groups = model_stakes(season).map(stake => Text(stake.seat.group))
    var report = Report { year: season.year, unused: [] }
    for index, is_declined in plan.declined {
      if is_declined and groups.has("h{index}") { report.declined.push("h{index}") }
    }

    for index, quota in season.quotas {
      unused = [0, 1, 2].filter(tag => tag < holders[index].size and plan.unused[index][tag])
      passing = report.declined + unused.map(tag => Text(holders[index][tag].group))
      stakes[index].retain(stake => not passing.has(stake.seat.group))
      for tag in unused {
        report.unused.push(TagId { class: quota.class, number: tag + 1 })
        taker = model.give(edit stakes[index], quota, season.year) else continue
        model.add(holders[index][tag].owner, quota.class, 1)
        holders[index][tag] = taker
      }
    }

    book.reassign(report)
    expect_same(book, model, holders)
  }
}

test "the order in which land is listed changes nobody's tags or credit" (plan: Plan) {
  var season = season_of(plan, 2027), listed = Book([]), reversed = Book([])
  listed.open_season(season)

  season.land.holdings.reverse()
  season.land.partnerships.reverse()
  season.land.borders = season.land.borders.reversed().map(((first, second)) => (second, first))
  reversed.open_season(season)
  expect reversed.current?.pools == listed.current?.pools
}
