// Runs generated seasons through a Book, and compares it with a slow model of README.md's rules.
// The model uses the library's data types, but calls none of its functions.

import json
import ./allocation { Report, Season, TagId }
import ./book { Book }
import ./land { Hectares, Holding, Land }
import ./ledger { Award, Class, Credit, Year }
import ./pool { Quota, Tag }
import ./shares { Seat, Share }

// With so few owners and holdings, groups often overlap, split and change hands.
type Small = Int where 0 <= it <= 3
data Plot { owner: Small, size: Small, damage: Small, partnership: Small }

// Quotas are listed in order of rank, and one of rank 3 is left out.
data PlannedQuota { rank: Small, tags: Small, coveted: Bool }

data Plan {
  plots: [Plot; 6],
  borders: [[Bool; 6]; 6],
  minimum: Small,
  bonus: Small,
  quotas: [PlannedQuota; 3],
  unused: [[Bool; 3]; 3],
  declined: [Bool; 6],
  spread: Bool,
  renames: [List<Rename>; 2],  // Those before midseason, and those after.
}

// The new name may be free or taken, and may come before or after the old one.
type Person = a | o0 | o1 | o2 | o3 | o4 | z
data Rename { from: Person, to: Person }

const classes: [Class; 3] = [:adult_male, :yearling_female, :female_calf]

// An award from before the book. These come in any order and needn't add up, and o4 has no land.
type PastOwner = Int where 0 <= it <= 4
type PastClass = Int where 0 <= it <= 2

data Past {
  year: Small,
  owner: PastOwner,
  class: PastClass,
  earned: Small,
  tags: Small,
  had_turn: Bool,
}

const past_years: [Year; 4] = [2026, 2025, 2001, 0]
const past_earnings: [Credit; 4] = [0, 0.5, 1.000001, 3]

fn award_of(past: Past) -> Award {
  Award {
    year: past_years[past.year],
    owner: "o{past.owner}",
    class: classes[past.class],
    earned: past_earnings[past.earned],
    tags: u32(past.tags),
    had_turn: past.had_turn,
  }
}

fn season_of(plan: Plan, year: u16) -> Season {
  var land = Land { holdings: [], partnerships: [[], []] }
  for at, plot in plan.plots {
    land.holdings.push(Holding {
      name: "h{at}",
      owner: "o{plot.owner}",
      hectares: Hectares.units(70_001 * (plot.size + 1)),
      damaged_hectares: Hectares.units(20_000 * plot.damage),
    })

    if plot.partnership < 2 { land.partnerships[plot.partnership].push("h{at}") }
    for other in 0..6 {
      if other != at and plan.borders[at][other] { land.borders.push(("h{at}", "h{other}")) }
    }
  }

  listed = [0, 1, 2].filter(at => plan.quotas[at].rank < 3).sorted_by(at => plan.quotas[at].rank)
  Season {
    year,
    minimum_hectares: Hectares.units(140_002 * plan.minimum),
    damage_bonus_percent: u16(plan.bonus * 50),
    quotas: listed.map(at => Quota {
      class: classes[at],
      tags: u32(plan.quotas[at].tags),
      coveted: plan.quotas[at].coveted,
    }),
    land,
    spread: plan.spread,
  }
}

// Gives each holding the lowest name that it can reach, and groups them by it.
fn model_groups(land: Land) -> Map<Text, List<Holding>> {
  var labels = Map.of(land.holdings, holding => (holding.name, holding.name))
  for _ in land.holdings {
    for a in land.holdings {
      for b in land.holdings {
        adjoin = land.borders.has((a.name, b.name)) or land.borders.has((b.name, a.name))
        are_partners = land.partnerships.any(names => names.has(a.name) and names.has(b.name))
        are_free = not land.partnerships.any(names => names.has(a.name) or names.has(b.name))
        if adjoin
            and (are_partners or (are_free and a.owner == b.owner))
            and labels[b.name] < labels[a.name] {
          labels[a.name] = copy labels[b.name]
        }
      }
    }
  }

  land.holdings.group_by(holding => Text(labels[holding.name]))
}

data Stake { seat: Seat, weight: Int, owed: Credit = 0 }

data Model {
  credit: Map<(Text, Class), Credit> = Map(),
  turns: Map<Text, (Int, Int)> = Map(),  // The year, and the place in the open season or else 0.
  awarded: Set<Text> = Set(),            // Those who have an award from before the open season.
}

fn model_stakes(season: Season) -> List<Stake> {
  var stakes = List<Stake>()
  for group, holdings in model_groups(season.land) {
    if holdings.sum(holding => holding.hectares.units) < season.minimum_hectares.units { continue }
    for owner, own in holdings.group_by(holding => Text(holding.owner)) {
      weight = own.sum(
        holding => 100 * holding.hectares.units
          + season.damage_bonus_percent * holding.damaged_hectares.units
      )
      stakes.push(Stake { seat: Seat { group, owner }, weight })
    }
  }

  stakes.sorted_by(stake => "{stake.seat.group} {stake.seat.owner}")
}

fn Model.add(edit self, owner: Text, class: Class, amount: Credit) {
  @credit.get_or_insert((owner, class), 0) += amount
}

fn Model.new(earlier: [Award]) -> Model {
  var model = Model {}
  for award in earlier.sorted_by(award => award.year) {
    model.add(award.owner, award.class, award.earned - Credit(award.tags))
    model.awarded.add(award.owner)
    if award.had_turn { model.turns[award.owner] = (award.year, 0) }
  }

  model
}

// Credits the owners with a quota, and returns what each seat is then owed.
fn Model.earn(edit self, season: Season, quota: Quota) -> List<Stake> {
  var stakes = model_stakes(season)
  owners = Set.of(stakes.map(stake => Text(stake.seat.owner))).keys().sorted()
  weights = owners.map(
    owner => stakes.filter(stake => stake.seat.owner == owner).map(stake => stake.weight)
  )
  earned = Credit(quota.tags).split_by_weights(weights.map(own => own.sum())) else return []
  for index, owner in owners {
    for amount in [@credit.get((owner, quota.class)) else 0, earned[index]] {
      var parts = amount.split_by_weights(weights[index]) else panic("it has weight")
      for edit stake in stakes {
        if stake.seat.owner == owner { stake.owed += parts.remove(0) }
      }
    }

    @add(owner, quota.class, earned[index])
  }

  stakes
}

// Returns the candidate that goes next, where each is a whole group or a single seat.
fn Model.choose(self, candidates: [List<Stake>], coveted: Bool) -> List<Stake>? {
  var left = copy candidates
  top = try candidates.map(stakes => owed(stakes)).max()
  rotation = candidates.filter(stakes => owed(stakes) > 0 and top - owed(stakes) <= 500_000)
  if coveted and not rotation.is_empty() {
    left = rotation
    earliest = try left.map(stakes => @last_turn(stakes)).min()
    left.retain(stakes => @last_turn(stakes) == earliest)
  }

  most = try left.map(stakes => owed(stakes)).max()
  left.first_where(stakes => owed(stakes) == most)
}

fn owed(stakes: [Stake]) -> Int { stakes.sum(stake => stake.owed.units) }

fn Model.last_turn(self, stakes: [Stake]) -> (Int, Int) {
  stakes.filter_map(stake => @turns.get(stake.seat.owner)).max() else (-1, 0)
}

fn Model.balance(self, stake: Stake, counted: [Class]) -> Credit {
  counted.sum(class => @credit[(stake.seat.owner, class)])
}

// `stakes` has the seats of the groups that are in line.
fn Model.next(self, stakes: [Stake], counted: [Class], coveted: Bool) -> Seat? {
  largest = try stakes.map(stake => @balance(stake, counted)).max()
  if largest >= 1 {
    return stakes
      .filter(stake => @balance(stake, counted) == largest)
      .min_by(stake => (stake.seat.owner[..], -stake.owed, stake.seat.group[..]))?.seat
  }

  unskipped = stakes.filter(stake => largest <= 0 or @balance(stake, counted) > 0)
  groups = stakes.group_by(stake => Text(stake.seat.group)).values()
  group = try @choose(groups.filter(own => own.any(stake => unskipped.has(stake))), coveted)
  owners = group.filter(stake => unskipped.has(stake))
  (try @choose(owners.map(stake => List.filled(1, stake)), coveted))[0].seat
}

// What each seat is owed in each of the six classes.
type Stakes = Map<Class, List<Stake>>

fn is_by_totals(season: Season, quota: Quota) -> Bool { season.spread and not quota.coveted }

// Returns who's next for a tag of this quota, among the groups that don't pass.
fn Model.taker(self, stakes: Stakes, season: Season, quota: Quota, passing: [Text]) -> Seat? {
  counted: List<Class> = if is_by_totals(season, quota) { Class.all } else { [quota.class] }
  var line = copy stakes[quota.class]
  for at in 0..line.size { line[at].owed = counted.sum(class => stakes[class][at].owed) }
  @next(line.filter(stake => not passing.has(stake.seat.group)), counted, quota.coveted)
}

fn Model.give(edit self, edit stakes: Stakes, seat: Seat, quota: Quota, year: Int) {
  for edit stake in stakes[quota.class] {
    if stake.seat == seat { stake.owed -= 1 }
  }

  @add(seat.owner, quota.class, -1)
  if quota.coveted {
    latest = @turns.values().map(turn => turn.1).max() else 0
    @turns[seat.owner] = (year, latest + 1)
  }
}

// Returns the holders of each quota's tags.
fn Model.deal(edit self, edit stakes: Stakes, season: Season) -> List<List<Seat>> {
  var holders = season.quotas.map(_ => List<Seat>())
  for index, quota in season.quotas {
    if is_by_totals(season, quota) { continue }
    for _ in 0..quota.tags {
      seat = @taker(stakes, season, quota, []) else break
      @give(edit stakes, seat, quota, season.year)
      holders[index].push(seat)
    }
  }

  // The takers are settled in a copy, where it makes no difference which class each is charged to.
  var settling = copy self, totals = copy stakes, waiting = List<Seat>()
  ordinary = season.quotas.filter(quota => is_by_totals(season, quota))
  for quota in ordinary {
    for _ in 0..quota.tags {
      seat = settling.taker(totals, season, quota, []) else break
      settling.give(edit totals, seat, quota, season.year)
      waiting.push(seat)
    }
  }

  while not waiting.is_empty() {
    left = ordinary.filter(quota => holders[position(season, quota)].size < quota.tags)
    sums = waiting.flat_map(seat => left.map(quota => {
      group = stakes[quota.class].filter(stake => stake.seat.group == seat.group)
      @credit[(seat.owner, quota.class)].units + owed(group)
    }))

    first = sums.find_where(sum => sum == sums.max()) else panic("one is the largest")
    seat = waiting.remove(first / left.size)
    quota = left[first % left.size]
    @give(edit stakes, seat, quota, season.year)
    holders[position(season, quota)].push(seat)
  }

  holders
}

fn position(season: Season, quota: Quota) -> Int {
  season.quotas.find(quota) else panic("it's listed")
}

fn Model.reassign(
  edit self,
  edit stakes: Stakes,
  edit holders: List<List<Seat>>,
  season: Season,
  report: Report,
) {
  var refunds = List<(Text, Class)>()
  for quota in season.quotas.sorted_by(quota => is_by_totals(season, quota)) {
    edit own = holders[position(season, quota)]
    unused = report.unused.filter(tag => tag.class == quota.class).map(tag => tag.number - 1)
    passing = report.declined + unused.map(tag => Text(own[tag].group))
    for tag in unused.sorted() {
      taker = @taker(stakes, season, quota, passing) else continue
      @give(edit stakes, taker, quota, season.year)
      refunds.push((own[tag].owner, quota.class))
      own[tag] = taker
    }
  }

  for (owner, class) in refunds { @add(owner, class, 1) }
}

// Everyone whose land qualified at the opening has a share of each quota.
fn sharers(stakes: Stakes, season: Season) -> List<Text> {
  season.quotas.flat_map(quota => stakes[quota.class].map(stake => Text(stake.seat.owner)))
}

fn Model.allows(self, season: Season, from: Text, to: Text) -> Bool {
  var owners = copy @awarded
  for holding in season.land.holdings { owners.add(holding.owner) }
  owners.has(from) and (to == from or not owners.has(to))
}

fn Model.rename(
  edit self,
  edit stakes: Stakes,
  edit holders: List<List<Seat>>,
  edit season: Season,
  from: Text,
  to: Text,
) {
  if @awarded.swap_remove(from) { @awarded.add(to) }
  if @turns.swap_remove(from) is some(turn) { @turns[to] = turn }
  for class in Class.all {
    if @credit.swap_remove((from, class)) is some(credit) { @add(to, class, credit) }
    for edit stake in stakes[class] {
      if stake.seat.owner == from { stake.seat.owner = to }
    }

    stakes[class].sort_by(stake => "{stake.seat.group} {stake.seat.owner}")
  }

  for edit seats in holders {
    for edit seat in seats {
      if seat.owner == from { seat.owner = to }
    }
  }

  for edit holding in season.land.holdings {
    if holding.owner == from { holding.owner = to }
  }
}

fn report_of(plan: Plan, season: Season) -> Report {
  groups = model_stakes(season).map(stake => Text(stake.seat.group))
  var report = Report { year: season.year, unused: [] }
  for index, is_declined in plan.declined {
    if is_declined and groups.has("h{index}") { report.declined.push("h{index}") }
  }

  for index, quota in season.quotas {
    for tag in 0..if groups.is_empty() { 0 } else { Int(quota.tags) } {
      if plan.unused[index][tag] {
        report.unused.push(TagId { class: quota.class, number: tag + 1 })
      }
    }
  }

  report
}

fn hold_midseason(edit book: Book, report: Report) {
  if report.unused.is_empty() {
    expect book.reassign(report) fails :nothing_unused
  } else {
    book.reassign(report)
  }

  expect book.current?.is_reassigned == (report.unused.size > 0)
}

fn expect_same(book: Book, model: Model, holders: [List<Seat>], total: Int) {
  current = book.current else panic("a season is open")
  expect current.pools.map(pool => pool.tags.map(tag => tag.holder)) == holders

  rows = book.statement()
  for (owner, class), credit in model.credit {
    expect (rows.first_where(row => row.owner == owner and row.class == class)?.carried else 0)
      == credit
  }

  expect rows.all(row => row.carried == row.brought + row.earned - Credit(row.tags))
  for at, pool in current.pools {
    for row in rows.filter(row => row.class == pool.quota.class) {
      expect row.tags == holders[at].count(seat => seat.owner == row.owner)
    }
  }

  expect book.totals().map(row => row.owner) == Set.of(rows.map(row => row.owner)).keys()
  for row in book.totals() {
    expect row.carried == Class.all.sum(class => model.credit.get((row.owner, class)) else 0)
  }

  for row in current.tags_by_group() {
    expect row.tags == holders.sum(seats => seats.count(seat => seat.group == row.group))
  }

  expect rows.sum(row => row.carried.units) == total
  expect json.decode_saved<Book>(json.encode(book)) == book
}

// Runs a season, a midseason and any renames for each plan, in both a book and the model.
fn compare_histories(earlier: [Award], plans: [Plan]) {
  var book = Book(earlier), model = Model(earlier)
  opening_total = earlier.sum(award => (award.earned - Credit(award.tags)).units)

  // After awards from long ago, the seasons start as late as the book allows.
  first_year = min(2027, (earlier.map(award => award.year).max() else 2026) + 10)
  for at, plan in plans {
    var season = season_of(plan, u16(first_year + at))
    book.open_season(season)

    var stakes = Map.of(Class.all, class => {
      quota = season.quotas.first_where(listed => listed.class == class)
        else Quota { class, tags: 0 }
      (class, model.earn(season, quota))
    })

    var holders = model.deal(edit stakes, season)
    expect_same(book, model, holders, opening_total)

    report = report_of(plan, season)
    for stage, renames in plan.renames {
      if stage == 1 {
        model.reassign(edit stakes, edit holders, season, report)
        hold_midseason(edit book, report)
        expect_same(book, model, holders, opening_total)
      }

      for rename in renames {
        (from, to) = (rename.from.name, rename.to.name)
        if model.allows(season, from, to) {
          model.rename(edit stakes, edit holders, edit season, from, to)
          book.rename(from, to)
        } else {
          expect book.rename(from, to) fails :unknown_owner(_) | :name_taken(_)
        }

        expect_same(book, model, holders, opening_total)
      }
    }

    model.awarded.extend(sharers(stakes, season))
    for owner in model.turns.keys() { model.turns[owner].1 = 0 }
  }
}

test "a book agrees with the model, however the land changes" (plans: [Plan; 4]) {
  compare_histories([], plans)
}

test "a book agrees with the model, whatever was awarded before it" (
  earlier: [Past; 10],
  plans: [Plan; 2],
) {
  compare_histories(earlier.map(award_of), plans)
}

test "a book agrees with the model when equal partners are renamed, and then tie" (
  plan: Plan,
  renames: [Rename; 3],
) {
  var equal = Plan { ..plan, borders: [[true; 6]; 6], minimum: 0, declined: [false; 6] }
  for at in 0..6 {
    equal.plots[at] = Plot { owner: at % 4, size: 0, damage: 0, partnership: at / 2 }
  }

  equal.renames[0].extend(renames)
  compare_histories([], [equal])
}

test "the order in which land is listed changes nobody's tags or credit" (plan: Plan) {
  var season = season_of(plan, 2027), listed = Book([]), reversed = Book([])
  listed.open_season(season)

  season.land.holdings.reverse()
  season.land.partnerships.reverse()
  season.land.borders = season.land.borders.reversed().map(((first, second)) => (second, first))
  reversed.open_season(season)
  expect reversed.current?.pools == listed.current?.pools
}

// Returns what everyone earns in the open season, and its coveted tags.
fn earnings_and_coveted(book: Book) -> List<(List<Share>, List<Tag>)> {
  current = book.current else panic("a season is open")
  current.pools.map(pool => (pool.shares, if pool.quota.coveted { pool.tags } else { [] }))
}

test "spreading changes nobody's earnings or coveted tags, even at midseason" (
  earlier: [Past; 10],
  plan: Plan,
) {
  awards = earlier.map(past => Award { ..award_of(past), year: 2026 - u16(past.year) })
  season = season_of(plan, 2027)
  var plain = Book(awards), spread = Book(awards)
  plain.open_season(Season { ..season, spread: false })
  spread.open_season(Season { ..season, spread: true })
  expect earnings_and_coveted(spread) == earnings_and_coveted(plain)

  hold_midseason(edit plain, report_of(plan, season))
  hold_midseason(edit spread, report_of(plan, season))
  expect earnings_and_coveted(spread) == earnings_and_coveted(plain)
}
