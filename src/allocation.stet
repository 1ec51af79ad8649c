// One season's groups and tags.

part audit, midseason, proofs/allocation

import json { Json }
import unicode
import ./groups {
  Group, Grouping, form_groups, is_connected, neighbors_over, lists, adjoin, times_counted,
}
import ./land { Area, Border, Holding, Land, Name }
import ./ledger {
  Award, Class, Credit, Ledger, OpenTurn, Year, credit_in, dated, dated_turns_in, is_within_limit,
}
import ./line { Line }
import ./pool {
  Pool, Quota, are_dealt_together, deal_together, holders_in, max_quota, takers, totals_in,
}
import ./shares {
  Percent, Seat, Share, earned_by_group, follow_land, has_distinct_seats, has_seat, is_seat_in,
  share_out,
}

pub data Season is Json {
  year: Year,
  minimum_hectares: Area,
  damage_bonus_percent: Percent = 100,  // At 100, a damaged hectare counts twice.
  quotas: List<Quota>,                  // Each kind is dealt in this order, with the coveted first.
  land: Land,
  spread: Bool = false,  // The ordinary tags go by everyone's totals in all classes.
}

// The limit is written out, so that a slip in `max_quota` can't change this rule too.
internal spec fn Season.is_valid(self) -> Bool {
  @land.is_valid()
    and @quotas.all_distinct(quota => quota.class)
    and every quota in @quotas { quota.tags <= 10_000 }
}

pub data RepeatedQuota { class: Class }

pub RepeatedQuota is Shown {
  fn text(self) -> Text { "there are two quotas for {@class.name}" }
}

pub data QuotaTooLarge { class: Class }

pub QuotaTooLarge is Shown {
  fn text(self) -> Text {
    "the quota for {@class.name} is over the limit of {max_quota.with_commas()} tags"
  }
}

// What a group had to meet to qualify. It's saved so that the groups can be checked again.
pub data Terms is Json { minimum_hectares: Area, borders: List<Border> }

pub type Allocation {
  pub readonly year: Year,
  pub readonly grouping: Grouping,
  pub readonly pools: List<Pool>,
  pub readonly is_reassigned: Bool = false,
  pub readonly terms: Terms? = none,  // Only books from before these were saved have none.
  pub readonly is_spread: Bool = false,
}
  // allow(slow-guard): there are six classes, so the test ends by the seventh pool.
  claim every i in 0..@pools.size {
    every j in 0..i { @pools[i].quota.class != @pools[j].quota.class }
  },
    "has two quotas for one class"

pub Allocation is Json

// Forms the season's groups and gives out its tags, given the awards of all earlier seasons.
pub fn allocate(season: Season, earlier: [Award]) -> Allocation {
  claim succeeds == (season.is_valid() and is_within_limit(earlier))
  claim if succeeds { result.is_opening_of(season) and result.is_sound() }

  // Nobody is passed over.
  claim if succeeds {
    are_dealt_in_turn(result.pools, season, result.grouping.qualified, earlier)
  }

  // The groups, everyone's shares and the coveted pools are worked out without looking at `spread`.
  claim if succeeds {
    groups = result.grouping.qualified
    bonus = season.damage_bonus_percent
    coveted_quotas = season.quotas.filter(quota => quota.coveted)
    result.grouping == form_groups(season.land, season.minimum_hectares)
      and coveted_of(result.pools) == deal_each(coveted_quotas, groups, bonus, Ledger.of(earlier))
      and every pool in result.pools { pool.shares == share_out(groups, bonus, pool.quota.tags) }
  }

  // Each of these may refuse the season, and their order decides which of several slips is named.
  check_quota_sizes(season.quotas)
  grouping = form_groups(season.land, season.minimum_hectares)
  ledger = Ledger.of(earlier)
  check_quota_classes(season.quotas)

  proof division_counts_once(grouping, season.land, season.minimum_hectares)
  pools = deal_season(season, grouping.qualified, ledger)
  terms = Terms { minimum_hectares: season.minimum_hectares, borders: season.land.borders }
  Allocation { year: season.year, grouping, pools, terms, is_spread: season.spread }
}

// It has the season's groups and terms, and midseason is still to come.
spec fn Allocation.is_opening_of(self, season: Season) -> Bool {
  @year == season.year
    and @is_spread == season.spread
    and not @is_reassigned
    and @terms == Terms { minimum_hectares: season.minimum_hectares, borders: season.land.borders }
    and @grouping.divides(season.land, season.minimum_hectares)
    and are_issued(@pools, season, @grouping.qualified)
}

// Each quota is earned by land, and issued exactly unless no group qualifies.
spec fn are_issued(pools: [Pool], season: Season, groups: [Group]) -> Bool {
  pools.map(pool => pool.quota) == season.quotas
    and every pool in pools { pool.is_issued_to(groups, season.damage_bonus_percent) }
}

spec fn are_dealt_in_turn(
  pools: [Pool],
  season: Season,
  groups: [Group],
  earlier: [Award],
) -> Bool {
  (coveted, ordinary) = (coveted_of(pools), ordinary_of(pools))
  are_each_dealt_in_turn(coveted, earlier)
    and if season.spread {
      are_dealt_together(ordinary, coveted, groups, season.damage_bonus_percent, earlier)
    } else {
      are_each_dealt_in_turn(ordinary, earlier)
    }
}

fn check_quota_sizes(quotas: [Quota]) fails QuotaTooLarge {
  for quota in quotas {
    if quota.tags > max_quota { fail QuotaTooLarge { class: quota.class } }
  }
}

fn check_quota_classes(quotas: [Quota]) fails RepeatedQuota {
  claim succeeds == quotas.all_distinct(quota => quota.class)

  for at, quota in quotas {
    if quotas[..at].any(other => other.class == quota.class) {
      fail RepeatedQuota { class: quota.class }
    }
  }
}

// Deals the coveted quotas and then the ordinary ones, and returns their pools as they're listed.
fn deal_season(season: Season, groups: [Group], take ledger: Ledger) -> List<Pool> {
  proved require season.is_valid(), ledger.open_turns.is_empty()

  claim are_issued(result, season, groups),
    are_dealt_in_turn(result, season, groups, old ledger.awards)
  claim every pool in result {
    pool.shares == share_out(groups, season.damage_bonus_percent, pool.quota.tags)
  }

  claim coveted_of(result) == deal_each(
    season.quotas.filter(quota => quota.coveted),
    groups,
    season.damage_bonus_percent,
    old ledger,
  )

  bonus = season.damage_bonus_percent
  coveted_quotas = season.quotas.filter(quota => quota.coveted)
  ordinary_quotas = season.quotas.filter(quota => not quota.coveted)
  coveted = deal_each(coveted_quotas, groups, bonus, ledger)
  ordinary = if season.spread {
    deal_together(ordinary_quotas, coveted, groups, bonus, ledger)
  } else {
    deal_each(ordinary_quotas, groups, bonus, ledger)
  }

  in_listed_order(season.quotas, coveted, ordinary)
}

// Spreading a season never changes what anyone earns in it, or who gets its coveted tags.
pub proof fn spreading_keeps_earnings_and_coveted_tags(season: Season, earlier: [Award]) {
  claim if allocate(Season { ..season, spread: false }, earlier) returns plain {
    if allocate(Season { ..season, spread: true }, earlier) returns spread {
      spread.pools.map(pool => pool.shares) == plain.pools.map(pool => pool.shares)
        and coveted_of(spread.pools) == coveted_of(plain.pools)
    }
  }
}

spec fn coveted_of(pools: [Pool]) -> [Pool] { pools.filter(pool => pool.quota.coveted) }
spec fn ordinary_of(pools: [Pool]) -> [Pool] { pools.filter(pool => not pool.quota.coveted) }

// The season's turns so far are those of the classes dealt before.
spec fn are_each_dealt_in_turn(pools: [Pool], earlier: [Award]) -> Bool {
  every at, pool in pools { pool.is_dealt_in_turn(earlier, open_turns_in(pools[..at])) }
}

// Deals one quota after another, each by its own class's balances.
fn deal_each(
  quotas: [Quota],
  groups: [Group],
  damage_bonus: Percent,
  take ledger: Ledger,
) -> List<Pool> {
  proved require ledger.open_turns.is_empty()
  proved require every quota in quotas { quota.tags <= max_quota }

  claim result.map(pool => pool.quota) == quotas
  claim every pool in result { pool.is_issued_to(groups, damage_bonus) }
  claim every pool in result {
    pool.shares == share_out(groups, damage_bonus, pool.quota.tags)
  }

  claim are_each_dealt_in_turn(result, old ledger.awards)

  var pools = List<Pool>()
  for quota in quotas {
    invariant ledger.awards == old ledger.awards, ledger.open_turns == open_turns_in(pools)

    shares = share_out(groups, damage_bonus, quota.tags)
    pools.push(Pool.deal(quota, shares, edit ledger))
  }

  pools
}

fn in_listed_order(
  quotas: [Quota],
  take coveted: List<Pool>,
  take ordinary: List<Pool>,
) -> List<Pool> {
  proved require coveted.map(pool => pool.quota) == quotas.filter(quota => quota.coveted)
  proved require ordinary.map(pool => pool.quota) == quotas.filter(quota => not quota.coveted)

  claim result.map(pool => pool.quota) == quotas
  claim coveted_of(result) == old coveted, ordinary_of(result) == old ordinary

  var pools = List<Pool>()
  for at, quota in quotas {
    invariant pools.map(pool => pool.quota) == quotas[..at]
    invariant coveted_of(pools) + coveted == old coveted,
      ordinary_of(pools) + ordinary == old ordinary
    invariant coveted.map(pool => pool.quota) == quotas[at..].filter(left => left.coveted)
    invariant ordinary.map(pool => pool.quota) == quotas[at..].filter(left => not left.coveted)

    prove quotas[at..] == [quota] + quotas[at + 1..]
    pools.push(if quota.coveted { coveted.remove(0) } else { ordinary.remove(0) })
  }

  pools
}

// What the owner earned this season, less a whole tag for each that they hold, in millionths.
internal spec fn Allocation.gain(self, owner: Text, class: Class) -> Int {
  @pools.sum(pool => pool.gain(owner, class))
}

pub spec fn open_turns_in(pools: [Pool]) -> [OpenTurn] { pools.flat_map(pool => pool.open_turns()) }

// What one group earned this season in all classes, and how many tags it holds now.
pub data GroupTotal { group: Text, earned: Credit, tags: Int }

// Returns a total for each qualifying group, in the same order.
pub fn Allocation.tags_by_group(self) -> List<GroupTotal> {
  claim result.size == @grouping.qualified.size
  claim every at, row in result {
    row.group == @grouping.qualified[at].holdings[0].name
      and row.earned.units == earned_by_group(@pools.flat_map(pool => pool.shares), row.group)
      and row.tags == holders_in(@pools).count(seat => seat.group == row.group)
  }

  shares = @pools.flat_map(pool => pool.shares)
  holders = @pools.flat_map(pool => pool.tags.map(tag => tag.holder))
  var earned = Map<Text, Credit>(), held = Map<Text, Int>()
  for i, share in shares {
    invariant every group: Text {
      (earned.get(group) else 0).units == earned_by_group(shares[..i], group)
    }

    earned.get_or_insert(share.seat.group, 0) += share.earned
  }

  for i, seat in holders {
    invariant every group: Text {
      (held.get(group) else 0) == holders[..i].count(done => done.group == group)
    }

    held.increment(seat.group)
  }

  @grouping.qualified.map(group => GroupTotal {
    group: group.name(),
    earned: earned.get(group.name()) else 0,
    tags: held.get(group.name()) else 0,
  })
}

// Returns this season's lines for the association's history.
internal fn Allocation.awards(self) -> List<Award> {
  claim every owner: Text, class: Class { credit_in(result, owner, class) == @gain(owner, class) }
  claim dated_turns_in(result) == dated(open_turns_in(@pools), @year)

  var awards = List<Award>()
  for at, pool in @pools {
    invariant every owner: Text, class: Class {
      credit_in(awards, owner, class) == @pools[..at].sum(done => done.gain(owner, class))
    }

    invariant dated_turns_in(awards) == dated(open_turns_in(@pools[..at]), @year)

    awards.append(pool.awards(@year))
  }

  awards
}

// Returns this season with the same land and quotas, under other owners' names.
internal fn Allocation.with_owners(
  self,
  take grouping: Grouping,
  take pools: List<Pool>,
) -> Allocation {
  proved require @is_sound()
  proved require have_same_land(@grouping.qualified, grouping.qualified)
  proved require have_same_land(@grouping.too_small, grouping.too_small)
  proved require pools.size == @pools.size,
    every at, pool in pools {
      pool.quota == @pools[at].quota
        and has_distinct_seats(pool.shares)
        and pool.has_seated_tags()
        and every share in pool.shares { is_seat_in(grouping.qualified, share.seat) }
    }

  claim result.is_sound()

  proof same_land_counts_once(@grouping, grouping)
  Allocation { ..self, grouping, pools }
}

// The groups have the same holdings, in the same order, whoever owns them.
spec fn have_same_land(before: [Group], after: [Group]) -> Bool {
  after.size == before.size and every i, group in after {
    group.holdings.size == before[i].holdings.size and every j, holding in group.holdings {
      holding == Holding { ..before[i].holdings[j], owner: holding.owner }
    }
  }
}
