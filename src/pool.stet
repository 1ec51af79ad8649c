// One class's tags in one season: who earned them, and who holds them.

import json { Json }
import ./ledger { Award, Class, Ledger, TagCount, Year, credit_in }
import ./line { Line }
import ./shares { Seat, Share }

pub data Quota is Json { class: Class, tags: TagCount, coveted: Bool = false }

// The tag is for the seat's group's land, and is charged to the seat's owner.
pub data Tag is Json { holder: Seat }

// A tag's number is its position in `tags`, counting from 1.
pub type Pool {
  pub readonly quota: Quota,
  pub readonly shares: List<Share>,
  pub readonly tags: List<Tag>,
}
  claim @tags.size <= @quota.tags, "has more tags than its quota"
  claim @shares.sum(share => share.earned.units) == @tags.size * 1_000_000,
    "has shares that don't add up to its tags"

pub Pool is Json

pub spec fn has_seat(shares: [Share], seat: Seat) -> Bool {
  any share in shares { share.seat == seat }
}

// Issues the whole quota, unless there's nobody to issue it to. Coveted turns go in the ledger.
pub fn Pool.deal(quota: Quota, shares: [Share], edit ledger: Ledger, year: Year) -> Pool {
  proved require shares.is_empty()
    or shares.sum(share => share.earned.units) == quota.tags * 1_000_000

  claim result.quota == quota and result.shares == shares
  claim result.tags.size == if shares.is_empty() { 0 } else { quota.tags }
  claim every tag in result.tags { has_seat(shares, tag.holder) }

  if shares.is_empty() { return Pool { quota, shares, tags: [] } }

  var line = Line(quota.class, quota.coveted, shares, [], ledger), tags = List<Tag>()
  for _ in 0..quota.tags {
    at = line.serve(edit ledger, year) else panic("every share's group is in line")
    tags.push(Tag { holder: shares[at].seat })
  }

  Pool { quota, shares, tags }
}

// What the owner earned here, less a whole tag for each that they hold, in millionths.
pub spec fn Pool.gain(self, owner: Text, class: Class) -> Int {
  if class != @quota.class { return 0 }
  @shares.sum(share => if share.seat.owner == owner { share.earned.units } else { 0 })
    - @tags.sum(tag => if tag.holder.owner == owner { 1_000_000 } else { 0 })
}

// Returns this pool's lines for the association's history.
pub fn Pool.awards(self, year: Year) -> List<Award> {
  claim every owner: Text, class: Class { credit_in(result, owner, class) == @gain(owner, class) }

  earnings = @shares.map(share => Award {
    year,
    owner: share.seat.owner,
    class: @quota.class,
    earned: share.earned,
  })

  charges = @tags.map(tag => Award {
    year,
    owner: tag.holder.owner,
    class: @quota.class,
    tags: 1,
    had_turn: @quota.coveted,
  })

  earnings + charges
}
