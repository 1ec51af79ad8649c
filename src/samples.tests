// A season for several modules' tests to share.

import ./allocation { Season }
import ./land { Holding, Land }
import ./pool { Pool, Quota }

// Ann qualifies alone, Bo and Cy qualify as partners, Di qualifies alone, and Ed has too little
// land.
pub fn valley(quotas: [Quota]) -> Season {
  Season {
    year: 2027,
    minimum_hectares: 20,
    quotas,
    land: Land {
      holdings: [
        Holding { name: "Ash", owner: "Ann", hectares: 50 },
        Holding { name: "Birch", owner: "Bo", hectares: 18 },
        Holding { name: "Cedar", owner: "Cy", hectares: 12 },
        Holding { name: "Dell", owner: "Di", hectares: 20 },
        Holding { name: "Elm", owner: "Ed", hectares: 5 },
      ],
      borders: [("Ash", "Birch"), ("Birch", "Cedar"), ("Cedar", "Dell"), ("Dell", "Elm")],
      partnerships: [["Birch", "Cedar"]],
    },
  }
}

pub fn holders(pool: Pool) -> Text { pool.tags.map(tag => tag.holder.owner).join(" ") }
