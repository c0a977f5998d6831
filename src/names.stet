// The protected names, and what each one asks of a wine.
import json { Json }
import ./vineyard { Id, Vintage }

// 1 is the best, and a greater rank is humbler. Names may share one.
pub type Rank = Int where 1 <= it <= 1_000

pub type LitersPerHectare = Int where 0 <= it <= 1_000_000

pub type Percent = Decimal(2)
pub type Share = Percent where 0 <= it <= 100

pub type Varieties = List<Id> where not it.is_empty(), "can't be empty"

// How much of a wine has to come from these varieties, taken together.
pub data BlendRule { varieties: Varieties, min_percent: Share = 0, max_percent: Share = 100 }
  where min_percent <= max_percent, "min_percent can't be over max_percent"

pub BlendRule is Json

pub data Name {
  rank: Rank,
  plots: Set<Text>,
  liters_per_hectare: LitersPerHectare?,  // none if there's no limit, as for table wine
  vintage_limits: Map<Vintage, LitersPerHectare> = Map(),
  blend: List<BlendRule> = [],
  min_vintage_percent: Share = 0,  // how much of a wine has to be from a single vintage
}

// Returns the yield limit of one vintage, or none if it has no limit.
pub fn Name.limit_in(self, vintage: Vintage) -> LitersPerHectare? {
  @vintage_limits.get(vintage) else @liters_per_hectare
}
