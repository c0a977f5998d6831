// The names that the route tests use. A test varies one, as in `Terms { ..rosso, rank: 30 }`.
import json { Json }

// These spell out the request by themselves, so that a change to the route's own types is noticed.
pub data Rule { varieties: List<Text>, min_percent: F64? = none, max_percent: F64? = none }
pub Rule is Json

pub data VintageLimit { vintage: Int, liters_per_hectare: Int }
pub VintageLimit is Json

pub data Terms {
  rank: Int,
  plots: List<Text>,
  liters_per_hectare: Int? = none,
  vintage_limits: List<VintageLimit> = [],
  blend: List<Rule> = [],
  min_vintage_percent: Int = 0,
}

// Returns the body of `PUT /names/:id`, without the optional terms that aren't set.
pub fn Terms.body(self) -> Text {
  var body = json.object().put("rank", @rank).put("plots", @plots)
  body = body.put("liters_per_hectare", @liters_per_hectare)
  if not @vintage_limits.is_empty() { body = body.put("vintage_limits", @vintage_limits) }
  if not @blend.is_empty() { body = body.put("blend", @blend) }
  if @min_vintage_percent > 0 { body = body.put("min_vintage_percent", @min_vintage_percent) }
  body.finish()
}

pub fn at_least(percent: F64, variety: Str) -> Rule {
  Rule { varieties: [variety], min_percent: percent }
}

pub fn at_most(percent: F64, variety: Str) -> Rule {
  Rule { varieties: [variety], max_percent: percent }
}

pub const brunello = Terms {
  rank: 1,
  plots: ["alta", "colle"],
  liters_per_hectare: 5_400,
  blend: [at_least(100, "sangiovese")],
}

pub const chianti = Terms { rank: 2, plots: ["alta", "bassa"], blend: [at_least(85, "sangiovese")] }
pub const rosso = Terms { rank: 3, plots: ["alta", "colle"], liters_per_hectare: 6_300 }
pub const toscana = Terms { rank: 5, plots: ["alta", "colle", "bassa"] }
