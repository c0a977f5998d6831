// These tests break each rule in `State.rules` on purpose. The routes never do, so nothing else
// would notice if a rule were weakened or removed.

// Returns the name of the rule that this edit breaks, if there is one.
fn broken_rule(role: Int, make_edit: fn(edit State)) -> Text? {
  before = State {}
  var after = copy before, tx = saved_state.fake_tx("someone", Moment.epoch(), role)
  make_edit(edit after)
  saved_state.run_rules(before, after, edit tx)
  tx.broken_rule.map(rule => "{rule}")
}

test "only the owner sets plots" {
  plot = Plot { variety: "merlot", hectares: 1 }
  expect broken_rule(owner_role, state => state.plots.put("new", plot)) is none
  expect broken_rule(0, state => state.plots.put("new", plot)) == "only the owner sets plots"
}
