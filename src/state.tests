import server/saved_state { fake_tx, run_rules }

const report = Shortage { since: Moment.epoch() }

// The name of the rule that refuses this change to a state in which basil is out.
fn broken_rule(change: fn(edit State)) -> Text? {
  var before = State {}
  before.run_out(["basil"], report)
  var after = copy before, tx = fake_tx("", Moment.epoch())
  change(edit after)
  run_rules(before, after, edit tx)
  tx.broken_rule.map(failure => "{failure.text()}")
}

test "the rules allow a shortage, a return and a repeat" {
  expect broken_rule((edit state) => state.run_out(["lemon"], report)) is none
  expect broken_rule((edit state) => state.run_out(["basil"], report)) is none
  expect broken_rule((edit state) => state.bring_back(["basil"])) is none
}

test "the rules refuse a change that the screens would miss" {
  must_rise = "the revision rises when the shortages change"
  expect broken_rule((edit state) => state.shortages.put("lemon", report)) == must_rise
  expect broken_rule((edit state) => state.shortages.remove("basil")) == must_rise
  expect broken_rule((edit state) => state.revision = 0) == "the revision never goes down"
}
