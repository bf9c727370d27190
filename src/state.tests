import server/saved_state { fake_tx, run_rules }

const report = Shortage { since: Moment.epoch() }

const receipt = Receipt { dish: "sorbet", plates: 1, labels: "", reply: "TAKEN" }

// The name of the rule that refuses this change to a state with basil out and two orders taken,
// of which a0 is cancelled.
fn broken_rule(change: fn(edit State)) -> Text? {
  var before = State {}
  before.run_out(["basil"], report)
  before.remember(("web", "a1"), receipt)
  before.remember(("web", "a0"), receipt)
  before.mark_cancelled(("web", "a0"))
  var after = copy before, tx = fake_tx("", Moment.epoch())
  change(edit after)
  run_rules(before, after, edit tx)
  tx.broken_rule.map(failure => "{failure.text()}")
}

test "the rules allow a shortage, a return and a repeat" {
  expect broken_rule((edit state) => state.run_out(["lemon"], report)) is none
  expect broken_rule((edit state) => state.run_out(["basil"], report)) is none
  expect broken_rule((edit state) => state.bring_back(["basil"])) is none
}

const must_rise = "the revision rises when the stock changes"

test "the rules refuse a change that the screens would miss" {
  expect broken_rule((edit state) => state.shortages.put("lemon", report)) == must_rise
  expect broken_rule((edit state) => state.shortages.remove("basil")) == must_rise
  expect broken_rule((edit state) => state.revision = 0) == "the revision never goes down"
}

test "the rules allow a count, even in place of a shortage" {
  (name, portions) = (each("basil", "lemon"), each(0, 3))
  expect broken_rule((edit state) => state.recount(name, portions, none, report)) is none
}

test "the rules refuse a count that the screens would miss, or one of something that's out" {
  expect broken_rule((edit state) => state.counts.put("lemon", 3)) == must_rise
  expect broken_rule((edit state) => {
    state.counts.put("basil", 3)
    state.revision += 1
  }) == "nothing is both out and counted"
}

test "the rules refuse a note that the screens would miss" {
  expect broken_rule((edit state) => state.limit_note("pesto", Set())) is none
  expect broken_rule((edit state) => state.notes.put("pesto", Set())) == must_rise
}

test "the rules refuse to give a counted sauce a label that its note lacks" {
  var before = State {}
  before.recount("pesto", 3, Set.of(["vegan"]), report)
  var after = copy before, tx = fake_tx("", Moment.epoch())
  after.end_note("pesto")
  if each(false, true) { after.limit_note("pesto", Set.of(["vegan", "nut-free"])) }
  run_rules(before, after, edit tx)
  expect tx.broken_rule.map(failure => "{failure.text()}")
    == "portions that stay counted never gain a label"
}

const must_keep = "an order is kept until 10,000 more are taken, and can only be cancelled"

test "the rules allow a new order, but not forgetting or rewriting a recent one" {
  expect broken_rule((edit state) => state.remember(("bar", "a1"), receipt)) is none

  expect broken_rule((edit state) => state.orders.remove(("web", "a1"))) == must_keep
  rewritten = SavedOrder { number: 1, receipt: Receipt { ..receipt, plates: 2 } }
  expect broken_rule((edit state) => state.orders.put(("web", "a1"), rewritten)) == must_keep
}

test "the rules allow a cancel, but not undoing one or changing the order's place" {
  expect broken_rule((edit state) => state.mark_cancelled(("web", "a1"))) is none

  undone = SavedOrder { number: 2, receipt }
  expect broken_rule((edit state) => state.orders.put(("web", "a0"), undone)) == must_keep
  moved = SavedOrder { number: 3, receipt, is_cancelled: true }
  expect broken_rule((edit state) => state.orders.put(("web", "a1"), moved)) == must_keep
}
