// These tests break each rule in `State.rules` on purpose. The routes never do, so nothing else
// would notice if a rule were weakened or removed.

const fox = Taxon { name: "Fox", kind: :species }

fn sample() -> State {
  var state = State {}
  state.taxa.put("fox", fox)
  state
}

// The name of the rule that Ann would break by editing `before` in this way, or "" if there's none.
fn broken_by(before: State, make_edit: fn(edit State)) -> Text {
  var after = copy before, tx = saved_state.fake_tx("ann", Moment.epoch())
  make_edit(edit after)
  saved_state.run_rules(before, after, edit tx)
  if tx.broken_rule is some(broken) { "{broken.text()}" } else { "" }
}

test "a taxon is never moved or removed" {
  rule = "a taxon is never moved or removed"
  expect broken_by(sample(), state => state.taxa.put("fox", Taxon { ..fox, is_rare: true })) == ""
  expect broken_by(sample(), state => state.taxa.put("fox", Taxon { ..fox, parent: "deer" }))
    == rule
  expect broken_by(sample(), state => state.taxa.put("fox", Taxon { ..fox, kind: :group })) == rule
  expect broken_by(sample(), state => state.taxa.remove("fox")) == rule
}
