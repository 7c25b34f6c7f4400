// These tests break each rule on purpose. The mutations never do, so nothing else would notice if a
// rule were weakened or removed.

fn sample_state() -> State {
  var sample = State {}
  sample.stores.insert("harbor", Store { name: "Harbor" })
  sample
}

// Returns the name of the rule that this edit breaks, if there is one.
fn broken_by(user_id: Str, role: Role, make_edit: fn(edit State)) -> Text? {
  before = sample_state()
  var after = copy before, tx = saved_state.fake_tx(user_id, Moment.epoch(), role.rank)
  make_edit(edit after)
  saved_state.run_rules(before, after, edit tx)
  tx.broken_rule.map(rule => "{rule.text()}")
}

test "only the pricing team can set someone else's name" {
  expect broken_by("ann", :worker, db => db.names.put("ann", "Ann")) is none
  expect broken_by("pat", :pricing, db => db.names.put("ann", "Ann")) is none
  expect broken_by("bo", :worker, db => db.names.put("ann", "Ann"))
    == "only the pricing team can set someone else's name"
}

test "only the pricing team adds or changes a store" {
  rule = "only the pricing team adds or changes a store"
  (id, renamed) = (each("harbor", "new"), Store { name: "Quay" })
  expect broken_by("pat", :pricing, db => db.stores.put(id, renamed)) is none
  expect broken_by("ann", :worker, db => db.stores.put(id, renamed)) == rule
  expect broken_by("pat", :pricing, db => db.stores.remove("harbor")) == rule
}
