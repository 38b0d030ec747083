// These tests break each rule in `State.rules` on purpose. The mutations never do, so nothing else
// would notice if a rule were weakened or removed.

// Mia is Ann's child, Leo is Bo's and Zoe is Cy's.
fn sample_state() -> State {
  var sample = State {}
  for (id, guardian_id) in [("mia", "ann"), ("leo", "bo"), ("zoe", "cy")] {
    sample.children.insert(id, child_of(guardian_id))
  }

  sample
}

fn child_of(guardian_id: Str) -> Child {
  Child { guardian_id, nickname: "Someone", animal: :fox, age_group: :seven_to_nine }
}

// Returns the name of the rule that stops `user_id` from making this edit, if any does.
fn broken_rule(user_id: Str, role: Role = :guardian, make_edit: fn(edit State)) -> Text? {
  before = sample_state()
  var after = copy before, tx = saved_state.fake_tx(user_id, Moment.epoch(), role.rank)
  make_edit(edit after)
  saved_state.run_rules(before, after, edit tx)
  tx.broken_rule.map(error => "{error.text()}")
}

test "only a host can set someone else's name" {
  expect broken_rule("ann", db => db.names.put("ann", "Ann")) is none
  expect broken_rule("bo", :host, db => db.names.put("ann", "Ann")) is none
  expect broken_rule("bo", db => db.names.put("ann", "Ann"))
    == "only a host can set someone else's name"
}

test "only a child's guardian adds, edits or removes them" {
  rule = "only a child's guardian adds, edits or removes them"
  expect broken_rule("ann", db => db.children.put("max", child_of("ann"))) is none
  expect broken_rule("ann", db => db.children.remove("mia")) is none
  expect broken_rule("bo", db => db.children.put("max", child_of("ann"))) == rule
  expect broken_rule("bo", :admin, db => db.children.remove("mia")) == rule
  expect broken_rule(each("ann", "bo"), db => db.children.put("mia", child_of("bo"))) == rule
}
