// These tests break each rule in `State.rules` on purpose. The routes never do, so nothing else
// would notice if a rule were weakened or removed.

// Each user's id is the name of their role.
fn company() -> State {
  var state = State {}
  for role in Role.all {
    state.users.insert(role.name, User { name: role.name, role })
  }

  state
}

// Returns the rule that `user_id` would break by this edit, or "" if it's allowed.
fn broken_by(user_id: Str, before: State, make_edit: fn(edit State)) -> Text {
  role = if user_id == "admin" { admin_role } else { 0 }
  var after = copy before, tx = saved_state.fake_tx(user_id, Moment.epoch(), role)
  make_edit(edit after)
  saved_state.run_rules(before, after, edit tx)
  if tx.broken_rule is some(rule) { "{rule.text()}" } else { "" }
}

test "only the administrator changes users" {
  expect broken_by("admin", company(), state => state.users.remove("analyst")) == ""
  expect broken_by("director", company(), state => state.users.remove("analyst"))
    == "only the administrator changes users"
}
