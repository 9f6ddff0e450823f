// These tests break each rule in `State.rules` on purpose. The mutations never do, so nothing else
// would notice if a rule were weakened or removed.
import ./race { sample_race }

// Returns whether the rules let `user_id` make this edit, starting from a State in which Ann has
// opened a race.
fn is_allowed(user_id: Str, role: Int = 0, make_edit: fn(edit State)) -> Bool {
  var before = State {}
  before.races.insert("1", sample_race())
  var after = copy before, tx = saved_state.fake_tx(user_id, Moment.epoch(), role)
  make_edit(edit after)
  saved_state.run_rules(before, after, edit tx)
  tx.broken_rule is none  // It's an Error, whose text() is the rule's message, or else its name.
}

test "only staff can set someone else's name" {
  expect is_allowed("ann", current => current.names.put("ann", "Ann"))
  expect not is_allowed("bo", current => current.names.put("ann", "Ann"))
  expect is_allowed("bo", Role.staff.rank(), current => current.names.put("ann", "Ann"))
}

test "nobody opens a race in someone else's name" {
  another = Race { ..sample_race(), code: "another" }
  expect is_allowed("ann", current => current.races.put("2", another))
  expect not is_allowed("bo", current => current.races.put("2", another))
}

test "only the host changes or removes a trail, and only before the start" {
  var longer = sample_race()
  longer.plan.trail.length = 20
  expect is_allowed("ann", current => current.races.put("1", longer))
  expect not is_allowed("bo", current => current.races.put("1", longer))
  expect not is_allowed("bo", current => current.races.remove("1"))
}
