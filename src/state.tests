// These tests break each rule in `State.rules` on purpose. The mutations never do, so nothing else
// would notice if a rule were weakened or removed.
import ./shows { show_details }

fn is_allowed(user_id: Str, role: Role, make_edit: fn(edit State)) -> Bool {
  var before = State {}
  before.shows.insert("spring", Show { details: show_details("Spring Meet") })
  var after = copy before, tx = saved_state.fake_tx(user_id, Moment.epoch(), role.rank())
  make_edit(edit after)
  saved_state.run_rules(before, after, edit tx)
  tx.broken_rule is none
}

test "only a coordinator sets someone else's name" {
  expect is_allowed("ann", :member, db => db.names.put("ann", "Ann"))
  expect not is_allowed("bo", :track_inspector, db => db.names.put("ann", "Ann"))
  expect is_allowed("bo", :coordinator, db => db.names.put("ann", "Ann"))
}

test "only a coordinator manages shows" {
  (role, fall) = (each(Role.all), Show { details: show_details("Fall Meet") })
  may_manage = role is :coordinator
  expect is_allowed("ann", role, db => db.shows.put(each("spring", "fall"), fall)) == may_manage
  expect is_allowed("ann", role, db => db.shows.remove("spring")) == may_manage
}
