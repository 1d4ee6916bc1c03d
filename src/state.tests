// These tests break each rule in `State.rules` on purpose. The mutations never do, so nothing else
// would notice if a rule were weakened or removed.

// Ann is the host of a workshop that Bo and Cy have joined.
fn sample_state() -> State {
  var sample = State {}
  set_members(edit sample, ["ann", "bo", "cy"])
  sample
}

fn set_members(edit current: State, member_ids: List<Text>) {
  current.workshops.put("attic", Workshop { name: "Attic", code: "AAAA-AAAA", member_ids })
}

fn is_allowed(user_id: Str, make_edit: fn(edit State)) -> Bool {
  before = sample_state()
  var after = copy before, tx = saved_state.fake_tx(user_id, Moment.epoch())
  make_edit(edit after)
  saved_state.run_rules(before, after, edit tx)
  tx.broken_rule is none
}

test "nobody sets someone else's name" {
  expect is_allowed("ann", current => current.names.put("ann", "Ann"))
  expect not is_allowed("bo", current => current.names.put("ann", "Ann"))
}

test "nobody is put in a workshop by someone else" {
  expect is_allowed("di", current => set_members(edit current, ["ann", "bo", "cy", "di"]))
  expect not is_allowed("ann", current => set_members(edit current, ["ann", "bo", "cy", "di"]))
}

test "only the host removes someone else" {
  expect is_allowed(each("ann", "cy"), current => set_members(edit current, ["ann", "bo"]))
  expect not is_allowed(each("bo", "mal"), current => set_members(edit current, ["ann", "bo"]))
  expect not is_allowed("bo", current => set_members(edit current, ["bo", "ann", "cy"]))
  expect not is_allowed("bo", current => current.workshops.remove("attic"))
}
