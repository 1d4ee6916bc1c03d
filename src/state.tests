// These tests break each rule in `State.rules` on purpose. The mutations never do, so nothing else
// would notice if a rule were weakened or removed.

import ./round { Place, played }
import ./workshop { attic }

// Ann is the host of a workshop that Bo and Cy have joined.
fn sample_state() -> State {
  var sample = State {}
  set_members(edit sample, ["ann", "bo", "cy"])
  sample
}

fn set_members(edit current: State, member_ids: List<Text>, code: Str = "AAAA-AAAA") {
  current.workshops.put("attic", attic(member_ids, code))
}

fn is_allowed(user_id: Str, make_edit: fn(edit State)) -> Bool {
  before = sample_state()
  var after = copy before, tx = saved_state.fake_tx(user_id, Moment.epoch())
  make_edit(edit after)
  saved_state.run_rules(before, after, edit tx)
  tx.broken_rule is none
}

test "nobody sets someone else's name" {
  expect is_allowed("ann", current => current.names.put("ann", "Ann"))
  expect not is_allowed("bo", current => current.names.put("ann", "Ann"))
}

test "nobody is put in a workshop by someone else" {
  expect is_allowed("di", current => set_members(edit current, ["ann", "bo", "cy", "di"]))
  expect not is_allowed("ann", current => set_members(edit current, ["ann", "bo", "cy", "di"]))
}

test "only the host removes someone else" {
  expect is_allowed("ann", current => set_members(edit current, ["ann", "bo"], code: "BBBB-BBBB"))
  expect is_allowed("cy", current => set_members(edit current, ["ann", "bo"]))
  expect not is_allowed(each("bo", "mal"), current => set_members(edit current, ["ann", "bo"]))
  expect not is_allowed("bo", current => set_members(edit current, ["bo", "ann", "cy"]))
  expect not is_allowed("bo", current => current.workshops.remove("attic"))
}

test "the members stay in the order that they joined" {
  expect is_allowed("ann", current => set_members(edit current, ["bo", "cy"]))
  expect not is_allowed("ann", current => set_members(edit current, ["cy", "bo"]))
  expect not is_allowed("cy", current => set_members(edit current, ["ann", "cy", "bo"]))
  expect not is_allowed("di", current => set_members(edit current, ["ann", "di", "bo", "cy"]))
}

test "only the host changes the invitation" {
  user_id = each("ann", "bo", "mal")
  expect is_allowed(
    user_id,
    current => set_members(edit current, ["ann", "bo", "cy"], code: "BBBB-BBBB"),
  ) == (user_id == "ann")
}

test "removing someone changes the invitation, and not just how it's spelled" {
  code = each("AAAA-AAAA", "aaaa aaaa")
  expect not is_allowed("ann", current => set_members(edit current, ["ann", "bo"], code: code))
}

// Whether the rules let this user replace one round by another.
fn may_change(user_id: Str, was: Round?, now: Round) -> Bool {
  var before = sample_state(), tx = saved_state.fake_tx(user_id, Moment.epoch())
  if was is some(round) { before.rounds.put("attic", Private("attic", round)) }
  var after = copy before
  after.rounds.put("attic", Private("attic", now))
  saved_state.run_rules(before, after, edit tx)
  tx.broken_rule is none
}

const perfect_turns = "3r:tt- 2b:t-t 2y:-t- 3r:--t"

test "only the host starts a round, one at a time, with a fair design" {
  var second = Round { ..played(""), number: 2 }
  expect may_change("ann", each(none, some(played(perfect_turns))), second)
  expect not may_change("bo", none, second)
  expect not may_change("ann", played("3r:tt-"), second)
  second.design.max_lines = 6
  expect not may_change("ann", none, second)
}

test "a pattern, a line or an answer is never changed" {
  expect not may_change("ann", played("3r:..."), played(each("", "2b:...")))
  (user_id, changed) = each(("bo", "3r:-tt"), ("cy", "3r:t-t"), ("di", "3r:tt-"), ("di", "3r:tt."))
  expect not may_change(user_id, played("3r:ttt"), played(changed))

  var repainted = played("3r:ttt")
  repainted.design.rows[0].pattern[0] = :blue
  expect not may_change("ann", played("3r:ttt"), repainted)
}

test "only the caller sings, and only a loom's knotter answers for it" {
  (mover, turns) = each(("bo", "3r:t.."), ("cy", "3r:.t."), ("di", "3r:..t"))
  user_id = each("ann", "bo", "cy", "di")
  expect may_change(user_id, played(""), played("3r:...")) == (user_id == "ann")
  expect may_change(user_id, played("3r:..."), played(turns)) == (user_id == mover)
  expect not may_change("ann", none, played(turns))
}

test "a seat only passes to an apprentice, by its holder or the host" {
  (holder, place) =
    each<(Str, Place)>(("ann", :caller), ("bo", :loom(0)), ("cy", :loom(1)), ("di", :loom(2)))
  var handed = played("")
  handed.hand_to_apprentice(place)
  user_id = each("ann", "bo", "cy", "di")
  expect may_change(user_id, played(""), handed) == (user_id == holder or user_id == "ann")
  expect not may_change(user_id, handed, played(""))
}

test "only the host calls a round off, and it's never taken up again" {
  called_off = Round { ..played(""), is_called_off: true }
  expect may_change("ann", played(""), called_off)
  expect not may_change("bo", played(""), called_off)
  expect not may_change("ann", called_off, played(""))
}

fn may_change_rugs(has_rug: Bool, make_edit: fn(edit State)) -> Bool {
  var before = sample_state(), tx = saved_state.fake_tx("ann", Moment.epoch())
  before.rounds.put("attic", Private("attic", played(perfect_turns)))
  if has_rug { put_rug(edit before, perfect_turns) }
  var after = copy before
  make_edit(edit after)
  saved_state.run_rules(before, after, edit tx)
  tx.broken_rule is none
}

fn put_rug(edit current: State, turns: Str, finished_at: Moment = Moment.epoch()) {
  current.rugs.put(("attic", 1), Rug { round: played(turns), finished_at })
}

test "a rug is the round that was played, and never changes" {
  expect may_change_rugs(false, current => put_rug(edit current, perfect_turns))
  expect not may_change_rugs(each(false, true), current => put_rug(edit current, "4r:ttt 4r:ttt"))
  later = Moment.epoch() + 1h
  expect not may_change_rugs(
    true,
    current => put_rug(edit current, perfect_turns, finished_at: later),
  )
  expect not may_change_rugs(true, current => current.rugs.remove(("attic", 1)))
}
