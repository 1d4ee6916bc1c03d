// These tests break each rule in `State.rules` and `State.invariants` on purpose. The mutations
// never do, so nothing else would notice if a rule were weakened or removed. Each names the rule
// that has to refuse the change, since another might refuse it too.

import ../share/seating { Place, all_places }
import ./commission { taken, with_chance, with_goal, with_places }
import ./round {
  marked_called_off, numbered, played, redesigned, sample_names, with_counts_of, without_hand_overs,
}
import ./workshop { attic, hosted_by, renamed }

// Ann is the host of a workshop that these people have joined.
fn sample_state(member_ids: List<Text>) -> State {
  var sample = State {}
  set_members(edit sample, member_ids)
  sample
}

fn set_members(edit current: State, member_ids: List<Text>, code: Str = "AAAA-AAAA") {
  current.workshops.put("attic", attic(member_ids, code))
}

const allowed = ""

// Returns the name of the first rule that this edit breaks, or else `allowed`.
fn verdict(user_id: Str, before: State, make_edit: fn(edit State)) -> Text {
  var after = copy before, tx = saved_state.fake_tx(user_id, Moment.epoch())
  make_edit(edit after)
  saved_state.run_rules(before, after, edit tx)
  if tx.broken_rule is some(broken) { "{broken.text()}" } else { allowed }
}

test "nobody sets someone else's name" {
  expect verdict("ann", State {}, it => it.names.put("ann", "Ann")) == allowed
  expect verdict("bo", State {}, it => it.names.put("ann", "Ann"))
    == "nobody sets someone else's name"
}

test "nobody's name changes, on their account or in a workshop that they stay in" {
  rule = "nobody's name changes"
  unnamed = attic(["ann", "bo"], "AAAA-AAAA")
  var before = State {}
  before.names.put("bo", "Sam")
  before.workshops.put("attic", renamed(unnamed, "bo", "Sam (2)"))
  expect verdict("bo", before, it => set_members(edit it, ["ann"])) == allowed
  expect verdict("bo", before, it => it.names.put("bo", "Bo")) == rule
  changed = each(unnamed, renamed(unnamed, "bo", "Sam"))
  expect verdict("bo", before, it => it.workshops.put("attic", changed)) == rule
}

// ## Workshops

// The workshop had Ann, Bo and Cy, and the invitation AAAA-AAAA.
fn on_members(user_id: Str, member_ids: List<Text>, code: Str = "AAAA-AAAA") -> Text {
  verdict(
    user_id,
    sample_state(["ann", "bo", "cy"]),
    it => set_members(edit it, member_ids, code: code),
  )
}

test "nobody is put in a workshop by someone else" {
  expect on_members("di", ["ann", "bo", "cy", "di"]) == allowed
  expect on_members("ann", ["ann", "bo", "cy", "di"])
    == "nobody is put in a workshop by someone else"
}

test "only the host removes someone else" {
  rule = "only the host removes someone else"
  expect on_members("ann", ["ann", "bo"], code: "BBBB-BBBB") == allowed
  expect on_members("cy", ["ann", "bo"]) == allowed
  expect on_members(each("bo", "mal"), ["ann", "bo"]) == rule
  expect verdict("bo", sample_state(["ann", "bo"]), it => it.workshops.remove("attic")) == rule
}

test "the members stay in the order that they joined" {
  rule = "the members stay in the order that they joined"
  expect on_members("ann", ["bo", "cy"]) == allowed
  expect on_members("ann", ["cy", "bo"]) == rule
  expect on_members("bo", ["bo", "ann", "cy"]) == rule
  expect on_members("cy", ["ann", "cy", "bo"]) == rule
  expect on_members("di", ["ann", "di", "bo", "cy"]) == rule
}

test "only the host changes the invitation" {
  expect on_members("ann", ["ann", "bo", "cy"], code: "BBBB-BBBB") == allowed
  expect on_members(each("bo", "mal"), ["ann", "bo", "cy"], code: "BBBB-BBBB")
    == "only the host changes the invitation"
}

test "removing someone changes the invitation, and not just how it's spelled" {
  expect on_members("ann", ["ann", "bo"], code: each("AAAA-AAAA", "aaaa aaaa"))
    == "removing someone changes the invitation"
}

// Ann hosts Bo and Cy, and these people asked to host this long ago.
fn asked(requests: [(Str, Duration)], member_ids: List<Text> = ["ann", "bo", "cy"]) -> Workshop {
  var workshop = attic(member_ids, "AAAA-AAAA")
  for (id, age) in requests { workshop.ask_to_host(id, Moment.epoch() - age) }
  workshop
}

fn on_workshop(user_id: Str, was: Workshop, now: Workshop) -> Text {
  var before = State {}
  before.workshops.put("attic", was)
  verdict(user_id, before, it => it.workshops.put("attic", now))
}

test "a host stays until they leave, agree or are silent for two minutes" {
  rule = "a host stays until they leave, agree or are silent for two minutes"
  cy_hosts = hosted_by(asked([]), "cy")
  expect on_workshop("cy", asked([("cy", 120s)]), cy_hosts) == allowed
  expect on_workshop("cy", asked([("bo", 120s), ("cy", 119s)]), cy_hosts) == rule
  expect on_workshop("bo", asked([("bo", 120s), ("cy", 120s)]), cy_hosts) == rule
  expect on_workshop("ann", asked([("cy", 0s)]), cy_hosts) == allowed
  expect on_workshop(each("ann", "cy"), asked([]), cy_hosts) == rule
  expect on_workshop("ann", cy_hosts, asked([])) == rule

  without_cy = asked([], member_ids: ["ann", "bo"])
  expect on_workshop("cy", cy_hosts, without_cy) == allowed
  expect on_workshop("cy", cy_hosts, hosted_by(without_cy, "bo")) == rule
  expect on_workshop("ann", cy_hosts, without_cy) == "only the host removes someone else"
}

test "a request to host is a member's own, and keeps its true time" {
  rule = "a request to host is a member's own, and keeps its true time"
  expect on_workshop("bo", asked([]), asked([("bo", 0s)])) == allowed
  expect on_workshop("bo", asked([]), asked([("bo", 1s)])) == rule
  expect on_workshop("bo", asked([("bo", 1m)]), asked([("bo", each(0s, 2m))])) == rule
  expect on_workshop(each("ann", "cy"), asked([]), asked([("bo", 0s)])) == rule
  outsider = each("ann", "mal")
  expect on_workshop(outsider, asked([]), asked([(outsider, 0s)])) == rule
}

test "a request stands until its asker or the host ends it, or goes" {
  rule = "a request stands until its asker or the host ends it, or goes"
  standing = asked([("cy", 1m)])
  expect on_workshop(each("ann", "cy"), standing, asked([])) == allowed
  expect on_workshop("bo", standing, asked([])) == rule
  expect on_workshop("bo", standing, asked([("cy", 1m)], member_ids: ["ann", "cy"])) == allowed
  expect on_workshop("cy", standing, asked([("cy", 1m)], member_ids: ["ann", "bo"])) == rule
  expect on_workshop("ann", standing, asked([("cy", 1m)], member_ids: ["bo", "cy"])) == rule
}

// ## Rounds

const perfect_turns = "3r:tt- 2b:t-t 2y:-t- 3r:--t"

fn put_round(edit current: State, round: Round) {
  current.rounds.put("attic", Private("attic", round))
}

const everyone: List<Text> = ["ann", "bo", "cy", "di"]

// Everyone is a member, and this is their latest round.
fn playing(round: Round?) -> State {
  var sample = sample_state(everyone)
  if round is some(latest) { put_round(edit sample, latest) }
  sample
}

fn on_round(user_id: Str, was: Round?, now: Round) -> Text {
  verdict(user_id, playing(was), it => put_round(edit it, now))
}

test "only the host starts a round, one at a time, with the next number and a fair design" {
  rule = "only the host starts the next round, one at a time, with a fair design"
  (first, second) = (played(""), numbered(played(""), 2))
  expect on_round("ann", none, first) == allowed
  expect on_round("ann", played(perfect_turns), second) == allowed
  expect on_round("bo", none, first) == rule
  expect on_round("ann", played("3r:tt-"), second) == rule
  expect on_round("ann", none, second) == rule
  expect on_round("ann", played(perfect_turns), numbered(first, each(0, 3))) == rule

  unfair = redesigned(played(""), it => it.max_lines = 6)
  expect on_round("ann", none, unfair) == rule
}

const past_rule = "a pattern, a line or an answer is never changed"

test "a pattern, a line or an answer is never changed" {
  expect on_round("ann", played("3r:..."), played(each("", "2b:..."))) == past_rule
  (user_id, changed) = each(("bo", "3r:-tt"), ("cy", "3r:t-t"), ("di", "3r:tt-"), ("di", "3r:tt."))
  expect on_round(user_id, played("3r:ttt"), played(changed)) == past_rule

  repainted = redesigned(played("3r:ttt"), it => it.rows[0].pattern[0] = :blue)
  expect on_round("ann", played("3r:ttt"), repainted) == past_rule
}

test "only the caller sings, and only a loom's knotter answers for it" {
  rule = "only the caller sings, and only a loom's knotter answers for it"
  (mover, turns) = each(("bo", "3r:t.."), ("cy", "3r:.t."), ("di", "3r:..t"))
  user_id = each("ann", "bo", "cy", "di")
  expect on_round(user_id, played(""), played("3r:..."))
    == if user_id == "ann" { allowed } else { rule }
  expect on_round(user_id, played("3r:..."), played(turns))
    == if user_id == mover { allowed } else { rule }
  expect on_round("ann", none, played(turns)) == rule
}

test "a seat passes to an apprentice by its holder or the host, and from one by its taker" {
  rule = "a seat passes to an apprentice by its holder or the host, and from one by its taker"
  (holder, place) =
    each<(Str, Place)>(("ann", :caller), ("bo", :loom(0)), ("cy", :loom(1)), ("di", :loom(2)))
  handed = handed_over(played(""), [place])
  user_id = each("ann", "bo", "cy", "di")
  expect on_round(user_id, played(""), handed)
    == if user_id == holder or user_id == "ann" { allowed } else { rule }
  expect on_round(user_id, handed, taken_by(handed, holder, place))
    == if user_id == holder { allowed } else { rule }

  // Not even the host can put one person in another's place.
  expect on_round(each("ann", "ed", holder), played(""), taken_by(handed, "ed", place)) == rule
}

fn handed_over(take round: Round, places: [Place]) -> Round {
  for place in places { round.hand_to_apprentice(place, sample_names()) }
  round
}

fn taken_by(take round: Round, user_id: Str, place: Place) -> Round {
  round.take_seat(place, user_id)
  round
}

test "taking a seat makes no move, for its taker or for an apprentice" {
  (user_id, place) =
    each<(Str, Place)>(("ann", :caller), ("bo", :loom(0)), ("cy", :loom(1)), ("di", :loom(2)))
  for mover in all_places {
    before = handed_over(played(if mover is :caller { "3r:ttt" } else { "3r:..." }), all_places)
    var after = taken_by(before, user_id, place)
    expect on_round(user_id, before, after) == allowed
    if mover is :loom(index) { after.answer(index, 1, :tie) } else { after.sing(2, after.song[0]) }
    expect on_round(user_id, before, after) == "taking a seat makes no move"
  }
}

test "nobody goes from one seat to another in a round, and no record of a seat is left out" {
  rule = "nobody goes from one seat to another in a round"
  (holder, own) =
    each<(Str, Place)>(("ann", :caller), ("bo", :loom(0)), ("cy", :loom(1)), ("di", :loom(2)))
  empty = handed_over(played(""), all_places)
  for other in all_places.filter(it => it != own) {
    expect on_round(holder, empty, taken_by(empty, holder, other)) == rule

    seated = handed_over(played(""), [other])
    expect on_round(holder, seated, taken_by(handed_over(seated, [own]), holder, other)) == rule
  }

  expect on_round(holder, played(""), without_hand_overs(handed_over(played(""), [own]))) == rule
  expect on_round(holder, empty, without_hand_overs(empty)) == rule
}

test "a seat's count goes up just when it changes hands" {
  rule = "a seat's count goes up just when it changes hands"
  (holder, own) =
    each<(Str, Place)>(("ann", :caller), ("bo", :loom(0)), ("cy", :loom(1)), ("di", :loom(2)))
  (seated, empty) = (played(""), handed_over(played(""), [own]))
  back = taken_by(empty, holder, own)
  expect on_round(holder, seated, with_counts_of(empty, seated)) == rule
  expect on_round(holder, empty, with_counts_of(back, empty)) == rule
  expect on_round(holder, empty, with_counts_of(back, seated)) == rule
  expect on_round(holder, seated, with_counts_of(seated, back)) == rule
}

test "only the host calls a round off, and it's never taken up again" {
  called_off = marked_called_off(played(""))
  expect on_round("ann", played(""), called_off) == allowed
  expect on_round("bo", played(""), called_off) == "only the host calls a round off"
  expect on_round("ann", called_off, played("")) == past_rule
}

test "whoever has a seat is a member, until the round is over" {
  rule = "whoever has a seat is a member"
  leaver = each("ann", "bo", "cy", "di")
  rest = everyone.filter(id => id != leaver)
  expect verdict(leaver, playing(played("")), it => set_members(edit it, rest)) == rule
  expect verdict(leaver, playing(played(perfect_turns)), it => set_members(edit it, rest))
    == allowed
  expect verdict(rest[0], sample_state(rest), it => put_round(edit it, played(""))) == rule
}

test "a stranger can't sit down during a round" {
  place = each<Place>(:caller, :loom(0), :loom(1), :loom(2))
  handed = handed_over(played(""), [place])
  expect on_round("mal", handed, taken_by(handed, "mal", place)) == "whoever has a seat is a member"
}

// ## Rugs

fn put_rug(
  edit current: State,
  round: Round,
  number: Int = 1,
  finished_at: Moment = Moment.epoch(),
) {
  current.rugs.put(("attic", number), Rug { round, finished_at })
}

test "a finished round gets its rug, under its own number" {
  (almost, finished) = (playing(played("3r:tt- 2b:t-t 2y:-t- 3r:--.")), played(perfect_turns))
  expect verdict("di", almost, it => {
    put_round(edit it, finished)
    put_rug(edit it, finished)
  }) == allowed

  expect verdict("di", almost, it => put_round(edit it, finished))
    == "a finished round gets its rug"
  expect verdict("di", playing(finished), it => put_rug(edit it, finished, number: 2))
    == "a rug has its round's number, and wasn't called off"
}

test "a round that was called off never becomes a rug" {
  called_off = marked_called_off(played(perfect_turns))
  expect verdict("ann", playing(called_off), it => put_rug(edit it, called_off))
    == "a rug has its round's number, and wasn't called off"
}

fn with_rug() -> State {
  var sample = playing(played(perfect_turns))
  put_rug(edit sample, played(perfect_turns))
  sample
}

test "a rug is the round that was played, and never changes" {
  rule = "a rug is the round that was played, and never changes"
  (finished, other) = (played(perfect_turns), played("4r:ttt 4r:ttt"))
  expect verdict("ann", playing(finished), it => put_rug(edit it, finished)) == allowed
  expect verdict("ann", playing(finished), it => put_rug(edit it, other)) == rule
  expect verdict("ann", with_rug(), it => put_rug(edit it, other)) == rule
  later = Moment.epoch() + 1h
  expect verdict("ann", with_rug(), it => put_rug(edit it, finished, finished_at: later)) == rule
  expect verdict("ann", with_rug(), it => it.rugs.remove(("attic", 1))) == rule
}

test "a round and its rugs last as long as their workshop" {
  rule = "a round and its rugs last as long as their workshop"
  (removes_round, removes_rug) = (each(true, false), each(true, false))
  closing = verdict("ann", with_rug(), it => {
    it.workshops.remove("attic")
    if removes_round { it.rounds.remove("attic") }
    if removes_rug { it.rugs.remove(("attic", 1)) }
  })

  expect closing == if removes_round and removes_rug { allowed } else { rule }
  expect verdict("ann", with_rug(), it => it.rounds.remove("attic")) == rule
  expect verdict("ann", playing(none), it => it.rounds.put("attic", Private("shed", played(""))))
    == rule
}

// ## Commissions

fn put_commission(edit current: State, commission: Commission) {
  current.commissions.put("attic", commission)
}

fn record(edit current: State, commission: Commission, number: Int = 1) {
  current.ended_commissions.put(("attic", number), commission)
}

fn commissioned(commission: Commission?, round: Round? = none) -> State {
  var sample = playing(round)
  if commission is some(latest) { put_commission(edit sample, latest) }
  sample
}

// The latest round stays as it is.
fn on_commission(user_id: Str, was: Commission?, now: Commission, round: Round? = none) -> Text {
  verdict(user_id, commissioned(was, round: round), it => put_commission(edit it, now))
}

test "only the host takes a commission, between rounds and one at a time, and it starts empty" {
  rule = "only the host takes a commission, between rounds and one at a time"
  second = Commission(2, :sultan)
  expect on_commission("ann", none, taken(""), round: played(perfect_turns)) == allowed
  expect on_commission("ann", taken("33 quit"), second) == allowed
  expect on_commission("bo", none, taken("")) == rule
  expect on_commission("ann", none, taken(""), round: played("")) == rule
  expect on_commission("ann", taken(each("", "33 28 36 37")), second) == rule
  for unfair in [second, taken("33"), taken("off"), taken("quit"), with_goal(taken(""), 1)] {
    expect on_commission("ann", none, unfair) == rule
  }
}

test "a commission keeps its terms, and never changes once it has ended" {
  rule = "a commission keeps its terms, and never changes once it has ended"
  (was, now) = each(
    (taken(""), taken("", kind: :sultan)),
    (taken(""), with_goal(taken(""), 1)),
    (taken("33 quit"), taken("33")),
    (taken("33 28 36 38"), taken("33 28 36")),
    (taken("off 1 1 1 1"), taken("off 1 1 1 2")),
  )

  expect on_commission("ann", was, now) == rule
}

test "a commission has one second chance" {
  spent = taken("33 aside 30")
  now = each(with_chance(spent, :unspent), with_places(spent, []), taken("30 aside"))
  expect on_commission("ann", spent, now) == "a commission has one second chance"
}

test "a commission's round is for its next place" {
  steps = each("", "33", "33 33", "33 28 36 37", "33 33 quit")
  expect verdict("ann", commissioned(taken(steps)), it => put_round(edit it, played("")))
    == if steps is "33 33" | "33 28 36 37" {
      "a commission's round is for its next place"
    } else {
      allowed
    }
}

const counting_rule = "a commission counts each of its rounds as it ends"

test "a finished round fills the next place, once, with its true score" {
  (almost, finished) = (played("3r:tt- 2b:t-t 2y:-t- 3r:--."), played(perfect_turns))
  (was, now, expected) = each(
    (taken(""), taken("15"), allowed),
    (taken(""), taken(""), counting_rule),
    (taken(""), taken("14"), counting_rule),
    (taken(""), taken("off"), counting_rule),
    (taken(""), taken("15 quit"), counting_rule),
    (taken(""), with_places(taken("15"), [none]), counting_rule),
    (taken(""), with_places(taken("15"), taken("15").places + taken("15").places), counting_rule),
    (taken(""), with_places(taken("15"), taken("1 15").places[1..]), counting_rule),
    (taken("", kind: :sultan), taken("15", kind: :sultan), counting_rule),
  )

  expect verdict("di", commissioned(was, round: almost), it => {
    put_round(edit it, finished)
    put_rug(edit it, finished)
    put_commission(edit it, now)
  }) == expected
}

test "a round that's called off spends the second chance, or else scores 0" {
  round = numbered(played(""), 2)
  (was, now, expected) = each(
    (taken("33"), taken("33 off"), allowed),
    (taken("off"), taken("off off"), allowed),
    (taken("33"), taken("33"), counting_rule),
    (taken("33"), taken("33 0"), counting_rule),
    (taken("33"), taken("20 off"), counting_rule),
    (taken("off"), taken("off 0"), counting_rule),
    (taken("off"), with_places(taken("off off"), []), counting_rule),
  )

  expect verdict("ann", commissioned(was, round: round), it => {
    put_round(edit it, marked_called_off(round))
    put_commission(edit it, now)
  }) == expected
}

test "only the host sets the latest rug aside or gives up, between rounds" {
  rule = "only the host sets the latest rug aside or gives up, between rounds"
  for (was, now) in [(taken("20 30"), taken("20 30 aside")), (taken(""), taken("quit"))] {
    expect on_commission("ann", was, now) == allowed
    expect on_commission("bo", was, now) == rule
    expect on_commission("ann", was, now, round: played("")) == rule
  }

  was = taken("20 30")
  first_set_aside = with_chance(with_places(was, was.places[1..]), :set_aside(was.rugs()[0]))
  for now in [
    first_set_aside,
    with_places(was, was.places[..1]),
    taken("20 33"),
    taken("20 30 40"),
  ] {
    expect on_commission("ann", was, now) == rule
  }
}

test "an ended commission that had a round is recorded for good" {
  rule = "an ended commission that had a round is recorded for good"
  (open, ended) = (taken("33"), taken("33 quit"))
  var recorded = commissioned(ended)
  record(edit recorded, ended)
  expect verdict("ann", commissioned(open), it => {
    put_commission(edit it, ended)
    record(edit it, ended)
  }) == allowed

  expect on_commission("ann", open, ended) == rule
  for unfit in [open, taken("quit")] {
    expect verdict("ann", commissioned(unfit), it => record(edit it, unfit)) == rule
  }

  expect verdict("ann", recorded, it => record(edit it, ended, number: 2)) == rule
  expect verdict("ann", recorded, it => record(edit it, taken("20 quit"))) == rule
  expect verdict("ann", recorded, it => it.ended_commissions.remove(("attic", 1))) == rule
}

test "commissions last as long as their workshop" {
  rule = "commissions last as long as their workshop"
  var recorded = commissioned(taken("33 quit"))
  record(edit recorded, taken("33 quit"))
  (removes_latest, removes_record) = (each(true, false), each(true, false))
  closing = verdict("ann", recorded, it => {
    it.workshops.remove("attic")
    if removes_latest { it.commissions.remove("attic") }
    if removes_record { it.ended_commissions.remove(("attic", 1)) }
  })

  expect closing == if removes_latest and removes_record { allowed } else { rule }
  expect verdict("ann", recorded, it => it.commissions.remove("attic")) == rule
}
