// Proofs of what the queries show: a member is sent the truth, and a stranger nothing. The proofs
// of secrecy would all hold of a server that showed nobody anything, so they need these beside
// them.
import calls
import server/backend { Now, User }
import server/private_rows { Private }
import ../share/board_shape { Player }
import ../share/knots { weave }
import ../share/limits { LoomIndex, loom_count }
import ../share/seating { Place }
import ./access
import ./board
import ./commission { Commission }
import ./commissions { Tally }
import ./game
import ./member_names { MemberNames }
import ./round { Holder, Round }
import ./rugs
import ./state { Rug, State }
import ./workshops

pub spec fn is_member(db: State, user_id: Str, id: Text) -> Bool {
  db.workshops.row(id) is some(workshop) and workshop.member_ids.has(user_id)
}

pub spec fn is_latest(db: State, id: Text, round: Round) -> Bool {
  identical(db.rounds.row(id), some(Private(id, round)))
}

spec fn shows(player: Player, holder: Holder, names: MemberNames, user_id: Str) -> Bool {
  match holder {
    :person(id) => player == Player { name: names.get(id) else "", is_you: id == user_id }
    :apprentice => player.is_apprentice and not player.is_you
  }
}

// ## A round under way

// The query sends each member their own board, and says how the round stands.
pub proof fn member_is_sent_their_board(user: User, db: State, id: Text, round: Round) {
  require is_member(db, user.id, id) and is_latest(db, id, round)

  claim if game.stage(user, db, id) returns stage {
    match stage {
      :not_begun => false
      :under_way(sent) => round.is_under_way()
        and db.workshops.row(id) is some(workshop)
        and sent == board.for_person(round, workshop.member_names(db.names), user.id)
      :called_off => round.is_called_off
      :finished => round.is_finished() and not round.is_called_off
    }
  }

  claim not (game.stage(user, db, id) fails _)
}

pub proof fn members_hear_the_song(round: Round, names: MemberNames, user_id: Str) {
  spec sent = board.for_person(round, names, user_id)

  claim sent.round_number == round.number
    and sent.size == round.design.size
    and sent.max_lines == round.design.max_lines
    and sent.song == round.song
    and shows(sent.caller, round.caller, names, user_id)
    and sent.knotters.size == loom_count
    and every i in 0..loom_count {
      shows(sent.knotters[i].player, round.looms[i].knotter, names, user_id)
        and sent.knotters[i].has_answered == (round.looms[i].answers.size == round.song.size)
    }
}

pub proof fn caller_sees_the_patterns_and_looms(round: Round, names: MemberNames, user_id: Str) {
  spec sent = board.for_person(round, names, user_id)
  spec answered_by_all =
    min(round.looms[0].answers.size, min(round.looms[1].answers.size, round.looms[2].answers.size))

  require round.caller == :person(user_id)

  claim sent.sight is :caller(looms) and looms.size == loom_count and every i in 0..loom_count {
    looms[i].pattern == round.design.rows[i].pattern
      and looms[i].answers == round.looms[i].answers[..answered_by_all]
      and looms[i].knots == weave(round.song, looms[i].answers, round.design.width)
  }
}

pub proof fn knotter_sees_their_hints_and_loom(
  round: Round,
  names: MemberNames,
  user_id: Str,
  index: LoomIndex,
) {
  spec sent = board.for_person(round, names, user_id)

  require round.looms[index].knotter == :person(user_id)

  claim sent.sight is :knotter(loom)
    and loom.index == index
    and loom.hints == round.design.rows[index].hints
    and loom.answers == round.looms[index].answers
    and loom.knots == weave(round.song, loom.answers, round.design.width)
}

// ## Seats

pub spec fn may_take(round: Round, user_id: Str, place: Place) -> Bool {
  round.seat(place).holder is :apprentice
    and round.caller != :person(user_id)
    and (every loom in round.looms { loom.knotter != :person(user_id) })
    and every passed in round.hand_overs { passed.user_id != user_id or passed.place == place }
}

pub proof fn member_is_offered_the_seats_they_may_take(
  round: Round,
  names: MemberNames,
  user_id: Str,
  place: Place,
) {
  claim board.for_person(round, names, user_id).places_to_take.has(place)
    == may_take(round, user_id, place)
}

pub proof fn board_has_the_true_counts(round: Round, names: MemberNames, user_id: Str) {
  spec sent = board.for_person(round, names, user_id)

  claim sent.caller_times_passed == round.seat(:caller).times_passed
  claim every i in 0..loom_count {
    sent.knotters[i].times_passed == round.seat(:loom(i)).times_passed
  }
}

// ## Requests to host

pub proof fn member_is_sent_every_request(
  user: User,
  now: Now,
  db: State,
  id: Text,
  asker_id: Text,
) {
  require db.workshops.row(id) is some(workshop)
    and workshop.member_ids.has(user.id)
    and workshop.member_ids.has(asker_id)
    and workshop.host_requests.has(asker_id)

  claim if workshops.with_host_requests(user, now, db) returns asked {
    any sent in asked.workshops {
      sent.id == id and any request in sent.host_requests { request.asker.id == asker_id }
    }
  }

  some(row) = db.workshops.row(id) else return
  prove any listed in access.workshops_of(db, user.id) {
    listed.0 == id and identical(listed.1, row)
  }

  prove not row.host_requests.is_empty()
  prove if workshops.describe(db, user.id, now, id, row) returns sent {
    sent.id == id and any request in sent.host_requests { request.asker.id == asker_id }
  }
}

// ## A finished round

pub proof fn members_see_all_of_a_rug(user: User, db: State, id: Text, number: Int, rug: Rug) {
  spec round = rug.round

  require is_member(db, user.id, id) and identical(db.rugs.row((id, number)), some(rug))

  claim rugs.story(user, db, id, number) returns sent
    and sent.summary == rugs.summarize(rug)
    and sent.song == round.song
    and sent.perfect_song == round.design.perfect_song
    and sent.looms.size == loom_count
    and every i in 0..loom_count {
      sent.looms[i].pattern == round.design.rows[i].pattern
        and sent.looms[i].hints == round.design.rows[i].hints
        and sent.looms[i].answers == round.looms[i].answers
    }
}

// Whoever has come or gone since, and whatever they're called now.
pub proof fn rug_always_reads_the_same(was: State, now: State, user: User, id: Text, number: Int) {
  require was.rugs.row((id, number)) is some(rug) and rug.names is not none
  require identical(now.rugs.row((id, number)), was.rugs.row((id, number)))

  claim if rugs.story(user, was, id, number) returns x
      and rugs.story(user, now, id, number) returns y {
    x == y
  }
}

// ## A commission

spec fn is_true_tally(sent: Tally, commission: Commission) -> Bool {
  sent.total == sent.places.sum(place => place?.score else 0)
    and sent.kind == commission.kind
    and sent.goal == commission.goal
    and sent.places.size == commission.places.size
    and every i, place in commission.places {
      sent.places[i]?.round_number == place?.round_number and sent.places[i]?.score == place?.score
    }
}

// Every tally that's sent is made by this function.
pub proof fn total_is_the_sum_of_the_places(commission: Commission) {
  claim is_true_tally(commissions.tally(commission), commission)
}

pub proof fn members_see_the_commission(user: User, db: State, id: Text, commission: Commission) {
  require is_member(db, user.id, id) and identical(db.commissions.row(id), some(commission))

  claim if commissions.latest(user, db, id) returns sent {
    if commission.is_open() {
      sent.open is some(open) and open.tally == commissions.tally(commission)
    } else if commission.last_round is not none {
      sent.ending is some(ending)
        and ending.tally == commissions.tally(commission)
        and ending.outcome == commission.outcome()
    }
  }
}

// ## Strangers

const not_in_it = calls.not_found("You aren't in that workshop. Ask its host for an invitation.")

// The refusal is the same whether or not there's such a workshop.
pub proof fn strangers_see_nothing(
  user: User,
  now: Now,
  db: State,
  id: Text,
  number: Int,
  before: Text?,
) {
  require not is_member(db, user.id, id)

  claim workshops.details(user, now, db, id) fails calls.CallError(refusal) and refusal == not_in_it
  claim game.stage(user, db, id) fails calls.CallError(refusal) and refusal == not_in_it
  claim rugs.story(user, db, id, number) fails calls.CallError(refusal) and refusal == not_in_it
  claim rugs.newest(user, db, id) fails calls.CallError(refusal) and refusal == not_in_it
  claim rugs.gallery(user, db, id, before) fails calls.CallError(refusal) and refusal == not_in_it
  claim commissions.latest(user, db, id) fails calls.CallError(refusal) and refusal == not_in_it
  claim commissions.history(user, db, id, before) fails calls.CallError(refusal)
    and refusal == not_in_it
}
