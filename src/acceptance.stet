// Proofs that the mutations accept what they should, and do just what was asked. A server that
// refused everything would keep every saved rule, so those need these beside them.
import server/backend { Tx }
import ../share/knots { Answer, Line }
import ../share/limits { LoomIndex }
import ../share/seating { Place }
import ./access
import ./game { Turn }
import ./hosting
import ./member_names { MemberNames }
import ./round { Round }
import ./state { State }
import ./truth { is_latest, is_member, may_take }

spec fn is_being_played(db: State, user_id: Str, turn: Turn, round: Round) -> Bool {
  is_member(db, user_id, turn.workshop_id)
    and is_latest(db, turn.workshop_id, round)
    and round.number == turn.round_number
    and round.is_under_way()
}

// ## Moves

pub fn line_is_sung_as_asked(
  edit db: State,
  edit tx: Tx,
  turn: Turn,
  line: Line,
  round: Round,
) -> ProofOnly<Bool> {
  proved require is_being_played(db, tx.user_id, turn, round)
    and round.caller == :person(tx.user_id)
  proved require turn.line_number == round.song.size + 1 and round.all_have_answered()
  proved require round.design.size.dyes().has(line.dye)
  claim succeeds and result

  game.sing(edit db, edit tx, turn, line)
  saved = access.round_to_change(db, edit tx, turn.workshop_id)
  proof_only(saved is some(now) and now.song == round.song + [line])
}

pub fn answer_is_saved_as_given(
  edit db: State,
  edit tx: Tx,
  turn: Turn,
  choice: Answer,
  round: Round,
  loom: LoomIndex,
) -> ProofOnly<Bool> {
  proved require is_being_played(db, tx.user_id, turn, round)
    and round.looms[loom].knotter == :person(tx.user_id)
  proved require turn.line_number == round.song.size and not round.has_answered(loom)
  claim succeeds and result

  game.answer(edit db, edit tx, turn, choice)
  saved = access.round_to_change(db, edit tx, turn.workshop_id)
  proof_only(saved is some(now) and now.looms[loom].answers == round.looms[loom].answers + [choice])
}

// ## Taking a seat

pub fn seat_is_taken_as_asked(
  edit db: State,
  edit tx: Tx,
  turn: Turn,
  place: Place,
  round: Round,
) -> ProofOnly<Bool> {
  proved require is_being_played(db, tx.user_id, turn, round)
  claim succeeds == may_take(round, tx.user_id, place)
  claim if succeeds { result }

  game.take_seat(edit db, edit tx, turn.workshop_id, turn.round_number, place)
  saved = access.round_to_change(db, edit tx, turn.workshop_id)
  proof_only(saved is some(now) and now.seat(place).holder == :person(tx.user_id))
}

// ## Handing a seat over

// A saved rule says that a seat's count goes up whenever it changes hands.
pub fn hand_over_unseats_only_whom_it_was_for(
  edit db: State,
  edit tx: Tx,
  turn: Turn,
  place: Place,
  other: Place,
  seen: Int,
  round: Round,
) -> ProofOnly<Bool> {
  spec is_host =
    old db.workshops.row(turn.workshop_id) is some(it) and it.host_id() == (old tx).user_id

  proved require is_being_played(db, tx.user_id, turn, round)
  claim succeeds
    == (seen == round.seat(place).times_passed
      and (is_host or round.seat(place).holder == :person(tx.user_id)))
  claim if succeeds { result }

  game.hand_over(edit db, edit tx, turn.workshop_id, turn.round_number, place, seen)
  saved = access.round_to_change(db, edit tx, turn.workshop_id)
  proof_only(
    saved is some(now)
      and now.seat(place).holder is :apprentice
      and (other == place or now.seat(other).holder == round.seat(other).holder)
  )
}

// Neither way for a seat to pass changes whose turn to call a commission counts the round as.
pub fn passing_keeps_picked_caller(
  edit round: Round,
  place: Place,
  names: MemberNames,
  taker_id: Text?,
) -> ProofOnly<Bool> {
  claim if succeeds { result }

  picked = round.picked_caller()
  match taker_id {
    some(id) => round.take_seat(place, id)
    none => round.hand_to_apprentice(place, names)
  }

  proof_only(round.picked_caller() == picked)
}

// ## Taking over

// Friends whose host is gone are never stranded.
pub fn asker_takes_over_after_two_minutes(
  edit db: State,
  edit tx: Tx,
  id: Text,
) -> ProofOnly<Bool> {
  proved require db.workshops.row(id) is some(was)
    and was.member_ids.has(tx.user_id)
    and was.host_id() != tx.user_id
    and was.host_requests.get(tx.user_id) is some(asked_at)
    and tx.now - asked_at >= 2m
  claim succeeds and result

  hosting.take_over(edit db, edit tx, id)
  proof_only(db.workshops.row(id) is some(now) and now.host_id() == tx.user_id)
}
