// Starting a round and playing it.
import calls
import random
import server/backend { After, Tx, User }
import server/private_rows { Private }
import ../share/knots { Answer, Line }
import ../share/rug_sizes { RugSize }
import ../share/seating { Place }
import ./access { Stage }
import ./apprentice_sight { only_people_moved, saved_by_sight }
import ./apprentices
import ./commissions { Stamp }
import ./design
import ./pace
import ./round { Holder, Round }
import ./state { Rug, State }
import ./vacating

export query stage(user: User, db: State, id: Text) -> Stage { access.stage(db, user.id, id) }

// `seen` is the open commission that the host's screen shows, if there is one.
export mutation start(
  user: User,
  id: Text,
  caller: Holder,
  size: RugSize,
  seen: Stamp? = none,
) -> After<NewRound, ()> {
  After(NewRound { id, caller, size, seen, counted: pace.count_round(user) })
}

// A transaction can't count against a rate, so `start` does that first, and then asks for this.
pub data NewRound { id: Text, caller: Holder, size: RugSize, seen: Stamp?, counted: pace.Counted }

pub NewRound is backend.Change {
  fn save(self, _user: User, edit db: State, edit tx: Tx) { begin_round(edit db, edit tx, self) }
}

pub fn begin_round(edit db: State, edit tx: Tx, asked: NewRound) {
  NewRound { id, caller, size, seen, .. } = asked
  workshop = access.as_host(db, tx.user_id, id)
  previous = access.round_to_change(db, edit tx, id)
  if previous is some(round) and round.is_under_way() {
    fail calls.invalid("A round is already under way.")
  }

  commissions.check_next_round(db, id, seen, size)
  var rng = random.new(Random.bytes(8).load_le64(0))
  number = (previous?.number else 0) + 1
  save(edit db, tx, id, Round(number, design.deal(size, edit rng), caller, workshop.member_ids))
}

// Which line of which round a player is looking at.
pub data Turn { workshop_id: Text, round_number: Int, line_number: Int }

export mutation sing(edit db: State, edit tx: Tx, turn: Turn, line: Line) {
  var round = numbered_round(db, edit tx, turn.workshop_id, turn.round_number)
  access.check_caller(round, tx.user_id)
  round.sing(turn.line_number, line)
  save(edit db, tx, turn.workshop_id, round)
}

export mutation answer(edit db: State, edit tx: Tx, turn: Turn, choice: Answer) {
  var round = numbered_round(db, edit tx, turn.workshop_id, turn.round_number)
  round.answer(access.own_loom(round, tx.user_id), turn.line_number, choice)
  save(edit db, tx, turn.workshop_id, round)
}

// `times_passed` is from the board that the press was made on. A name wouldn't do, since the seat
// may have passed away and back.
export mutation hand_over(
  edit db: State,
  edit tx: Tx,
  id: Text,
  round_number: Int,
  place: Place,
  times_passed: Int,
) {
  var round = numbered_round(db, edit tx, id, round_number)
  if times_passed != round.seat(place).times_passed {
    fail calls.invalid("That seat has changed hands since you looked, so it wasn't handed over.")
  }

  workshop = access.as_member(db, tx.user_id, id)
  access.check_may_hand_over(workshop, round, tx.user_id, place)
  round.hand_to_apprentice(place, workshop.member_names(db.names))
  save(edit db, tx, id, round)
}

// The apprentices have no move left to make, so this doesn't need `save`.
export mutation take_seat(edit db: State, edit tx: Tx, id: Text, round_number: Int, place: Place) {
  var round = numbered_round(db, edit tx, id, round_number)
  access.check_may_take_seat(round, tx.user_id, place)
  round.take_seat(place, tx.user_id)
  put_round(edit db, id, round)
}

// `seen` is the open commission, by which the host was told what this would cost.
export mutation call_off(
  edit db: State,
  edit tx: Tx,
  id: Text,
  round_number: Int,
  seen: Stamp? = none,
) {
  _ = access.as_host(db, tx.user_id, id)
  var round = numbered_round(db, edit tx, id, round_number)
  round.call_off()
  commissions.count_call_off(edit db, id, seen, round_number)
  put_round(edit db, id, round)
}

// For a member who is about to leave, so that the others aren't left waiting for them.
pub fn vacate_seat(edit db: State, edit tx: Tx, id: Str, member_id: Str) {
  // The saved rules' proofs for leaving a workshop rest on these, which vacating.stet explains.
  spec is_vacated = succeeds and vacating.is_seated(old db, id, member_id)
  claim if not is_vacated { identical(db, old db) }
  claim vacating.leaves_people_alone(old db, db)
  claim if is_vacated { vacating.gives_seat_to_apprentice(old db, db, id, member_id) }
  claim if is_vacated { vacating.obeys_round_rules(old db, db, id, tx.user_id) }
  claim if is_vacated { vacating.adds_rug_if_finished(old db, db, id) }
  claim if is_vacated { vacating.fills_commission_if_finished(old db, db, id) }

  var round = access.round_to_change(db, edit tx, id) else return
  if round.is_under_way() and round.place_of(member_id) is some(place) {
    spec earlier = round
    prove identical(saved_round(db, id), some(earlier))
    round.hand_to_apprentice(place, access.names_in(db, tx.user_id, id))
    spec handed = round
    save(edit db, tx, id, round)
    prove saved_round(db, id) is some(played) and apprentices.only_apprentices_moved(handed, played)
  }
}

fn numbered_round(db: State, edit tx: Tx, id: Str, number: Int) -> Round {
  if access.round_to_change(db, edit tx, id) is some(round) and round.number == number {
    return round
  }

  fail calls.invalid("That round isn't being played any more.")
}

// Every move ends here, so the apprentices never keep anyone waiting.
fn save(edit db: State, tx: Tx, id: Str, take round: Round) {
  proved require only_people_moved(saved_round(db, id), round)

  apprentices.play(edit round)
  if round.is_finished() {
    names = access.names_in(db, tx.user_id, id) catch _ { panic("only a member changes a round") }
    db.rugs.insert((id, round.number), Rug { round, finished_at: tx.now, names })
    commissions.count_rug(edit db, id, round)
  }

  put_round(edit db, id, round)
}

// main.stet lets nothing else save a round. So whatever code makes a move for an apprentice, it has
// to prove that the move follows from what that seat could see.
pub fn put_round(edit db: State, id: Str, take round: Round) {
  proved require saved_by_sight(saved_round(db, id), round)

  db.rounds.put(id, Private(id, round))
}

pub spec fn saved_round(db: State, id: Str) -> Round? {
  stored = try db.rounds.row(id)
  stored.read(private_rows.read_as(id))
}
