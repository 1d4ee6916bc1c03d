// Who may see and do what. Queries and mutations get their rows from these functions, and don't
// test the user themselves.
import calls
import server/backend { Tx }
import server/private_rows
import server/store
import ../share/board_shape { Board }
import ../share/commission_kinds { CommissionKind }
import ../share/limits { LoomIndex }
import ../share/seating { Place, all_places }
import ./board
import ./commission { Commission }
import ./invitation
import ./member_names { MemberNames }
import ./round { Round }
import ./state { Rug, State }
import ./workshop { Workshop }

// ## Workshops

// The workshops that the user is in, with their ids. The newest is first.
pub fn workshops_of(db: State, user_id: Str) -> List<(Text, Workshop)> {
  db.workshops.all_with_key(it => it.member, user_id).reversed().to_list()
}

// A stranger gets the same answer whether or not there's such a workshop.
pub fn as_member(db: State, user_id: Str, id: Str) -> Workshop {
  if db.workshops.get(id) is some(workshop) and workshop.member_ids.has(user_id) { return workshop }
  fail calls.not_found("You aren't in that workshop. Ask its host for an invitation.")
}

pub fn names_in(db: State, user_id: Str, id: Str) -> MemberNames {
  as_member(db, user_id, id).member_names(db.names)
}

pub fn is_host(workshop: Workshop, user_id: Str) -> Bool { workshop.host_id() == user_id }

pub fn as_host(db: State, user_id: Str, id: Str) -> Workshop {
  workshop = as_member(db, user_id, id)
  if not is_host(workshop, user_id) { fail calls.forbidden("Only the host can do that.") }
  workshop
}

pub fn as_ordinary_member(db: State, user_id: Str, id: Str) -> Workshop {
  workshop = as_member(db, user_id, id)
  if is_host(workshop, user_id) { fail calls.invalid("You're the host already.") }
  workshop
}

// The workshop that this code is for, with its id.
pub fn invited_to(db: State, code: Str) -> (Text, Workshop) {
  db.workshops.find(it => it.code, invitation.key(code)) else fail invitation.unknown
}

// ## Rounds

pub type Stage = not_begun | under_way(board: Board) | called_off | finished

// How the workshop's latest round stands, with only as much of it as this member may know.
pub fn stage(db: State, user_id: Str, id: Str) -> Stage {
  round = latest_round(db, user_id, id) else return :not_begun
  if round.is_called_off { return :called_off }
  if round.is_finished() { return :finished }
  :under_way(board.for_person(round, names_in(db, user_id, id), user_id))
}

// The whole of the latest round, secrets and all, for a mutation to change.
pub fn round_to_change(db: State, edit tx: Tx, id: Str) -> Round? {
  latest_round(db, tx.user_id, id)
}

fn latest_round(db: State, user_id: Str, id: Str) -> Round? {
  _ = as_member(db, user_id, id)
  stored = try db.rounds.get(id)
  stored.read(private_rows.read_as(id)) else panic("a round is saved under its own workshop")
}

pub fn check_caller(round: Round, user_id: Str) {
  if round.seat(:caller).holder != :person(user_id) {
    fail calls.forbidden("Only the caller can sing.")
  }
}

pub fn own_loom(round: Round, user_id: Str) -> LoomIndex {
  round.loom_of(user_id) else fail calls.forbidden("You don't have a loom in this round.")
}

pub fn check_may_hand_over(workshop: Workshop, round: Round, user_id: Str, place: Place) {
  if not is_host(workshop, user_id) and round.seat(place).holder != :person(user_id) {
    fail calls.forbidden("Only the host can hand over someone else's seat.")
  }
}

pub fn check_may_take_seat(round: Round, user_id: Str, place: Place) {
  if round.place_of(user_id) is not none {
    fail calls.forbidden("You already have a seat in this round.")
  }

  if has_had_another_seat(round, user_id, place) {
    fail calls.forbidden("You've had another seat in this round, so you can only take that one.")
  }
}

// The seats that a member is offered while the round is under way.
pub fn places_to_take(round: Round, user_id: Str) -> List<Place> {
  if round.place_of(user_id) is not none { return [] }
  all_places.filter(place => {
    round.seat(place).holder is :apprentice and not has_had_another_seat(round, user_id, place)
  })
}

// They would bring its secrets with them, as a caller would who went on to knot.
fn has_had_another_seat(round: Round, user_id: Str, place: Place) -> Bool {
  round.hand_overs.any(it => it.user_id == user_id and it.place != place)
}

// ## Rugs

// A page of the workshop's rugs with the newest first, and how many it has in all.
pub fn rugs(db: State, user_id: Str, id: Str, cursor: Str, limit: Int) -> (store.Page<Rug>, Int) {
  _ = as_member(db, user_id, id)
  page = db.rugs.all().under(id).reversed().page(cursor, limit, (_, rug) => some(copy rug))
  (page, db.rugs.count_under(id))
}

pub fn newest_rug(db: State, user_id: Str, id: Str) -> Rug? {
  rugs(db, user_id, id, "", 1).0.items.first()
}

pub fn rug(db: State, user_id: Str, id: Str, round_number: Int) -> Rug {
  _ = as_member(db, user_id, id)
  db.rugs.get((id, round_number)) else fail calls.not_found("That round has no finished rug.")
}

// ## Commissions

pub fn latest_commission(db: State, user_id: Str, id: Str) -> Commission? {
  _ = as_member(db, user_id, id)
  db.commissions.get(id)
}

// A page of those that have ended, with the newest first.
pub fn ended_commissions(
  db: State,
  user_id: Str,
  id: Str,
  cursor: Str,
  limit: Int,
) -> store.Page<Commission> {
  _ = as_member(db, user_id, id)
  db.ended_commissions.all()
    .under(id)
    .reversed()
    .page(cursor, limit, (_, ended) => some(copy ended))
}

pub fn best_delivered(db: State, user_id: Str, id: Str, kind: CommissionKind) -> Commission? {
  _ = as_member(db, user_id, id)
  by_total = db.ended_commissions.all_by(it => it.delivered).under((id, kind.name))
  by_total.reversed().limit(1).values().first()
}
