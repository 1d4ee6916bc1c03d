// How saved rows may change. `State.rules` asks these about every change, whichever mutation made
// it. In each, `was` is none for a row that's being added, and `now` for one that's being removed.
import ../share/limits { LoomIndex }
import ../share/seating { Place }
import ./invitation
import ./round { Holder, Round }
import ./workshop { Workshop }

fn is_member(workshop: Workshop?, user_id: Str) -> Bool {
  workshop is some(it) and it.member_ids.has(user_id)
}

pub fn is_host(workshop: Workshop?, user_id: Str) -> Bool {
  workshop is some(it) and host_of(it) == user_id
}

fn host_of(workshop: Workshop) -> Str { workshop.chosen_host else workshop.member_ids[0] }

// ## Workshops

pub fn adds_only(user_id: Str, was: Workshop?, now: Workshop?) -> Bool {
  workshop = now else return true
  workshop.member_ids.all(id => id == user_id or is_member(was, id))
}

pub fn leaves_others_to_host(user_id: Str, was: Workshop?, now: Workshop?) -> Bool {
  workshop = was else return true
  is_host(was, user_id) or workshop.member_ids.all(id => id == user_id or is_member(now, id))
}

pub fn keeps_order(was: Workshop?, now: Workshop?) -> Bool {
  (some(earlier), some(workshop)) = (was, now) else return true
  if workshop.member_ids == earlier.member_ids { return true }
  continues(earlier.member_ids.filter(id => workshop.member_ids.has(id)), workshop.member_ids)
}

pub fn keeps_names(was: Workshop?, now: Workshop?) -> Bool {
  (some(earlier), some(workshop)) = (was, now) else return true
  earlier.saved_names.all(
    (id, name) => not is_member(now, id) or workshop.saved_names.get(id) == name
  )
}

pub fn leaves_invitation_to_host(user_id: Str, was: Workshop?, now: Workshop?) -> Bool {
  (some(earlier), some(workshop)) = (was, now) else return true
  workshop.code == earlier.code or is_host(was, user_id)
}

pub fn shuts_out_the_removed(user_id: Str, was: Workshop?, now: Workshop?) -> Bool {
  (some(earlier), some(workshop)) = (was, now) else return true
  earlier.member_ids.all(id => id == user_id or is_member(now, id))
    or invitation.key(workshop.code) != invitation.key(earlier.code)
}

pub fn keeps_host(user_id: Str, time: Moment, was: Workshop?, now: Workshop?) -> Bool {
  (some(earlier), some(workshop)) = (was, now) else return true
  host = host_of(workshop)
  if host == host_of(earlier) { return true }
  if is_host(was, user_id) and not is_member(now, user_id) { return host == workshop.member_ids[0] }

  asked_at = earlier.host_requests.get(host) else return false
  is_host(was, user_id) or (user_id == host and time - asked_at >= 2m)
}

// A request that was made for someone, or dated earlier, would cut the host's two minutes short.
pub fn dates_requests_truly(user_id: Str, time: Moment, was: Workshop?, now: Workshop?) -> Bool {
  workshop = now else return true
  workshop.host_requests.all((id, asked_at) => match request_of(was, id) {
    some(earlier) => asked_at == earlier
    none => id == user_id and asked_at == time and is_member(now, id) and not is_host(now, id)
  })
}

pub fn ends_requests(user_id: Str, was: Workshop?, now: Workshop?) -> Bool {
  (some(earlier), some(workshop)) = (was, now) else return true
  if not is_host(now, host_of(earlier)) { return workshop.host_requests.is_empty() }
  earlier.member_ids.all(id => if workshop.host_requests.has(id) {
    is_member(now, id)
  } else {
    not earlier.host_requests.has(id) or id == user_id or is_host(was, user_id)
  })
}

fn request_of(workshop: Workshop?, user_id: Str) -> Moment? {
  (try workshop).host_requests.get(user_id)
}

// ## Rounds
// A workshop's row holds one round after another, and their numbers tell them apart.

pub fn starts_fairly(user_id: Str, workshop: Workshop?, was: Round?, now: Round?) -> Bool {
  round = now else return true
  if was is some(previous) {
    if previous.number == round.number { return true }
    if previous.is_under_way() { return false }
  }

  is_host(workshop, user_id) and round.design.is_fair() and round.number - 1 == (was?.number else 0)
}

pub fn keeps_past(was: Round?, now: Round?) -> Bool {
  (some(earlier), some(round)) = (was, now) else return true
  if earlier.number != round.number { return true }

  earlier.is_under_way()
    and round.design == earlier.design
    and continues(earlier.song, round.song)
    and continues(earlier.looms[0].answers, round.looms[0].answers)
    and continues(earlier.looms[1].answers, round.looms[1].answers)
    and continues(earlier.looms[2].answers, round.looms[2].answers)
}

fn continues<T: Equal>(earlier: [T], later: [T]) -> Bool {
  earlier.size <= later.size and later[..earlier.size] == earlier
}

// The apprentices' moves are saved in the same change as the person's move that they follow.
pub fn moves_only_for(user_id: Str, was: Round?, now: Round?) -> Bool {
  round = now else return true
  earlier = if was?.number == round.number { was } else { none }
  (round.song.size == (earlier?.song.size else 0) or may_move(user_id, round.caller))
    and answers_only_for(user_id, earlier, round, 0)
    and answers_only_for(user_id, earlier, round, 1)
    and answers_only_for(user_id, earlier, round, 2)
}

fn answers_only_for(user_id: Str, earlier: Round?, round: Round, loom: LoomIndex) -> Bool {
  answered = if earlier is some(it) { it.looms[loom].answers.size } else { 0 }
  round.looms[loom].answers.size == answered or may_move(user_id, round.looms[loom].knotter)
}

fn may_move(user_id: Str, seat: Holder) -> Bool { seat is :apprentice or seat == :person(user_id) }

pub fn keeps_seats(user_id: Str, workshop: Workshop?, was: Round?, now: Round?) -> Bool {
  (some(earlier), some(round)) = (was, now) else return true
  if earlier.number != round.number { return true }

  keeps_seat(user_id, workshop, earlier.caller, round.caller)
    and keeps_seat(user_id, workshop, earlier.looms[0].knotter, round.looms[0].knotter)
    and keeps_seat(user_id, workshop, earlier.looms[1].knotter, round.looms[1].knotter)
    and keeps_seat(user_id, workshop, earlier.looms[2].knotter, round.looms[2].knotter)
}

fn keeps_seat(user_id: Str, workshop: Workshop?, was: Holder, now: Holder) -> Bool {
  now == was
    or (now is :apprentice and (was == :person(user_id) or is_host(workshop, user_id)))
    or (was is :apprentice and now == :person(user_id))
}

// The knots follow from the song and the answers.
pub fn takes_without_moving(was: Round?, now: Round?) -> Bool {
  (some(earlier), some(round)) = (was, now) else return true
  if earlier.number != round.number { return true }

  is_any_taken = is_taken(earlier.caller, round.caller)
    or is_taken(earlier.looms[0].knotter, round.looms[0].knotter)
    or is_taken(earlier.looms[1].knotter, round.looms[1].knotter)
    or is_taken(earlier.looms[2].knotter, round.looms[2].knotter)
  not is_any_taken
    or (round.song == earlier.song
      and round.looms[0].answers == earlier.looms[0].answers
      and round.looms[1].answers == earlier.looms[1].answers
      and round.looms[2].answers == earlier.looms[2].answers)
}

fn is_taken(was: Holder, now: Holder) -> Bool { now is not :apprentice and now != was }

// Whoever leaves a seat stays on record as having had it, and can then sit nowhere else. So nobody
// is shown the secrets of two seats.
pub fn keeps_to_one_seat(was: Round?, now: Round?) -> Bool {
  (some(earlier), some(round)) = (was, now) else return true
  if earlier.number != round.number { return true }

  continues(earlier.hand_overs, round.hand_overs)
    and passes_by_record(earlier, round, :caller)
    and passes_by_record(earlier, round, :loom(0))
    and passes_by_record(earlier, round, :loom(1))
    and passes_by_record(earlier, round, :loom(2))
}

fn passes_by_record(earlier: Round, round: Round, place: Place) -> Bool {
  if round.seat(place).holder == earlier.seat(place).holder { return true }
  if earlier.seat(place).holder is :person(leaver) {
    return round.hand_overs.any(it => it.place == place and it.user_id == leaver)
  }

  :person(taker) = round.seat(place).holder else return true
  not has_seat(earlier, taker)
    and earlier.hand_overs.all(it => it.user_id != taker or it.place == place)
}

// So a seat whose count is as a screen showed it hasn't changed hands since.
pub fn counts_passes(was: Round?, now: Round?) -> Bool {
  (some(earlier), some(round)) = (was, now) else return true
  if earlier.number != round.number { return true }

  counts_pass(earlier, round, :caller)
    and counts_pass(earlier, round, :loom(0))
    and counts_pass(earlier, round, :loom(1))
    and counts_pass(earlier, round, :loom(2))
}

fn counts_pass(earlier: Round, round: Round, place: Place) -> Bool {
  (was, now) = (earlier.seat(place).times_passed, round.seat(place).times_passed)
  if round.seat(place).holder == earlier.seat(place).holder { now == was } else { now > was }
}

pub fn leaves_ending_to_host(user_id: Str, workshop: Workshop?, was: Round?, now: Round?) -> Bool {
  is_ended = now is none or (now?.is_called_off == true and was?.is_called_off != true)
  not is_ended or is_host(workshop, user_id)
}

// A round that's over keeps the seats of people who have since left.
pub fn seats_only_members(workshop: Workshop?, was: Round?, now: Round?) -> Bool {
  round = now else return true
  if was is some(earlier) and earlier.number == round.number {
    return seats_no_stranger(workshop, earlier.caller, round.caller)
      and seats_no_stranger(workshop, earlier.looms[0].knotter, round.looms[0].knotter)
      and seats_no_stranger(workshop, earlier.looms[1].knotter, round.looms[1].knotter)
      and seats_no_stranger(workshop, earlier.looms[2].knotter, round.looms[2].knotter)
  }

  if not round.is_under_way() { return true }

  is_member_or_apprentice(workshop, round.caller)
    and is_member_or_apprentice(workshop, round.looms[0].knotter)
    and is_member_or_apprentice(workshop, round.looms[1].knotter)
    and is_member_or_apprentice(workshop, round.looms[2].knotter)
}

fn is_member_or_apprentice(workshop: Workshop?, seat: Holder) -> Bool {
  :person(id) = seat else return true
  is_member(workshop, id)
}

// `unseats_leavers` covers someone who was sitting there already.
fn seats_no_stranger(workshop: Workshop?, was: Holder, now: Holder) -> Bool {
  now == was or is_member_or_apprentice(workshop, now)
}

pub fn unseats_leavers(was: Workshop?, now: Workshop?, latest: Round?) -> Bool {
  (some(earlier), some(round)) = (was, latest) else return true
  not round.is_under_way()
    or earlier.member_ids.all(id => is_member(now, id) or not has_seat(round, id))
}

pub fn has_seat(round: Round, user_id: Str) -> Bool {
  seat = Holder.person(user_id)
  round.caller == seat
    or round.looms[0].knotter == seat
    or round.looms[1].knotter == seat
    or round.looms[2].knotter == seat
}
