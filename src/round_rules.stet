// How a saved round or rug may change. `State.rules` asks these about every change, whichever
// mutation made it. A workshop's row holds one round after another, and their numbers tell them
// apart.
import ../share/limits { LoomIndex }
import ../share/seating { Place }
import ./round { Holder, Round, Seat }
import ./state { Rug }
import ./workshop { Workshop }
import ./workshop_rules { is_host, is_member }

// Only these two spell the seats out. That spares the prover a loop in every rule, and keeps the
// rules from sharing `all_places` with the code that they check.
pub inline fn every_seat(holds: fn(Place) -> Bool) -> Bool {
  holds(:caller) and every_loom(loom => holds(:loom(loom)))
}

inline fn every_loom(holds: fn(LoomIndex) -> Bool) -> Bool { holds(0) and holds(1) and holds(2) }

pub fn has_seat(round: Round, user_id: Str) -> Bool {
  person = Holder.person(user_id)
  not every_seat(place => round.seat(place).holder != person)
}

// ## From one round to the next
// Here `was` is none before a workshop's first round, and `now` once the workshop has closed.

pub fn starts_fairly(user_id: Str, workshop: Workshop?, was: Round?, now: Round?) -> Bool {
  round = now else return true
  if was is some(previous) {
    if previous.number == round.number { return true }
    if previous.is_under_way() { return false }
  }

  is_host(workshop, user_id) and round.design.is_fair() and round.number - 1 == (was?.number else 0)
}

// The apprentices' moves are saved in the same change as the person's move that they follow.
pub fn moves_only_for(user_id: Str, was: Round?, now: Round?) -> Bool {
  round = now else return true
  earlier = if was?.number == round.number { was } else { none }
  every_seat(place => {
    Seat { holder, lines_played, .. } = round.seat(place)
    played_before = if earlier is some(it) { it.seat(place).lines_played } else { 0 }
    lines_played == played_before or holder is :apprentice or holder == :person(user_id)
  })
}

pub fn leaves_ending_to_host(user_id: Str, workshop: Workshop?, was: Round?, now: Round?) -> Bool {
  is_ended = now is none or (now?.is_called_off == true and was?.is_called_off != true)
  not is_ended or is_host(workshop, user_id)
}

// ## Within one round
// Here `was` and `now` are the same round, before and after a change.

pub fn keeps_past(was: Round, now: Round) -> Bool {
  was.is_under_way()
    and now.design == was.design
    and continues(was.song, now.song)
    and every_loom(loom => continues(was.looms[loom].answers, now.looms[loom].answers))
}

fn continues<T: Equal>(earlier: [T], later: [T]) -> Bool {
  earlier.size <= later.size and later[..earlier.size] == earlier
}

pub fn passes_seats_fairly(user_id: Str, workshop: Workshop?, was: Round, now: Round) -> Bool {
  every_seat(place => {
    (from, to) = (was.seat(place).holder, now.seat(place).holder)
    to == from
      or (to is :apprentice and (from == :person(user_id) or is_host(workshop, user_id)))
      or (from is :apprentice and to == :person(user_id))
  })
}

// The knots follow from the song and the answers.
pub fn takes_without_moving(was: Round, now: Round) -> Bool {
  is_none_taken = every_seat(place => {
    now.seat(place).holder is :apprentice or has_same_holder(was, now, place)
  })

  is_none_taken
    or (now.song == was.song
      and every_loom(loom => now.looms[loom].answers == was.looms[loom].answers))
}

fn has_same_holder(was: Round, now: Round, place: Place) -> Bool {
  now.seat(place).holder == was.seat(place).holder
}

// Whoever leaves a seat stays on record as having had it, and can then sit nowhere else. So nobody
// is shown the secrets of two seats.
pub fn keeps_to_one_seat(was: Round, now: Round) -> Bool {
  continues(was.hand_overs, now.hand_overs)
    and every_seat(place => passes_by_record(was, now, place))
}

fn passes_by_record(was: Round, now: Round, place: Place) -> Bool {
  if has_same_holder(was, now, place) { return true }
  if was.seat(place).holder is :person(leaver) {
    return now.hand_overs.any(it => it.place == place and it.user_id == leaver)
  }

  :person(taker) = now.seat(place).holder else return true
  not has_seat(was, taker) and was.hand_overs.all(it => it.user_id != taker or it.place == place)
}

// So a seat whose count is as a screen showed it hasn't changed hands since.
pub fn counts_passes(was: Round, now: Round) -> Bool {
  every_seat(place => {
    (earlier, later) = (was.seat(place).times_passed, now.seat(place).times_passed)
    if has_same_holder(was, now, place) { later == earlier } else { later > earlier }
  })
}

// ## Seats and members

// A round that's over keeps the seats of people who have since left.
pub fn seats_only_members(workshop: Workshop?, was: Round?, now: Round?) -> Bool {
  round = now else return true

  // `unseats_leavers` covers someone who was sitting there already.
  if was is some(earlier) and earlier.number == round.number {
    return every_seat(place => {
      has_same_holder(earlier, round, place) or has_no_stranger(workshop, round, place)
    })
  }

  not round.is_under_way() or every_seat(place => has_no_stranger(workshop, round, place))
}

fn has_no_stranger(workshop: Workshop?, round: Round, place: Place) -> Bool {
  :person(id) = round.seat(place).holder else return true
  is_member(workshop, id)
}

pub fn unseats_leavers(was: Workshop?, now: Workshop?, latest: Round?) -> Bool {
  (some(earlier), some(round)) = (was, latest) else return true
  not round.is_under_way()
    or earlier.member_ids.all(id => is_member(now, id) or not has_seat(round, id))
}

// ## Rugs

// A rug is added as a copy of the workshop's latest round, and only goes with the workshop.
pub fn keeps_rug(has_workshop: Bool, latest: Round?, was: Rug?, now: Rug?) -> Bool {
  rug = now else return not has_workshop
  was is none and latest == rug.round
}
