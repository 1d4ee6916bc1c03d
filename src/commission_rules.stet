// How a saved commission may change. `State.rules` asks these about every change, whichever
// mutation made it. They're written from the rules of the game, and call none of commission.stet's
// methods.
import ../share/commission_kinds { place_count }
import ./commission { Commission, Woven }
import ./round { Round }

// One workshop's latest commission and round, before and after a change.
pub data Change {
  is_by_host: Bool,
  was: Commission?,
  now: Commission?,
  round_was: Round?,
  round_now: Round?,
}

pub fn has_ended(commission: Commission) -> Bool {
  commission.is_given_up
    or (commission.places.size == place_count
      and (commission.second_chance is not :unspent
        or commission.places.sum(place => place?.score else 0) >= commission.goal))
}

fn is_under_way(round: Round?) -> Bool { round is some(it) and it.is_under_way() }

fn Change.is_between_rounds(self) -> Bool {
  not is_under_way(@round_was) and @round_now?.number == @round_was?.number
}

// The round that this change finishes or calls off.
fn Change.ended_round(self) -> Round? {
  if @is_between_rounds() or is_under_way(@round_now) { none } else { @round_now }
}

// The same commission before and after, if it was neither taken nor deleted.
fn Change.both(self) -> (Commission, Commission)? {
  (was, now) = (try @was, try @now)
  if was.number == now.number { (was, now) } else { none }
}

pub fn takes_fairly(change: Change) -> Bool {
  now = change.now else return true
  if change.was?.number == now.number { return true }
  if change.was is some(was) and not has_ended(was) { return false }

  change.is_by_host
    and change.is_between_rounds()
    and now.number - 1 == (change.was?.number else 0)
    and now.goal == now.kind.goal
    and now.places.is_empty()
    and now.second_chance is :unspent
    and now.last_round is none
    and not now.is_given_up
}

pub fn keeps_terms(change: Change) -> Bool {
  (was, now) = change.both() else return true
  if has_ended(was) { now == was } else { now.kind == was.kind and now.goal == was.goal }
}

// Once it's spent, nothing more is taken back.
pub fn has_one_second_chance(change: Change) -> Bool {
  (was, now) = change.both() else return true
  was.second_chance is :unspent
    or (now.second_chance == was.second_chance
      and was.places.size <= now.places.size
      and now.places[..was.places.size] == was.places)
}

pub fn starts_next_place(change: Change) -> Bool {
  (some(commission), some(round)) = (change.was, change.round_now) else return true
  has_ended(commission)
    or change.round_was?.number == round.number
    or commission.kind.sizes.get(commission.places.size) == round.design.size
}

pub fn counts_each_round(change: Change) -> Bool {
  (was, now) = change.both() else return true
  round = change.ended_round() else return true
  if has_ended(was) { return true }
  if now.last_round != round.number or now.is_given_up { return false }
  if round.is_called_off and was.second_chance is :unspent {
    return now.second_chance is :called_off and now.places == was.places
  }

  now.second_chance == was.second_chance
    and adds_one(was.places, now.places)
    and match now.places[was.places.size] {
      none => round.is_called_off
      some(rug) => not round.is_called_off
        and rug.round_number == round.number
        and rug.score == round.score()
        and rug.size == round.design.size
        and rug.size == was.kind.sizes[was.places.size]
    }
}

// So it stands still while a round is under way, and can give nothing of that round away.
pub fn leaves_decisions_to_host(change: Change) -> Bool {
  (was, now) = change.both() else return true
  if now == was or change.ended_round() is not none { return true }

  gives_up = now.is_given_up and now.places == was.places and now.second_chance == was.second_chance
  sets_aside = now.second_chance is :set_aside(rug)
    and adds_one(now.places, was.places)
    and was.places[now.places.size] == rug
    and not now.is_given_up

  change.is_by_host
    and change.is_between_rounds()
    and now.last_round == was.last_round
    and (gives_up or sets_aside)
}

fn adds_one(shorter: [Woven?], longer: [Woven?]) -> Bool {
  longer.size == shorter.size + 1 and longer[..shorter.size] == shorter
}

// ## The record of those that have ended

// `record` is what's now kept under this commission's number.
pub fn records_ending(record: Commission?, was: Commission?, now: Commission) -> Bool {
  is_ending = has_ended(now) and now.last_round is not none and was != now
  not is_ending or record == now
}

// Here `was` and `now` are the record under `number`. It's added as a copy of the workshop's latest
// commission, and only goes with the workshop.
pub fn keeps_record(
  has_workshop: Bool,
  latest: Commission?,
  number: Int,
  was: Commission?,
  now: Commission?,
) -> Bool {
  ended = now else return not has_workshop
  was is none
    and latest == ended
    and ended.number == number
    and has_ended(ended)
    and ended.last_round is not none
}
