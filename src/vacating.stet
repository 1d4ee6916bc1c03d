// What `game.vacate_seat` promises about the saved data. Leaving a workshop changes every table,
// and the saved rules are too slow to prove of that in one piece, so their proofs start from these.
// In each, `was` and `now` are the data before and after, and `id` is the workshop's.
import server/private_rows { Private }
import ./commission_rules { Change, has_ended }
import ./game { saved_round }
import ./round { Holder }
import ./round_rules { every_seat }
import ./state { State }

// Whether there's a seat to vacate.
pub spec fn is_seated(was: State, id: Str, member_id: Str) -> Bool {
  saved_round(was, id) is some(round)
    and round.is_under_way()
    and round_rules.has_seat(round, member_id)
}

pub spec fn leaves_people_alone(was: State, now: State) -> Bool {
  identical(now.names, was.names) and identical(now.workshops, was.workshops)
}

// It's still the same round, in which an apprentice has the member's seat and everyone else has
// their own. No other workshop's round changes.
pub spec fn gives_seat_to_apprentice(was: State, now: State, id: Str, member_id: Str) -> Bool {
  (some(earlier), some(round)) = (saved_round(was, id), saved_round(now, id)) else return false
  now.rounds.differs_only_at(was.rounds, id)
    and identical(was.rounds.row(id), some(Private(id, earlier)))
    and identical(now.rounds.row(id), some(Private(id, round)))
    and earlier.is_under_way()
    and round.number == earlier.number
    and not round.is_called_off
    and every_seat(place => {
      round.seat(place).holder == without(member_id, earlier.seat(place).holder)
    })
}

spec fn without(member_id: Str, holder: Holder) -> Holder {
  if holder == :person(member_id) { :apprentice } else { holder }
}

// The hand-over, and the apprentices' moves that follow it, keep these saved rules.
pub spec fn obeys_round_rules(was: State, now: State, id: Str, user_id: Str) -> Bool {
  (some(earlier), some(round)) = (saved_round(was, id), saved_round(now, id)) else return false
  round_rules.keeps_past(earlier, round)
    and round_rules.moves_only_for(user_id, earlier, round)
    and round_rules.keeps_to_one_seat(earlier, round)
    and round_rules.counts_passes(earlier, round)
}

// If the apprentices finish the round, its rug is added. No other rug changes.
pub spec fn adds_rug_if_finished(was: State, now: State, id: Str) -> Bool {
  round = saved_round(now, id) else return false
  if not round.is_finished() { return identical(now.rugs, was.rugs) }
  now.rugs.differs_only_at(was.rugs, (id, round.number))
    and was.rugs.row((id, round.number)) is none
    and now.rugs.row((id, round.number)) is some(rug)
    and identical(rug.round, round)
    and rug.round == round
}

// If they finish it while a commission is open, its rug fills the next place, and the commission is
// recorded if that ends it. No other commission or record changes.
pub spec fn fills_commission_if_finished(was: State, now: State, id: Str) -> Bool {
  round_was = saved_round(was, id) else return false
  round_now = saved_round(now, id) else return false
  is_same = identical(now.commissions, was.commissions)
    and identical(now.ended_commissions, was.ended_commissions)
  earlier = was.commissions.row(id) else return is_same
  if not round_now.is_finished() or has_ended(earlier) { return is_same }

  later = now.commissions.row(id) else return false
  change = Change { is_by_host: false, was: earlier, now: later, round_was, round_now }
  now.commissions.differs_only_at(was.commissions, id)
    and later.number == earlier.number
    and later.last_round is not none
    and commission_rules.keeps_terms(change)
    and commission_rules.has_one_second_chance(change)
    and commission_rules.counts_each_round(change)
    and if has_ended(later) {
      now.ended_commissions.differs_only_at(was.ended_commissions, (id, later.number))
        and was.ended_commissions.row((id, later.number)) is none
        and identical(now.ended_commissions.row((id, later.number)), some(later))
        and now.ended_commissions.row((id, later.number)) == later
    } else {
      identical(now.ended_commissions, was.ended_commissions)
    }
}
