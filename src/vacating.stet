// All that `game.vacate_seat` does to the saved data. Leaving a workshop changes every table, and
// the saved rules are too slow to prove of that in one piece.
import server/private_rows { Private }
import ./commission_rules { Change, has_ended }
import ./round { Holder, Round }
import ./round_rules
import ./state { State }

pub spec fn passes_seat(
  was: State,
  now: State,
  id: Str,
  member_id: Str,
  a: Round,
  b: Round,
) -> Bool {
  now.rounds.differs_only_at(was.rounds, id)
    and identical(was.rounds.row(id), some(Private(id, a)))
    and identical(now.rounds.row(id), some(Private(id, b)))
    and a.is_under_way()
    and b.number == a.number
    and not b.is_called_off
    and b.caller == without(member_id, a.caller)
    and b.looms[0].knotter == without(member_id, a.looms[0].knotter)
    and b.looms[1].knotter == without(member_id, a.looms[1].knotter)
    and b.looms[2].knotter == without(member_id, a.looms[2].knotter)
}

spec fn without(member_id: Str, seat: Holder) -> Holder {
  if seat == :person(member_id) { :apprentice } else { seat }
}

pub spec fn keeps_round_rules(user_id: Str, a: Round, b: Round) -> Bool {
  round_rules.keeps_past(a, b)
    and round_rules.moves_only_for(user_id, a, b)
    and round_rules.keeps_to_one_seat(a, b)
    and round_rules.counts_passes(a, b)
}

pub spec fn keeps_rug(was: State, now: State, id: Str, b: Round) -> Bool {
  if not b.is_finished() { return identical(now.rugs, was.rugs) }
  now.rugs.differs_only_at(was.rugs, (id, b.number))
    and was.rugs.row((id, b.number)) is none
    and now.rugs.row((id, b.number)) is some(rug)
    and identical(rug.round, b)
    and rug.round == b
}

pub spec fn counts_rug(was: State, now: State, id: Str, a: Round, b: Round) -> Bool {
  is_same = identical(now.commissions, was.commissions)
    and identical(now.ended_commissions, was.ended_commissions)
  earlier = was.commissions.row(id) else return is_same
  if not b.is_finished() or has_ended(earlier) { return is_same }

  later = now.commissions.row(id) else return false
  change = Change { is_by_host: false, was: earlier, now: later, round_was: a, round_now: b }
  now.commissions.differs_only_at(was.commissions, id)
    and later.number == earlier.number
    and later.last_round is not none
    and commission_rules.keeps_terms(change)
    and commission_rules.has_one_second_chance(change)
    and commission_rules.counts_each_round(change)
    and if has_ended(later) {
      now.ended_commissions.differs_only_at(was.ended_commissions, (id, later.number))
        and was.ended_commissions.row((id, later.number)) is none
        and identical(now.ended_commissions.row((id, later.number)), some(later))
        and now.ended_commissions.row((id, later.number)) == later
    } else {
      identical(now.ended_commissions, was.ended_commissions)
    }
}
