// Makes a board, which is all that one person is sent about a round that's under way.
import ../share/apprentice_names
import ../share/board_shape { Board, Knotter, Player }
import ../share/limits { LoomIndex }
import ../share/seating { Place }
import ./access
import ./member_names { MemberNames }
import ./round { Holder, Round }
import ./sight

pub fn for_person(round: Round, names: MemberNames, user_id: Str) -> Board {
  caller = round.seat(:caller)
  Board {
    round_number: round.number,
    size: round.design.size,
    max_lines: round.design.max_lines,
    song: round.song,
    caller: player(caller.holder, :caller, names, user_id),
    is_caller_new: caller.taken_after == caller.lines_played,
    caller_times_passed: caller.times_passed,
    knotters: [
      knotter(round, 0, names, user_id),
      knotter(round, 1, names, user_id),
      knotter(round, 2, names, user_id),
    ],
    sight: sight.of_person(round, user_id),
    places_to_take: access.places_to_take(round, user_id),
  }
}

fn knotter(round: Round, loom: LoomIndex, names: MemberNames, user_id: Str) -> Knotter {
  seat = round.seat(:loom(loom))
  Knotter {
    player: player(seat.holder, :loom(loom), names, user_id),
    has_answered: round.has_answered(loom),
    times_passed: seat.times_passed,
  }
}

pub fn player(holder: Holder, place: Place, names: MemberNames, user_id: Str) -> Player {
  match holder {
    :person(id) => Player { name: names.get(id) else "", is_you: id == user_id }
    :apprentice => Player { name: apprentice_at(place), is_apprentice: true }
  }
}

fn apprentice_at(place: Place) -> Str {
  if place is :loom(index) { apprentice_names.knotters[index] } else { apprentice_names.caller }
}
