// Whom a rug credits with each seat's moves.
import ../share/board_shape { Player }
import ../share/seating { Place }
import ./board
import ./member_names { MemberNames }
import ./round { Holder, Round }

// One player's unbroken run of moves in a seat.
pub data Credit { player: Player, from_line: Int }

pub fn of_seat(round: Round, place: Place, names: MemberNames, user_id: Str) -> List<Credit> {
  var runs = List<Credit>(), previous: Holder? = none
  for line_number in 1..=round.seat(place).lines_played {
    (holder, player) = mover(round, place, line_number, names, user_id)
    if previous != holder { runs.push(Credit { player, from_line: line_number }) }
    previous = holder
  }

  runs
}

// Who made a seat's move for this line. Two people can have had one name, so it gives their id too.
fn mover(
  round: Round,
  place: Place,
  line_number: Int,
  names: MemberNames,
  user_id: Str,
) -> (Holder, Player) {
  for passed in round.hand_overs {
    if passed.place == place and (passed.taken_after else 0) < line_number <= passed.lines_played {
      player = Player { name: passed.name, is_you: passed.user_id == user_id }
      return (:person(passed.user_id), player)
    }
  }

  seat = round.seat(place)
  holder: Holder = if line_number > (seat.taken_after else 0) { seat.holder } else { :apprentice }
  (holder, board.player(holder, place, names, user_id))
}
