// Who sits where in a round, and whom it's waiting for.
import icons { Icon }
import widgets/dialog
import ../../share/seating { Place }
import ../../src/board { Board, Player }
import ../../src/game
import ../../src/workshops { Details }
import ./people { MemberAvatar }
import ./wording

pub view Seats(workshop: Details, board: Board) {
  live is_callers_turn = board.knotters.all(knotter => knotter.has_answered)

  <ul class="seats" aria-label="Seats" tabindex="-1">
    <SeatTile
      key={board.caller_times_passed}
      workshop={workshop}
      board={board}
      place={:caller}
      player={board.caller}
      times_passed={board.caller_times_passed}
      status={if @is_callers_turn { "Choosing a line" } else { "Listening" }}
      is_awaited={@is_callers_turn}
    />
    for i, knotter in board.knotters key i {
      <SeatTile
        key={knotter.times_passed}
        workshop={workshop}
        board={board}
        place={:loom(i)}
        player={knotter.player}
        times_passed={knotter.times_passed}
        status={knotter_status(@is_callers_turn, knotter.has_answered)}
        is_awaited={not knotter.has_answered}
      />
    }
  </ul>
}

table knotter_status(is_callers_turn: Bool, has_answered: Bool) -> Str {
  true | _     => "Ready"
  _    | true  => "Answered"
  _    | false => "Deciding"
}

// Each starts over when its seat changes hands, so that a question about one holder is dropped.
view SeatTile(
  workshop: Details,
  board: Board,
  place: Place,
  player: Player,
  times_passed: Int,
  status: Str,
  is_awaited: Bool,
) {
  live title: Text = if place is :loom(i) { "Loom {i + 1}" } else { "Caller" }

  fn hand_over() {
    (round_number, seen) = (board.round_number, times_passed)
    detail = "An apprentice will play it until someone takes it, or the round is over."
    if await dialog.confirm("Hand this seat over?", detail: detail, accept: "Hand it over") {
      await Server.game.hand_over(workshop.id, round_number, place, seen)
    }
  }

  <li class.awaited={is_awaited}>
    if player.is_apprentice {
      <span class="apprentice"><Icon name={icons.bird}/></span>
    } else {
      <MemberAvatar name={player.name}/>
    }
    <div>
      <strong class="who">{wording.name_of(player)}</strong>
      <small>"{@title} · {status}"</small>
    </div>
    if board.places_to_take.has(place) {
      <button
        class="small"
        aria-label="Take this seat: {@title}"
        on.click={await Server.game.take_seat(workshop.id, board.round_number, place)}
      >
        "Take this seat"
      </button>
    } else if player.is_you or (workshop.you_are_host and not player.is_apprentice) {
      <button
        class="ghost small"
        aria-label="Hand over {player.name}'s seat"
        on.click={await hand_over()}
      >
        "Hand over"
      </button>
    }
  </li>
}
