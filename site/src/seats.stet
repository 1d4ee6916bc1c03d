// Who sits where in a round, and whom it's waiting for.
import icons { Icon }
import widgets/dialog
import ../../src/board { Board, Player }
import ../../src/game
import ../../src/round { Place }
import ../../src/workshops { Details }
import ./people { MemberAvatar }
import ./wording

pub view Seats(workshop: Details, board: Board) {
  live is_callers_turn = board.knotters.all(knotter => knotter.has_answered)

  fn hand_over(place: Place) {
    round_number = board.round_number
    detail = "An apprentice will play it for the rest of this round."
    if await dialog.confirm("Hand this seat over?", detail: detail, accept: "Hand it over") {
      await Server.game.hand_over(workshop.id, round_number, place)
    }
  }

  <ul class="seats" aria-label="Seats" tabindex="-1">
    <SeatTile
      player={board.caller}
      status={if @is_callers_turn { "Caller · Choosing a line" } else { "Caller · Listening" }}
      is_awaited={@is_callers_turn}
      you_are_host={workshop.you_are_host}
      on.hand_over={await hand_over(:caller)}
    />
    for i, knotter in board.knotters key i {
      <SeatTile
        player={knotter.player}
        status="Loom {i + 1} · {knotter_status(@is_callers_turn, knotter.has_answered)}"
        is_awaited={not knotter.has_answered}
        you_are_host={workshop.you_are_host}
        on.hand_over={await hand_over(:loom(i))}
      />
    }
  </ul>
}

table knotter_status(is_callers_turn: Bool, has_answered: Bool) -> Str {
  true | _     => "Ready"
  _    | true  => "Answered"
  _    | false => "Deciding"
}

view SeatTile(player: Player, status: Str, is_awaited: Bool, you_are_host: Bool, on.hand_over) {
  <li class.awaited={is_awaited}>
    if player.is_apprentice {
      <span class="apprentice"><Icon name={icons.bird}/></span>
    } else {
      <MemberAvatar name={player.name}/>
    }
    <div>
      <strong class="who">{wording.name_of(player)}</strong>
      <small>{status}</small>
    </div>
    if player.is_you or (you_are_host and not player.is_apprentice) {
      <button
        class="ghost small"
        aria-label="Hand over {player.name}'s seat"
        on.click={await on.hand_over()}
      >
        "Hand over"
      </button>
    }
  </li>
}
