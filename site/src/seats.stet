// Who sits where in a round, and whom it's waiting for.
import icons { Icon }
import widgets/dialog
import ../../share/board_shape { Board, ShownSeat }
import ../../share/seating { Place, all_places }
import ../../src/game
import ../../src/workshops { Details }
import ./people { MemberAvatar }
import ./wording

pub view Seats(workshop: Details, board: Board) {
  <ul class="seats" aria-label="Seats" tabindex="-1">
    for i, place in all_places key i {
      seat = board.seat(place)
      <SeatTile
        key={seat.times_passed}
        workshop={workshop}
        board={board}
        place={place}
        seat={seat}
      />
    }
  </ul>
}

table status_of(place: Place, is_awaited: Bool, is_callers_turn: Bool) -> Str {
  :caller  | true  | _     => "Choosing a line"
  :caller  | false | _     => "Listening"
  :loom(_) | true  | _     => "Deciding"
  :loom(_) | false | true  => "Ready"
  :loom(_) | false | false => "Answered"
}

// Each starts over when its seat changes hands, so that a question about one holder is dropped.
view SeatTile(workshop: Details, board: Board, place: Place, seat: ShownSeat) {
  live player = seat.player
  live title: Text = if place is :loom(i) { "Loom {i + 1}" } else { "Caller" }
  live status = status_of(place, seat.is_awaited, board.is_callers_turn())

  fn hand_over() {
    (round_number, seen) = (board.round_number, seat.times_passed)
    detail = "An apprentice will play it until someone takes it, or the round is over."
    if await dialog.confirm("Hand this seat over?", detail: detail, accept: "Hand it over") {
      await Server.game.hand_over(workshop.id, round_number, place, seen)
    }
  }

  <li class.awaited={seat.is_awaited}>
    if @player.is_apprentice {
      <span class="apprentice"><Icon name={icons.bird}/></span>
    } else {
      <MemberAvatar name={@player.name}/>
    }
    <div>
      <strong class="who">{wording.name_of(@player)}</strong>
      <small>"{@title} · {@status}"</small>
    </div>
    if board.places_to_take.has(place) {
      <button
        class="small"
        aria-label="Take this seat: {@title}"
        on.click={await Server.game.take_seat(workshop.id, board.round_number, place)}
      >
        "Take this seat"
      </button>
    } else if @player.is_you or (workshop.you_are_host and not @player.is_apprentice) {
      <button
        class="ghost small"
        aria-label="Hand over {@player.name}'s seat"
        on.click={await hand_over()}
      >
        "Hand over"
      </button>
    }
  </li>
}
