// A round that's under way. Everyone has the song and the seats, and the rest depends on their own.
import ../../share/board_shape { Board }
import ../../share/knots { Answer }
import ../../src/commissions { Open }
import ../../src/game { Turn }
import ../../src/workshops { Details }
import ./caller_view { CallerView }
import ./knot_views { LineKnots }
import ./knotter_view { KnotterView }
import ./open_commission { CommissionLine }
import ./seats { Seats }
import ./singing

pub view RoundView(workshop: Details, board: Board, open: Open?) {
  live turn = Turn {
    workshop_id: workshop.id,
    round_number: board.round_number,
    line_number: board.song.size,
  }

  live is_listening = board.sight is :listener

  // A seat's screen starts at the top, and on a phone the button that took it is well below.
  task show_taken_seat {
    loop {
      await until @is_listening
      await until not @is_listening
      Window.scroll("html", 0, 0)
    }
  }

  <div class="round">
    if open is some(commission) { <CommissionLine open={commission}/> }
    <Song board={board}/>
    match board.sight {
      :caller(looms) => <CallerView board={board} looms={looms} turn={@turn}/>
      :knotter(loom) => <KnotterView board={board} loom={loom} turn={@turn}/>
      :listener => {
        <p class="empty">
          "You're listening to this round. "
          if board.places_to_take.is_empty() {
            "You'll have a seat in the next one."
          } else {
            "You can take a seat from an apprentice, below."
          }
        </p>
      }
    }
    <Seats workshop={workshop} board={board}/>
  </div>
}

view Song(board: Board) {
  live own_answers: List<Answer> = if board.sight is :knotter(loom) {
    copy loom.answers
  } else {
    []
  }

  live lines_left = board.max_lines - board.song.size

  task play_each_line {
    restart on @lines_left

    if board.song.last() is some(line) { singing.play(line) }
  }

  <div class="song">
    <header>
      <h2>"The song"</h2>
      <p class="muted">"{@lines_left} of {board.max_lines} lines left"</p>
    </header>
    <ol>
      for i in 0..board.max_lines {
        if board.song.get(i) is some(line) {
          <li class="sung" aria-current={if i == board.song.size - 1 { "step" }}>
            <LineKnots line={line}/>
            <span>{line.words()}</span>
            if @own_answers.get(i) is some(answer) {
              <small class={answer.name}>
                if answer is :tie { "tied" } else { "sat out" }
              </small>
            }
          </li>
        } else {
          <li class="unsung" aria-hidden="true">"{i + 1}"</li>
        }
      }
    </ol>
  </div>
}
