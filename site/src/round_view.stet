// A round that's under way. Everyone has the song and the seats, and the rest depends on their own.
import avatar { Avatar }
import icons { Icon }
import ../../share/knots { Answer }
import ../../src/board { Board, Player }
import ../../src/game { Turn }
import ../../src/workshops { Details }
import ./caller_view { CallerView }
import ./knot_views { LineKnots }
import ./knotter_view { KnotterView }
import ./wording

pub view RoundView(workshop: Details, board: Board) {
  live turn = Turn {
    workshop_id: workshop.id,
    round_number: board.round_number,
    line_number: board.song.size,
  }

  <div class="round">
    <Song board={board}/>
    match board.sight {
      :caller(looms) => <CallerView board={board} looms={looms} turn={@turn}/>
      :knotter(loom) => <KnotterView board={board} loom={loom} turn={@turn}/>
      :listener => {
        <p class="empty">"You're listening to this round. You'll have a seat in the next one."</p>
      }
    }
    <Seats board={board}/>
  </div>
}

view Song(board: Board) {
  live own_answers: List<Answer> = if board.sight is :knotter(loom) {
    copy loom.answers
  } else {
    []
  }

  live lines_left = board.max_lines - board.song.size

  <div class="song">
    <header>
      <h2>"The song"</h2>
      <p class="muted">"{@lines_left} of {board.max_lines} lines left"</p>
    </header>
    <ol>
      for i in 0..board.max_lines {
        if board.song.get(i) is some(line) {
          <li class="sung" aria-current={if i == board.song.size - 1 { "step" }}>
            <LineKnots line={line}/>
            <span>{line.words()}</span>
            if @own_answers.get(i) is some(answer) {
              <small class={answer.name}>
                if answer is :tie { "tied" } else { "sat out" }
              </small>
            }
          </li>
        } else {
          <li class="unsung" aria-hidden="true">"{i + 1}"</li>
        }
      }
    </ol>
  </div>
}

view Seats(board: Board) {
  live is_callers_turn = board.knotters.all(knotter => knotter.has_answered)

  <ul class="seats" aria-label="Seats">
    <SeatTile
      player={board.caller}
      seat="Caller"
      status={if @is_callers_turn { "Choosing a line" } else { "Listening" }}
      is_awaited={@is_callers_turn}
    />
    for i, knotter in board.knotters key i {
      <SeatTile
        player={knotter.player}
        seat="Loom {i + 1}"
        status={
          if @is_callers_turn {
            "Ready"
          } else if knotter.has_answered {
            "Answered"
          } else {
            "Deciding"
          }
        }
        is_awaited={not knotter.has_answered}
      />
    }
  </ul>
}

view SeatTile(player: Player, seat: Str, status: Str, is_awaited: Bool) {
  <li class.awaited={is_awaited}>
    if player.is_apprentice {
      <span class="apprentice"><Icon name={icons.bird}/></span>
    } else {
      <Avatar name={player.name} aria-hidden="true"/>
    }
    <div>
      <strong class="who">{wording.name_of(player)}</strong>
      <small>"{seat} · {status}"</small>
    </div>
  </li>
}
