// A knotter's own loom and hints, and their answer to the line that's been sung.
import icons { Icon }
import ../../share/board_shape { Board, OwnLoom }
import ../../share/knots { Answer, Line }
import ../../src/game { Turn }
import ./knot_views { HintRow, LineKnots, LoomRow, Ruler }
import ./title { Title }
import ./wording

pub view KnotterView(board: Board, loom: OwnLoom, turn: Turn) {
  live width = loom.hints.size
  live unanswered = board.song.get(loom.answers.size)
  live is_full = loom.knots.size == @width

  fn answer(choice: Answer) { await Server.game.answer(turn, choice) }

  <div class="loom own">
    <header>
      <h2>"Your loom"</h2>
      <p>"{loom.knots.size} of {@width} knots tied"</p>
    </header>
    <div class="warp">
      <span class="row-name">"Hints"</span>
      <HintRow hints={loom.hints}/>
      <span class="row-name">"Loom"</span>
      <LoomRow knots={loom.knots} width={@width} coming={@unanswered}/>
      <Ruler width={@width}/>
    </div>
    <p class="tip">
      "Your row is {board.size.stretch_count} stretches of two to four knots, and the color changes with each. No stretch has two hints."
    </p>
  </div>

  <div class="card turn" class.yours={@unanswered is not none} tabindex="-1">
    <div class="call" role="status">
      if @unanswered is some(line) {
        <p class="eyebrow">
          "Line {board.song.size} of {board.max_lines} · {wording.name_of(board.seat(:caller).player)} sings"
        </p>
        <p class="words" key={board.song.size}>{line.words()} <LineKnots line={line}/></p>
        <p class="muted">{effect(line, loom.knots.size, @width)}</p>
      } else {
        <p class="waiting">{wording.waiting(board)}</p>
      }
    </div>
    if @unanswered is not none {
      <Title text="Your turn"/>
      <div class="answers">
        if not @is_full {
          <button class="primary" on.click={await answer(:tie)}>
            <Icon name={icons.spool}/>"Tie it"
          </button>
        }
        <button on.click={await answer(:sit_out)}><Icon name={icons.coffee}/>"Sit out"</button>
      </div>
    }
  </div>
}

// What tying this line would do to a row that has `tied` knots.
fn effect(line: Line, tied: Size, width: Size) -> Text {
  (first, last) = (tied + 1, min(tied + line.count, width))
  if first > last {
    return "Your row is full. Sit out, and the others won't be able to tell."
  }

  knots: Text = if first == last { "knot {first}" } else { "knots {first} to {last}" }
  "Was it meant for you? Tying makes {knots} {line.dye.name}."
}
