// The caller's three patterns and looms, and the controls that make up the next line.
import icons { Icon }
import ../../share/board_shape { Board, Player, WatchedLoom }
import ../../share/knots { Count, Dye, Line, count_matches, count_word, max_count }
import ../../src/game { Turn }
import ./knot_views { Knot, LineKnots, LoomRow, PatternRow }
import ./title { Title }
import ./wording

pub view CallerView(board: Board, looms: List<WatchedLoom>, turn: Turn) {
  var count: Count = 3
  var dye: Dye? = none
  live chosen = @dye.map(it => Line { count: @count, dye: it })
  live may_sing = board.is_callers_turn()

  fn sing() {
    line = @chosen else return
    await Server.game.sing(Turn { ..turn, line_number: turn.line_number + 1 }, line)
    @dye = none
  }

  <div class="calling">
    <div class="looms">
      for i, loom in looms key i {
        <Watched
          loom={loom}
          knotter={board.seat(:loom(i)).player}
          coming={if @may_sing { @chosen } else { none }}
        />
      }
    </div>
    <div class="card turn composer" class.yours={@may_sing} tabindex="-1">
      <div class="call" role="status">
        if @may_sing {
          <Title text="Your turn"/>
          <p class="eyebrow">"Line {board.song.size + 1} of {board.max_lines} · Your turn"</p>
          <p class="muted wide-only">
            "All three hear it, so look for a stretch that looms share."
          </p>
        } else if board.song.last() is some(line) {
          <p class="eyebrow">
            "Line {board.song.size} of {board.max_lines} · "
            if board.is_caller_new { "Sung before you sat down" } else { "You sang" }
          </p>
          <p class="words">{line.words()} <LineKnots line={line}/></p>
          <p class="waiting">{wording.waiting(board)}</p>
        }
      </div>
      if @may_sing {
        <CountPicker count={edit @count}/>
        <DyePicker dyes={board.size.dyes()} dye={edit @dye}/>
        <button class="primary sing" disabled={@chosen is none} on.click={await sing()}>
          <Icon name={icons.music}/>
          if @chosen is some(line) { "Sing {line.words()}" } else { "Pick a color" }
        </button>
      }
    </div>
  </div>
}

view Watched(loom: WatchedLoom, knotter: Player, coming: Line?) {
  live right = count_matches(loom.knots, loom.pattern)

  <div class="loom">
    <header>
      <h2>{wording.name_of(knotter)}</h2>
      if loom.answers.last() is some(answer) {
        <span class="last-answer {answer.name}">
          if answer is :tie { "Tied" } else { "Sat out" } " line {loom.answers.size}"
        </span>
      }
      <p>
        "{@right} right, {loom.knots.size - @right} wrong, {loom.pattern.size - loom.knots.size} to go"
      </p>
    </header>
    <div class="warp">
      <span class="row-name">"Pattern"</span>
      <PatternRow pattern={loom.pattern} passed={loom.knots.size}/>
      <span class="row-name">"Loom"</span>
      <LoomRow knots={loom.knots} width={loom.pattern.size} coming={coming} pattern={loom.pattern}/>
    </div>
  </div>
}

view CountPicker(edit count: Count) {
  <div class="picker" role="group" aria-label="How many knots">
    for choice in 1..=max_count {
      <button
        aria-label={count_word(choice)}
        aria-pressed={@count == choice}
        on.click={@count = choice}
      >
        "{choice}"
      </button>
    }
  </div>
}

view DyePicker(dyes: List<Dye>, edit dye: Dye?) {
  <div class="picker" role="group" aria-label="Which color">
    for choice in dyes {
      <button aria-label={choice.name} aria-pressed={@dye == choice} on.click={@dye = choice}>
        <Knot dye={choice}/>
      </button>
    }
  </div>
}
