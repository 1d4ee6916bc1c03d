// The story of one rug, for talking over afterward: who tied what, and a song that would have
// worked.
import fields
import extra/data_table
import ../../share/knots { count_matches, weave }
import ../../src/rugs { Story }
import ./knot_views { LineKnots }
import ./layout { Shell }
import ./result { Result }
import ./title { Title }
import ./wording

view RugScreen(id: Text, round_number: Int) at "/workshops/{id}/rugs/{round_number}" in Shell {
  live story = await Server.rugs.story(id, round_number)
  var lines: Int = @story.song.size

  <Title text="Round {round_number}"/>
  <header>
    <hgroup>
      <h1>"How round {round_number} went"</h1>
      <p>"Sung by {wording.credit(@story.caller_credits)}"</p>
    </hgroup>
    <a class="button" href="/workshops/{id}">"Back to the workshop"</a>
  </header>
  <Result story={@story} lines={@lines} shows_hints={true}>
    <label class="replay">
      "Replay the looms"
      <input
        type="range"
        aria-label="Replay the looms"
        min="0"
        max="{@story.song.size}"
        value={edit @lines}
      />
      <small>
        if @story.song.get(@lines - 1) is some(line) {
          "After line {@lines} of {@story.song.size}, {line.words()}"
        } else {
          "Before the first line"
        }
      </small>
    </label>
  </Result>
  <section class="line-by-line">
    <h2>"Line by line"</h2>
    <LineTable story={@story}/>
  </section>
  <section class="song">
    <header><h2>"One song for a perfect rug"</h2></header>
    <ol>
      for i, line in @story.perfect_song key i {
        <li class="sung"><LineKnots line={line}/><span>{line.words()}</span></li>
      }
    </ol>
  </section>
}

data LineRow { number: Int, words: Text, first: Text, second: Text, third: Text }
LineRow is fields.Fields

view LineTable(story: Story) {
  live rows = List.filled_by(story.song.size, i => LineRow {
    number: i + 1,
    words: story.song[i].words(),
    first: outcome(story, 0, i),
    second: outcome(story, 1, i),
    third: outcome(story, 2, i),
  })

  live credits = story.looms.map(loom => wording.credit(loom.credits))
  live columns = [
    data_table.column("words", "Line", sortable: false),
    data_table.column("first", @credits[0], sortable: false),
    data_table.column("second", @credits[1], sortable: false),
    data_table.column("third", @credits[2], sortable: false),
  ]

  live table = data_table.table(@rows, row => "{row.number}", @columns)

  <data_table.Table table={@table} label="Line by line">
    view cell(row, field) {
      text = @table.cell_text(row, field)
      if field == "words" {
        <span class="sung-line">
          "{row.number}. {text}" <LineKnots line={story.song[row.number - 1]}/>
        </span>
      } else {
        <span class.muted={text == sat_out}>{text}</span>
      }
    }
  </data_table.Table>
}

const sat_out = "Sat out"

// What one line did to one loom.
fn outcome(story: Story, loom: Int, line: Int) -> Text {
  (answers, pattern) = (story.looms[loom].answers, story.looms[loom].pattern)
  if answers[line] is :sit_out { return sat_out }
  before = weave(story.song[..line], answers, pattern.size)
  after = weave(story.song[..line + 1], answers, pattern.size)
  matched = count_matches(after, pattern) - count_matches(before, pattern)
  "Tied {after.size - before.size}, with {matched} right"
}
