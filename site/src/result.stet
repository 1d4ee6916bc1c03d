// How a round came out: its rug, its score, and each loom beside its pattern.
import ../../share/knots { Dye, count_matches, weave }
import ../../src/rugs { RevealedLoom, Story }
import ./knot_views { HintRow, LoomRow, PatternRow }
import ./rug_picture { RugPicture }
import ./wording

// The looms are shown as they stood after `lines` of the song. `children` go under the score.
pub view Result(story: Story, lines: Int, shows_hints: Bool = false, children: view()) {
  live summary = story.summary

  <div class="result">
    <div class="card verdict">
      <RugPicture rows={@summary.rows} width={@summary.width}/>
      <div role="status">
        <p class="eyebrow">"Round {@summary.round_number} · {@summary.size.title}"</p>
        <h2>{wording.verdict(@summary.score, @summary.out_of)}</h2>
        <p class="score"><strong>"{@summary.score}"</strong>" of {@summary.out_of} knots match"</p>
      </div>
      children()
    </div>
    <div class="looms">
      for i, loom in story.looms key i {
        knots = weave(story.song[..lines], loom.answers, @summary.width)
        <Revealed loom={loom} knots={knots} shows_hints={shows_hints}/>
      }
    </div>
  </div>
}

view Revealed(loom: RevealedLoom, knots: List<Dye>, shows_hints: Bool) {
  <div class="loom">
    <header>
      <h2>{wording.credit(loom.credits)}</h2>
      <p>"{count_matches(knots, loom.pattern)} of {loom.pattern.size} match"</p>
    </header>
    <div class="warp">
      if shows_hints {
        <span class="row-name">"Hints"</span>
        <HintRow hints={loom.hints}/>
      }
      <span class="row-name">"Pattern"</span>
      <PatternRow pattern={loom.pattern}/>
      <span class="row-name">"Loom"</span>
      <LoomRow knots={knots} width={loom.pattern.size} pattern={loom.pattern}/>
    </div>
  </div>
}
