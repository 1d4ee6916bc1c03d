// The rules, for the welcome screen and for the dialog that's at hand during a round.
import ../../share/knots { Line }
import ./knot_views { HintRow, LoomRow, PatternRow }

const three_red = Line { count: 3, dye: :red }

pub view HowToPlay() {
  <ol class="how">
    <li>
      <div class="loom"><PatternRow pattern={[:blue, :blue, :red, :red, :red, :gold, :gold]}/></div>
      <h3>"The caller sings"</h3>
      <p>
        "Only the caller sees the three patterns. They sing lines such as “three red”, and there are too few to serve each loom separately."
      </p>
    </li>
    <li>
      <div class="loom"><HintRow hints={[none, :blue, none, :red, none, none, none]}/></div>
      <h3>"Each knotter decides"</h3>
      <p>
        "You know just a few knots of your own row. Secretly tie the line, or sit it out. The next one waits until all three have answered."
      </p>
    </li>
    <li>
      <div class="loom"><LoomRow knots={[:blue, :blue]} width={7} coming={three_red}/></div>
      <h3>"You score together"</h3>
      <p>
        "Tying adds exactly those knots, up to the row's end, and there's no unpicking. Each knot that matches the pattern is a point."
      </p>
    </li>
  </ol>
  <p class="muted">
    "Talk all you like, but not about patterns, hints or answers. Apprentices fill any empty seats. They trust their hints, guess when none is near, and take a line that's sung twice as meant for them."
  </p>
  <p class="muted">
    "Arrived late, or lost your seat? During a round, anyone with no seat can take an apprentice's, and play on from its next move. If you've had a seat in that round, you can only take the same one back."
  </p>
  <div>
    <h3>"Commissions"</h3>
    <p>
      "To play for a win, the host takes a commission: four rugs, woven in order, whose scores add up toward a goal. Take turns to call. If the total reaches the goal once all four places are filled, it's delivered. The host can give it up between rounds."
    </p>
    <p>
      "Each commission has one second chance. The host can spend it to set the latest rug aside and weave that place again, for better or worse. Calling a round off spends it too, and once it's spent, a round that's called off scores 0. With four rugs short of the goal and no second chance, the commission has fallen short."
    </p>
  </div>
}
