// How the latest commission ended, and the list of all that have.
import ../../src/commission { Outcome }
import ../../src/commissions { Ended, Ending, History, Tally }
import ./commission_places { Places, SetAsideLink, Total }

table title_of(outcome: Outcome) -> Str {
  :delivered  => "Delivered"
  :fell_short => "Fell short"
  :given_up   => "Given up"
}

pub view CommissionEnding(workshop_id: Str, ending: Ending) {
  live tally = ending.tally

  <div class="card commission ending" data-outcome={ending.outcome.name}>
    <div role="status">
      <p class="eyebrow">{@tally.kind.title}</p>
      <h2>{title_of(ending.outcome)}</h2>
      <p class="last-words">{last_words(ending.outcome, @tally)}</p>
    </div>
    <Places workshop_id={workshop_id} tally={@tally} rugs={ending.rugs} is_open={false}/>
    <Total tally={@tally}/>
    if @tally.set_aside is some(rug) { <SetAsideLink workshop_id={workshop_id} rug={rug}/> }
  </div>
}

fn last_words(outcome: Outcome, tally: Tally) -> Text {
  margin = (tally.total - tally.goal).abs().with_noun("knot", "knots")
  match outcome {
    :delivered if tally.total == tally.goal =>
      "The rugs are on their way, with not a knot to spare."
    :delivered => "The rugs are on their way, with {margin} to spare."
    :fell_short => "The cart leaves without them, for want of {margin}."
    :given_up => "The looms are cleared, and the wool is put away."
  }
}

pub view PastCommissions(workshop_id: Str, history: History, is_first_page: Bool) {
  if not history.ended.is_empty() {
    <section class="past-commissions">
      <h2>"Past commissions"</h2>
      <ul class="list">
        for ended in history.ended {
          <PastCommission workshop_id={workshop_id} ended={ended}/>
        }
      </ul>
      <div class="row">
        if not is_first_page { <a href="/workshops/{workshop_id}">"Newest commissions"</a> }
        if history.next is some(next) {
          <a class="end" href="/workshops/{workshop_id}?ended_before={next}">"Older commissions"</a>
        }
      </div>
    </section>
  }
}

view PastCommission(workshop_id: Str, ended: Ended) {
  live tally = ended.tally

  <li>
    <div>
      <p class="row summary">
        <strong>{@tally.kind.title}</strong>
        <span class="badge" class.success={ended.outcome is :delivered}>
          {title_of(ended.outcome)}
        </span>
        <span class="end">"{@tally.total} toward {@tally.goal}"</span>
      </p>
      <p class="row rug-links">
        for i, place in @tally.places key i {
          if place is some(rug) {
            <a href="/workshops/{workshop_id}/rugs/{rug.round_number}">
              "{rug.size.title}, {rug.score}"
            </a>
          } else {
            <span class="muted">"Called off, 0"</span>
          }
        }
        if @tally.set_aside is some(rug) { <SetAsideLink workshop_id={workshop_id} rug={rug}/> }
      </p>
    </div>
  </li>
}
