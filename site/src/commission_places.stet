// A commission's four places, and its total against the goal.
import ../../share/rug_sizes { RugSize }
import ../../src/commissions { Scored, Tally }
import ../../src/rugs { Summary }
import ./rug_picture { RugPicture }

pub view Total(tally: Tally) {
  <div class="commission-total">
    <p class="score"><strong>"{tally.total}"</strong>" toward a goal of {tally.goal}"</p>
    <progress
      aria-label="The total against the goal"
      max="{tally.goal}"
      value="{tally.total}"
    ></progress>
  </div>
}

pub view Places(workshop_id: Str, tally: Tally, rugs: List<Summary>, is_open: Bool) {
  <ol class="places" aria-label="Its four places">
    for i, size in tally.kind.sizes key i {
      is_next = is_open and i == tally.places.size
      <li aria-current={if is_next { "step" }}>
        match tally.places.get(i) {
          some(some(rug)) => <FilledPlace workshop_id={workshop_id} rug={rug} rugs={rugs}/>
          some(none) => <BarePlace size={size} label="Called off: 0"/>
          none => <BarePlace size={size} label={if is_next { "Next" } else { "Not woven" }}/>
        }
      </li>
    }
  </ol>
}

view FilledPlace(workshop_id: Str, rug: Scored, rugs: List<Summary>) {
  <a class="place" href="/workshops/{workshop_id}/rugs/{rug.round_number}">
    if rugs.first_where(it => it.round_number == rug.round_number) is some(shown) {
      <RugPicture rows={shown.rows} width={shown.width}/>
    }
    <small>{rug.size.title}</small>
    <strong>"{rug.score} of {rug.size.perfect_score()}"</strong>
  </a>
}

view BarePlace(size: RugSize, label: Str) {
  <div class="place bare">
    <RugPicture rows={[[], [], []]} width={size.width}/>
    <small>{size.title}</small>
    <strong>{label}</strong>
  </div>
}

pub view SetAsideLink(workshop_id: Str, rug: Scored) {
  <a href="/workshops/{workshop_id}/rugs/{rug.round_number}">
    "Set aside: {rug.size.title}, {rug.score}"
  </a>
}
