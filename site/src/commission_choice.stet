// The commissions that the host can take.
import ../../src/commissions { Choice }
import ../../src/workshops { Details }
import ./people

pub view CommissionChoice(workshop: Details, choices: List<Choice>, next_number: Int) {
  <section class="commission-choice">
    <header>
      <h2>"Take a commission"</h2>
      <p class="muted who">
        "Four rugs toward one goal."
        if not workshop.you_are_host { " {people.host(workshop).name} chooses, as the host." }
      </p>
    </header>
    <ul class="tiles">
      for choice in choices key choice.kind.name {
        kind = choice.kind
        <li class="card offer">
          <h3>{kind.title}</h3>
          <small class="muted">{kind.sizes.map(size => Text(size.title)).join(" · ")}</small>
          <p>"Goal: {kind.goal} of {kind.perfect_total()}"</p>
          <div class="row">
            if choice.best_total is some(best) {
              <span class="badge success">"Best: {best}"</span>
            } else {
              <small class="muted">"Not delivered yet"</small>
            }
            if workshop.you_are_host {
              <button
                class="small end"
                aria-label="Take it: {kind.title}"
                on.click={await Server.commissions.take_on(workshop.id, next_number, kind)}
              >
                "Take it"
              </button>
            }
          </div>
        </li>
      }
    </ul>
  </section>
}
