// How the open commission stands, and what its host can decide.
import icons { Icon }
import widgets/dialog
import ../../share/commission_kinds { place_count }
import ../../src/commissions { Open, Scored }
import ../../src/workshops { Details }
import ./commission_places { Places, SetAsideLink, Total }
import ./start_form

pub view OpenCommission(workshop: Details, open: Open) {
  live tally = open.tally

  <div class="card commission" tabindex="-1">
    <header>
      <div><p class="eyebrow">"Commission"</p><h2>{@tally.kind.title}</h2></div>
      if workshop.you_are_host and open.next_size is not none {
        <button class="primary way-on" on.click={start_form.show()}>
          "Set up rug {@tally.places.size + 1} of {place_count}"<Icon name={icons.arrow_down}/>
        </button>
      }
      <Total tally={@tally}/>
    </header>
    <Places workshop_id={workshop.id} tally={@tally} rugs={open.rugs} is_open={true}/>
    <div class="row">
      <p class="row standing" role="status">
        if open.is_within_reach {
          <span class="badge success">"Perfect play could reach the goal"</span>
        } else {
          <span class="badge danger">"The goal is out of reach"</span>
        }
        <span class="badge">
          if open.stamp.has_second_chance { "Second chance left" } else { "Second chance spent" }
        </span>
        if workshop.members.first_where(it => it.id == open.next_caller_id) is some(caller) {
          <span class="badge who">
            if caller.is_you { "Your turn to call" } else { "{caller.name}'s turn to call" }
          </span>
        }
      </p>
      if @tally.set_aside is some(rug) { <SetAsideLink workshop_id={workshop.id} rug={rug}/> }
      if workshop.you_are_host {
        <div class="row end">
          if open.rug_to_set_aside is some(rug) {
            <button
              class.primary={open.next_size is none}
              on.click={await set_aside(workshop.id, open, rug)}
            >
              "Use the second chance"
            </button>
          }
          <button class="ghost" on.click={await give_up(workshop.id, open)}>"Give up"</button>
        </div>
      }
    </div>
  </div>
}

// During a round, this is all that there's room for.
pub view CommissionLine(open: Open) {
  live tally = open.tally

  <p class="muted commission-line">
    "{@tally.kind.title} · Rug {@tally.places.size + 1} of {place_count} · {@tally.total} toward {@tally.goal}"
  </p>
}

// Each of these sends the commission as it stood when the host was asked.

fn set_aside(workshop_id: Str, open: Open, rug: Scored) {
  question = "Set aside the {rug.size.title.lower_ascii()} that scored {rug.score}?"
  detail = "The total drops to {open.tally.total - rug.score}, and its place is woven again with a new deal, for better or worse. This spends your only second chance."
  if await dialog.confirm(question, detail: detail, accept: "Set it aside") {
    await Server.commissions.set_aside(workshop_id, open.stamp)
  }
}

fn give_up(workshop_id: Str, open: Open) {
  question = "Give up on this commission?"
  detail: Text = if open.next_size is none {
    "It will have fallen short, with {open.tally.total}."
  } else if open.tally.places.is_empty() and open.stamp.has_second_chance {
    "No round has been started, so it will leave no record."
  } else {
    "It will be listed as given up, with {open.tally.total}."
  }

  if await dialog.confirm(question, detail: detail, accept: "Give it up", is_destructive: true) {
    await Server.commissions.give_up(workshop_id, open.stamp)
  }
}
