// The controls beside a workshop's name while a round is under way.
import icons { Icon }
import widgets/dialog
import ../../share/board_shape { Board }
import ../../src/commissions { Open, Stamp }
import ../../src/game
import ../../src/workshops { Details }
import ./host_requests { HostRequests }
import ./people { People }
import ./singing { SoundSwitch }

pub view RoundBar(workshop: Details, board: Board, open: Open?) {
  var shows_people = false

  <div class="row round-bar">
    <span class="badge">"Round {board.round_number} · {board.size.title}"</span>
    <SoundSwitch/>
    <button class="ghost small" aria-label="People" on.click={@shows_people = true}>
      <Icon name={icons.users}/><span class="wide-only">"People"</span>
    </button>
    if workshop.you_are_host {
      <button
        class="ghost small"
        aria-label="Call off"
        on.click={await call_off(workshop.id, board.round_number, open?.stamp)}
      >
        <Icon name={icons.scissors}/><span class="wide-only">"Call off"</span>
      </button>
    }
  </div>
  if @shows_people {
    <dialog.Dialog aria-label="People in the workshop" on.close={@shows_people = false}>
      <HostRequests/>
      <People workshop={workshop}/>
      <footer><button autofocus on.click={@shows_people = false}>"Close"</button></footer>
    </dialog.Dialog>
  }
}

fn call_off(workshop_id: Str, round_number: Int, seen: Stamp?) {
  question = "Call this round off?"
  cost = match seen?.has_second_chance {
    none => ""
    some(true) => " This spends the commission's second chance, and its place is woven again."
    some(false) => " The second chance is spent, so this fills its place in the commission with 0."
  }

  detail = "It won't be scored, and its patterns won't be shown.{cost}"
  if await dialog.confirm(question, detail: detail, accept: "Call it off", is_destructive: true) {
    await Server.game.call_off(workshop_id, round_number, seen: seen)
  }
}
