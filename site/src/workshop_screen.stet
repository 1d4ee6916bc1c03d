// A workshop's own screen, which has the round that's under way, or else gets ready for the next.
import ../../src/access { Stage }
import ../../src/commissions { Ending, Open }
import ../../src/game
import ../../src/rugs { Story }
import ../../src/workshops { Details }
import ./commission_choice { CommissionChoice }
import ./ended_commissions { CommissionEnding, PastCommissions }
import ./gallery { RugGallery }
import ./layout { Shell }
import ./open_commission { OpenCommission }
import ./people { People }
import ./result { Result }
import ./round_bar { RoundBar }
import ./round_view { RoundView }
import ./start_form { StartForm }
import ./title { Title }

view WorkshopScreen(
  id: Text,
  before: Text? = none,
  ended_before: Text? = none,
) at "/workshops/{id}" in Shell {
  live workshop = await Server.workshops.details(id)
  live stage = await Server.game.stage(id)
  live newest = await Server.rugs.newest(id)
  live gallery = await Server.rugs.gallery(id, before)
  live latest = await Server.commissions.latest(id)
  live history = await Server.commissions.history(id, ended_before)

  live is_playing = @stage is :under_way(_)
  live open = @latest.open

  // A round's start, its result and a new commission are at the top, and the button that led to
  // them may not be.
  task scroll_up {
    loop {
      (was_playing, was_next) = (@is_playing, @latest.next_number)
      await until @is_playing != was_playing or @latest.next_number != was_next
      Window.scroll("html", 0, 0)
    }
  }

  <Title text={@workshop.name}/>
  <header>
    <h1>{@workshop.name}</h1>
    if @stage is :under_way(board) {
      <RoundBar workshop={@workshop} board={board} open={@open}/>
    }
  </header>
  if @stage is :under_way(board) {
    <RoundView key={board.round_number} workshop={@workshop} board={board} open={@open}/>
  } else {
    if @stage is :called_off {
      <p class="alert" role="status">"The host called the last round off."</p>
    }
    if @open is some(open) { <OpenCommission workshop={@workshop} open={open}/> }
    if @latest.ending is some(ending) and is_latest_news(ending, @stage, @newest) {
      <CommissionEnding workshop_id={id} ending={ending}/>
    }
    if @stage is :finished and @newest is some(story) {
      <Result story={story} lines={story.song.size}>
        <a class="button" href="/workshops/{id}/rugs/{story.summary.round_number}">
          "See how it went"
        </a>
      </Result>
    }
    <Lobby workshop={@workshop} open={@open}/>
    if @open is none {
      <CommissionChoice
        workshop={@workshop}
        choices={@history.choices}
        next_number={@latest.next_number}
      />
    }
    <PastCommissions workshop_id={id} history={@history} is_first_page={ended_before is none}/>
    <RugGallery workshop_id={id} gallery={@gallery} is_first_page={before is none}/>
  }
}

// Whether the workshop has yet to move on from this ending. A round that's called off leaves no
// rug, so it can only have been the commission's if that one's last round left none either.
fn is_latest_news(ending: Ending, stage: Stage, newest: Story?) -> Bool {
  newest_rug = newest?.summary.round_number else 0
  if stage is :called_off {
    newest_rug < ending.last_round
  } else {
    newest_rug == ending.last_round
  }
}

view Lobby(workshop: Details, open: Open?) {
  <div class="lobby">
    if open is some(full) and full.next_size is none {
      <div class="card stack">
        <h2>"{full.tally.goal - full.tally.total} short of the goal"</h2>
        <p class="waiting" role="status">
          if workshop.you_are_host {
            "Use the second chance to weave the last rug again, or give up."
          } else {
            "Waiting for {people.host(workshop).name} to use the second chance, or give up."
          }
        </p>
      </div>
    } else if workshop.you_are_host {
      // The form starts over whenever it has someone else to offer as the caller.
      <StartForm key={open?.next_caller_id else ""} workshop={workshop} open={open}/>
    } else {
      <div class="card stack">
        <h2>"Take up your wool"</h2>
        <p class="waiting" role="status">
          "Waiting for {people.host(workshop).name} to pick a caller and start a round."
        </p>
      </div>
    }
    <People workshop={workshop}/>
  </div>
}
