// A workshop's own screen, which has the round that's under way, or else gets ready for the next.
import tab
import ../../src/game
import ../../src/rugs
import ../../src/workshops { Details }
import ./gallery { RugGallery }
import ./host_requests { HostRequests }
import ./layout { Shell }
import ./people { People }
import ./result { Result }
import ./round_bar { RoundBar }
import ./round_view { RoundView }
import ./start_form { StartForm }

view WorkshopScreen(id: Text, before: Text? = none) at "/workshops/{id}" in Shell {
  live workshop = await Server.workshops.details(id)
  live stage = await Server.game.stage(id)
  live newest = await Server.rugs.newest(id)
  live gallery = await Server.rugs.gallery(id, before)

  live is_playing = @stage is :under_way(_)

  // A round's start and its result are at the top, and the button that led to them may not be.
  task scroll_up {
    loop {
      was_playing = @is_playing
      await until @is_playing != was_playing
      Window.scroll("html", 0, 0)
    }
  }

  // A hidden tab doesn't follow changes, but its title should still say when it's your turn.
  task refresh_while_hidden {
    run while not tab.visible

    loop {
      await sleep(5s)
      Server.refresh()
    }
  }

  <title>{@workshop.name}</title>
  <header>
    <h1>{@workshop.name}</h1>
    if @stage is :under_way(board) {
      <RoundBar workshop={@workshop} board={board}/>
    }
  </header>
  <HostRequests workshop={@workshop}/>
  if @stage is :under_way(board) {
    <RoundView key={board.round_number} workshop={@workshop} board={board}/>
  } else {
    if @stage is :called_off {
      <p class="alert" role="status">"The host called the last round off."</p>
    }
    if @stage is :finished and @newest is some(story) {
      <Result story={story} lines={story.song.size}>
        <a class="button" href="/workshops/{id}/rugs/{story.summary.round_number}">
          "See how it went"
        </a>
      </Result>
    }
    <Lobby workshop={@workshop}/>
    <RugGallery workshop_id={id} gallery={@gallery} is_first_page={before is none}/>
  }
}

view Lobby(workshop: Details) {
  <div class="lobby">
    if workshop.you_are_host {
      <StartForm workshop={workshop}/>
    } else {
      <div class="card stack">
        <h2>"Take up your wool"</h2>
        <p class="waiting" role="status">
          "Waiting for {people.host(workshop).name} to pick a caller and start a round."
        </p>
      </div>
    }
    <People workshop={workshop}/>
  </div>
}
