// A workshop's own screen, which has the round that's under way, or else gets ready for the next.
import ../../src/game
import ../../src/workshops { Details }
import ./layout { Shell }
import ./people { People }
import ./round_view { RoundView }
import ./start_form { StartForm }

view WorkshopScreen(id: Text) at "/workshops/{id}" in Shell {
  live workshop = await Server.workshops.details(id)
  live stage = await Server.game.stage(id)

  <title>{@workshop.name}</title>
  <header>
    <h1>{@workshop.name}</h1>
    if @stage is :under_way(board) {
      <span class="badge">"Round {board.round_number} · {board.size.title}"</span>
    }
  </header>
  if @stage is :under_way(board) {
    <RoundView key={board.round_number} workshop={@workshop} board={board}/>
  } else {
    <Lobby workshop={@workshop}/>
  }
}

view Lobby(workshop: Details) {
  <div class="lobby">
    if workshop.you_are_host {
      <StartForm workshop={workshop}/>
    } else {
      <div class="card stack">
        <h2>"Take up your wool"</h2>
        <p class="waiting" role="status">
          "Waiting for {workshop.members[0].name} to pick a caller and start a round."
        </p>
      </div>
    }
    <People workshop={workshop}/>
  </div>
}
