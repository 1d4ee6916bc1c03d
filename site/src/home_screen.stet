// The first screen lists a person's workshops, and has the ways into a new one.
import router
import ../../src/workshops { Listed }
import ./layout { Field, Shell }
import ./rug_picture { BareRug, RugPicture }

view HomeScreen() at "/" in Shell {
  live mine = await Server.workshops.mine()

  <h1>"Your workshops"</h1>
  if @mine.is_empty() {
    <p class="empty">"You aren't in a workshop yet. Open one for your friends, or join theirs."</p>
  } else {
    <ul class="tiles">
      for workshop in @mine { <WorkshopTile workshop={workshop}/> }
    </ul>
  }
  <div class="columns">
    <OpenForm/>
    <JoinForm/>
  </div>
}

view WorkshopTile(workshop: Listed) {
  <li>
    <a class="card tile" href="/workshops/{workshop.id}">
      if workshop.newest_rug is some(rug) {
        <RugPicture rows={rug.rows} width={rug.width}/>
      } else {
        <BareRug/>
      }
      <div class="row">
        <h2>{workshop.name}</h2>
        match workshop.activity {
          :your_turn => <span class="badge primary">"Your turn"</span>
          :playing => <span class="badge">"Playing"</span>
          :resting => {}
        }
      </div>
      <small class="muted">{workshop.member_names.join(", ")}</small>
    </a>
  </li>
}

view OpenForm() {
  <form
    class="card"
    on.submit={
      id = await Server.workshops.open(form)
      router.push("/workshops/{id}")
    }
  >
    <hgroup>
      <h2>"Host a game"</h2>
      <p>"Invite up to three friends, or practice with apprentices."</p>
    </hgroup>
    <Field
      label="Workshop name"
      name="name"
      placeholder="Friday knots"
      required
      autocomplete="off"
    />
    <footer><button class="primary">"Open a workshop"</button></footer>
  </form>
}

view JoinForm() {
  <form
    class="card"
    on.submit={
      id = await Server.workshops.join(form)
      router.push("/workshops/{id}")
    }
  >
    <hgroup>
      <h2>"Join your friends"</h2>
      <p>"Open the link that your host sent, or type its code."</p>
    </hgroup>
    <Field
      label="Invitation code"
      name="code"
      placeholder="K7QM-2X9D-HT4B"
      required
      autocomplete="off"
      autocapitalize="characters"
    />
    <footer><button>"Join with this code"</button></footer>
  </form>
}
