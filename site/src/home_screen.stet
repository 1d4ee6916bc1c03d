// The first screen lists a person's workshops, and opens a new one.
import ../../src/workshops
import ./layout { Field, Shell }

view HomeScreen() at "/" in Shell {
  live mine = await Server.workshops.mine()

  <h1>"Your workshops"</h1>
  if @mine.is_empty() { <p class="empty">"You aren't in a workshop yet."</p> }
  <ul class="list">
    for workshop in @mine {
      <li><div>{workshop.name}<small>{workshop.member_names.join(", ")}</small></div></li>
    }
  </ul>
  <form
    class="card"
    on.submit={
      _ = await Server.workshops.open(form)
      form.reset()
    }
  >
    <Field label="Workshop name" name="name" required autocomplete="off"/>
    <button class="primary">"Open a workshop"</button>
  </form>
}
