// The host picks a caller and a rug, and starts a round.
import icons { Icon }
import ../../share/limits { loom_count, max_members }
import ../../share/rug_sizes { RugSize }
import ../../src/commissions { Open }
import ../../src/game
import ../../src/round { Holder }
import ../../src/workshops { Details }
import ./knot_views { Knot }
import ./people { MemberAvatar }

// This is at the top of the file so that the next round offers the same rug.
var size = RugSize.doormat

// The caller's radio buttons hold a member's id, or this for an apprentice.
const apprentice = "apprentice"

// The focus goes to the caller who is picked, so a keyboard can change that or start the round.
pub fn show() {
  Window.scroll_into_view("start-form")
  Window.focus_match("#start-form :checked", 0)
}

pub view StartForm(workshop: Details, open: Open?) {
  var caller: Text = open?.next_caller_id else people.host(workshop).id
  live may_pick_apprentice = workshop.members.size < max_members
  live friends_at_looms = workshop.members.count(member => member.id != @caller)

  <form
    id="start-form"
    class="card start"
    on.submit={
      picked: Holder = if @caller == apprentice { :apprentice } else { :person(@caller) }
      await Server.game.start(workshop.id, picked, open?.next_size else @size, seen: open?.stamp)
    }
  >
    <h2>"Set up a round"</h2>
    <fieldset class="choices">
      <legend>"Who calls?"</legend>
      for member in workshop.members {
        <CallerChoice id={member.id} name={member.name} caller={edit @caller}>
          <MemberAvatar name={member.name}/>
        </CallerChoice>
      }
      if @may_pick_apprentice {
        <CallerChoice id={apprentice} name="An apprentice" caller={edit @caller}>
          <span class="apprentice"><Icon name={icons.bird}/></span>
        </CallerChoice>
      }
    </fieldset>
    if open?.next_size is some(next) {
      <p class="next-rug">
        "The commission's next rug is a {next.title.lower_ascii()}: {next.width} knots a row, {next.max_lines} lines."
      </p>
    } else {
      <fieldset class="choices sizes">
        <legend>"Which rug?"</legend>
        for choice in RugSize.all { <SizeChoice choice={choice}/> }
      </fieldset>
    }
    <footer class="row">
      <button class="primary">"Start the round"</button>
      if @friends_at_looms < loom_count {
        <p class="muted">
          "Apprentices will work {loom_count - @friends_at_looms} of the 3 looms."
        </p>
      }
    </footer>
  </form>
}

view CallerChoice(id: Str, name: Str, edit caller: Text, children: view()) {
  <label class="choice">
    <input
      type="radio"
      name="caller"
      aria-label="{name} calls"
      checked={@caller == id}
      on.change={@caller = id}
    />
    children()
    <strong class="who">{name}</strong>
  </label>
}

view SizeChoice(choice: RugSize) {
  <label class="choice">
    <input
      type="radio"
      name="size"
      aria-label={choice.title}
      checked={@size == choice}
      on.change={@size = choice}
    />
    <span class="line-knots">
      for dye in choice.dyes() { <Knot dye={dye}/> }
    </span>
    <strong>{choice.title}</strong>
    <small>"{choice.width} knots a row, {choice.max_lines} lines"</small>
  </label>
}
