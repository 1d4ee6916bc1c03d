// What an invitation's link opens. Nobody joins just by following it.
import router
import ../../src/workshops
import ./layout { Shell }
import ./rug_picture { BareRug }
import ./title { Title }

view InvitationScreen(code: Text) at "/join/{code}" in Shell {
  live invitation = await Server.workshops.read_invitation(code)

  <Title text="You're invited"/>
  <div class="card invitation">
    <BareRug/>
    <p class="eyebrow">"{@invitation.host_name} invites you to"</p>
    <h1>{@invitation.workshop_name}</h1>
    match @invitation.welcome {
      :has_room => {
        <button
          class="primary"
          on.click={
            id = await Server.workshops.join(code)
            router.replace("/workshops/{id}")
          }
        >
          "Take a seat"
        </button>
      }
      :already_in(id) => <a class="button primary" href="/workshops/{id}">"Go back to your seat"</a>
      :full => <p class="alert warning">"This workshop is full. It holds four people."</p>
    }
  </div>
}
