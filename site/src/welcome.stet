// What a visitor sees: what the game is, and the ways in.
import router
import ../../share/knots { Dye, Line, weave }
import ../../src/account
import ./how_to_play { HowToPlay }
import ./layout { Field }
import ./rug_picture { RugPicture }
import ./sign_in { SignInForm }

const sample_song = [
  Line { count: 2, dye: :gold },
  Line { count: 3, dye: :blue },
  Line { count: 2, dye: :white },
  Line { count: 3, dye: :red },
  Line { count: 2, dye: :gold },
  Line { count: 3, dye: :green },
  Line { count: 2, dye: :white },
  Line { count: 3, dye: :blue },
]

const sample_width = 13

const sample_rows: List<List<Dye>> = [
  weave(sample_song, [:sit_out, :sit_out, :tie, :tie, :tie, :tie, :sit_out, :tie], sample_width),
  weave(sample_song, [:sit_out, :tie, :tie, :tie, :tie, :tie, :sit_out, :sit_out], sample_width),
  weave(sample_song, [:tie, :tie, :tie, :tie, :tie, :sit_out, :tie, :sit_out], sample_width),
]

pub view Welcome() {
  <main class="flow">
    <div class="welcome">
      <div class="pitch">
        <p class="eyebrow">"A cooperative game for up to four friends"</p>
        <h1>"One Song, Three Looms"</h1>
        <p>
          "The caller sees three rows of knots, and has one song to teach them all. Everyone hears every line. Which were meant for you?"
        </p>
        <RugPicture rows={sample_rows} width={sample_width}/>
      </div>
      <div class="stack">
        <GuestForm/>
        <SignInForm/>
      </div>
    </div>
    <section>
      <h2>"How to play"</h2>
      <HowToPlay/>
    </section>
  </main>
}

view GuestForm() {
  live is_invited = router.segments().first() == "join"

  <form class="card sign-in" on.submit={await Server.account.enter_as_guest(form)}>
    <h2>
      if @is_invited { "You're invited to play" } else { "Play right away" }
    </h2>
    <Field label="What shall we call you?" name="name" required autocomplete="nickname"/>
    <button class="primary">"Play as a guest"</button>
  </form>
}
