// Every client in a scene has the same address, as friends behind one router do.
import test_tabs
import server/scenarios { TestClient, wait }
import ./account { guest }
import ./game
import ./hosting
import ./main { play }
import ./rugs
import ./workshops

with scenarios

// Someone who plays alone in a workshop of their own.
type Loner { client: TestClient, id: Text, rug_count: Int = 0 }

fn Loner.new(client: TestClient) -> Loner {
  Loner { client, id: client.send(Server.workshops.open("Mill")) }
}

// Two calls make a rug, since apprentices finish a round that has no people.
fn Loner.rush_a_rug(edit self) {
  @client.send(Server.game.start(@id, :apprentice, :doormat))
  @rug_count += 1
  @client.send(Server.game.hand_over(@id, @rug_count, :loom(0)))
}

test "a guest can't fill the server with rugs" {
  play(() => {
    var mal = Loner(guest("mal"))
    for _ in 0..100 {
      mal.rush_a_rug() catch _ {}
    }

    expect mal.client.send(Server.rugs.gallery(mal.id, none)).total < 100
  })
}

test "however many guests and workshops a script uses, rugs come at a bounded pace" {
  set_time_limit(5m)
  (guest_count, workshops_each, pause) = each((1, 20, 0s), (20, 1, 0s), (4, 5, 1m))
  play(() => {
    clients = List.filled_by(guest_count, i => guest("mal{i}"))
    var loners = List.filled_by(guest_count * workshops_each, i => Loner(clients[i % guest_count]))
    began = Clock.now()
    for _ in 0..20 {
      for edit loner in loners {
        loner.rush_a_rug() catch _ {}
      }

      wait(pause)
    }

    seconds = (Clock.now() - began).ms().ceil_div(1000)
    made = loners.sum(it => it.client.send(Server.rugs.gallery(it.id, none)).total)
    expect made <= 300 + seconds and made <= guest_count * (60 + seconds / 30)
  })
}

test "a class of thirty on one network can each play a round a minute" {
  set_time_limit(5m)
  play(() => {
    var pupils = List.filled_by(30, i => Loner(guest("pupil{i}")))
    for _ in 0..15 {
      for edit pupil in pupils { pupil.rush_a_rug() }
      wait(1m)
    }

    expect pupils.all(it => it.client.send(Server.rugs.gallery(it.id, none)).total == 15)
  })
}

test "a host who hurries is told to wait, holds up nobody else, and can then go on" with test_tabs {
  play(() => {
    var ann = Loner(guest("ann")), bo = Loner(guest("bo"))
    for _ in 0..60 { ann.rush_a_rug() }
    for _ in 0..300 { expect ann.rush_a_rug() fails e and e.kind is :invalid }
    bo.rush_a_rug()

    tab = ann.client.open_tab("/workshops/{ann.id}")
    tab.click("Start the round")
    expect tab.is_visible("That's a lot of rounds at once. Try again in a minute.")
    wait(1m)
    tab.click("Start the round")
    expect tab.is_visible("Round 61 · Doormat")
  })
}

// ## Memory

const too_many = "Too many changes are coming from your network. Try again shortly."

test "a script that only repeats \"I'm here\" is refused before it has added 3 MB" {
  set_time_limit(5m)
  play(() => {
    scripts = List.filled_by(32, i => Loner(guest("mal{i}")))

    // Each press that's accepted is remembered for a day, in about 300 bytes.
    for press in 0..10_000 {
      script = scripts[press % 32]
      script.client.send(Server.hosting.stay(script.id)) catch e {
        expect e.message == too_many
        return
      }
    }

    expect false
  })
}
