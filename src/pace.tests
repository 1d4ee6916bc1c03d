// Every client in a scene has the same address, as friends behind one router do, unless a proxy
// says otherwise.
import tasks
import test_tabs
import server/scenarios { TestClient, anonymous, stored_rows, wait }
import ../share/knots { Line }
import ./game { Turn }
import ./hosting
import ./main { play, play_with }
import ./rugs
import ./workshops
import ./helpers/friends { member_names }
import ./helpers/people { guest }
import ./helpers/rounds { own_loom, playing, three_red, turn }

with scenarios

// Someone who plays alone in a workshop of their own.
type Loner { client: TestClient, id: Text, rug_count: Int = 0 }

fn Loner.new(client: TestClient) -> Loner {
  Loner { client, id: client.send(Server.workshops.open("Mill")) }
}

// Two calls make a rug, since apprentices finish a round that has no people.
fn Loner.rush_a_rug(edit self) {
  @client.send(Server.game.start(@id, :apprentice, :doormat))
  @rug_count += 1
  @client.send(Server.game.hand_over(@id, @rug_count, :loom(0), 0))
}

test "a guest can't fill the server with rugs" {
  play(() => {
    var mal = Loner(guest("mal"))
    for _ in 0..100 {
      mal.rush_a_rug() catch _ {}
    }

    expect mal.client.send(Server.rugs.gallery(mal.id, none)).total < 100
  })
}

test "however many guests and workshops a script uses, rugs come at a bounded pace" {
  set_time_limit(5m)
  (guest_count, workshops_each, pause) = each((1, 20, 0s), (20, 1, 0s), (4, 5, 1m), (45, 2, 0s))
  play(() => {
    clients = List.filled_by(guest_count, i => guest("mal{i}"))
    var loners = List.filled_by(guest_count * workshops_each, i => Loner(clients[i % guest_count]))
    began = Clock.now()
    for _ in 0..20 {
      for edit loner in loners {
        loner.rush_a_rug() catch _ {}
      }

      wait(pause)
    }

    seconds = (Clock.now() - began).ms().ceil_div(1000)
    made = loners.sum(it => it.client.send(Server.rugs.gallery(it.id, none)).total)
    expect made <= guest_count * (60 + seconds / 30)
    expect made * 2500 <= 3_000_000 + 20_000 * seconds  // A rug takes about that many bytes.
  })
}

test "a class of thirty on one network can each play a round a minute" {
  set_time_limit(5m)
  play(() => {
    var pupils = List.filled_by(30, i => Loner(guest("pupil{i}")))
    for _ in 0..15 {
      for edit pupil in pupils { pupil.rush_a_rug() }
      wait(1m)
    }

    expect pupils.all(it => it.client.send(Server.rugs.gallery(it.id, none)).total == 15)
  })
}

test "a host who hurries is told to wait, holds up nobody else, and can then go on" with test_tabs {
  play(() => {
    var ann = Loner(guest("ann")), bo = Loner(guest("bo"))
    for _ in 0..60 { ann.rush_a_rug() }
    for _ in 0..300 { expect ann.rush_a_rug() fails e and e.kind is :invalid }
    bo.rush_a_rug()

    tab = ann.client.open_tab("/workshops/{ann.id}")
    tab.click("Start the round")
    expect tab.is_visible("That's a lot of rounds at once. Try again in a minute.")
    wait(1m)
    tab.click("Start the round")
    expect tab.is_visible("Round 61 · Doormat")
  })
}

// ## Memory

const too_many = "Too many changes are coming from your network. Try again shortly."

test "a script that only repeats \"I'm here\" is refused before it has added 3 MB" {
  set_time_limit(5m)
  play(() => {
    scripts = List.filled_by(32, i => Loner(guest("mal{i}")))

    // Each press that's accepted is remembered for a day, in about 300 bytes.
    for press in 0..10_000 {
      script = scripts[press % 32]
      script.client.send(Server.hosting.stay(script.id)) catch e {
        expect e.message == too_many
        return
      }
    }

    expect false
  })
}

// Spends all that the address is allowed, and returns how many tries that took. Each is charged,
// though a stranger's is refused anyway.
fn flood(script: TestClient) -> Int {
  var tries = 0
  while script.post_call(Server.workshops.open("Mill")).status() != 429 { tries += 1 }
  while script.post_call(Server.game.sing(nowhere, three_red)).status() != 429 {}
  tries
}

const nowhere = Turn { workshop_id: "", round_number: 1, line_number: 1 }

test "a script holds up only its own address, and for less than a minute" with test_tabs {
  set_time_limit(5m)
  play_with(["STET_BEHIND_PROXY=http", "HOSTS=127.0.0.1"], () => {
    friends = playing(["ann", "bo", "cy"])
    [ann, bo, _] =
      friends.clients.map(it => it.with_header("x-forwarded-for", "203.0.113.7")) else never
    cy = friends.tabs()[2]

    _ = flood(anonymous())
    stops_at = Clock.now() + 10s
    (_, line) = tasks.all(
      () => {
        while Clock.now() < stops_at {
          _ = anonymous().post_call(Server.game.sing(nowhere, three_red))
        }
      },
      () => {
        // Cy shares what the script is allowed, so an answer of his can get in first.
        var number = 0
        while not cy.is_visible(too_many) {
          number += 1
          ann.send(Server.game.sing(turn(friends, number), three_red))
          bo.send(Server.game.answer(turn(friends, number), :sit_out))
          _ = bo.send(Server.workshops.open("Cellar"))
          wait(1s)
          cy.click("Sit out")
        }

        number
      },
    )

    expect own_loom(friends, 2).answers.size == line - 1
    wait(1m)
    cy.click("Sit out")
    expect own_loom(friends, 2).answers.size == line and not cy.is_visible(too_many)
  })
}

test "past the limit no route saves anything, but people can still read, and sign out" {
  set_time_limit(5m)
  play(() => {
    friends = playing(["ann", "bo"])
    [ann, bo] = friends.clients else never
    reads: List<Text> = [
      "my_name", "is_guest", "latest", "history", "stage", "gallery", "story", "newest",
    ] + ["mine", "details", "with_host_requests", "read_invitation", "session", "live"]
    _ = flood(anonymous())
    saved = stored_rows()
    for (method, path) in scenarios.served_routes() {
      name = path.cut_last('/').1 else ""
      if method == "GET" or name == "sign_out" { continue }
      _ = flood(anonymous())

      // About 100 bytes of the allowance come back between two requests. That can bring it up to
      // what a move is charged, but not twice running, and never to what anything else is.
      tries = if name is "sing" | "answer" { 2 } else { 1 }
      statuses = List.filled_by(tries, _ => ann.post(path, "\{}").status())
      expect statuses.has(429) == not reads.has(name)
    }

    expect stored_rows() == saved

    wait(1s)
    cy = guest("cy")
    _ = cy.send(Server.workshops.join(friends.code))
    _ = flood(anonymous())
    expect cy.post("/_calls/sign_out", "").status() == 204
    expect member_names(bo, friends.id) == ["ann", "bo"]
  })
}

test "guests who all press at once share one allowance, which PACE multiplies" {
  set_time_limit(5m)
  multiplier = each(1, 2)
  play_with(["PACE={multiplier}"], () => {
    scripts = List.filled_by(8, i => guest("mal{i}"))
    began = Clock.now()
    tries = tasks.map_index(8, i => flood(scripts[i])).sum()
    seconds = (Clock.now() - began).ms().ceil_div(1000)
    expect 1140 * multiplier <= tries <= (1154 + 8 * seconds) * multiplier
  })
}

test "fifty people at one address play alone for ten minutes, and none is refused" {
  set_time_limit(10m)
  play(() => {
    players = List.filled_by(50, i => Loner(guest("player{i}")))
    seats = players.map(it => copy it.client.send(Server.workshops.details(it.id)).members[0].id)
    began = Clock.now()

    // Nine single knots can't fill a doormat, so each round has all of its lines.
    for move in 0..300 {
      for i, Loner { client, id, .. } in players {
        if move % 9 == 0 {
          client.send(Server.game.start(id, :person(seats[i]), :doormat))
        }

        next = Turn { workshop_id: id, round_number: move / 9 + 1, line_number: move % 9 + 1 }
        client.send(Server.game.sing(next, Line { count: 1, dye: :red }))
      }

      wait(began + 2s * (move + 1) - Clock.now())
    }

    expect players.all(it => it.client.send(Server.rugs.gallery(it.id, none)).total == 33)
  })
}
