// Rounds that are played by calling the server directly, as anyone could.
import tasks
import server/scenarios { anonymous, kill }
import ../share/board_shape { Board }
import ./main { play }
import ./rugs
import ./workshops
import ./helpers/friends { gather }
import ./helpers/people { accounts, joined }
import ./helpers/rounds {
  board_of, handing_over, own_loom, play_line, playing, start_round, three_red, turn, watched,
}

with scenarios

test "the host picks any friend to call, and the others get true hints for their own rows" {
  play(() => {
    friends = gather(accounts())
    starting = Server.game.start(friends.id, :person(friends.member_id("cy")), :palace)
    expect friends.clients[2].send(starting) fails e and e.message == "Only the host can do that."
    friends.clients[0].send(starting)
    expect friends.clients[0].send(starting) fails e
      and e.message == "A round is already under way."

    :caller(looms) = board_of(friends, 2).sight else panic("Cy should be the caller")
    for index, member in [0, 1, 3] {
      hints = own_loom(friends, member).hints
      expect hints.size == 18 and hints.count(hint => hint is not none) == 4
      for i, hint in hints { expect hint is none or hint == looms[index].pattern[i] }
    }
  })
}

test "nobody sings but the caller, and nobody answers without a loom" {
  play(() => {
    friends = playing(["ann", "bo"])
    [ann, bo] = friends.clients else never
    (latecomer, stranger) = (joined("cy"), joined("mal"))
    _ = latecomer.send(Server.workshops.join(friends.code))
    singing = Server.game.sing(turn(friends, 1), three_red)
    tying = Server.game.answer(turn(friends, 1), :tie)

    for member in [copy bo, copy latecomer] {
      expect member.send(singing) fails e and e.message == "Only the caller can sing."
    }

    expect stranger.send(singing) fails e and e.kind is :not_found
    ann.send(singing)
    for member in [copy ann, copy latecomer] {
      expect member.send(tying) fails e and e.message == "You don't have a loom in this round."
    }

    expect stranger.send(tying) fails e and e.kind is :not_found
    expect anonymous().send(tying) fails e and e.kind is :signed_out
    expect latecomer.send(Server.game.stage(friends.id))
      is :under_way(Board { sight: :listener, .. })
  })
}

test "an answer from a screen that's out of date doesn't count for a later line" {
  play(() => {
    friends = playing()
    play_line(friends, three_red, [:sit_out, :tie, :tie])
    play_line(friends, three_red, [])
    bo = friends.clients[1]
    expect bo.send(Server.game.answer(turn(friends, 1), :tie)) fails e
      and e.message.contains("already answered")
    expect bo.send(Server.game.answer(turn(friends, 2, round_number: 0), :tie)) fails e
      and e.message == "That round isn't being played any more."
    expect own_loom(friends, 1).answers == [:sit_out]
  })
}

test "three knotters answer at once, each from two devices, and each loom is tied once" {
  play(() => {
    friends = playing()
    play_line(friends, three_red, [])
    simulate(only: [], () => {
      tying = Server.game.answer(turn(friends, 1), :tie)
      replies = tasks.map_index(6, i => friends.clients[1 + i % 3].post_call(tying))
      expect replies.count(reply => reply.status() == 200) == 3
      expect watched(friends).all(loom => loom.knots == [:red, :red, :red])
    })
  })
}

test "an answer is saved once, even if the server crashes or its disk fails" {
  play(() => {
    friends = playing()
    play_line(friends, three_red, [])
    bo = friends.clients[1].with_header("idempotency-key", "first-answer")
    tying = Server.game.answer(turn(friends, 1), :tie)
    _ = simulate(() => bo.post_call(tying))
    bo.send(tying)
    expect own_loom(friends, 1).knots == [:red, :red, :red]
  })
}

test "a round goes on from the middle of a line after a restart and four weeks" {
  play(() => {
    friends = playing()
    play_line(friends, three_red, [:tie, :sit_out])
    before = List.filled_by(4, member => board_of(friends, member))
    kill()
    scenarios.wait(672h)
    scenarios.start([])
    expect List.filled_by(4, member => board_of(friends, member)) == before
    friends.clients[3].send(Server.game.answer(turn(friends, 1), :tie))
    expect watched(friends).map(loom => loom.knots.size) == [3, 0, 3]
  })
}

test "only the host calls a round off, and it's then never played or shown" {
  play(() => {
    friends = playing()
    [ann, bo, ..] = friends.clients else never
    play_line(friends, three_red, [])
    (calling_off, hand_over) =
      (Server.game.call_off(friends.id, 1), handing_over(friends, :loom(0)))
    expect bo.send(calling_off) fails e and e.message == "Only the host can do that."
    ann.send(calling_off)
    expect bo.send(Server.game.answer(turn(friends, 1), :tie)) fails e
      and e.message == "The host has called that round off."
    expect bo.send(hand_over) fails e and e.kind is :invalid
    expect bo.send(Server.rugs.story(friends.id, 1)) fails e and e.kind is :not_found

    // A second press from an old screen leaves the next round alone.
    start_round(friends, caller: "bo")
    expect ann.send(calling_off) fails e and e.message == "That round isn't being played any more."
    expect board_of(friends, 0).round_number == 2
  })
}
