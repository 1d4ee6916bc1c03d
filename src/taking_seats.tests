// Seats that are taken from an apprentice by calling the server directly, as anyone could.
import tasks
import server/scenarios { anonymous }
import ../share/board_shape { Board }
import ../share/seating { Place }
import ./game
import ./main { play }
import ./workshops
import ./helpers/friends { Friends, arrive }
import ./helpers/people { guest }
import ./helpers/rounds {
  board_of, hand_over_all, handing_over, own_loom, play_line, playing, start_round, three_red, turn,
  watched,
}

with scenarios

fn boards(friends: Friends) -> List<Board> {
  List.filled_by(friends.clients.size, member => board_of(friends, member))
}

test "of two who press for one loom together, one gets it, and the other can take another" {
  play(() => {
    var friends = playing(["ann", "bo"])
    for name in ["cy", "di"] { _ = arrive(edit friends, name) }
    simulate(only: [], () => {
      taking = Server.game.take_seat(friends.id, 1, :loom(1))
      replies = tasks.map_index(2, i => friends.clients[2 + i].post_call(taking))
      expect replies.count(reply => reply.status() == 200) == 1
      (winner, loser) = if replies[0].status() == 200 { (2, 3) } else { (3, 2) }
      expect replies[loser - 2].contains("Someone else has that seat.")
      expect own_loom(friends, winner).index == 1
      expect board_of(friends, loser).sight is :listener
      expect board_of(friends, loser).places_to_take == [:loom(2)]

      friends.clients[loser].send(Server.game.take_seat(friends.id, 1, :loom(2)))
      expect own_loom(friends, loser).index == 2
    })
  })
}

test "someone who presses for two seats at once gets one, and is never shown the other" {
  play(() => {
    var friends = playing(["ann", "bo"])
    cy = arrive(edit friends, "cy")
    simulate(only: [], () => {
      replies = tasks.map_index(2, i => {
        cy.post_call(Server.game.take_seat(friends.id, 1, :loom(1 + i)))
      })

      expect replies.count(reply => reply.status() == 200) == 1
      expect own_loom(friends, 2).index == if replies[0].status() == 200 { 1 } else { 2 }
    })
  })
}

test "a seat that's taken as a line is sung is answered once, by the apprentice or by its taker" {
  play(() => {
    var friends = playing(["ann", "bo"])
    cy = arrive(edit friends, "cy")
    simulate(only: [], () => {
      replies = tasks.map_index(2, i => if i == 0 {
        friends.clients[0].post_call(Server.game.sing(turn(friends, 1), three_red))
      } else {
        cy.post_call(Server.game.take_seat(friends.id, 1, :loom(1)))
      })

      expect replies.all(reply => reply.status() == 200)
      has_wren_answered = own_loom(friends, 2).answers.size == 1
      expect (cy.send(Server.game.answer(turn(friends, 1), :tie)) fails _) == has_wren_answered
      expect own_loom(friends, 2).answers.size == 1
    })
  })
}

test "nobody takes a person's seat or a second one, and a stranger learns nothing by trying" {
  play(() => {
    var friends = playing(["ann", "bo"])
    cy = arrive(edit friends, "cy")
    (bo, stranger) = (friends.clients[1], guest("mal"))
    before = boards(friends)
    expect before.map(it => copy it.places_to_take) == [[], [], [:loom(1), :loom(2)]]

    for place in [Place.caller, :loom(0)] {
      expect cy.send(Server.game.take_seat(friends.id, 1, place)) fails e
        and e.message == "Someone else has that seat."
    }

    taking = Server.game.take_seat(friends.id, 1, :loom(1))
    expect bo.send(taking) fails e and e.message == "You already have a seat in this round."
    expect stranger.send(taking) fails e
      and e.kind is :not_found
      and stranger.send(Server.game.take_seat("nowhere", 1, :loom(1))) fails other
      and other == e
    expect anonymous().send(taking) fails e and e.kind is :signed_out
    expect boards(friends) == before
  })
}

test "a press is refused once its round is over, and never counts for the next" {
  play(() => {
    var friends = playing(["ann", "bo"])
    cy = arrive(edit friends, "cy")
    ann = friends.clients[0]
    taking = Server.game.take_seat(friends.id, 1, :loom(1))
    if each(true, false) {
      ann.send(Server.game.call_off(friends.id, 1))
      expect cy.send(taking) fails e and e.message == "The host has called that round off."
    } else {
      hand_over_all(friends)
      expect cy.send(taking) fails e and e.message == "That round is finished."
    }

    start_round(friends)
    ann.send(handing_over(friends, :loom(1)))
    expect cy.send(taking) fails e and e.message == "That round isn't being played any more."
    expect board_of(friends, 2).sight is :listener
  })
}

test "whoever has had a seat can take back that one alone, even after leaving and joining again" {
  play(() => {
    friends = playing(["ann", "bo", "cy"])
    (member, own) = each<(Int, Place)>((0, :caller), (1, :loom(0)))
    client = friends.clients[member]
    if each(true, false) {
      client.send(handing_over(friends, own))
    } else {
      client.send(Server.workshops.leave(friends.id))
      _ = client.send(Server.workshops.join(friends.code))
    }

    // Only Cy still has a seat.
    _ = friends.host()
      .post_call(handing_over(friends, if member == 0 { :loom(0) } else { :caller }))

    expect board_of(friends, member).places_to_take == [own]
    for place in [Place.caller, :loom(0), :loom(2)].filter(it => it != own) {
      expect client.send(Server.game.take_seat(friends.id, 1, place)) fails e
        and e.message == "You've had another seat in this round, so you can only take that one."
    }

    client.send(Server.game.take_seat(friends.id, 1, own))
    expect board_of(friends, member).sight is not :listener
  })
}

test "a look at one loom rules out the others, but only for that round" {
  play(() => {
    var friends = playing(["ann"])
    bo = arrive(edit friends, "bo")
    ann = friends.clients[0]
    bo.send(Server.game.take_seat(friends.id, 1, :loom(2)))
    bo.send(handing_over(friends, :loom(2)))
    expect board_of(friends, 1).places_to_take == [:loom(2)]
    expect bo.send(Server.game.take_seat(friends.id, 1, :loom(0))) fails e and e.kind is :forbidden

    ann.send(Server.game.call_off(friends.id, 1))
    start_round(friends)
    bo.send(handing_over(friends, :loom(0)))
    expect board_of(friends, 1).places_to_take == [:loom(0)]
  })
}

test "a taken seat goes back to its apprentice when its taker is removed, and they can't retake it" {
  play(() => {
    var friends = playing(["ann", "bo"])
    cy = arrive(edit friends, "cy")
    taking = Server.game.take_seat(friends.id, 1, :loom(1))
    cy.send(taking)
    play_line(friends, three_red, [:tie])
    friends.clients[0].send(Server.workshops.remove(friends.id, friends.member_id("cy")))
    expect watched(friends).all(loom => loom.answers.size == 1)
    expect cy.send(taking) fails e and e.kind is :not_found
  })
}

test "a seat is taken once, even if the server crashes or its disk fails" {
  play(() => {
    var friends = playing(["ann", "bo"])
    play_line(friends, three_red, [:tie])
    before = watched(friends)
    cy = arrive(edit friends, "cy").with_header("idempotency-key", "first-seat")
    taking = Server.game.take_seat(friends.id, 1, :loom(1))
    _ = simulate(() => cy.post_call(taking))
    cy.send(taking)
    expect own_loom(friends, 2).knots == before[1].knots and watched(friends) == before
  })
}
