// Seats that are handed over and taken by calling the server directly, as anyone could.
import tasks
import server/scenarios { anonymous }
import ../share/board_shape { Board, Player }
import ../share/knots { Answer, Count, Dye, Line }
import ../share/seating { Place, all_places }
import ./apprentices
import ./game
import ./main { play }
import ./rugs { Story }
import ./workshops { Activity }
import ./helpers/friends { Friends, arrive, gather }
import ./helpers/passing { Sitter, Way, pass_seat, sitters }
import ./helpers/people { guest, guests }
import ./helpers/rounds {
  board_of, hand_over_all, handing_over, own_loom, play_line, playing, start_round, three_red, turn,
  watched,
}

with scenarios

// ## Handing a seat over

test "an apprentice takes over from a friend whom the host hands over, and answers at once" {
  play(() => {
    friends = playing()
    [ann, bo, _, di] = friends.clients else never
    play_line(friends, three_red, [:tie, :tie])
    hand_over = handing_over(friends, :loom(2))
    expect bo.send(hand_over) fails e
      and e.message == "Only the host can hand over someone else's seat."
    ann.send(hand_over)
    expect board_of(friends, 0).knotters.all(knotter => knotter.has_answered)
    expect board_of(friends, 3).sight is :listener
    play_line(friends, three_red, [])
    expect di.send(Server.game.answer(turn(friends, 2), :tie)) fails e and e.kind is :forbidden
  })
}

test "the round goes on when its caller leaves or a knotter is removed" {
  play(() => {
    friends = playing()
    [ann, bo, ..] = friends.clients else never
    ann.send(Server.workshops.remove(friends.id, friends.member_id("cy")))
    ann.send(Server.workshops.leave(friends.id))
    seen = board_of(friends, 1)
    expect seen.caller.is_apprentice and seen.song.size == 1
    expect seen.knotters.map(knotter => knotter.has_answered) == [false, true, false]

    // Ann has seen the patterns, so she doesn't get a seat by coming back.
    _ = ann.send(Server.workshops.join(bo.send(Server.workshops.details(friends.id)).code))
    expect board_of(friends, 0).sight is :listener
  })
}

test "apprentices finish a round in which no person is left" {
  play(() => {
    friends = playing(["ann"])
    friends.clients[0].send(handing_over(friends, :caller))
    expect friends.clients[0].send(Server.game.stage(friends.id)) is :finished
  })
}

// The other two hand over as well, so the apprentices finish the rug.
fn finish_without(friends: Friends, sitter: Sitter) -> Story {
  for step in 1..=2 { pass_seat(friends, (sitter + step) % 3, :hands_over) }
  friends.clients[(sitter + 1) % 3].send(Server.rugs.story(friends.id, 1))
}

type DoormatDye = Int where 0 <= it < 3
data Verse { count: Count, dye: DoormatDye, answers: [Answer; 2] }

test "however a seat passes, its next move follows from what its holder was being shown" (
  sitter: Sitter,
  way: Way,
  verses: [Verse; 2],
) {
  set_time_limit(5m)
  play(() => {
    friends = gather(guests(sitters))
    start_round(friends, caller: "Ann")
    for i, verse in verses {
      is_left_waiting = sitter > 0 and i == verses.size - 1
      answered = if is_left_waiting { sitter - 1 } else { 2 }
      line = Line { count: verse.count, dye: Dye.all[verse.dye] }
      play_line(friends, line, verse.answers[..answered])
    }

    shown = board_of(friends, sitter)
    pass_seat(friends, sitter, way)
    rug = finish_without(friends, sitter)
    match shown.sight {
      :caller(looms) => { expect rug.song[2] == apprentices.choose_line(looms) }
      :knotter(loom) => {
        expect rug.looms[loom.index].answers[1] == apprentices.choose_answer(loom, shown.song)
      }
      :listener => panic("all three have seats")
    }
  })
}

// ## A hand-over that arrives late

// Cy has the second loom and never answers, so the round is never finished.
const places: [Place] = [:caller, :loom(0), :loom(2)]
type Friend = ann | bo | di
type Event = passes(seat: Sitter) | sits(friend: Friend) | bo_rejoins | moves

// Its result doesn't matter, since some events can't happen yet.
fn try_event(friends: Friends, event: Event) {
  [ann, bo, _, di] = friends.clients else never
  match event {
    :passes(seat) => ann.send(handing_over(friends, places[seat]))
    :sits(friend) => {
      sitter = match friend {
        :ann => ann
        :bo => bo
        :di => di
      }

      for place in places {
        _ = sitter.post_call(Server.game.take_seat(friends.id, 1, place))
      }
    }
    :bo_rejoins => {
      bo.send(Server.workshops.leave(friends.id))
      _ = bo.send(Server.workshops.join(friends.code))
    }
    :moves => {
      _ = ann.post_call(Server.game.sing(turn(friends, 1), three_red))
      _ = bo.post_call(Server.game.answer(turn(friends, 1), :tie))
    }
  }
}

fn holder(friends: Friends, place: Place) -> Player { copy board_of(friends, 0).seat(place).player }

test "a hand-over is accepted just if its seat hasn't changed hands since it was pressed" (
  seat: Sitter,
  earlier: [Event; 2],
  meanwhile: [Event; 5],
) {
  set_time_limit(5m)
  play(() => {
    var friends = gather(guests(sitters))
    start_round(friends, caller: "Ann")
    _ = arrive(edit friends, "Di")
    for event in earlier { try_event(friends, event) }
    (late, pressed_for) = (handing_over(friends, places[seat]), holder(friends, places[seat]))
    var has_changed_hands = false
    for event in meanwhile {
      try_event(friends, event)
      if holder(friends, places[seat]) != pressed_for { has_changed_hands = true }
    }

    if has_changed_hands {
      saved = scenarios.stored_rows("rounds")
      expect friends.clients[0].send(late) fails e and e.message.contains("has changed hands")
      expect scenarios.stored_rows("rounds") == saved
    } else {
      friends.clients[0].send(late)
      expect holder(friends, places[seat]).is_apprentice
    }
  })
}

// How often each seat has changed hands, from the caller's on.
fn counts(friends: Friends) -> List<Int> {
  board = board_of(friends, 0)
  all_places.map(place => board.seat(place).times_passed)
}

test "each seat counts its own changes of hands, afresh in each round" {
  play(() => {
    friends = playing(["ann", "bo", "cy"])
    [ann, bo, _] = friends.clients else never
    bo.send(Server.workshops.leave(friends.id))
    expect counts(friends) == [0, 1, 0, 0]
    before = board_of(friends, 0)
    ann.send(Server.game.hand_over(friends.id, 1, :loom(0), 1))
    expect board_of(friends, 0) == before

    _ = bo.send(Server.workshops.join(friends.code))
    bo.send(Server.game.take_seat(friends.id, 1, :loom(0)))
    expect counts(friends) == [0, 2, 0, 0]
    hand_over_all(friends)
    start_round(friends)
    expect counts(friends) == [0, 0, 0, 0]
  })
}

test "a hand-over is refused first for a stranger, then for its count, and then for its sender" {
  play(() => {
    (friends, stranger) = (playing(["ann", "bo", "cy"]), guest("mal"))
    [_, bo, cy] = friends.clients else never
    bo.send(Server.workshops.leave(friends.id))
    _ = bo.send(Server.workshops.join(friends.code))
    bo.send(Server.game.take_seat(friends.id, 1, :loom(0)))

    for (count, refusal) in [
      (0, "That seat has changed hands since you looked, so it wasn't handed over."),
      (2, "Only the host can hand over someone else's seat."),
    ] {
      call = Server.game.hand_over(friends.id, 1, :loom(0), count)
      expect cy.send(call) fails e and e.message == refusal
      expect stranger.send(call) fails e
        and e.message == "You aren't in that workshop. Ask its host for an invitation."
    }
  })
}

// ## Taking a seat

fn boards(friends: Friends) -> List<Board> {
  List.filled_by(friends.clients.size, member => board_of(friends, member))
}

test "of two who press for one loom together, one gets it, and the other can take another" {
  play(() => {
    var friends = playing(["ann", "bo"])
    for name in ["cy", "di"] { _ = arrive(edit friends, name) }
    simulate(only: [], () => {
      taking = Server.game.take_seat(friends.id, 1, :loom(1))
      replies = tasks.map_index(2, i => friends.clients[2 + i].post_call(taking))
      expect replies.count(reply => reply.status() == 200) == 1
      (winner, loser) = if replies[0].status() == 200 { (2, 3) } else { (3, 2) }
      expect replies[loser - 2].contains("Someone else has that seat.")
      expect own_loom(friends, winner).index == 1
      expect board_of(friends, loser).sight is :listener
      expect board_of(friends, loser).places_to_take == [:loom(2)]

      friends.clients[loser].send(Server.game.take_seat(friends.id, 1, :loom(2)))
      expect own_loom(friends, loser).index == 2
    })
  })
}

test "someone who presses for two seats at once gets one, and is never shown the other" {
  play(() => {
    var friends = playing(["ann", "bo"])
    cy = arrive(edit friends, "cy")
    simulate(only: [], () => {
      replies = tasks.map_index(2, i => {
        cy.post_call(Server.game.take_seat(friends.id, 1, :loom(1 + i)))
      })

      expect replies.count(reply => reply.status() == 200) == 1
      expect own_loom(friends, 2).index == if replies[0].status() == 200 { 1 } else { 2 }
    })
  })
}

test "a seat that's taken as a line is sung is answered once, by the apprentice or by its taker" {
  play(() => {
    var friends = playing(["ann", "bo"])
    cy = arrive(edit friends, "cy")
    simulate(only: [], () => {
      replies = tasks.map_index(2, i => if i == 0 {
        friends.clients[0].post_call(Server.game.sing(turn(friends, 1), three_red))
      } else {
        cy.post_call(Server.game.take_seat(friends.id, 1, :loom(1)))
      })

      expect replies.all(reply => reply.status() == 200)
      has_wren_answered = own_loom(friends, 2).answers.size == 1
      expect (cy.send(Server.game.answer(turn(friends, 1), :tie)) fails _) == has_wren_answered
      expect own_loom(friends, 2).answers.size == 1
    })
  })
}

test "nobody takes a person's seat or a second one, and a stranger learns nothing by trying" {
  play(() => {
    var friends = playing(["ann", "bo"])
    cy = arrive(edit friends, "cy")
    (bo, stranger) = (friends.clients[1], guest("mal"))
    before = boards(friends)
    expect before.map(it => copy it.places_to_take) == [[], [], [:loom(1), :loom(2)]]

    for place in [Place.caller, :loom(0)] {
      expect cy.send(Server.game.take_seat(friends.id, 1, place)) fails e
        and e.message == "Someone else has that seat."
    }

    taking = Server.game.take_seat(friends.id, 1, :loom(1))
    expect bo.send(taking) fails e and e.message == "You already have a seat in this round."
    expect stranger.send(taking) fails e
      and e.kind is :not_found
      and stranger.send(Server.game.take_seat("nowhere", 1, :loom(1))) fails other
      and other == e
    expect anonymous().send(taking) fails e and e.kind is :signed_out
    expect boards(friends) == before
  })
}

test "a press is refused once its round is over, and never counts for the next" {
  play(() => {
    var friends = playing(["ann", "bo"])
    cy = arrive(edit friends, "cy")
    ann = friends.clients[0]
    taking = Server.game.take_seat(friends.id, 1, :loom(1))
    if each(true, false) {
      ann.send(Server.game.call_off(friends.id, 1))
      expect cy.send(taking) fails e and e.message == "The host has called that round off."
    } else {
      hand_over_all(friends)
      expect cy.send(taking) fails e and e.message == "That round is finished."
    }

    start_round(friends)
    ann.send(handing_over(friends, :loom(1)))
    expect cy.send(taking) fails e and e.message == "That round isn't being played any more."
    expect board_of(friends, 2).sight is :listener
  })
}

test "whoever has had a seat can take back that one alone, even after leaving and joining again" {
  play(() => {
    friends = playing(["ann", "bo", "cy"])
    (member, own) = each<(Int, Place)>((0, :caller), (1, :loom(0)))
    client = friends.clients[member]
    if each(true, false) {
      client.send(handing_over(friends, own))
    } else {
      client.send(Server.workshops.leave(friends.id))
      _ = client.send(Server.workshops.join(friends.code))
    }

    // Only Cy still has a seat.
    _ = friends.host()
      .post_call(handing_over(friends, if member == 0 { :loom(0) } else { :caller }))

    expect board_of(friends, member).places_to_take == [own]
    for place in [Place.caller, :loom(0), :loom(2)].filter(it => it != own) {
      expect client.send(Server.game.take_seat(friends.id, 1, place)) fails e
        and e.message == "You've had another seat in this round, so you can only take that one."
    }

    client.send(Server.game.take_seat(friends.id, 1, own))
    expect board_of(friends, member).sight is not :listener
  })
}

test "a look at one loom rules out the others, but only for that round" {
  play(() => {
    var friends = playing(["ann"])
    bo = arrive(edit friends, "bo")
    ann = friends.clients[0]
    bo.send(Server.game.take_seat(friends.id, 1, :loom(2)))
    bo.send(handing_over(friends, :loom(2)))
    expect board_of(friends, 1).places_to_take == [:loom(2)]
    expect bo.send(Server.game.take_seat(friends.id, 1, :loom(0))) fails e and e.kind is :forbidden

    ann.send(Server.game.call_off(friends.id, 1))
    start_round(friends)
    bo.send(handing_over(friends, :loom(0)))
    expect board_of(friends, 1).places_to_take == [:loom(0)]
  })
}

test "a taken seat goes back to its apprentice when its taker is removed, and they can't retake it" {
  play(() => {
    var friends = playing(["ann", "bo"])
    cy = arrive(edit friends, "cy")
    taking = Server.game.take_seat(friends.id, 1, :loom(1))
    cy.send(taking)
    play_line(friends, three_red, [:tie])
    friends.clients[0].send(Server.workshops.remove(friends.id, friends.member_id("cy")))
    expect watched(friends).all(loom => loom.answers.size == 1)
    expect cy.send(taking) fails e and e.kind is :not_found
  })
}

test "a seat is taken once, even if the server crashes or its disk fails" {
  play(() => {
    var friends = playing(["ann", "bo"])
    play_line(friends, three_red, [:tie])
    before = watched(friends)
    cy = arrive(edit friends, "cy").with_header("idempotency-key", "first-seat")
    taking = Server.game.take_seat(friends.id, 1, :loom(1))
    _ = simulate(() => cy.post_call(taking))
    cy.send(taking)
    expect own_loom(friends, 2).knots == before[1].knots and watched(friends) == before
  })
}

fn activities(friends: Friends) -> List<Activity> {
  friends.clients.map(client => client.send(Server.workshops.mine())[0].activity)
}

test "a new caller's turn comes once the line that they found waiting has been answered" {
  play(() => {
    var friends = gather(guests(["Ann"]))
    ann = friends.clients[0]
    ann.send(Server.game.start(friends.id, :apprentice, :doormat))
    arrive(edit friends, "Bo").send(Server.game.take_seat(friends.id, 1, :caller))
    expect activities(friends) == [:your_turn, :playing]
    ann.send(Server.game.answer(turn(friends, 1), :sit_out))
    _ = arrive(edit friends, "Cy")
    expect activities(friends) == [:playing, :your_turn, :playing]
  })
}
