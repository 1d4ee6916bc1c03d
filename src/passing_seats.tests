// Seats that pass to an apprentice, in each of the ways that one can.
import test_tabs { css }
import server/scenarios
import ../share/board_shape { Player }
import ../share/knots { Answer, Count, Dye, Line }
import ../share/seating { Place }
import ./apprentices
import ./game
import ./main { play }
import ./rugs { Story }
import ./workshops
import ./helpers/friends { Friends, arrive, gather }
import ./helpers/people { guests }
import ./helpers/rounds { board_of, handing_over, play_line, playing, start_round, three_red, turn }

with scenarios

// Ann calls, and Bo and Cy have the first two looms.
type Sitter = Int where 0 <= it < 3
const names: [Str] = ["Ann", "Bo", "Cy"]

type Way = hands_over | is_handed_over | leaves | is_removed | signs_out

fn pass_seat(friends: Friends, sitter: Sitter, way: Way) {
  (host, holder) = (friends.host(), friends.clients[sitter])
  hand_over = handing_over(friends, if sitter == 0 { :caller } else { :loom(sitter - 1) })
  match way {
    :hands_over => holder.send(hand_over)
    :is_handed_over => host.send(hand_over)
    :leaves => holder.send(Server.workshops.leave(friends.id))
    :is_removed => host.send(Server.workshops.remove(friends.id, friends.member_id(names[sitter])))
    :signs_out => { expect holder.post("/_calls/sign_out", "").status() == 204 }
  }
}

// The other two hand over as well, so the apprentices finish the rug.
fn finish_without(friends: Friends, sitter: Sitter) -> Story {
  for step in 1..=2 { pass_seat(friends, (sitter + step) % 3, :hands_over) }
  friends.clients[(sitter + 1) % 3].send(Server.rugs.story(friends.id, 1))
}

type DoormatDye = Int where 0 <= it < 3
data Verse { count: Count, dye: DoormatDye, answers: [Answer; 2] }

test "however a seat passes, its next move follows from what its holder was being shown" (
  sitter: Sitter,
  way: Way,
  verses: [Verse; 2],
) {
  set_time_limit(5m)
  play(() => {
    friends = gather(guests(names))
    start_round(friends, caller: "Ann")
    for i, verse in verses {
      is_left_waiting = sitter > 0 and i == verses.size - 1
      answered = if is_left_waiting { sitter - 1 } else { 2 }
      line = Line { count: verse.count, dye: Dye.all[verse.dye] }
      play_line(friends, line, verse.answers[..answered])
    }

    shown = board_of(friends, sitter)
    pass_seat(friends, sitter, way)
    rug = finish_without(friends, sitter)
    match shown.sight {
      :caller(looms) => { expect rug.song[2] == apprentices.choose_line(looms) }
      :knotter(loom) => {
        expect rug.looms[loom.index].answers[1] == apprentices.choose_answer(loom, shown.song)
      }
      :listener => panic("all three have seats")
    }
  })
}

// ## A hand-over that arrives late

// Cy has the second loom and never answers, so the round is never finished.
const places: [Place] = [:caller, :loom(0), :loom(2)]
type Friend = ann | bo | di
type Event = passes(seat: Sitter) | sits(friend: Friend) | bo_rejoins | moves

// Its result doesn't matter, since some events can't happen yet.
fn try_event(friends: Friends, event: Event) {
  [ann, bo, _, di] = friends.clients else never
  match event {
    :passes(seat) => ann.send(handing_over(friends, places[seat]))
    :sits(friend) => {
      sitter = match friend {
        :ann => ann
        :bo => bo
        :di => di
      }

      for place in places {
        _ = sitter.post_call(Server.game.take_seat(friends.id, 1, place))
      }
    }
    :bo_rejoins => {
      bo.send(Server.workshops.leave(friends.id))
      _ = bo.send(Server.workshops.join(friends.code))
    }
    :moves => {
      _ = ann.post_call(Server.game.sing(turn(friends, 1), three_red))
      _ = bo.post_call(Server.game.answer(turn(friends, 1), :tie))
    }
  }
}

fn holder(friends: Friends, place: Place) -> Player { copy board_of(friends, 0).seat(place).player }

test "a hand-over is accepted just if its seat hasn't changed hands since it was pressed" (
  seat: Sitter,
  earlier: [Event; 2],
  meanwhile: [Event; 5],
) {
  set_time_limit(5m)
  play(() => {
    var friends = gather(guests(names))
    start_round(friends, caller: "Ann")
    _ = arrive(edit friends, "Di")
    for event in earlier { try_event(friends, event) }
    (late, pressed_for) = (handing_over(friends, places[seat]), holder(friends, places[seat]))
    var has_changed_hands = false
    for event in meanwhile {
      try_event(friends, event)
      if holder(friends, places[seat]) != pressed_for { has_changed_hands = true }
    }

    if has_changed_hands {
      saved = scenarios.stored_rows("rounds")
      expect friends.clients[0].send(late) fails e and e.message.contains("has changed hands")
      expect scenarios.stored_rows("rounds") == saved
    } else {
      friends.clients[0].send(late)
      expect holder(friends, places[seat]).is_apprentice
    }
  })
}

// ## Whom the rug credits

test "a rug credits each loom to those who answered for it" with test_tabs {
  play(() => {
    friends = playing()
    [ann, bo, _, di] = friends.clients else never
    for line in 1..=9 {
      ann.send(Server.game.sing(turn(friends, line), three_red))
      if line == 1 {
        ann.send(Server.workshops.remove(friends.id, friends.member_id("cy")))
      }

      di.send(Server.game.answer(turn(friends, line), :sit_out))
      if line < 9 { bo.send(Server.game.answer(turn(friends, line), :sit_out)) }
    }

    di.send(handing_over(friends, :loom(2)))
    ann.send(handing_over(friends, :loom(2)))  // An apprentice has it already.
    bo.send(handing_over(friends, :loom(0)))

    credits: List<Text> = ["bo, then Apprentice Pip from line 9", "Apprentice Wren", "di"]
    tab = ann.open_tab("/workshops/{friends.id}")
    expect tab.texts(css(".loom h2")) == credits
    tab.click("See how it went")
    expect tab.texts(css(".loom h2")) == credits and tab.texts(css("thead th"))[1..] == credits
  })
}

test "a rug credits a caller who left with the lines that they sang" with test_tabs {
  play(() => {
    friends = playing(["ann", "bo"])
    [ann, bo] = friends.clients else never
    for _ in 0..3 { play_line(friends, three_red, [:sit_out]) }
    ann.send(Server.workshops.leave(friends.id))
    for line in 4..=9 { bo.send(Server.game.answer(turn(friends, line), :sit_out)) }
    tab = bo.open_tab("/workshops/{friends.id}/rugs/1")
    expect tab.texts(css("hgroup p")) == ["Sung by ann, then Apprentice Lark from line 4"]
  })
}

test "a twin who leaves mid-round is credited by the name that they played under" with test_tabs {
  play(() => {
    friends = gather(guests(["Ann", "Sam", "Sam"]))
    [ann, first, second] = friends.clients else never
    start_round(friends, caller: "Ann")
    play_line(friends, three_red, [:tie, :tie])
    for sam in [copy first, copy second] { sam.send(Server.workshops.leave(friends.id)) }
    for sam in [copy second, copy first] { _ = sam.send(Server.workshops.join(friends.code)) }
    ann.send(handing_over(friends, :caller))

    tab = second.open_tab("/workshops/{friends.id}")
    expect tab.texts(css(".loom h2"))[..2]
      == ["Sam, then Apprentice Pip from line 2", "Sam (2) (you), then Apprentice Wren from line 2"]
  })
}

// A round has 27 moves by people at most, so some seats never pass.
type MoveCount = Int where 0 <= it <= 30
data Passing { after_moves: MoveCount, way: Way }

test "whenever and however seats pass, a rug names just those who moved in each" (
  passings: [Passing; 3],
  answer: Answer,
) with test_tabs {
  set_time_limit(5m)
  play(() => {
    var friends = gather(guests(names))
    start_round(friends, caller: "Ann")
    listener = arrive(edit friends, "Di")
    var moves = [0, 0, 0], seated: List<Sitter> = [0, 1, 2]
    while listener.send(Server.game.stage(friends.id)) is :under_way(board) {
      if seated.first_where(it => passings[it].after_moves == moves.sum()) is some(sitter) {
        pass_seat(friends, sitter, passings[sitter].way)
        seated.retain(it => it != sitter)
      } else if board.knotters.find_where(it => not it.has_answered) is some(loom) {
        friends.clients[loom + 1].send(Server.game.answer(turn(friends, board.song.size), answer))
        moves[loom + 1] += 1
      } else {
        friends.clients[0].send(Server.game.sing(turn(friends, board.song.size + 1), three_red))
        moves[0] += 1
      }
    }

    tab = listener.open_tab("/workshops/{friends.id}/rugs/1")
    lines = tab.count(css("tbody tr"))
    expect tab.texts(css("hgroup p")) == ["Sung by {credit("Ann", moves[0], "Lark", lines)}"]
    expect tab.texts(css(".loom h2")) == [
      credit("Bo", moves[1], "Pip", lines),
      credit("Cy", moves[2], "Wren", lines),
      "Apprentice Moss",
    ]
  })
}

fn credit(person: Str, moves: Int, apprentice: Str, lines: Int) -> Text {
  if moves == 0 { return "Apprentice {apprentice}" }
  if moves == lines { return person }
  "{person}, then Apprentice {apprentice} from line {moves + 1}"
}
