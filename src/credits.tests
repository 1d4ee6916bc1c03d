// Whom a rug credits: first as it's worked out from a round, and then as the page shows it.
import test_tabs { css }
import server/scenarios
import ../share/knots { Answer }
import ../share/seating { all_places }
import ./access
import ./apprentices
import ./design { sample_design }
import ./game
import ./main { play }
import ./round { played, sample_names, saved_earlier }
import ./workshops
import ./helpers/friends { arrive, gather }
import ./helpers/page { credits_shown, hand_over, press }
import ./helpers/passing { Sitter, Way, pass_seat, sitters }
import ./helpers/people { guests }
import ./helpers/rounds { handing_over, play_line, playing, start_round, three_red, turn }

// ## From a round

// Bo has the first loom and answers line 1. Then `pass` has its way, and that loom answers line 2.
fn credits_after(names: MemberNames, pass: fn(edit Round)) -> List<Credit> {
  var round = played("3r:tt-")
  pass(edit round)
  round.sing(2, three_red)
  round.answer(0, 2, :tie)
  of_seat(round, :loom(0), names, "ann")
}

fn person(name: Str, from_line: Int) -> Credit { Credit { player: Player { name }, from_line } }

test "a run of moves is one credit, though its player came back under another name" {
  credits = credits_after(Map.of(["bo"], id => (Text(id), Text("bo (2)"))), round => {
    round.hand_to_apprentice(:loom(0), sample_names())
    round.take_seat(:loom(0), "bo")
  })

  expect credits == [person("bo", 1)]
}

test "two people who had the same name are two credits" {
  credits = credits_after(Map.of(["ed"], id => (Text(id), Text("bo"))), round => {
    round.hand_to_apprentice(:loom(0), sample_names())
    round.take_seat(:loom(0), "ed")
  })

  expect credits == [person("bo", 1), person("bo", 2)]
}

const pip = Player { name: "Pip", is_apprentice: true }

test "a rug from before seats could be taken reads as it did" {
  expect of_seat(saved_earlier("Sam", 8, 9), :loom(0), sample_names(), "ann")
    == [person("Sam", 1), Credit { player: pip, from_line: 9 }]
}

test "a seat that was handed over before seats could be taken can be taken back" {
  var round = saved_earlier("bo", 1, 2)
  expect access.places_to_take(round, "bo") == [:loom(0)]
  access.check_may_take_seat(round, "bo", :loom(0))
  round.take_seat(:loom(0), "bo")
  round.sing(3, three_red)
  round.answer(0, 3, :tie)
  expect of_seat(round, :loom(0), sample_names(), "ann")
    == [person("bo", 1), Credit { player: pip, from_line: 2 }, person("bo", 3)]
}

// Seats are counted from the caller's, which is 0.
type Index = Int where 0 <= it < 4
type Step = move(seat: Index) | hand_over(seat: Index) | take_seat(seat: Index, friend: Index)

const friend_ids: [Str] = ["ann", "bo", "cy", "di"]
const apprentice_at: [Str] = ["Lark", "Pip", "Wren", "Moss"]

// The model writes down who had the seat as each move was made, and where each friend has sat.
test "however seats come and go, the offers and credits are what a plain model's are" (
  ann_calls: Bool,
  steps: List<Step>,
) {
  picked: Holder = if ann_calls { :person("ann") } else { :apprentice }
  var round = Round(1, sample_design(), picked, ["ann", "bo"])
  var holders: List<Index?> = if ann_calls { [0, 1, none, none] } else { [none, 0, 1, none] }
  var sat_at = List.filled_by(4, friend => holders.find_where(it => it == friend))
  var movers = List.filled(4, List<Str>())
  for step in [Step.move(3)] + steps + steps + steps {
    if not round.is_under_way() { break }
    match step {
      :move(0) => _ = round.sing(round.song.size + 1, three_red) catch _ {}
      :move(seat) => _ = round.answer(seat - 1, round.song.size, :sit_out) catch _ {}
      :hand_over(seat) => {
        round.hand_to_apprentice(all_places[seat], sample_names())
        holders[seat] = none
      }
      :take_seat(seat, friend) => {
        (id, place) = (friend_ids[friend], all_places[seat])
        is_allowed = holders[seat] is none and (sat_at[friend] else seat) == seat
        expect access.places_to_take(round, id).has(place) == is_allowed
        expect (take_if_allowed(edit round, id, place) fails _) != is_allowed
        if is_allowed { (holders[seat], sat_at[friend]) = (friend, seat) }
      }
    }

    apprentices.play(edit round)
    expect round.picked_caller() == picked
    for seat, place in all_places {
      name = if holders[seat] is some(friend) { friend_ids[friend] } else { apprentice_at[seat] }
      while movers[seat].size < round.seat(place).lines_played { movers[seat].push(name) }
      expect of_seat(round, place, sample_names(), "ann")
          .map(it => (copy it.player.name, it.from_line))
        == runs(movers[seat])
    }
  }
}

fn take_if_allowed(edit round: Round, user_id: Str, place: Place) {
  access.check_may_take_seat(round, user_id, place)
  round.take_seat(place, user_id)
}

// Each name that differs from the one before, with its line.
fn runs(movers: [Str]) -> List<(Text, Int)> {
  var found = List<(Text, Int)>()
  for i, name in movers {
    if i == 0 or movers[i - 1] != name { found.push((name, i + 1)) }
  }

  found
}

// ## On the page

test "a rug credits each loom to those who answered for it" with scenarios, test_tabs {
  play(() => {
    friends = playing()
    [ann, bo, _, di] = friends.clients else never
    for line in 1..=9 {
      ann.send(Server.game.sing(turn(friends, line), three_red))
      if line == 1 {
        ann.send(Server.workshops.remove(friends.id, friends.member_id("cy")))
      }

      di.send(Server.game.answer(turn(friends, line), :sit_out))
      if line < 9 { bo.send(Server.game.answer(turn(friends, line), :sit_out)) }
    }

    di.send(handing_over(friends, :loom(2)))
    ann.send(handing_over(friends, :loom(2)))  // An apprentice has it already.
    bo.send(handing_over(friends, :loom(0)))

    wanted: List<Text> = ["bo, then Apprentice Pip from line 9", "Apprentice Wren", "di"]
    tab = ann.open_tab("/workshops/{friends.id}")
    expect tab.texts(css(".loom h2")) == wanted
    tab.click("See how it went")
    expect tab.texts(css(".loom h2")) == wanted and tab.texts(css("thead th"))[1..] == wanted
  })
}

test "a rug credits a caller who left with the lines that they sang" with scenarios, test_tabs {
  play(() => {
    friends = playing(["ann", "bo"])
    [ann, bo] = friends.clients else never
    for _ in 0..3 { play_line(friends, three_red, [:sit_out]) }
    ann.send(Server.workshops.leave(friends.id))
    for line in 4..=9 { bo.send(Server.game.answer(turn(friends, line), :sit_out)) }
    tab = bo.open_tab("/workshops/{friends.id}/rugs/1")
    expect tab.texts(css("hgroup p")) == ["Sung by ann, then Apprentice Lark from line 4"]
  })
}

test "a twin who leaves mid-round is credited by the name that they played under"
    with scenarios, test_tabs {
  play(() => {
    friends = gather(guests(["Ann", "Sam", "Sam"]))
    [ann, first, second] = friends.clients else never
    start_round(friends, caller: "Ann")
    play_line(friends, three_red, [:tie, :tie])
    for sam in [copy first, copy second] { sam.send(Server.workshops.leave(friends.id)) }
    for sam in [copy second, copy first] { _ = sam.send(Server.workshops.join(friends.code)) }
    ann.send(handing_over(friends, :caller))

    tab = second.open_tab("/workshops/{friends.id}")
    expect tab.texts(css(".loom h2"))[..2]
      == ["Sam, then Apprentice Pip from line 2", "Sam (2) (you), then Apprentice Wren from line 2"]
  })
}

// A round has 27 moves by people at most, so some seats never pass.
type MoveCount = Int where 0 <= it <= 30
data Passing { after_moves: MoveCount, way: Way }

test "whenever and however seats pass, a rug names just those who moved in each" (
  passings: [Passing; 3],
  answer: Answer,
) with scenarios, test_tabs {
  set_time_limit(5m)
  play(() => {
    var friends = gather(guests(sitters))
    start_round(friends, caller: "Ann")
    listener = arrive(edit friends, "Di")
    var moves = [0, 0, 0], seated: List<Sitter> = [0, 1, 2]
    while listener.send(Server.game.stage(friends.id)) is :under_way(board) {
      if seated.first_where(it => passings[it].after_moves == moves.sum()) is some(sitter) {
        pass_seat(friends, sitter, passings[sitter].way)
        seated.retain(it => it != sitter)
      } else if board.knotters.find_where(it => not it.has_answered) is some(loom) {
        friends.clients[loom + 1].send(Server.game.answer(turn(friends, board.song.size), answer))
        moves[loom + 1] += 1
      } else {
        friends.clients[0].send(Server.game.sing(turn(friends, board.song.size + 1), three_red))
        moves[0] += 1
      }
    }

    tab = listener.open_tab("/workshops/{friends.id}/rugs/1")
    lines = tab.count(css("tbody tr"))
    expect tab.texts(css("hgroup p")) == ["Sung by {credit("Ann", moves[0], "Lark", lines)}"]
    expect tab.texts(css(".loom h2")) == [
      credit("Bo", moves[1], "Pip", lines),
      credit("Cy", moves[2], "Wren", lines),
      "Apprentice Moss",
    ]
  })
}

fn credit(person: Str, moves: Int, apprentice: Str, lines: Int) -> Text {
  if moves == 0 { return "Apprentice {apprentice}" }
  if moves == lines { return person }
  "{person}, then Apprentice {apprentice} from line {moves + 1}"
}

test "nobody is credited for holding a seat between two of its moves" with scenarios, test_tabs {
  play(() => {
    var friends = playing(["ann", "bo", "cy"])
    [ann, bo, _] = friends.tabs() else never
    for _ in 0..2 { play_line(friends, three_red, [:sit_out, :sit_out]) }
    hand_over(ann, "bo")
    press(bo, "Take this seat: Loom 1")
    for _ in 3..=9 { play_line(friends, three_red, [:sit_out, :sit_out]) }
    expect credits_shown(friends, 0)[1] == "bo"

    start_round(friends)
    play_line(friends, three_red, [:sit_out, :sit_out])
    di = arrive(edit friends, "di").open_tab("/workshops/{friends.id}")
    press(di, "Take this seat: Loom 3")
    hand_over(di, "di")
    for _ in 2..=9 { play_line(friends, three_red, [:sit_out, :sit_out]) }
    expect credits_shown(friends, 0, round_number: 2)[3] == "Apprentice Moss"
  })
}

test "a credit for every line is read in full, and doesn't push the other looms out of view"
    with scenarios, test_tabs {
  play(() => {
    friends = playing(["ann", "bo", "cy"])
    [ann, bo, cy] = friends.clients else never
    for line in 1..=9 {
      if line % 2 == 0 { bo.send(handing_over(friends, :loom(0))) }
      ann.send(Server.game.sing(turn(friends, line), three_red))
      if line % 2 == 0 {
        bo.send(Server.game.take_seat(friends.id, 1, :loom(0)))
      } else {
        bo.send(Server.game.answer(turn(friends, line), :sit_out))
      }

      cy.send(Server.game.answer(turn(friends, line), :sit_out))
    }

    tab = ann.open_tab("/workshops/{friends.id}/rugs/1")
    expect tab.texts(css("thead th"))[1].split_text(", then ").list().size == 9
    for width in [1100, 390] {
      tab.resize(width, 800)
      last = tab.bounding_box(css("tbody tr:first-child > :last-child"))
      expect last.x + last.width <= F64(width) and not tab.overflows_horizontally(css("table"))
    }
  })
}
