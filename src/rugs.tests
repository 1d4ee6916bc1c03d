import server/scenarios
import ../share/seating { Place, all_places }
import ./apprentices
import ./design { sample_design }
import ./game { own_loom, play_line, playing, three_red, turn, watched }
import ./main { play }
import ./round { played, sample_names, saved_earlier }
import ./workshops { Friends }

with scenarios

// Each knotter ties three red four times, which fills a doormat's rows.
pub fn tie_all_red(friends: Friends) {
  for _ in 0..4 { play_line(friends, three_red, [:tie, :tie, :tie]) }
}

pub fn start_again(friends: Friends, caller: Str = "ann") {
  friends.clients[0].send(
    Server.game.start(friends.id, :person(friends.member_id(caller)), :doormat)
  )
}

test "a round is shown to every member once it's finished, and not before" {
  play(() => {
    friends = playing()
    bo = friends.clients[1]
    (looms, hints) = (watched(friends), own_loom(friends, 3).hints)
    expect bo.send(Server.rugs.story(friends.id, 1)) fails e and e.kind is :not_found
    expect bo.send(Server.rugs.gallery(friends.id, none)).rugs.is_empty()

    tie_all_red(friends)
    expect bo.send(Server.game.stage(friends.id)) is :finished
    shown = bo.send(Server.rugs.story(friends.id, 1))
    expect shown.looms.map(it => copy it.pattern) == looms.map(it => copy it.pattern)
    expect shown.looms[2].hints == hints and shown.looms[0].credits[0].player.is_you
    expect shown.summary.score == looms.sum(loom => loom.pattern.count(dye => dye is :red))
    expect shown.summary.out_of == 33
  })
}

test "a finished round takes no more moves, and its rug outlasts the next round" {
  play(() => {
    friends = playing()
    [ann, bo, ..] = friends.clients else never
    for _ in 0..9 {
      play_line(friends, three_red, [:sit_out, :sit_out, :sit_out])
    }

    expect ann.send(Server.game.sing(turn(friends, 10), three_red)) fails e
      and e.message == "That round is finished."
    rug = bo.send(Server.rugs.story(friends.id, 1))
    expect rug.summary.score == 0

    start_again(friends)
    play_line(friends, three_red, [])
    expect bo.send(Server.game.answer(turn(friends, 1), :tie)) fails e
      and e.message == "That round isn't being played any more."
    expect bo.send(Server.rugs.story(friends.id, 1)) == rug
    expect bo.send(Server.rugs.story(friends.id, 2)) fails e and e.kind is :not_found
  })
}

test "the gallery's second page starts where the first ends, and the last out takes it away" {
  play(() => {
    friends = playing()
    for _ in 0..13 {
      tie_all_red(friends)
      start_again(friends)
    }

    ann = friends.clients[0]
    first = ann.send(Server.rugs.gallery(friends.id, none))
    expect first.total == 13
      and first.rugs.map(it => it.round_number) == List.filled_by(12, i => 13 - i)
    second = ann.send(Server.rugs.gallery(friends.id, first.next))
    expect second.rugs.map(it => it.round_number) == [1] and second.next is none

    for member in friends.clients { member.send(Server.workshops.leave(friends.id)) }
    expect ann.send(Server.rugs.gallery(friends.id, none)) fails e and e.kind is :not_found
  })
}

// ## Credits

// Bo has the first loom and answers line 1. Then `pass` has its way, and that loom answers line 2.
fn credits_after(names: MemberNames, pass: fn(edit Round)) -> List<Credit> {
  var round = played("3r:tt-")
  pass(edit round)
  round.sing(2, three_red)
  round.answer(0, 2, :tie)
  credits_at(round, :loom(0), names, "ann")
}

fn person(name: Str, from_line: Int) -> Credit { Credit { player: Player { name }, from_line } }

test "a run of moves is one credit, though its player came back under another name" {
  credits = credits_after(Map.of(["bo"], id => (Text(id), Text("bo (2)"))), round => {
    round.hand_to_apprentice(:loom(0), sample_names())
    round.take_seat(:loom(0), "bo")
  })

  expect credits == [person("bo", 1)]
}

test "two people who had the same name are two credits" {
  credits = credits_after(Map.of(["ed"], id => (Text(id), Text("bo"))), round => {
    round.hand_to_apprentice(:loom(0), sample_names())
    round.take_seat(:loom(0), "ed")
  })

  expect credits == [person("bo", 1), person("bo", 2)]
}

test "a tab from before seats could be taken is sent the first two credits" {
  round = saved_earlier("Sam", 8, 9)
  [handed_over, untouched] =
    [0, 1].map(it => revealed_loom(sample_names(), "ann", round, it)) else never
  expect handed_over.knotter == Player { name: "Sam" }
    and handed_over.relief == Relief { apprentice: pip, from_line: 9 }
  expect untouched.knotter.name == "Wren" and untouched.relief is none
}

const pip = Player { name: "Pip", is_apprentice: true }

test "a rug from before seats could be taken reads as it did" {
  expect credits_at(saved_earlier("Sam", 8, 9), :loom(0), sample_names(), "ann")
    == [person("Sam", 1), Credit { player: pip, from_line: 9 }]
}

test "a seat that was handed over before seats could be taken can be taken back" {
  var round = saved_earlier("bo", 1, 2)
  expect access.places_to_take(round, "bo") == [:loom(0)]
  access.check_may_take_seat(round, "bo", :loom(0))
  round.take_seat(:loom(0), "bo")
  round.sing(3, three_red)
  round.answer(0, 3, :tie)
  expect credits_at(round, :loom(0), sample_names(), "ann")
    == [person("bo", 1), Credit { player: pip, from_line: 2 }, person("bo", 3)]
}

// Seats are counted from the caller's, which is 0.
type Index = Int where 0 <= it < 4
type Step = move(seat: Index) | hand_over(seat: Index) | take_seat(seat: Index, friend: Index)

const friend_ids: [Str] = ["ann", "bo", "cy", "di"]
const apprentice_at: [Str] = ["Lark", "Pip", "Wren", "Moss"]

// The model writes down who had the seat as each move was made, and where each friend has sat.
test "however seats come and go, the offers and credits are what a plain model's are" (
  ann_calls: Bool,
  steps: List<Step>,
) {
  picked: Holder = if ann_calls { :person("ann") } else { :apprentice }
  var round = Round(1, sample_design(), picked, ["ann", "bo"])
  var holders: List<Index?> = if ann_calls { [0, 1, none, none] } else { [none, 0, 1, none] }
  var sat_at = List.filled_by(4, friend => holders.find_where(it => it == friend))
  var movers = List.filled(4, List<Str>())
  for step in [Step.move(3)] + steps + steps + steps {
    if not round.is_under_way() { break }
    match step {
      :move(0) => _ = round.sing(round.song.size + 1, three_red) catch _ {}
      :move(seat) => _ = round.answer(seat - 1, round.song.size, :sit_out) catch _ {}
      :hand_over(seat) => {
        round.hand_to_apprentice(all_places[seat], sample_names())
        holders[seat] = none
      }
      :take_seat(seat, friend) => {
        (id, place) = (friend_ids[friend], all_places[seat])
        is_allowed = holders[seat] is none and (sat_at[friend] else seat) == seat
        expect access.places_to_take(round, id).has(place) == is_allowed
        expect (take_if_allowed(edit round, id, place) fails _) != is_allowed
        if is_allowed { (holders[seat], sat_at[friend]) = (friend, seat) }
      }
    }

    apprentices.play(edit round)
    expect round.picked_caller() == picked
    for seat, place in all_places {
      name = if holders[seat] is some(friend) { friend_ids[friend] } else { apprentice_at[seat] }
      while movers[seat].size < round.seat(place).lines_played { movers[seat].push(name) }
      expect credits_at(round, place, sample_names(), "ann")
          .map(it => (copy it.player.name, it.from_line))
        == runs(movers[seat])
    }
  }
}

fn take_if_allowed(edit round: Round, user_id: Str, place: Place) {
  access.check_may_take_seat(round, user_id, place)
  round.take_seat(place, user_id)
}

// Each name that differs from the one before, with its line.
fn runs(movers: [Str]) -> List<(Text, Int)> {
  var found = List<(Text, Int)>()
  for i, name in movers {
    if i == 0 or movers[i - 1] != name { found.push((name, i + 1)) }
  }

  found
}
