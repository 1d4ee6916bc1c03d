import ../share/seating { all_places }
import ./access
import ./apprentices
import ./design { sample_design }
import ./round { played, sample_names, saved_earlier }
import ./helpers/rounds { three_red }

// Bo has the first loom and answers line 1. Then `pass` has its way, and that loom answers line 2.
fn credits_after(names: MemberNames, pass: fn(edit Round)) -> List<Credit> {
  var round = played("3r:tt-")
  pass(edit round)
  round.sing(2, three_red)
  round.answer(0, 2, :tie)
  of_seat(round, :loom(0), names, "ann")
}

fn person(name: Str, from_line: Int) -> Credit { Credit { player: Player { name }, from_line } }

test "a run of moves is one credit, though its player came back under another name" {
  credits = credits_after(Map.of(["bo"], id => (Text(id), Text("bo (2)"))), round => {
    round.hand_to_apprentice(:loom(0), sample_names())
    round.take_seat(:loom(0), "bo")
  })

  expect credits == [person("bo", 1)]
}

test "two people who had the same name are two credits" {
  credits = credits_after(Map.of(["ed"], id => (Text(id), Text("bo"))), round => {
    round.hand_to_apprentice(:loom(0), sample_names())
    round.take_seat(:loom(0), "ed")
  })

  expect credits == [person("bo", 1), person("bo", 2)]
}

const pip = Player { name: "Pip", is_apprentice: true }

test "a rug from before seats could be taken reads as it did" {
  expect of_seat(saved_earlier("Sam", 8, 9), :loom(0), sample_names(), "ann")
    == [person("Sam", 1), Credit { player: pip, from_line: 9 }]
}

test "a seat that was handed over before seats could be taken can be taken back" {
  var round = saved_earlier("bo", 1, 2)
  expect access.places_to_take(round, "bo") == [:loom(0)]
  access.check_may_take_seat(round, "bo", :loom(0))
  round.take_seat(:loom(0), "bo")
  round.sing(3, three_red)
  round.answer(0, 3, :tie)
  expect of_seat(round, :loom(0), sample_names(), "ann")
    == [person("bo", 1), Credit { player: pip, from_line: 2 }, person("bo", 3)]
}

// Seats are counted from the caller's, which is 0.
type Index = Int where 0 <= it < 4
type Step = move(seat: Index) | hand_over(seat: Index) | take_seat(seat: Index, friend: Index)

const friend_ids: [Str] = ["ann", "bo", "cy", "di"]
const apprentice_at: [Str] = ["Lark", "Pip", "Wren", "Moss"]

// The model writes down who had the seat as each move was made, and where each friend has sat.
test "however seats come and go, the offers and credits are what a plain model's are" (
  ann_calls: Bool,
  steps: List<Step>,
) {
  picked: Holder = if ann_calls { :person("ann") } else { :apprentice }
  var round = Round(1, sample_design(), picked, ["ann", "bo"])
  var holders: List<Index?> = if ann_calls { [0, 1, none, none] } else { [none, 0, 1, none] }
  var sat_at = List.filled_by(4, friend => holders.find_where(it => it == friend))
  var movers = List.filled(4, List<Str>())
  for step in [Step.move(3)] + steps + steps + steps {
    if not round.is_under_way() { break }
    match step {
      :move(0) => _ = round.sing(round.song.size + 1, three_red) catch _ {}
      :move(seat) => _ = round.answer(seat - 1, round.song.size, :sit_out) catch _ {}
      :hand_over(seat) => {
        round.hand_to_apprentice(all_places[seat], sample_names())
        holders[seat] = none
      }
      :take_seat(seat, friend) => {
        (id, place) = (friend_ids[friend], all_places[seat])
        is_allowed = holders[seat] is none and (sat_at[friend] else seat) == seat
        expect access.places_to_take(round, id).has(place) == is_allowed
        expect (take_if_allowed(edit round, id, place) fails _) != is_allowed
        if is_allowed { (holders[seat], sat_at[friend]) = (friend, seat) }
      }
    }

    apprentices.play(edit round)
    expect round.picked_caller() == picked
    for seat, place in all_places {
      name = if holders[seat] is some(friend) { friend_ids[friend] } else { apprentice_at[seat] }
      while movers[seat].size < round.seat(place).lines_played { movers[seat].push(name) }
      expect of_seat(round, place, sample_names(), "ann")
          .map(it => (copy it.player.name, it.from_line))
        == runs(movers[seat])
    }
  }
}

fn take_if_allowed(edit round: Round, user_id: Str, place: Place) {
  access.check_may_take_seat(round, user_id, place)
  round.take_seat(place, user_id)
}

// Each name that differs from the one before, with its line.
fn runs(movers: [Str]) -> List<(Text, Int)> {
  var found = List<(Text, Int)>()
  for i, name in movers {
    if i == 0 or movers[i - 1] != name { found.push((name, i + 1)) }
  }

  found
}
