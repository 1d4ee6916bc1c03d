import test_tabs { css }
import server/scenarios { TestClient }
import ./account { guest }
import ./game
import ./main { play }
import ./rugs { start_again, tie_all_red }
import ./workshops { gather, member_names }

with scenarios

test "twins are numbered as they join, and keep those names in the workshop and on its rugs"
    with test_tabs {
  play(() => {
    friends = gather(["Sam", "Sam", "sam", "Apprentice Pip"].map(name => guest(name)))
    [first, second, third, pip] = friends.clients else never
    expect member_names(pip, friends.id) == ["Sam", "Sam (2)", "sam (3)", "Apprentice Pip (2)"]
    host = first.open_tab("/workshops/{friends.id}")
    expect host.is_visible("Sam (2) calls") and host.is_visible("Remove sam (3)")
    start_again(friends, caller: "Sam")
    tie_all_red(friends)

    first.send(Server.workshops.leave(friends.id))
    expect member_names(pip, friends.id) == ["Sam (2)", "sam (3)", "Apprentice Pip (2)"]
    expect member_names(second, second.send(Server.workshops.open("Shed"))) == ["Sam"]

    second.send(Server.workshops.leave(friends.id))
    rug = third.open_tab("/workshops/{friends.id}/rugs/1")
    expect rug.is_visible("Sung by Sam")
    expect rug.texts(css(".loom h2")) == ["Sam (2)", "sam (3) (you)", "Apprentice Pip (2)"]
  })
}

// ## Any comings and goings

const typed_names: [Str] = ["Sam", "Sam", " SAM ", "sam (2)", "apprentice lark", "Pip"]

type Person = Int where 0 <= it < 6

// Someone who isn't a member joins. A member goes, by leaving or by being removed.
data Movement { person: Person, is_removed: Bool }

data Present { person: Person, shown: Text }

fn model_name(typed: Str, present: [Present]) -> Text {
  taken: List<Text> = present.map(it => it.shown.trim().lower_ascii())
    + ["apprentice lark", "apprentice pip", "apprentice wren", "apprentice moss"]
  choices: List<Text> = [Text(typed)] + [2, 3, 4, 5].map(n => Text("{typed.trim()} ({n})"))
  copy (choices.first_where(it => not taken.has(it.trim().lower_ascii())) else never)
}

test "whoever comes and goes, every query shows each member by a name that's theirs alone" (
  opener: Person,
  history: [Movement; 8],
) {
  set_time_limit(5m)
  play(() => {
    people = typed_names.map(name => guest(name))
    id = people[opener].send(Server.workshops.open("The Attic"))
    var present: List<Present> = [
      Present { person: opener, shown: model_name(typed_names[opener], []) },
    ]
    for movement in history {
      (person, host) = (movement.person, people[present[0].person])
      seen = host.send(Server.workshops.details(id))
      if present.find_where(it => it.person == person) is some(place) {
        if present.size == 1 { continue }  // That would close the workshop.
        if movement.is_removed {
          host.send(Server.workshops.remove(id, seen.members[place].id))
        } else {
          people[person].send(Server.workshops.leave(id))
        }

        _ = present.remove(place)
      } else if present.size < 4 {
        _ = people[person].send(Server.workshops.join(seen.code))
        present.push(Present { person, shown: model_name(typed_names[person], present) })
      }

      shown = member_names(people[present[0].person], id)
      expect Set.of(shown.map(it => it.trim().lower_ascii())).size == present.size
      expect shown == present.map(it => copy it.shown)
    }

    expect_everywhere(people[present[0].person], id, present.map(it => copy it.shown))
  })
}

fn expect_everywhere(host: TestClient, id: Str, names: [Text]) {
  seen = host.send(Server.workshops.details(id))
  expect host.send(Server.workshops.mine())[0].member_names == names
  expect host.send(Server.workshops.read_invitation(seen.code)).host_name == names[0]

  host.send(Server.game.start(id, :person(seen.members[0].id), :doormat))
  :under_way(board) = host.send(Server.game.stage(id)) else panic("a round has started")
  players = [copy board.caller] + board.knotters.map(it => copy it.player)
  expect players.filter(it => not it.is_apprentice).map(it => copy it.name) == names
}
