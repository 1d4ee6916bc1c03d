import test_tabs { css }
import server/scenarios { TestClient }
import ./game
import ./main { play }
import ./workshop { Workshop, attic }
import ./workshops
import ./helpers/friends { gather, member_names }
import ./helpers/people { guest, guests }
import ./helpers/rounds { start_round, tie_all_red }

with scenarios

test "twins are numbered as they join, and keep those names in the workshop and on its rugs"
    with test_tabs {
  play(() => {
    friends = gather(guests(["Sam", "Sam", "sam", "Apprentice Pip"]))
    [first, second, third, pip] = friends.clients else never
    expect member_names(pip, friends.id) == ["Sam", "Sam (2)", "sam (3)", "Apprentice Pip (2)"]
    host = first.open_tab("/workshops/{friends.id}")
    expect host.is_visible("Sam (2) calls") and host.is_visible("Remove sam (3)")
    start_round(friends, caller: "Sam")
    tie_all_red(friends)

    first.send(Server.workshops.leave(friends.id))
    expect member_names(pip, friends.id) == ["Sam (2)", "sam (3)", "Apprentice Pip (2)"]
    expect member_names(second, second.send(Server.workshops.open("Shed"))) == ["Sam"]

    second.send(Server.workshops.leave(friends.id))
    rug = third.open_tab("/workshops/{friends.id}/rugs/1")
    expect rug.is_visible("Sung by Sam")
    expect rug.texts(css(".loom h2")) == ["Sam (2)", "sam (3) (you)", "Apprentice Pip (2)"]
  })
}

// Their ids are "0", "1" and so on.
fn accounts_of(names: [Text]) -> Names {
  var accounts = Names()
  for i, name in names { accounts.put("{i}", name) }
  accounts
}

fn shown_as(names: [Text]) -> List<Text> {
  completed(Map(), List.filled_by(names.size, i => Text("{i}")), accounts_of(names)).values()
}

test "names are compared without case or spaces at the ends, in any alphabet" {
  expect shown_as(["Émile", "\u{a0}éMILE "]) == ["Émile", "éMILE (2)"]
  expect shown_as(["Sam (2)", "Sam", "Sam", "Sam (3)"])
    == ["Sam (2)", "Sam", "Sam (3)", "Sam (3) (2)"]
  longest = "é".repeat(30)
  expect shown_as([longest, longest])[1] == "{longest} (2)"
}

test "names that only look alike, or look blank, are left alone" {
  names: [Text] = ["Sam", "S\u{430}m", "Sam\u{200b}", "\u{2800}"]
  expect shown_as(names) == names
}

test "an apprentice's name is taken even for someone who opens a workshop" {
  name = each("Apprentice Lark", "apprentice pip", "Apprentice Wren", "APPRENTICE MOSS")
  accounts = accounts_of([name])
  expect Workshop("Attic", "0", accounts).member_names(accounts).values() == ["{name} (2)"]
}

test "twins in a workshop that was saved without names are numbered in order, and stay so" {
  accounts = accounts_of(["Sam", "Sam", "sam", "SAM"])
  saved = attic(["1", "0", "2"], "K7QM")
  expect saved.member_names(accounts).into_list()
    == [("1", "Sam"), ("0", "Sam (2)"), ("2", "sam (3)")]

  var rest = saved.without("1", accounts) else panic("two are left")
  expect rest.member_names(accounts).values() == ["Sam (2)", "sam (3)"]
  rest.admit("3", "K7QM", accounts)
  expect rest.member_names(accounts).values() == ["Sam (2)", "sam (3)", "SAM"]
}

// ## Any comings and goings

const typed_names: [Str] = ["Sam", "Sam", " SAM ", "sam (2)", "apprentice lark", "Pip"]

type Person = Int where 0 <= it < 6

// Someone who isn't a member joins. A member goes, by leaving or by being removed.
data Movement { person: Person, is_removed: Bool }

data Present { person: Person, shown: Text }

fn model_name(typed: Str, present: [Present]) -> Text {
  taken: List<Text> = present.map(it => it.shown.trim().lower_ascii())
    + ["apprentice lark", "apprentice pip", "apprentice wren", "apprentice moss"]
  choices: List<Text> = [Text(typed)] + [2, 3, 4, 5].map(n => Text("{typed.trim()} ({n})"))
  copy (choices.first_where(it => not taken.has(it.trim().lower_ascii())) else never)
}

test "whoever comes and goes, every query shows each member by a name that's theirs alone" (
  opener: Person,
  history: [Movement; 8],
) {
  set_time_limit(5m)
  play(() => {
    people = typed_names.map(name => guest(name))
    id = people[opener].send(Server.workshops.open("The Attic"))
    var present: List<Present> = [
      Present { person: opener, shown: model_name(typed_names[opener], []) },
    ]
    for movement in history {
      (person, host) = (movement.person, people[present[0].person])
      seen = host.send(Server.workshops.details(id))
      if present.find_where(it => it.person == person) is some(place) {
        if present.size == 1 { continue }  // That would close the workshop.
        if movement.is_removed {
          host.send(Server.workshops.remove(id, seen.members[place].id))
        } else {
          people[person].send(Server.workshops.leave(id))
        }

        _ = present.remove(place)
      } else if present.size < 4 {
        _ = people[person].send(Server.workshops.join(seen.code))
        present.push(Present { person, shown: model_name(typed_names[person], present) })
      }

      shown = member_names(people[present[0].person], id)
      expect Set.of(shown.map(it => it.trim().lower_ascii())).size == present.size
      expect shown == present.map(it => copy it.shown)
    }

    expect_everywhere(people[present[0].person], id, present.map(it => copy it.shown))
  })
}

fn expect_everywhere(host: TestClient, id: Str, names: [Text]) {
  seen = host.send(Server.workshops.details(id))
  expect host.send(Server.workshops.mine())[0].member_names == names
  expect host.send(Server.workshops.read_invitation(seen.code)).host_name == names[0]

  host.send(Server.game.start(id, :person(seen.members[0].id), :doormat))
  :under_way(board) = host.send(Server.game.stage(id)) else panic("a round has started")
  players = [copy board.caller] + board.knotters.map(it => copy it.player)
  expect players.filter(it => not it.is_apprentice).map(it => copy it.name) == names
}
