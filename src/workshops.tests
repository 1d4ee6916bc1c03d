import tasks
import test_tabs { becomes_true, css, open_tab, wait }
import server/scenarios { anonymous }
import ./main { play }
import ./helpers/friends { gather, member_names }
import ./helpers/people { accounts, guest, join_by_form, joined }

with scenarios

test "a newcomer opens two workshops, and the newest is listed first" with test_tabs {
  play(() => {
    tab = open_tab("/")
    join_by_form(tab, "ann")
    expect tab.has_text(css("main"), "You aren't in a workshop yet.")
    for name in ["Attic", "Cellar"] {
      tab.type("Workshop name", name)
      tab.click("Open a workshop")
      expect tab.texts(css("h1")) == [name]
      tab.click("One Song, Three Looms")
    }

    expect tab.texts(css(".tile h2")) == ["Cellar", "Attic"]
  })
}

test "a visitor can't open a workshop, and nobody can be in more than twenty" {
  play(() => {
    expect anonymous().send(Server.workshops.open("Attic")) fails e and e.kind is :signed_out
    ann = joined("ann")
    for _ in 0..20 { _ = ann.send(Server.workshops.open("Attic")) }
    expect ann.send(Server.workshops.open("Attic")) fails e
      and e.message == "You're in 20 workshops already. Leave one first."
    expect ann.send(Server.workshops.join(gather(accounts(["bo"])).code)) fails e
      and e.message.contains("20 workshops")
  })
}

test "a friend joins once, however the code is typed, and a wrong code opens nothing" {
  play(() => {
    (friends, bo) = (gather(accounts(["ann"])), joined("bo"))
    expect bo.send(Server.workshops.join("AAAA-AAAA")) fails e and e.kind is :not_found
    expect bo.send(Server.workshops.details(friends.id)) fails e and e.kind is :not_found
    expect bo.send(Server.workshops.join(friends.code.lower_ascii().replace("-", " ")))
      == friends.id
    expect bo.send(Server.workshops.join(friends.code)) == friends.id
    expect member_names(bo, friends.id) == ["ann", "bo"]
  })
}

test "three people race for the last two places, and exactly two get in" {
  play(() => {
    friends = gather(accounts(["ann", "bo"]))
    racers = ["cy", "di", "ed"].map(name => joined(name))
    simulate(only: [], () => {
      replies = tasks.map_index(3, i => racers[i].post_call(Server.workshops.join(friends.code)))
      expect replies.count(reply => reply.status() == 200) == 2
      expect replies.count(reply => reply.contains("That workshop is full.")) == 1
    })
  })
}

test "only the host removes someone, who can't come back with the old invitation" {
  play(() => {
    friends = gather(accounts(["ann", "bo", "cy"]))
    [ann, bo, cy] = friends.clients else never
    removing_cy = Server.workshops.remove(friends.id, friends.member_id("cy"))
    expect bo.send(removing_cy) fails e and e.message == "Only the host can do that."
    ann.send(removing_cy)
    expect ann.send(removing_cy) fails e and e.message == "They've already left."
    expect member_names(bo, friends.id) == ["ann", "bo"]
    expect cy.send(Server.workshops.details(friends.id)) fails e and e.kind is :not_found
    expect cy.send(Server.workshops.join(friends.code)) fails e and e.kind is :not_found
  })
}

test "only the host changes the invitation" with test_tabs {
  play(() => {
    friends = gather(accounts(["ann", "bo"]))
    expect not friends.tabs()[1].is_visible("Change the invitation")
    expect friends.clients[1].send(Server.workshops.change_invitation(friends.id)) fails e
      and e.message == "Only the host can do that."
  })
}

test "a host who leaves is followed by the next to have joined, and the last out closes up" {
  play(() => {
    friends = gather(accounts(["ann", "bo", "cy"]))
    [ann, bo, cy] = friends.clients else never
    ann.send(Server.workshops.leave(friends.id))
    expect bo.send(Server.workshops.details(friends.id)).you_are_host
    expect not cy.send(Server.workshops.details(friends.id)).you_are_host
    for member in [bo, cy] { member.send(Server.workshops.leave(friends.id)) }
    expect ann.send(Server.workshops.join(friends.code)) fails e and e.kind is :not_found
  })
}

test "a newcomer follows the host's link, makes an account and takes a seat" with test_tabs {
  play(() => {
    friends = gather(accounts(["ann"]))
    ann = friends.tabs()[0]
    expect ann.is_visible("There's room for 3 more friends.") and ann.is_visible(friends.code)
    ann.click("Copy the link")
    expect (ann.copied() else "").ends_with("/join/{friends.code}")

    bo = open_tab("/join/{friends.code}", browser: "phone")
    join_by_form(bo, "bo")
    expect bo.is_visible("ann invites you to") and bo.is_visible("The Attic")
    bo.click("Take a seat")
    expect becomes_true(2s, () => ann.texts(css(".people .who")) == ["ann Host", "bo"])
    expect ann.is_visible("Remove bo") and not bo.is_visible("Remove ann")
    bo.visit("/join/{friends.code}")
    expect bo.is_visible("Go back to your seat")
  })
}

test "a typed code lets in the fourth friend, and the fifth is told why not" with test_tabs {
  play(() => {
    friends = gather(accounts(["ann", "bo", "cy"]))
    di = joined("di").open_tab("/")
    di.type("Invitation code", "nonsense")
    di.click("Join with this code")
    expect di.is_visible("No workshop has that invitation. Ask its host for a new one.")
    di.type("Invitation code", friends.code)
    di.click("Join with this code")
    expect di.count(css(".people .who")) == 4 and not di.is_visible("Copy the link")

    ed = joined("ed").open_tab("/join/{friends.code}")
    expect ed.is_visible("This workshop is full. It holds four people.")
  })
}

test "someone who is removed loses the screen, and a host can leave" with test_tabs {
  play(() => {
    [ann, bo] = gather(accounts(["ann", "bo"])).tabs() else never
    ann.click("Remove bo")
    ann.click("Remove them")
    expect becomes_true(2s, () => bo.has_text(css("h1"), "You aren't in that workshop."))
    ann.click("Leave")
    ann.click("Leave it")
    expect ann.address() == "/" and ann.count(css(".tile")) == 0
  })
}

test "the host can shut out someone who left before they could be removed" with test_tabs {
  play(() => {
    friends = gather(accounts(["ann", "bo"]))
    (ann, bo) = (friends.tabs()[0], friends.clients[1])
    ann.click("Remove bo")
    bo.send(Server.workshops.leave(friends.id))
    wait(2s)
    expect not ann.is_visible("Remove them")

    ann.click("Change the invitation")
    expect bo.send(Server.workshops.join(friends.code)) fails e and e.kind is :not_found
  })
}

// Who is told the invitation and joins, who leaves, or whom the host removes.
type Person = Int where 0 <= it < 3
type Movement = joins(Person) | leaves(Person) | is_removed(Person)

test "whoever has come and gone, the host can end every old invitation" (history: [Movement; 5])
    with test_tabs {
  set_time_limit(5m)
  play(() => {
    people = ["ann", "bo", "cy"].map(name => guest(name))
    id = people[0].send(Server.workshops.open("The Attic"))
    var present: List<Person> = [0], codes = List<Text>()
    for movement in history {
      host = people[present[0]]
      seen = host.send(Server.workshops.details(id))
      codes.push(seen.code)
      match movement {
        :joins(person) => {
          _ = people[person].send(Server.workshops.join(seen.code))
          if not present.has(person) { present.push(person) }
        }
        :leaves(person) | :is_removed(person) => {
          place = present.find(person) else continue
          if present.size == 1 { continue }  // That would close the workshop.
          if movement is :leaves(_) {
            people[person].send(Server.workshops.leave(id))
          } else {
            host.send(Server.workshops.remove(id, seen.members[place].id))
          }

          _ = present.remove(place)
        }
      }
    }

    (host, newcomer) = (people[present[0]], guest("di"))
    before = host.send(Server.workshops.details(id))
    tab = host.open_tab("/workshops/{id}")
    tab.click("Change the invitation")
    for code in codes + [before.code] {
      expect newcomer.send(Server.workshops.read_invitation(code)) fails e and e.kind is :not_found
      expect newcomer.send(Server.workshops.join(code)) fails e and e.kind is :not_found
    }

    expect host.send(Server.workshops.details(id)).members == before.members
    expect newcomer.send(Server.workshops.join(tab.texts(css(".invite code"))[0])) == id
  })
}
