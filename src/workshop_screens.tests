// Opening, joining and leaving workshops through the page.
import test_tabs { becomes_true, css, open_tab, wait }
import server/scenarios
import ./main { play }
import ./workshops
import ./helpers/friends { gather }
import ./helpers/people { accounts, guest, join_by_form, joined }

with scenarios, test_tabs

test "a newcomer opens two workshops, and the newest is listed first" {
  play(() => {
    tab = open_tab("/")
    join_by_form(tab, "ann")
    expect tab.has_text(css("main"), "You aren't in a workshop yet.")
    for name in ["Attic", "Cellar"] {
      tab.type("Workshop name", name)
      tab.click("Open a workshop")
      expect tab.texts(css("h1")) == [name]
      tab.click("One Song, Three Looms")
    }

    expect tab.texts(css(".tile h2")) == ["Cellar", "Attic"]
  })
}

test "a newcomer follows the host's link, makes an account and takes a seat" {
  play(() => {
    friends = gather(accounts(["ann"]))
    ann = friends.tabs()[0]
    expect ann.is_visible("There's room for 3 more friends.") and ann.is_visible(friends.code)
    ann.click("Copy the link")
    expect (ann.copied() else "").ends_with("/join/{friends.code}")

    bo = open_tab("/join/{friends.code}", browser: "phone")
    join_by_form(bo, "bo")
    expect bo.is_visible("ann invites you to") and bo.is_visible("The Attic")
    bo.click("Take a seat")
    expect becomes_true(2s, () => ann.texts(css(".people .who")) == ["ann Host", "bo"])
    expect ann.is_visible("Remove bo") and not bo.is_visible("Remove ann")
    bo.visit("/join/{friends.code}")
    expect bo.is_visible("Go back to your seat")
  })
}

test "a typed code lets in the fourth friend, and the fifth is told why not" {
  play(() => {
    friends = gather(accounts(["ann", "bo", "cy"]))
    di = joined("di").open_tab("/")
    di.type("Invitation code", "nonsense")
    di.click("Join with this code")
    expect di.is_visible("No workshop has that invitation. Ask its host for a new one.")
    di.type("Invitation code", friends.code)
    di.click("Join with this code")
    expect di.count(css(".people .who")) == 4 and not di.is_visible("Copy the link")

    ed = joined("ed").open_tab("/join/{friends.code}")
    expect ed.is_visible("This workshop is full. It holds four people.")
  })
}

test "someone who is removed loses the screen, and a host can leave" {
  play(() => {
    [ann, bo] = gather(accounts(["ann", "bo"])).tabs() else never
    ann.click("Remove bo")
    ann.click("Remove them")
    expect becomes_true(2s, () => bo.has_text(css("h1"), "You aren't in that workshop."))
    ann.click("Leave")
    ann.click("Leave it")
    expect ann.address() == "/" and ann.count(css(".tile")) == 0
  })
}

test "the host can shut out someone who left before they could be removed" {
  play(() => {
    friends = gather(accounts(["ann", "bo"]))
    (ann, bo) = (friends.tabs()[0], friends.clients[1])
    ann.click("Remove bo")
    bo.send(Server.workshops.leave(friends.id))
    wait(2s)
    expect not ann.is_visible("Remove them")

    ann.click("Change the invitation")
    expect bo.send(Server.workshops.join(friends.code)) fails e and e.kind is :not_found
  })
}

// Who is told the invitation and joins, who leaves, or whom the host removes.
type Person = Int where 0 <= it < 3
type Movement = joins(Person) | leaves(Person) | is_removed(Person)

test "whoever has come and gone, the host can end every old invitation" (history: [Movement; 5]) {
  set_time_limit(5m)
  play(() => {
    people = ["ann", "bo", "cy"].map(name => guest(name))
    id = people[0].send(Server.workshops.open("The Attic"))
    var present: List<Person> = [0], codes = List<Text>()
    for movement in history {
      host = people[present[0]]
      seen = host.send(Server.workshops.details(id))
      codes.push(seen.code)
      match movement {
        :joins(person) => {
          _ = people[person].send(Server.workshops.join(seen.code))
          if not present.has(person) { present.push(person) }
        }
        :leaves(person) | :is_removed(person) => {
          place = present.find(person) else continue
          if present.size == 1 { continue }  // That would close the workshop.
          if movement is :leaves(_) {
            people[person].send(Server.workshops.leave(id))
          } else {
            host.send(Server.workshops.remove(id, seen.members[place].id))
          }

          _ = present.remove(place)
        }
      }
    }

    (host, newcomer) = (people[present[0]], guest("di"))
    before = host.send(Server.workshops.details(id))
    tab = host.open_tab("/workshops/{id}")
    tab.click("Change the invitation")
    for code in codes + [before.code] {
      expect newcomer.send(Server.workshops.read_invitation(code)) fails e and e.kind is :not_found
      expect newcomer.send(Server.workshops.join(code)) fails e and e.kind is :not_found
    }

    expect host.send(Server.workshops.details(id)).members == before.members
    expect newcomer.send(Server.workshops.join(tab.texts(css(".invite code"))[0])) == id
  })
}
