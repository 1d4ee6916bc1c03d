// Where a request to host is shown, besides its workshop's own screen.
import test_tabs { BrowserTab, css, wait }
import server/scenarios
import ./game { playing }
import ./commissions { hand_over_all }
import ./hosting
import ./hosting_screens { notices }
import ./main { play }
import ./round_screens { press }
import ./workshops { Friends }

with scenarios, test_tabs

// Ann hosts Bo and Cy, and they've finished a round.
fn attic() -> Friends {
  friends = playing(["ann", "bo", "cy"])
  hand_over_all(friends)
  friends
}

// A screen hears of a request within two seconds.
fn ask(friends: Friends, member: Int) {
  friends.clients[member].send(Server.hosting.ask(friends.id))
  wait(2500ms)
}

test "a host who is replaying a rug is warned, answers there, and keeps her place" {
  play(() => {
    friends = attic()
    rug: Text = "/workshops/{friends.id}/rugs/1"
    (ann, cy) = (friends.clients[0].open_tab(rug), friends.clients[2].open_tab(rug))
    ann.type("Replay the looms", "2")
    ask(friends, 1)
    expect notices(ann) == ["bo is asking to host The Attic. You have 1:58 left to answer."]
    expect notices(cy) == ["bo is asking to host The Attic. ann has 1:58 left to answer."]
    expect ann.title() == "bo is asking to host The Attic · Round 1" and cy.title() == "Round 1"

    press(ann, "I'm here")
    expect notices(ann).is_empty() and ann.title() == "Round 1"
    expect ann.address() == rug and ann.value("Replay the looms") == "2"
    wait(2m)
    expect notices(cy).is_empty()
    expect friends.clients[1].send(Server.hosting.take_over(friends.id)) fails e
      and e.message == "You have no request standing. Ask to host first."
  })
}
