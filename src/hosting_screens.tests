// Asking to host through the page, with a tab for each person.
import test_tabs { BrowserTab, css, in_row, wait }
import server/scenarios
import ./hosting
import ./main { play }
import ./workshops
import ./helpers/friends { Friends, gather }
import ./helpers/page { press }
import ./helpers/people { accounts, guest, guests }
import ./helpers/rounds { hand_over_all, playing, start_round }

with scenarios, test_tabs

fn notices(tab: BrowserTab) -> List<Text> { tab.texts(css(".host-requests p")) }

// ## On the workshop's own screen

test "everyone sees a request count down during a round, and its asker takes over by a press" {
  play(() => {
    [ann, bo, cy] = playing(["ann", "bo", "cy"]).tabs() else never
    expect notices(ann).is_empty()
    for button in ["People", "Ask to host", "Close"] { press(bo, button) }
    wait(500ms)
    expect notices(ann) == ["bo is asking to host The Attic. You have 1:57 left to answer."]
    expect notices(bo) == ["You're asking to host The Attic. ann has 1:57 left to answer."]
    expect notices(cy) == ["bo is asking to host The Attic. ann has 1:57 left to answer."]
    expect cy.count(css(".host-requests button")) == 0

    wait(1m)
    cy.reload()
    wait(56s)
    expect notices(cy) == ["bo is asking to host The Attic. ann has 0:01 left to answer."]
    expect bo.is_disabled("Take over")
    wait(1s)
    expect notices(ann) == ["bo is asking to host The Attic. They can take over now."]
    expect notices(bo) == ["You're asking to host The Attic. You can take over now."]
    expect ann.is_visible("Call off") and not bo.is_visible("Call off")

    press(bo, "Take over")
    expect bo.is_visible("Call off") and not ann.is_visible("Call off") and notices(cy).is_empty()
    expect bo.count(css(".loom")) == 1 and bo.count(css(".pattern")) == 0
    for button in ["Hand over ann's seat", "Hand it over"] { press(bo, button) }
    expect cy.is_visible("Line 1 of 9 · Apprentice Lark sings")
  })
}

test "a request is withdrawn, answered or granted, and the lobby follows the new host" {
  play(() => {
    [ann, bo, cy] = gather(accounts(["ann", "bo", "cy"])).tabs() else never
    expect not ann.is_visible("Ask to host")
    for asker in [bo, cy] { press(asker, "Ask to host") }
    expect notices(ann).size == 2 and not bo.is_visible("Ask to host")
    press(bo, "Withdraw")
    expect ann.is_visible("Let cy host") and not ann.is_visible("Let bo host")
    wait(10m)
    press(ann, "I'm here")
    expect notices(cy).is_empty()

    press(cy, "Ask to host")
    expect cy.is_disabled("Take over")
    press(ann, "Let cy host")
    expect bo.texts(css(".people .who")) == ["ann", "bo", "cy Host"]
    expect ann.is_visible("Waiting for cy to pick a caller and start a round.")
    expect ann.is_visible("Ask to host") and cy.is_checked("cy calls")
  })
}

test "the time left is right on a device whose clock isn't the server's" {
  play(() => {
    scenarios.move_clock(each(1h, -1h))
    bo = gather(accounts(["ann", "bo"])).tabs()[1]
    press(bo, "Ask to host")
    wait(29500ms)
    expect notices(bo) == ["You're asking to host The Attic. ann has 1:30 left to answer."]
  })
}

// ## Away from the workshop's own screen

// Ann hosts Bo and Cy, and they've finished a round.
fn with_a_rug() -> Friends {
  friends = playing(["ann", "bo", "cy"])
  hand_over_all(friends)
  friends
}

// A screen hears of a request within two seconds.
fn ask(friends: Friends, member: Int) {
  friends.clients[member].send(Server.hosting.ask(friends.id))
  wait(2500ms)
}

test "a host who is replaying a rug is warned, answers there, and keeps her place" {
  play(() => {
    friends = with_a_rug()
    rug: Text = "/workshops/{friends.id}/rugs/1"
    (ann, cy) = (friends.clients[0].open_tab(rug), friends.clients[2].open_tab(rug))
    ann.type("Replay the looms", "2")
    ask(friends, 1)
    expect notices(ann) == ["bo is asking to host The Attic. You have 1:58 left to answer."]
    expect notices(cy) == ["bo is asking to host The Attic. ann has 1:58 left to answer."]
    expect ann.title() == "bo is asking to host The Attic · Round 1" and cy.title() == "Round 1"

    press(ann, "I'm here")
    expect notices(ann).is_empty() and ann.title() == "Round 1"
    expect ann.address() == rug and ann.value("Replay the looms") == "2"
    wait(2m)
    expect notices(cy).is_empty()
    expect friends.clients[1].send(Server.hosting.take_over(friends.id)) fails e
      and e.message == "You have no request standing. Ask to host first."
  })
}

test "a host is shown a request on any screen, once, and can answer it there" {
  set_time_limit(2m)
  play(() => {
    friends = with_a_rug()
    elsewhere = gather([guest("di"), friends.clients[0]], name: "Cellar")
    start_round(elsewhere, caller: "ann")
    (address, button) = each<(Text, Text?)>(
      ("/", none),
      ("/", "How to play"),
      ("/account", none),
      ("/join/{friends.code}", none),
      ("/workshops/{friends.id}", none),
      ("/workshops/{friends.id}/rugs/1", none),
      ("/workshops/{friends.id}/rugs/2", none),
      ("/workshops/{elsewhere.id}", none),
      ("/workshops/{elsewhere.id}", "People"),
      ("/forgot-password", none),
      ("/reset", none),
      ("/nowhere", none),
    )

    ann = friends.clients[0].open_tab(address)
    if button is some(opening) { press(ann, opening) }
    title = ann.title()
    ask(friends, 1)
    expect notices(ann) == ["bo is asking to host The Attic. You have 1:58 left to answer."]
    expect ann.title() == "bo is asking to host The Attic · {title}"
    press(ann, "I'm here")
    expect notices(ann).is_empty() and ann.title() == title and ann.address() == address
    expect friends.host().send(Server.workshops.details(friends.id)).host_requests.is_empty()

    ann.hide()
    ask(friends, 2)
    wait(5s)
    expect ann.title() == "cy is asking to host The Attic · {title}"
  })
}

test "a host on her turn elsewhere is told of both, and a friend who's only there of neither" {
  play(() => {
    friends = with_a_rug()
    elsewhere = gather([guest("di"), friends.clients[0]], name: "Cellar")
    start_round(elsewhere, caller: "ann")
    [di, ann] = elsewhere.tabs() else never
    ask(friends, 1)
    expect ann.title() == "bo is asking to host The Attic · Your turn"
    expect notices(di).is_empty() and di.title() == "Cellar"
    for hidden in ["Attic", friends.id[..]] { expect not di.received_text().contains(hidden) }
  })
}

test "a host answers each workshop's requests apart, and a member sees only the open one's" {
  play(() => {
    friends = with_a_rug()
    [ann, bo, cy] = friends.clients else never
    other = gather([ann, cy, bo], name: "Cellar")
    home = ann.open_tab("/")
    rug = cy.open_tab("/workshops/{friends.id}/rugs/1")
    ask(friends, 1)
    ask(other, 2)
    expect asking(home) == ["bo is asking to host Cellar.", "bo is asking to host The Attic."]
    expect asking(rug) == ["bo is asking to host The Attic."]

    press(home, in_row("The Attic", "I'm here"))
    wait(2s)
    expect asking(home) == ["bo is asking to host Cellar."] and asking(rug).is_empty()
    expect home.title() == "bo is asking to host Cellar · One Song, Three Looms"
  })
}

test "requests are named in the order that their askers joined, and only in the host's title" {
  play(() => {
    friends = gather(guests(["Ann", "Bo", "Cy"]), name: "Attic")
    for member in [2, 1] { ask(friends, member) }
    [ann, bo, _] = friends.clients else never
    expect ann.open_tab("/account").title()
      == "Bo is asking to host Attic · Cy is asking to host Attic · Your account"
    expect asking(bo.open_tab("/")).is_empty()
    attic = bo.open_tab("/workshops/{friends.id}")
    expect asking(attic) == ["You're asking to host Attic.", "Cy is asking to host Attic."]
    expect attic.title() == "Attic"
  })
}

fn asking(tab: BrowserTab) -> List<Text> { tab.texts(css(".host-requests strong")) }

test "on a phone, a host who has scrolled away from the top still has a request in view" {
  set_time_limit(2m)
  play(() => {
    friends = with_a_rug()
    ann = friends.clients[0].open_tab("/workshops/{friends.id}/rugs/1")
    (width, height) = each((320, 568), (740, 280))
    ann.resize(width, height)
    is_reading_rules = each(false, true)
    if is_reading_rules { press(ann, "How to play") }
    ann.scroll_by(css(if is_reading_rules { "dialog h2" } else { "h1" }), 0.0, 600.0)
    ask(friends, 1)
    for box in ann.bounding_boxes(css(".host-requests :is(p, button)")) {
      expect box.y >= 0.0 and box.y + box.height <= F64(height)
    }

    press(ann, "I'm here")
    expect notices(ann).is_empty()
  })
}

test "on a small phone, \"I'm here\" is in view however much room the requests take" {
  play(() => {
    friends = gather(["A", "B", "C", "D"].map(initial => guest(initial + "W".repeat(29))))
    ann = friends.clients[0].open_tab("/")
    ann.resize(320, 480)
    for member in 1..=3 { ask(friends, member) }
    (requests, answer) = (ann.bounding_box(css(".host-requests")), ann.bounding_box("I'm here"))
    expect answer.y + answer.height <= requests.height <= 240.0
  })
}
