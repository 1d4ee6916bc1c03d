// Seats that are taken and handed over through the page. A few of these end by reading the rug's
// credits, but the tests of those are in credits.tests.
import test_server
import test_tabs { BrowserTab, css, wait }
import server/scenarios { kill }
import ../share/knots { Line }
import ./game
import ./main { play }
import ./helpers/commissioning { open_of, start_next, take_next }
import ./helpers/friends { arrive, gather }
import ./helpers/page { credits_shown, drawn, hand_over, press, sing }
import ./helpers/people { guests }
import ./helpers/rounds { handing_over, own_loom, play_line, playing, three_red, turn, watched }

with scenarios, test_tabs

fn seated(tab: BrowserTab) -> List<Text> { tab.texts(css(".seats .who")) }

// The seats that have "Take this seat" beside them, counting the caller's as 0.
fn offers(tab: BrowserTab) -> List<Int> {
  [0, 1, 2, 3].filter(i => tab.has_text(css(".seats li:nth-child({i + 1})"), "Take this seat"))
}

// ## Taking a seat

test "a friend who arrives late takes a loom, keeps it through a restart, and is credited" {
  play(() => {
    var friends = playing(["ann", "bo", "cy"])
    for _ in 0..2 { play_line(friends, three_red, [:sit_out, :sit_out]) }
    moss = watched(friends)[2]
    _ = arrive(edit friends, "di")
    [ann, bo, _, di] = friends.tabs() else never
    expect offers(di) == [3] and offers(ann).is_empty() and offers(bo).is_empty()
    expect di.has_text(css(".empty"), "You can take a seat from an apprentice")
    press(di, "Take this seat: Loom 3")

    hints = own_loom(friends, 3).hints
    for i, hint in hints { expect hint is none or hint == moss.pattern[i] }
    expect drawn(di, ".hints") == hints.map(hint => Text(hint?.name else ""))
    expect drawn(di, ".woven").filter(it => it != "") == moss.knots.map(dye => Text(dye.name))
    expect seated(bo) == ["ann", "bo (you)", "cy", "di"] and seated(di)[3] == "di (you)"
    expect ann.texts(css(".loom h2")) == ["bo", "cy", "di"]

    kill()
    scenarios.start([])
    play_line(friends, three_red, [:sit_out, :sit_out])
    expect friends.clients[0].send(Server.game.sing(turn(friends, 4), three_red)) fails e
      and e.message == "Wait until all three looms have answered."
    di.reload()
    press(di, "Sit out")
    for _ in 4..=9 {
      play_line(friends, three_red, [:sit_out, :sit_out, :sit_out])
    }

    expect credits_shown(friends, 1)[3] == "Apprentice Moss, then di from line 3"
  })
}

test "a knotter takes their loom back, with the apprentice's answer to the line that's waiting" {
  play(() => {
    friends = playing(["ann", "bo", "cy"])
    [ann, bo, _] = friends.tabs() else never
    [caller, knotter, cy] = friends.clients else never
    for _ in 0..2 { play_line(friends, three_red, [:sit_out, :sit_out]) }
    wait(2s)
    hints = drawn(bo, ".hints")
    hand_over(ann, "bo")
    caller.send(Server.game.sing(turn(friends, 3), three_red))
    cy.send(Server.game.answer(turn(friends, 3), :sit_out))
    caller.send(Server.game.sing(turn(friends, 4), three_red))
    wait(2s)
    expect offers(bo) == [1]
    press(bo, "Take this seat: Loom 1")

    expect drawn(bo, ".hints") == hints and bo.count(css(".sung small")) == 4
    expect bo.is_visible("Waiting for cy to answer.") and not bo.is_visible("Sit out")
    expect knotter.send(Server.game.answer(turn(friends, 4), each(:tie, :sit_out))) fails e
      and e.message.contains("an answer can't be taken back")
    shown = bo.texts(css(".sung small"))
    cy.send(Server.game.answer(turn(friends, 4), :sit_out))
    expect shown
      == watched(friends)[0].answers.map(it => Text(if it is :tie { "tied" } else { "sat out" }))

    for _ in 5..=9 { play_line(friends, three_red, [:sit_out, :sit_out]) }
    expect credits_shown(friends, 0)[1]
      == "bo, then Apprentice Pip from line 3, then bo from line 5"
  })
}

test "a friend who takes the caller's seat is credited, and doesn't use up their turn to call" {
  play(() => {
    var friends = gather(guests(["ann"]))
    take_next(friends, :inn)
    start_next(friends, caller: :apprentice)
    _ = arrive(edit friends, "bo")
    [ann, bo] = friends.tabs() else never
    expect offers(bo) == [0, 2, 3]
    press(bo, "Take this seat: Caller")
    expect bo.count(css(".pattern .knot")) == 3 * 11 and not bo.is_visible("Pick a color")
    expect bo.is_visible("Line 1 of 9 · Sung before you sat down")
    expect friends.clients[1].send(Server.game.sing(turn(friends, 2), three_red)) fails e
      and e.message == "Wait until all three looms have answered."

    for line in 2..=3 {
      press(ann, "Sit out")
      sing(bo, "one", "red")
      expect bo.is_visible("Line {line} of 9 · You sang")
    }

    hand_over(bo, "bo")
    for _ in 3..=9 { press(ann, "Sit out") }
    expect credits_shown(friends, 0)[0]
      == "Sung by Apprentice Lark, then bo from line 2, then Apprentice Lark from line 4"
    expect open_of(friends).tally.places.map(it => it?.round_number) == [1]

    expect ann.is_checked("ann calls")
    press(ann, "Start the round")
    hand_over(ann, "ann")
    hand_over(ann, "bo")
    expect ann.is_checked("bo calls")
  })
}

test "a slow press for a seat that someone else has taken is refused in plain words" {
  play(() => {
    var friends = playing(["ann", "bo"])
    for name in ["cy", "di"] { _ = arrive(edit friends, name) }
    [_, _, cy, di] = friends.tabs() else never
    di.set_network(:late_request(5s), only: "/_calls/game/take_seat")
    di.click("Take this seat: Loom 2")
    press(cy, "Take this seat: Loom 2")
    wait(5s)
    expect di.is_visible("Someone else has that seat.")
    expect di.count(css(".loom")) == 0 and offers(di) == [3]
    di.set_network(:ok)
    press(di, "Take this seat: Loom 3")
    expect seated(di) == ["ann", "bo", "cy", "di (you)"]
  })
}

test "someone whose seat another has taken is offered no other" {
  play(() => {
    var friends = playing(["ann", "bo"])
    cy = arrive(edit friends, "cy")
    bo = friends.tabs()[1]
    hand_over(bo, "bo")
    cy.send(Server.game.take_seat(friends.id, 1, :loom(0)))
    wait(2s)
    expect offers(bo).is_empty() and bo.has_text(css(".empty"), "a seat in the next one")
  })
}

test "on a small phone, a loom that's just been taken is in view" {
  play(() => {
    var friends = playing(["ann", "bo", "cy"])
    di = arrive(edit friends, "di").open_tab("/workshops/{friends.id}")
    di.resize(320, 568)
    expect not di.overflows_horizontally(css(".seats"))
    press(di, "Take this seat: Loom 3")
    (bar, box) = (di.bounding_box(css(".shell > header")), di.bounding_box(css(".loom.own")))
    expect box.y >= bar.height and box.y + box.height <= 568.0
  })
}

test "the rules explain taking a seat" {
  play(() => {
    ann = gather(guests(["ann"])).tabs()[0]
    press(ann, "How to play")
    expect ann.has_text(css("dialog"), "anyone with no seat can take an apprentice's")
  })
}

// ## Handing a seat over

test "the host hands over a friend who has gone quiet, and a knotter can only hand over their own" {
  play(() => {
    friends = playing()
    play_line(friends, three_red, [:tie, :tie])
    [ann, bo, _, di] = friends.tabs() else never
    expect bo.is_visible("Hand over bo's seat") and not bo.is_visible("Hand over di's seat")
    for button in ["Hand over di's seat", "Hand it over"] { press(ann, button) }
    expect ann.texts(css(".seats .who")) == ["ann (you)", "bo", "cy", "Apprentice Moss"]
    expect ann.is_visible("Line 2 of 9 · Your turn") and di.count(css(".loom")) == 0
  })
}

test "a host who was asked about one friend's seat never hands over the next one's" {
  play(() => {
    var friends = playing(["ann", "bo"])
    _ = arrive(edit friends, "cy")
    (taker, name) = each((2, "cy"), (1, "bo"))
    ann = friends.tabs()[0]
    press(ann, "Hand over bo's seat")
    friends.clients[1].send(handing_over(friends, :loom(0)))
    friends.clients[taker].send(Server.game.take_seat(friends.id, 1, :loom(0)))
    wait(2s)
    expect not ann.is_visible("Hand it over") and seated(ann)[1] == name
  })
}

// The host confirms handing over Bo's loom, which doesn't get through for eight seconds.
fn hand_over_slowly(ann: BrowserTab, meanwhile: fn()) {
  ann.set_network(:lost_request(test_server.every_time), only: "/_calls/game/hand_over")
  hand_over(ann, "bo")
  meanwhile()
  wait(7s)
  ann.set_network(:ok)
  wait(15s)
}

test "a late hand-over unseats nobody who has taken the seat since, even its old holder" {
  play(() => {
    var friends = playing(["ann", "bo"])
    _ = arrive(edit friends, "cy")
    (taker, name) = each((2, "cy"), (1, "bo"))
    ann = friends.tabs()[0]
    hand_over_slowly(ann, () => {
      friends.clients[1].send(handing_over(friends, :loom(0)))
      friends.clients[taker].send(Server.game.take_seat(friends.id, 1, :loom(0)))
      play_line(friends, three_red, [])
    })

    expect seated(ann)[1] == name and ann.is_visible("Waiting for {name} to answer.")
    expect ann.is_visible("That seat has changed hands since you looked, so it wasn't handed over.")
    hand_over(ann, name)
    expect seated(ann)[1] == "Apprentice Pip"
  })
}

test "a late hand-over goes through if the seat's holder has only answered" {
  play(() => {
    var friends = playing(["ann", "bo"])
    cy = arrive(edit friends, "cy")
    ann = friends.tabs()[0]
    hand_over_slowly(ann, () => {
      play_line(friends, Line { count: 4, dye: :gold }, [:tie])
      cy.send(Server.game.take_seat(friends.id, 1, :loom(1)))
    })

    expect seated(ann) == ["ann (you)", "Apprentice Pip", "cy", "Apprentice Moss"]
    expect watched(friends)[0].knots == [:gold, :gold, :gold, :gold]
  })
}
