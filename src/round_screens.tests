// Rounds that are played through the page, with a tab for each person.
import test_server { NetworkMode }
import test_tabs { BrowserTab, css, wait }
import server/scenarios
import ../share/knots { Line }
import ./game
import ./hosting
import ./main { play }
import ./workshops
import ./helpers/friends { gather }
import ./helpers/page { drawn, press, sing }
import ./helpers/people { accounts, guests, joined }
import ./helpers/rounds { board_of, own_loom, play_line, playing, start_round, three_red, watched }

with scenarios, test_tabs

// A doormat's row that begins with these.
fn row_of(cells: List<Text>) -> List<Text> { cells + List.filled(11 - cells.size, "") }

test "the host picks a caller and a rug, and each friend's screen takes its seat" {
  play(() => {
    [ann, bo, cy] = gather(accounts(["ann", "bo", "cy"])).tabs() else never
    expect bo.is_visible("Waiting for ann to pick a caller and start a round.")
    expect not bo.is_visible("Start the round")
    expect ann.is_visible("Apprentices will work 1 of the 3 looms.")
    for button in ["bo calls", "Runner", "Start the round"] { press(ann, button) }

    expect bo.texts(css(".loom h2")) == ["ann", "cy", "Apprentice Moss"]
    expect bo.count(css(".pattern .knot")) == 3 * 14 and bo.count(css(".hints")) == 0
    expect bo.count(css(".picker .knot")) == 4 and bo.is_disabled("Pick a color")
    for knotter in [ann, cy] {
      expect knotter.is_visible("Round 1 · Runner") and knotter.is_visible("11 of 11 lines left")
      expect knotter.is_visible("Waiting for bo to sing.")
      expect knotter.count(css(".loom")) == 1 and knotter.count(css(".pattern")) == 0
    }
  })
}

test "four friends aren't offered an apprentice as their caller, and the server refuses one" {
  play(() => {
    friends = gather(accounts())
    expect not friends.tabs()[0].is_visible("An apprentice calls")
    expect friends.clients[0].send(Server.game.start(friends.id, :apprentice, :doormat)) fails e
      and e.message.contains("one of you has to call")
  })
}

test "the caller's patterns and each knotter's hints are drawn as they were dealt" {
  play(() => {
    friends = playing()
    tabs = friends.tabs()
    for i, loom in watched(friends) {
      expect drawn(tabs[0], ".loom:nth-child({i + 1}) .pattern")
        == loom.pattern.map(it => Text(it.name))
      hints = own_loom(friends, i + 1).hints
      expect drawn(tabs[i + 1], ".hints") == hints.map(hint => Text(hint?.name else ""))
      expect tabs[i + 1].texts(css(".ruler span")).join(" ") == "1 2 3 4 5 6 7 8 9 10 11"

      // A screen reader is told the same.
      first = hints.find_where(hint => hint is not none) else never
      spoken = tabs[i + 1].name_of(css(".hints"))
      expect spoken.starts_with("Hints: knot {first + 1} of 11 is {loom.pattern[first].name}, ")
    }
  })
}

test "a line reaches everyone, and the caller sees its results only after the last answer" {
  play(() => {
    [ann, bo, cy, di] = playing().tabs() else never
    sing(ann, "two", "gold")
    for knotter in [bo, cy, di] {
      expect knotter.texts(css(".words")) == ["two gold"] and knotter.title() == "Your turn"
      expect drawn(knotter, ".woven") == row_of(["gold coming", "gold coming"])
    }

    press(bo, "Tie it")
    expect drawn(bo, ".woven") == row_of(["gold", "gold"]) and bo.is_visible("2 of 11 knots tied")
    expect bo.is_visible("Waiting for cy and di to answer.") and not bo.is_visible("Sit out")
    press(cy, "Sit out")
    expect drawn(cy, ".woven") == row_of([])
    expect (bo.texts(css(".sung")), cy.texts(css(".sung")))
      == (["two gold tied"], ["two gold sat out"])
    expect ann.texts(css(".seats small"))
      == ["Caller · Listening", "Loom 1 · Answered", "Loom 2 · Answered", "Loom 3 · Deciding"]
    expect ann.texts(css(".awaited .who")) == ["di"]
    expect ann.count(css(".woven .knot")) == 0 and not ann.is_visible("Pick a color")

    press(di, "Tie it")
    expect ann.count(css(".woven .knot")) == 4 and ann.is_visible("8 of 9 lines left")
    expect ann.texts(css(".last-answer")) == ["Tied line 1", "Sat out line 1", "Tied line 1"]
    expect ann.is_visible("Line 2 of 9 · Your turn") and di.is_visible("Waiting for ann to sing.")
  })
}

test "the caller sees which knots are wrong, and where a line would land on each loom" {
  play(() => {
    friends = playing()

    // No stretch is longer than four knots, so one of the first five has to be wrong.
    first = watched(friends)[0].pattern[0]
    for count in [4, 1] {
      play_line(friends, Line { count, dye: first }, [:tie, :sit_out, :sit_out])
    }

    ann = friends.tabs()[0]
    for button in ["one", "blue"] { press(ann, button) }

    pattern = watched(friends)[0].pattern
    tied: List<Text> =
      pattern[..5].map(dye => "{first.name}{if dye == first { "" } else { " wrong" }}")
    right = pattern[..5].count(dye => dye == first)
    expect drawn(ann, ".loom:nth-child(1) .woven") == row_of(tied + ["blue coming"])
    expect drawn(ann, ".loom:nth-child(2) .woven") == row_of(["blue coming"])
    expect ann.texts(css(".loom header p"))[..2]
      == ["{right} right, {5 - right} wrong, 6 to go", "0 right, 0 wrong, 11 to go"]
    expect ann.count(css(".pattern [data-look=passed]")) == 5
  })
}

test "a line stops at the row's end, and a knotter whose row is full can only sit out" {
  play(() => {
    friends = playing()
    for _ in 0..3 { play_line(friends, three_red, [:tie, :sit_out, :sit_out]) }
    [ann, bo, cy, di] = friends.tabs() else never
    sing(ann, "four", "blue")
    expect bo.is_visible("Was it meant for you? Tying makes knots 10 to 11 blue.")
    for knotter in [bo, cy, di] { press(knotter, "Tie it") }
    expect drawn(bo, ".woven") == List<Text>.filled(9, "red") + ["blue", "blue"]

    sing(ann, "one", "red")
    expect cy.is_visible("Was it meant for you? Tying makes knot 5 red.")
    expect bo.is_visible("Sit out") and not bo.is_visible("Tie it")
  })
}

test "a line and an answer each count once, whatever the network does" {
  play(() => {
    friends = playing(["ann", "bo"])
    [ann, bo] = friends.tabs() else never
    trouble = each<NetworkMode>(:lost_request(1), :lost_reply(1), :repeat(5s))
    for button in ["three", "red"] { press(ann, button) }
    for (tab, button) in [(ann, "Sing three red"), (bo, "Tie it")] {
      tab.set_network(trouble)
      press(tab, button)
      wait(45s)
    }

    expect bo.texts(css(".sung")) == ["three red tied"] and bo.is_visible("3 of 11 knots tied")
  })
}

test "a slow answer that another device has overtaken is refused in plain words" {
  play(() => {
    friends = playing()
    play_line(friends, three_red, [])
    laptop = friends.tabs()[1]
    phone = friends.clients[1].open_tab("/workshops/{friends.id}", browser: "phone")
    laptop.set_network(:late_request(5s))
    laptop.click("Tie it")  // The page sends it again after two seconds, and that try isn't held.
    press(phone, "Sit out")
    refusal = "You've already answered that line, and an answer can't be taken back."
    wait(10s)
    expect laptop.is_visible(refusal)
    expect laptop.texts(css(".sung")) == ["three red sat out"]
  })
}

test "a friend who arrives during a round hears the song, and sees no loom" {
  play(() => {
    (friends, cy) = (playing(["ann", "bo"]), joined("cy"))
    play_line(friends, three_red, [:tie])
    _ = cy.send(Server.workshops.join(friends.code))
    tab = cy.open_tab("/workshops/{friends.id}")
    expect tab.texts(css(".sung")) == ["three red"] and tab.count(css(".loom")) == 0
    expect tab.has_text(css("main"), "You're listening to this round.")
  })
}

test "everyone is told when the host calls a round off, and a friend can leave during one" {
  play(() => {
    [ann, bo, cy] = playing(["ann", "bo", "cy"]).tabs() else never
    for button in ["People", "Leave", "Leave it"] { press(cy, button) }
    expect cy.address() == "/" and ann.texts(css(".seats .who"))[2] == "Apprentice Wren"

    expect not bo.is_visible("Call off")
    for button in ["Call off", "Call it off"] { press(ann, button) }
    expect bo.is_visible("The host called the last round off.") and bo.count(css(".loom")) == 0
    expect ann.is_visible("Start the round")
  })
}

test "the song is silent until someone asks for sound, and the round goes on with it" {
  play(() => {
    friends = playing()
    bo = friends.tabs()[1]
    expect bo.attribute("Sound", "aria-pressed") == "false"
    press(bo, "Sound")
    play_line(friends, three_red, [])
    press(bo, "Tie it")
    expect bo.attribute("Sound", "aria-pressed") == "true" and bo.is_visible("3 of 11 knots tied")
  })
}

test "a hidden tab's title says when it's that knotter's turn" {
  play(() => {
    friends = playing()
    bo = friends.tabs()[1]
    expect bo.title() == "The Attic"
    bo.hide()
    play_line(friends, three_red, [])
    wait(10s)
    expect bo.title() == "Your turn"
  })
}

// ## The caller's screen in a small window, which takes Chromium to lay out

// Scrolls the first pattern up as far as it stays clear, and says whether all three patterns and
// looms are then in the window, large enough to read, with nothing over them.
fn shows_all_rows(tab: BrowserTab, width: Int, height: Int) -> Bool {
  tab.resize(width, height)
  (first, bars) = (css(".loom:first-child .pattern"), css(".host-requests, .shell > header"))
  for _ in 0..3 {
    top = tab.bounding_boxes(bars).map(bar => bar.y + bar.height).max() else never
    tab.scroll_by(first, 0.0, tab.bounding_box(first).y - max(top, 0.0) - 2.0)
  }

  covers = tab.bounding_boxes(bars) + tab.bounding_boxes(css(".composer"))
  rows = tab.bounding_boxes(css(".looms .knots"))
  rows.size == 6 and not tab.overflows_horizontally(css("html")) and rows.all(row => {
    row.y >= 0.0
      and row.y + row.height <= F64(height)
      and row.height >= 16.0
      and not covers.any(cover => cover.overlaps(row))
  })
}

test "on a sideways phone the caller sees all three patterns and looms, and can sing" {
  set_time_limit(3m)
  play(() => {
    friends = gather(guests())
    start_round(friends, caller: "bo", size: :palace)
    if each(false, true) { friends.clients[2].send(Server.hosting.ask(friends.id)) }
    bo = friends.clients[1].open_tab("/workshops/{friends.id}")
    (width, height) = each((375, 553), (740, 280), (667, 331), (750, 342))
    expect shows_all_rows(bo, width, height)
    sing(bo, "three", "red")
    expect board_of(friends, 0).song == [three_red]
  })
}

// From the smallest phone, either way up, to a laptop, and on each side of where the layout
// changes.
const windows = [
  (320, 480), (320, 568), (360, 640), (375, 400), (375, 553), (390, 664), (412, 780), (480, 280),
  (568, 280), (600, 600), (640, 360), (660, 660), (700, 730), (768, 950), (800, 600), (830, 650),
  (844, 340), (932, 380), (1024, 500), (1024, 650), (1280, 720),
]

test "in any window the caller sees every row at once, whatever else is on the screen" {
  set_time_limit(5m)
  play(() => {
    names = ["A", "B", "C", "D"].map(initial => initial + "W".repeat(29))
    friends = gather(guests(names.map(name => name[..])))
    start_round(friends, caller: names[0], size: :palace)
    play_line(friends, three_red, [:tie, :sit_out, :sit_out])

    // The caller can't answer these requests, since they no longer host.
    if each(false, true) {
      friends.clients[1].send(Server.hosting.ask(friends.id))
      friends.host().send(Server.hosting.let_host(friends.id, friends.member_id(names[1])))
      for asker in [0, 2, 3] { friends.clients[asker].send(Server.hosting.ask(friends.id)) }
    }

    tab = friends.clients[0].open_tab("/workshops/{friends.id}")
    expect windows.filter(((width, height)) => not shows_all_rows(tab, width, height)) == []
  })
}

test "a host who is calling on a sideways phone has a request and every row in view together" {
  play(() => {
    friends = gather(guests())
    start_round(friends, caller: "ann", size: :palace)
    friends.clients[2].send(Server.hosting.ask(friends.id))
    ann = friends.clients[0].open_tab("/workshops/{friends.id}")
    expect shows_all_rows(ann, 740, 280) and ann.bounding_box("I'm here").y >= 0.0
  })
}
