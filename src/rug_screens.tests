// What the page shows once a round is finished.
import test_tabs { BrowserTab, css, wait }
import server/scenarios
import ../share/knots { Answer, Dye, Line, stretches }
import ./apprentices
import ./game
import ./main { play }
import ./rugs
import ./helpers/friends { Friends, gather }
import ./helpers/page { drawn, press }
import ./helpers/people { accounts }
import ./helpers/rounds { play_line, playing, start_round, three_red, tie_all_red, watched }

with scenarios, test_tabs

fn count_of(dye: Dye, knots: [Dye]) -> Int { knots.count(knot => knot == dye) }

// Bo ends up with 3 red and 8 blue, Cy with 8 blue, and Di with nothing.
fn play_unevenly(friends: Friends) {
  play_line(friends, three_red, [:tie, :sit_out, :sit_out])
  for _ in 0..2 {
    play_line(friends, Line { count: 4, dye: :blue }, [:tie, :tie, :sit_out])
  }

  play_line(friends, three_red, [:tie, :sit_out, :sit_out])
  for _ in 0..5 {
    play_line(friends, three_red, [:sit_out, :sit_out, :sit_out])
  }
}

// The colors of the stretches in one band of the large rug.
fn band_colors(tab: BrowserTab, band: Int) -> List<Text> {
  stretch: Text = ".verdict .right .band:nth-of-type({band}) > g"
  List.filled_by(tab.count(css(stretch)), i => {
    tab.attribute(css("{stretch}:nth-child({i + 1})"), "data-dye") else ""
  })
}

test "the last answer shows everyone the rug, the patterns and the score" {
  play(() => {
    friends = playing()
    (tabs, patterns) = (friends.tabs(), watched(friends).map(loom => copy loom.pattern))
    expect tabs[0].count(css(".rug")) == 0
    play_unevenly(friends)
    wait(2s)

    bo_score = count_of(:red, patterns[0][..3]) + count_of(:blue, patterns[0][3..])
    cy_score = count_of(:blue, patterns[1][..8])
    for tab in tabs {
      expect tab.texts(css(".score")) == ["{bo_score + cy_score} of 33 knots match"]
      expect tab.texts(css(".loom header p"))
        == ["{bo_score} of 11 match", "{cy_score} of 11 match", "0 of 11 match"]
      expect tab.count(css("[data-look=wrong]")) == 19 - bo_score - cy_score
      expect drawn(tab, ".loom:nth-child(3) .pattern") == patterns[2].map(dye => Text(dye.name))
      expect not tab.is_visible("Perfect")
      expect tab.texts(css(".tile strong")) == ["{bo_score + cy_score} of 33"]
    }

    expect band_colors(tabs[1], each(1, 5)) == ["red", "blue", "blue"]
    last_stretch = css(".verdict .right .band:nth-of-type(1) > :last-child .wool")
    expect (tabs[1].attribute(last_stretch, "d") else "").starts_with("M7 0h4")
    expect band_colors(tabs[1], 2) == ["blue", "blue"] and band_colors(tabs[1], 3).is_empty()
  })
}

test "a rug's story has each line's outcome, and can be replayed" {
  play(() => {
    friends = playing()
    patterns = watched(friends).map(loom => copy loom.pattern)
    play_unevenly(friends)
    cy = friends.tabs()[2]
    cy.click("See how it went")
    expect cy.is_visible("Sung by ann")
      and cy.texts(css("thead th")) == ["Line", "bo", "cy (you)", "di"]

    (bo_right, cy_right) = (count_of(:blue, patterns[0][3..7]), count_of(:blue, patterns[1][..4]))
    rows = cy.texts(css("tbody tr"))
    expect rows.size == 9
    expect rows[1]
      == "2. four blue Tied 4, with {bo_right} right Tied 4, with {cy_right} right Sat out"
    expect rows[3] == "4. three red Tied 0, with 0 right Sat out Sat out"
    expect cy.count(css(".woven .knot")) == 19 and cy.count(css(".hints .knot")) == 12

    cy.type("Replay the looms", "2")
    expect cy.is_visible("After line 2 of 9, four blue") and cy.count(css(".woven .knot")) == 11
    cy.type("Replay the looms", "0")
    expect cy.is_visible("Before the first line") and cy.count(css(".woven .knot")) == 0

    perfect_song = friends.clients[2].send(Server.rugs.story(friends.id, 1)).perfect_song
    expect cy.texts(css(".sung")) == perfect_song.map(line => line.words())
  })
}

test "friends who share every stretch that they can make a masterpiece" {
  play(() => {
    friends = playing()
    while friends.clients[0].send(Server.game.stage(friends.id)) is :under_way(_) {
      looms = watched(friends)
      line = apprentices.choose_line(looms)
      is_next = looms.map(loom => stretches(loom.pattern[loom.knots.size..]).first() == line)
      play_line(friends, line, is_next.map(it => if it { Answer.tie } else { Answer.sit_out }))
    }

    tab = friends.tabs()[3]
    expect tab.is_visible("A masterpiece") and tab.is_visible("33 of 33 knots match")
    expect tab.is_visible("Perfect") and tab.is_visible("1 rug so far")
  })
}

test "a rug with no knots gets the lowest verdict" {
  play(() => {
    friends = playing()
    for _ in 0..9 {
      play_line(friends, three_red, [:sit_out, :sit_out, :sit_out])
    }

    tab = friends.tabs()[0]
    expect tab.is_visible("The cat will love it") and tab.is_visible("0 of 33 knots match")
  })
}

test "someone on their own knots a rug while an apprentice calls" {
  play(() => {
    ann = gather(accounts(["ann"])).tabs()[0]
    expect ann.is_visible("Each round that you finish will hang here, slips and all.")
    for button in ["An apprentice calls", "Start the round"] { press(ann, button) }
    for line in 1..=9 {
      expect ann.is_visible("Line {line} of 9 · Apprentice Lark sings")
      press(ann, "Sit out")
    }

    expect ann.texts(css(".loom h2")) == ["ann (you)", "Apprentice Wren", "Apprentice Moss"]
    expect ann.texts(css(".loom header p"))[0] == "0 of 11 match"
  })
}

test "the gallery has the newest rug first, and a link to older ones" {
  play(() => {
    friends = playing()
    tie_all_red(friends)
    for _ in 0..12 {
      start_round(friends)
      tie_all_red(friends)
    }

    tab = friends.tabs()[1]
    expect tab.is_visible("13 rugs so far") and tab.count(css(".tile")) == 12
    expect tab.texts(css(".tile small"))[0].starts_with("Round 13 · Doormat")
    tab.click("Older rugs")
    tab.click(css(".tile"))
    expect tab.is_visible("How round 1 went")
  })
}

test "the first screen says whose turn it is, and shows each workshop's newest rug" {
  play(() => {
    friends = playing()
    tabs = friends.clients[..3].map(client => client.open_tab("/"))
    expect badges(tabs) == ["Your turn", "Playing", "Playing"]
    expect tabs[0].texts(css(".tile small")) == ["ann, bo, cy, di"]
      and tabs[0].count(css(".wool")) == 0

    play_line(friends, three_red, [:tie])
    expect badges(tabs) == ["Playing", "Playing", "Your turn"]

    friends.clients[0].send(Server.game.call_off(friends.id, 1))
    start_round(friends)
    tie_all_red(friends)

    // Each of five bands has eleven red knots in each half.
    expect badges(tabs).is_empty() and tabs[0].count(css("[data-dye=red] .motif")) == 110
  })
}

fn badges(tabs: [BrowserTab]) -> List<Text> {
  wait(2s)
  tabs.flat_map(tab => tab.texts(css(".tile .badge")))
}
