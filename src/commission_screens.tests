// Commissions that are played through the page.
import test_tabs { BrowserTab, css, wait }
import server/scenarios
import ./hosting
import ./main { play }
import ./workshops
import ./helpers/commissioning {
  call_off_next, give_up_now, leave_next_to_apprentices, make_rugs, open_of, start_next, take_next,
}
import ./helpers/friends { gather }
import ./helpers/page { press }
import ./helpers/people { guest, guests }
import ./helpers/rounds { board_of, finish_with, play_line, three_red }

with scenarios, test_tabs

fn places(tab: BrowserTab) -> List<Text> {
  (sizes, scores) = (tab.texts(css(".place small")), tab.texts(css(".place strong")))
  List.filled_by(sizes.size, i => "{sizes[i]}: {scores[i]}")
}

fn total(tab: BrowserTab) -> Text { tab.texts(css(".commission-total .score")).join("") }

fn standing(tab: BrowserTab) -> List<Text> { tab.texts(css(".standing .badge")) }

test "the host takes a commission, and everyone sees its places, its total and whose turn it is" {
  play(() => {
    friends = gather(guests())
    [ann, bo, ..] = friends.tabs() else never
    expect bo.texts(css(".offer p")) == ["Goal: 135 of 150", "Goal: 158 of 171", "Goal: 190 of 204"]
    expect bo.count(css(".offer button")) == 0
    for button in ["cy calls", "Palace carpet", "Take it: The merchant's house"] {
      press(ann, button)
    }

    expect places(bo)
      == ["Doormat: Next", "Runner: Not woven", "Runner: Not woven", "Palace carpet: Not woven"]
    expect ann.is_checked("ann calls") and standing(ann)[2] == "Your turn to call"
    expect not ann.is_visible("Which rug?") and ann.count(css(".offer")) == 0
    expect not ann.is_visible("Use the second chance")

    press(ann, "Start the round")
    expect bo.is_visible("Round 1 · Doormat")
    finish_with(friends, 31)
    wait(2s)
    for tab in [ann, bo] {
      expect places(tab)[..2] == ["Doormat: 31 of 33", "Runner: Next"]
      expect total(tab) == "31 toward a goal of 158"
    }

    expect standing(ann)
      == ["Perfect play could reach the goal", "Second chance left", "bo's turn to call"]
    expect not bo.is_visible("Use the second chance") and not bo.is_visible("Give up")
    expect ann.is_checked("bo calls")
    expect ann.is_visible("The commission's next rug is a runner: 14 knots a row, 11 lines.")

    for button in ["di calls", "Start the round"] { press(ann, button) }
    expect board_of(friends, 0).caller.name == "di"
    expect bo.texts(css(".commission-line"))
      == ["The merchant's house · Rug 2 of 4 · 31 toward 158"]

    // The host's own pick was for that round alone.
    finish_with(friends, 40)
    wait(2s)
    expect ann.is_checked("bo calls")
    ann.reload()
    expect ann.is_checked("bo calls") and total(ann) == "71 toward a goal of 158"
  })
}

test "the host's form follows the turn as people come and go" {
  play(() => {
    friends = gather(guests(["ann", "bo"]))
    take_next(friends, :inn)
    leave_next_to_apprentices(friends)
    ann = friends.tabs()[0]
    expect ann.is_checked("bo calls")
    for button in ["An apprentice calls", "bo calls"] { press(ann, button) }
    _ = guest("di").send(Server.workshops.join(friends.code))
    friends.clients[1].send(Server.workshops.leave(friends.id))
    wait(2s)
    expect ann.is_checked("di calls") and standing(ann)[2] == "di's turn to call"
    press(ann, "Start the round")
    expect board_of(friends, 0).caller.name == "di"
  })
}

test "the host is told what calling off will cost, before confirming" {
  play(() => {
    friends = gather(guests())
    take_next(friends, :merchant)
    make_rugs(friends, [31])
    [ann, bo, ..] = friends.tabs() else never
    for button in ["Start the round", "Call off"] { press(ann, button) }
    expect ann.has_text(css("dialog"), "This spends the commission's second chance")
    press(ann, "Call it off")
    expect standing(ann)
      == ["Perfect play could reach the goal", "Second chance spent", "bo's turn to call"]
    expect places(bo)[1] == "Runner: Next" and not ann.is_visible("Use the second chance")

    for button in ["Start the round", "Call off"] { press(ann, button) }
    expect ann.has_text(css("dialog"), "this fills its place in the commission with 0")
    press(ann, "Call it off")
    expect places(bo)[1..3] == ["Runner: Called off: 0", "Runner: Next"]
    expect standing(bo)[0] == "The goal is out of reach" and total(bo) == "31 toward a goal of 158"
  })
}

test "a host who is a point short can't start a round until the last rug is set aside" {
  play(() => {
    friends = gather(guests())
    take_next(friends, :inn)
    make_rugs(friends, [33, 28, 36, 37])
    [ann, bo, ..] = friends.tabs() else never
    expect ann.is_visible("1 short of the goal") and not ann.is_visible("Start the round")
    expect bo.is_visible("Waiting for ann to use the second chance, or give up.")
    press(ann, "Use the second chance")
    expect ann.is_visible("Set aside the runner that scored 37?")
    expect ann.has_text(css("dialog"), "The total drops to 97")
    press(ann, "Set it aside")
    expect total(bo) == "97 toward a goal of 135" and ann.is_checked("ann calls")
    press(bo, "Set aside: Runner, 37")
    expect bo.is_visible("How round 4 went")
  })
}

test "a press that was meant for one rug never sets aside the next" {
  play(() => {
    friends = gather(guests())
    take_next(friends, :inn)
    make_rugs(friends, [20])
    ann = friends.tabs()[0]
    press(ann, "Use the second chance")
    is_sent = each(false, true)
    if is_sent {
      ann.set_network(:late_request(5s), only: "/_calls/commissions/set_aside")
      press(ann, "Set it aside")
    }

    make_rugs(friends, [33])
    wait(10s)
    expect not ann.is_visible("Set it aside")
    expect total(ann) == "53 toward a goal of 135" and open_of(friends).stamp.has_second_chance
    if is_sent {
      expect ann.is_visible("The commission has changed since you looked. Look again.")
    }
  })
}

// ## The way on to the next rug

// Whether all of it is in a window of this height, and clear of the bar at the top.
fn is_in_view(tab: BrowserTab, target: Str, height: F64) -> Bool {
  (bar, box) = (tab.bounding_box(css(".shell > header")), tab.bounding_box(target))
  box.y >= bar.height and box.y + box.height <= height
}

test "on a phone, the host sees the way on to the next rug, and can still pick its caller" {
  set_time_limit(2m)
  play(() => {
    friends = gather(guests())
    take_next(friends, :merchant)
    make_rugs(friends, [31])
    [ann, bo, ..] = friends.tabs() else never
    (width, height) = each((390, 800), (320, 568))
    ann.resize(width, height)
    for button in ["Set up rug 2 of 4", "Start the round"] { press(ann, button) }
    finish_with(friends, 40)
    wait(2s)

    expect is_in_view(ann, "Set up rug 3 of 4", F64(height))
    expect ann.texts(css(".commission .primary")) == ["Set up rug 3 of 4"]
    expect ann.is_visible("Use the second chance") and ann.is_visible("Give up")
    expect bo.count(css(".commission button")) == 0

    press(ann, "Set up rug 3 of 4")
    expect ann.is_focused("cy calls")
    for target in ["ann calls", "di calls", "Start the round"] {
      expect is_in_view(ann, target, F64(height))
    }

    for button in ["di calls", "Start the round"] { press(ann, button) }
    expect board_of(friends, 0).caller.name == "di" and bo.is_visible("Round 3 · Runner")
  })
}

test "the way on shows just when the commission's next round can start" {
  play(() => {
    friends = gather(guests())
    ann = friends.tabs()[0]
    expect ann.count(css(".way-on")) == 0
    press(ann, "Take it: The village inn")
    expect ann.texts(css(".way-on")) == ["Set up rug 1 of 4"]
    make_rugs(friends, [33, 28, 36, 37])
    wait(2s)
    expect ann.texts(css(".commission .primary")) == ["Use the second chance"]
    for button in ["Use the second chance", "Set it aside"] { press(ann, button) }
    expect ann.texts(css(".commission .primary")) == ["Set up rug 4 of 4"]
    make_rugs(friends, [38])
    wait(2s)
    expect ann.count(css(".way-on")) == 0
  })
}

test "the way on stays in view under requests to host, and the news of a round called off" {
  play(() => {
    friends = gather(guests())
    take_next(friends, :merchant)
    call_off_next(friends)
    for asker in friends.clients[1..] { asker.send(Server.hosting.ask(friends.id)) }
    ann = friends.tabs()[0]
    ann.resize(390, 800)
    expect is_in_view(ann, "Set up rug 1 of 4", 800.0)
    press(ann, "Set up rug 1 of 4")
    requests = ann.bounding_box(css(".host-requests"))
    expect ann.bounding_box("ann calls").y >= requests.y + requests.height
    expect is_in_view(ann, "Start the round", 800.0)
  })
}

// ## The end

fn ending(tab: BrowserTab) -> List<Text> { tab.texts(css(".ending :is(h2, .last-words)")) }

fn past(tab: BrowserTab) -> List<Text> { tab.texts(css(".past-commissions .summary > *")) }

test "a delivery shows everyone its rugs together, until the next round" {
  play(() => {
    friends = gather(guests())
    take_next(friends, :inn)
    make_rugs(friends, [33, 28, 36])
    [ann, bo, ..] = friends.tabs() else never
    make_rugs(friends, [38])
    wait(2s)
    for tab in [ann, bo] {
      expect ending(tab) == ["Delivered", "The rugs are on their way, with not a knot to spare."]
      expect places(tab)
        == ["Doormat: 33 of 33", "Doormat: 28 of 33", "Runner: 36 of 42", "Runner: 38 of 42"]
      expect tab.count(css(".ending a .rug")) == 4 and total(tab) == "135 toward a goal of 135"
      expect tab.texts(css(".offer .row > :first-child"))
        == ["Best: 135", "Not delivered yet", "Not delivered yet"]
    }

    expect ann.is_checked("ann calls") and not ann.is_visible("Use the second chance")
    for button in ["Palace carpet", "Start the round"] { press(ann, button) }
    expect bo.is_visible("Round 5 · Palace carpet") and bo.count(css(".commission-line")) == 0
    if each(true, false) {
      finish_with(friends, 54)
    } else {
      for button in ["Call off", "Call it off"] { press(ann, button) }
    }

    wait(2s)
    expect ending(bo).is_empty() and past(bo) == ["The village inn", "Delivered", "135 toward 135"]
  })
}

test "a commission that falls short says by how much, and is listed with all of its rugs" {
  play(() => {
    friends = gather(guests())
    take_next(friends, :inn)
    make_rugs(friends, [33, 28, 36, 37])
    [ann, bo, ..] = friends.tabs() else never
    for button in [
      "Use the second chance",
      "Set it aside",
      "Start the round",
      "Call off",
      "Call it off",
    ] {
      press(ann, button)
    }

    expect ending(bo) == ["Fell short", "The cart leaves without them, for want of 38 knots."]
    expect bo.texts(css(".rug-links > *"))
      == ["Doormat, 33", "Doormat, 28", "Runner, 36", "Called off, 0", "Set aside: Runner, 37"]
    expect not bo.has_text(css(".commission-choice"), "Best")
    press(bo, "Doormat, 28")
    expect bo.is_visible("How round 2 went")
  })
}

test "the host gives up, which is listed only if there was a round" {
  play(() => {
    friends = gather(guests())
    ann = friends.tabs()[0]
    for button in ["Take it: The village inn", "Give up"] { press(ann, button) }
    expect ann.is_visible("No round has been started, so it will leave no record.")
    press(ann, "Give it up")
    expect ending(ann).is_empty() and not ann.is_visible("Past commissions")

    press(ann, "Take it: The village inn")
    make_rugs(friends, [33])
    wait(2s)
    press(ann, "Give up")
    expect ann.is_visible("It will be listed as given up, with 33.")
    press(ann, "Give it up")
    expect ending(ann)[0] == "Given up"
      and past(ann) == ["The village inn", "Given up", "33 toward 135"]

    press(ann, "Take it: The village inn")
    expect ending(ann).is_empty() and total(ann) == "0 toward a goal of 135"
    expect standing(ann)[1] == "Second chance left" and ann.is_visible("Doormat, 33")
  })
}

test "older commissions are a page away" {
  play(() => {
    friends = gather(guests(["ann"]))
    for i in 0..7 {
      take_next(friends, if i == 0 { :sultan } else { :inn })
      call_off_next(friends)
      give_up_now(friends)
    }

    ann = friends.tabs()[0]
    expect ann.count(css(".past-commissions li")) == 6
    press(ann, "Older commissions")
    expect past(ann) == ["The sultan's hall", "Given up", "0 toward 190"]
    press(ann, "Newest commissions")
    expect ann.count(css(".past-commissions li")) == 6
  })
}

test "the rules explain commissions" {
  play(() => {
    ann = gather(guests(["ann"])).tabs()[0]
    press(ann, "How to play")
    expect ann.has_text(css("dialog"), "Each commission has one second chance.")
  })
}

test "on a phone, a knotter's loom and both answers fit without scrolling" {
  play(() => {
    friends = gather(guests())
    take_next(friends, :sultan)
    make_rugs(friends, [40])
    start_next(friends, caller: :person(friends.member_id("ann")))
    play_line(friends, three_red, [])
    bo = friends.tabs()[1]
    bo.resize(375, 667)
    for target in [css(".loom.own"), Text("Tie it"), Text("Sit out"), css(".commission-line")] {
      box = bo.bounding_box(target)
      expect box.y >= 0.0 and box.y + box.height <= 667.0
    }
  })
}

test "the longest name stays inside the commission's card on a small phone" {
  play(() => {
    friends = gather(guests(["W".repeat(30), "bo"]))
    take_next(friends, :inn)
    bo = friends.tabs()[1]
    bo.resize(320, 600)
    (card, turn) = (bo.bounding_box(css(".commission")), bo.bounding_box(css(".standing .who")))
    expect turn.x + turn.width <= card.x + card.width
    expect not bo.overflows_horizontally(css(".commission"))
  })
}
