// Commissions that are played by calling the server directly, as anyone could.
import tasks
import server/scenarios { kill, wait }
import ./game
import ./hosting
import ./main { play }
import ./round { Holder }
import ./workshops
import ./helpers/commissioning {
  call_off_next, give_up_now, latest_of, leave_next_to_apprentices, make_rugs, offered, open_of,
  start_next, take_next,
}
import ./helpers/friends { Friends, gather }
import ./helpers/people { guest, guests }
import ./helpers/rounds {
  finish_with, hand_over_all, handing_over, play_line, start_round, three_red, tie_all_red, turn,
}

with scenarios

fn ended(friends: Friends) -> (Outcome, Int) {
  ending = latest_of(friends).ending else panic("none has ended")
  (ending.outcome, ending.tally.total)
}

fn history_of(friends: Friends, before: Text? = none) -> History {
  friends.host().send(Server.commissions.history(friends.id, before))
}

fn best_totals(friends: Friends) -> List<Int?> {
  history_of(friends).choices.map(it => it.best_total)
}

fn gallery_rounds(friends: Friends) -> List<Int> {
  friends.host().send(Server.rugs.gallery(friends.id, none)).rugs.map(it => it.round_number)
}

test "four friends call in turn, and deliver the inn with no point to spare" {
  play(() => {
    friends = gather(guests())
    ann = friends.clients[0]
    take_next(friends, :inn)
    for (caller, total, score) in [("ann", 0, 33), ("bo", 33, 28), ("cy", 61, 36), ("di", 97, 38)] {
      expect offered(friends) == caller and open_of(friends).tally.total == total
      make_rugs(friends, [score])
    }

    expect ended(friends) == (:delivered, 135) and best_totals(friends) == [135, none, none]
    delivered = (latest_of(friends), history_of(friends))
    full = Stamp { number: 1, filled: 4, has_second_chance: true }
    expect ann.send(Server.commissions.set_aside(friends.id, full)) fails e and e.kind is :invalid

    start_round(friends, size: :palace)
    finish_with(friends, 54)
    expect (latest_of(friends), history_of(friends)) == delivered
  })
}

test "a commission that's a point short stays open, until the host gives up or tries again" {
  play(() => {
    friends = gather(guests())
    ann = friends.clients[0]
    take_next(friends, :inn)
    make_rugs(friends, [33, 28, 36, 37])
    short = open_of(friends)
    expect short.tally.total == 134 and short.is_within_reach
    caller = Holder.person(short.next_caller_id)
    for size in RugSize.all {
      expect ann.send(Server.game.start(friends.id, caller, size, seen: short.stamp)) fails e
        and e.message == "All four places are filled. Use the second chance, or give up."
    }

    if each(true, false) {
      ann.send(Server.commissions.give_up(friends.id, short.stamp))
      expect ended(friends) == (:fell_short, 134)
    } else {
      ann.send(Server.commissions.set_aside(friends.id, short.stamp))
      expect open_of(friends).tally.total == 97 and offered(friends) == "ann"
      make_rugs(friends, [30])
      expect ended(friends) == (:fell_short, 127) and gallery_rounds(friends) == [5, 4, 3, 2, 1]
      listed = history_of(friends).ended[0].tally
      expect listed.places.map(it => it?.round_number) == [1, 2, 3, 5]
      expect listed.set_aside == Scored { round_number: 4, size: :runner, score: 37 }
    }

    expect best_totals(friends) == [none, none, none]
  })
}

test "the first round that's called off spends the second chance, and the next scores 0" {
  play(() => {
    friends = gather(guests())
    ann = friends.clients[0]
    take_next(friends, :merchant)
    make_rugs(friends, [31])
    call_off_next(friends)
    retrying = open_of(friends)
    expect retrying.tally.total == 31 and not retrying.stamp.has_second_chance
    expect retrying.tally.places.size == 1 and offered(friends) == "bo"

    make_rugs(friends, [40])
    expect ann.send(Server.commissions.set_aside(friends.id, open_of(friends).stamp)) fails e
      and e.message == "The second chance is spent."
    expect open_of(friends).is_within_reach
    call_off_next(friends)
    expect open_of(friends).tally.places.map(it => it?.score) == [31, 40, none]
    expect not open_of(friends).is_within_reach

    make_rugs(friends, [54])
    expect ended(friends) == (:fell_short, 125) and gallery_rounds(friends) == [5, 3, 1]
    for number in [2, 4] {
      expect ann.send(Server.rugs.story(friends.id, number)) fails e and e.kind is :not_found
    }
  })
}

test "a turn counts for whoever was picked, though they hand over, or leave and come back" {
  play(() => {
    friends = gather(guests(["ann", "bo", "cy"]))
    [_, bo, cy] = friends.clients else never
    take_next(friends, :inn)
    start_next(friends, caller: :person(friends.member_id("cy")))
    cy.send(Server.game.sing(turn(friends, 1), three_red))
    cy.send(handing_over(friends, :caller))
    hand_over_all(friends)

    expect offered(friends) == "ann"
    start_next(friends, caller: :apprentice)
    hand_over_all(friends)
    expect offered(friends) == "ann"
    leave_next_to_apprentices(friends)

    cy.send(Server.workshops.leave(friends.id))
    for newcomer in [copy cy, guest("di")] {
      _ = newcomer.send(Server.workshops.join(friends.code))
    }

    expect offered(friends) == "bo"
    bo.send(Server.workshops.leave(friends.id))
    expect offered(friends) == "di"
  })
}

const under_way = "That has to wait until the round is over."

test "a commission is taken and given up between rounds, and earlier rounds aren't part of it" {
  play(() => {
    friends = gather(guests())
    ann = friends.clients[0]
    start_round(friends)
    tie_all_red(friends)
    start_round(friends)
    expect take_next(friends, :inn) fails e and e.message == under_way
    ann.send(Server.game.call_off(friends.id, 2))
    take_next(friends, :inn)
    taken = open_of(friends)
    expect taken.tally.total == 0 and taken.stamp.has_second_chance

    setting_aside = Server.commissions.set_aside(friends.id, taken.stamp)
    expect ann.send(setting_aside) fails e
      and e.message == "This commission has no rug to set aside."
    expect take_next(friends, :sultan) fails e and e.message == "A commission is already open."
    caller = Holder.person(taken.next_caller_id)
    expect ann.send(Server.game.start(friends.id, caller, :palace, seen: taken.stamp)) fails e
      and e.message == "The commission's next rug is a doormat."

    start_next(friends)
    expect ann.send(Server.commissions.give_up(friends.id, taken.stamp)) fails e
      and e.message == under_way
    expect open_of(friends) == taken
    finish_with(friends, 20)
    start_next(friends)
    expect ann.send(Server.commissions.set_aside(friends.id, open_of(friends).stamp)) fails e
      and e.message == under_way
  })
}

test "only the host decides, and to a stranger or someone who was removed there's no workshop" {
  play(() => {
    (friends, stranger) = (gather(guests()), guest("mal"))
    [ann, bo, _, di] = friends.clients else never
    expect bo.send(Server.commissions.take_on(friends.id, 1, :inn)) fails e and e.kind is :forbidden
    take_next(friends, :inn)
    make_rugs(friends, [20])
    ann.send(Server.workshops.remove(friends.id, friends.member_id("di")))
    before = open_of(friends)

    nowhere = calls.not_found("You aren't in that workshop. Ask its host for an invitation.")
    for id in [friends.id[..], "nowhere"] {
      expect stranger.send(Server.commissions.history(id, none)) fails e
        and (e.kind, e.message) == (nowhere.kind, nowhere.message)
      expect stranger.send(Server.commissions.latest(id)) fails e
        and (e.kind, e.message) == (nowhere.kind, nowhere.message)
    }

    presses = [
      Server.commissions.take_on(friends.id, 2, :inn),
      Server.commissions.set_aside(friends.id, before.stamp),
      Server.commissions.give_up(friends.id, before.stamp),
      Server.game.start(friends.id, :apprentice, :doormat, seen: before.stamp),
      Server.game.call_off(friends.id, 1, seen: before.stamp),
    ]

    for press in presses {
      expect bo.send(press) fails e and e.message == "Only the host can do that."
      for outsider in [copy stranger, copy di] {
        expect outsider.send(press) fails e
          and (e.kind, e.message) == (nowhere.kind, nowhere.message)
      }
    }

    expect bo.send(Server.commissions.latest(friends.id)).open == before
  })
}

test "a commission carries on through leaving, a restart and a new host" {
  play(() => {
    friends = gather(guests())
    [ann, bo, cy, di] = friends.clients else never
    take_next(friends, :sultan)
    make_rugs(friends, [40])
    for helper in [copy cy, copy di] { helper.send(Server.workshops.leave(friends.id)) }
    between = latest_of(friends)
    expect between.open?.tally.total == 40

    start_next(friends, caller: :person(friends.member_id("ann")))
    for _ in 0..3 {
      play_line(friends, three_red, [:tie])
      for member in [copy ann, copy bo] {
        expect member.send(Server.commissions.latest(friends.id)) == between
      }
    }

    kill()
    scenarios.start([])
    bo.send(Server.hosting.ask(friends.id))
    wait(2m)
    bo.send(Server.hosting.take_over(friends.id))
    bo.send(Server.workshops.remove(friends.id, friends.member_id("ann")))
    bo.send(handing_over(friends, :loom(0)))
    score = bo.send(Server.rugs.story(friends.id, 2)).summary.score
    expect score > 0 and open_of(friends).tally.total == 40 + score

    bo.send(Server.commissions.set_aside(friends.id, open_of(friends).stamp))
    expect open_of(friends).tally.total == 40
    expect bo.send(Server.rugs.story(friends.id, 2)).summary.score == score
    start_next(friends)
    bo.send(Server.game.call_off(friends.id, 3, seen: open_of(friends).stamp))
    expect open_of(friends).tally.places.map(it => it?.score) == [40, none]
  })
}

// ## Those that have ended

test "a commission that's given up is listed, unless it had no round" {
  play(() => {
    friends = gather(guests())
    take_next(friends, :inn)
    give_up_now(friends)
    expect history_of(friends).ended.is_empty() and latest_of(friends).ending is none

    take_next(friends, :inn)
    make_rugs(friends, [33])
    give_up_now(friends)
    [listed] = history_of(friends).ended else panic("one is listed")
    expect (listed.tally.kind, listed.outcome, listed.tally.total) == (:inn, :given_up, 33)
    expect listed.tally.places == [Scored { round_number: 1, size: :doormat, score: 33 }]

    take_next(friends, :inn)
    expect open_of(friends).tally.total == 0 and open_of(friends).stamp.has_second_chance
    call_off_next(friends)
    give_up_now(friends)
    expect history_of(friends).ended.map(it => it.tally.total) == [0, 33]
  })
}

test "a guest's signing out can finish the last rug, and the commission is then listed once" {
  play(() => {
    friends = gather(guests(["ann", "bo"]))
    [ann, bo] = friends.clients else never
    take_next(friends, :inn)
    for _ in 0..4 { call_off_next(friends) }
    start_next(friends, caller: :person(friends.member_id("ann")))
    ann.send(handing_over(friends, :caller))
    expect bo.post("/_calls/sign_out", "").status() == 204

    [rug] = ann.send(Server.rugs.gallery(friends.id, none)).rugs else panic("there's one rug")
    [listed] = history_of(friends).ended else panic("one is listed")
    expect rug.round_number == 5
      and (listed.outcome, listed.tally.total) == (:fell_short, rug.score)
    expect listed.tally.places.map(it => it?.round_number) == [none, none, none, 5]
  })
}

test "the best total is this workshop's highest delivery of that kind, however long ago" {
  set_time_limit(2m)
  play(() => {
    (friends, neighbors) = (gather(guests()), gather(guests()))
    for last_score in [42, 30] {
      take_next(friends, :inn)
      make_rugs(friends, [33, 33, 42, last_score])
    }

    for _ in 0..6 {
      take_next(friends, :sultan)
      call_off_next(friends)
      give_up_now(friends)
    }

    expect best_totals(friends) == [150, none, none]
      and best_totals(neighbors) == [none, none, none]
    first = history_of(friends)
    expect first.ended.map(it => it.number) == [8, 7, 6, 5, 4, 3]
    second = history_of(friends, before: first.next)
    expect second.ended.map(it => it.tally.total) == [138, 150] and second.next is none
  })
}

// ## Presses that cross

test "when the last answer and calling off arrive together, there's a rug or a spent chance" {
  play(() => {
    friends = gather(guests())
    [ann, _, _, di] = friends.clients else never
    take_next(friends, :inn)
    start_next(friends)
    for _ in 0..3 { play_line(friends, three_red, [:tie, :tie, :tie]) }
    play_line(friends, three_red, [:tie, :tie])
    seen = open_of(friends).stamp
    simulate(only: [], () => {
      accepted = tasks.map_index(2, i => if i == 0 {
        di.post_call(Server.game.answer(turn(friends, 4), :tie)).status() == 200
      } else {
        ann.post_call(Server.game.call_off(friends.id, 1, seen: seen)).status() == 200
      })

      (open, rugs) = (open_of(friends), ann.send(Server.rugs.gallery(friends.id, none)).rugs)
      expect accepted[0] != accepted[1] and open.stamp.has_second_chance == accepted[0]
      expect rugs.size == if accepted[0] { 1 } else { 0 }
      expect open.tally.places.map(it => it?.score) == rugs.map(it => some(it.score))
    })
  })
}

test "when setting aside, giving up and starting arrive together, exactly one is accepted" {
  play(() => {
    friends = gather(guests(["ann"]))
    take_next(friends, :inn)
    leave_next_to_apprentices(friends)
    seen = open_of(friends).stamp
    presses = [
      Server.commissions.set_aside(friends.id, seen),
      Server.commissions.give_up(friends.id, seen),
      Server.game.start(friends.id, :apprentice, :doormat, seen: seen),
    ]

    simulate(only: [], () => {
      replies = tasks.map_index(3, i => friends.clients[0].post_call(presses[i]))
      expect replies.count(reply => reply.status() == 200) == 1
      expect latest_of(friends).open?.stamp.filled
        == if replies[0].status() == 200 {
          0
        } else if replies[1].status() == 200 {
          none
        } else {
          1
        }
    })
  })
}

test "a rug and its place are saved together, even if the server crashes or its disk fails" {
  play(() => {
    friends = gather(guests(["ann"]))
    take_next(friends, :inn)
    start_next(friends)
    ann = friends.clients[0]
    finishing = handing_over(friends, :caller)
    _ = simulate(() => ann.post_call(finishing))
    rugs = ann.send(Server.rugs.gallery(friends.id, none)).rugs
    expect open_of(friends).tally.places.map(it => it?.score) == rugs.map(it => some(it.score))
  })
}

// The host's screen shows this, and every press that it offers is refused.
fn expect_out_of_date(friends: Friends, shown: Latest) {
  (ann, before) = (friends.clients[0], latest_of(friends))
  var presses =
    List.filled(1, Server.game.start(friends.id, :apprentice, :doormat, seen: shown.open?.stamp))
  if shown.open is some(open) {
    presses.push(Server.commissions.set_aside(friends.id, open.stamp))
    presses.push(Server.commissions.give_up(friends.id, open.stamp))
  }

  for press in presses {
    expect ann.send(press) fails e and e.message == out_of_date.message
  }

  expect latest_of(friends) == before
}

test "a press from a screen that's out of date is refused, and spends nothing" {
  play(() => {
    friends = gather(guests(["ann"]))
    ann = friends.clients[0]
    var shown = List<Latest>()
    for step in ["take", "quit take", "weave", "weave", "aside", "weave"] {
      shown.push(latest_of(friends))
      for word in step.words() {
        match word {
          "take" => take_next(friends, :inn)
          "weave" => leave_next_to_apprentices(friends)
          "aside" => ann.send(Server.commissions.set_aside(friends.id, open_of(friends).stamp))
          else => give_up_now(friends)
        }
      }

      for earlier in shown { expect_out_of_date(friends, earlier) }
    }

    // A host who wasn't told what calling off would cost doesn't pay it.
    start_next(friends)
    expect ann.send(Server.game.call_off(friends.id, 4)) fails e
      and e.message == out_of_date.message
    hand_over_all(friends)

    last_open = latest_of(friends)
    give_up_now(friends)
    expect_out_of_date(friends, last_open)
    expect ann.send(Server.commissions.take_on(friends.id, shown[0].next_number, :inn)) fails e
      and e.message == out_of_date.message
  })
}
