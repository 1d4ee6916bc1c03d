// Asking to host by calling the server directly, as anyone could.
import tasks
import server/scenarios { kill, wait }
import ./game
import ./main { play }
import ./rugs
import ./workshops
import ./helpers/friends { Friends, gather, member_names }
import ./helpers/people { accounts, guest, guests, joined }
import ./helpers/rounds {
  board_of, own_loom, play_line, playing, start_round, three_red, tie_all_red,
}

with scenarios

// Who is asking, and how many seconds each has left, to the nearest.
fn requests(friends: Friends) -> List<(Text, Int)> {
  seen = friends.host().send(Server.workshops.details(friends.id))
  seen.host_requests.map(it => (copy it.asker.name, (it.time_left.ms() + 500) / 1000))
}

test "each member has one request, which neither asking again nor a restart sets back" {
  play(() => {
    friends = gather(accounts(["ann", "bo", "cy"]))
    [ann, bo, cy] = friends.clients else never
    asking = Server.hosting.ask(friends.id)
    expect ann.send(asking) fails e and e.message == "You're the host already."
    expect joined("mal").send(asking) fails e and e.kind is :not_found
    bo.send(asking)
    wait(45s)
    for member in [copy cy, copy bo] { member.send(asking) }
    expect requests(friends) == [("bo", 75), ("cy", 120)]

    kill()
    wait(90s)
    scenarios.start([])
    expect requests(friends) == [("bo", 0), ("cy", 30)]
  })
}

test "an asker withdraws their own request, and the host's answer ends them all" {
  play(() => {
    friends = gather(accounts())
    [ann, bo, ..] = friends.clients else never
    for member in friends.clients[1..] { member.send(Server.hosting.ask(friends.id)) }
    bo.send(Server.hosting.withdraw(friends.id))
    expect bo.send(Server.hosting.stay(friends.id)) fails e and e.kind is :forbidden
    expect requests(friends) == [("cy", 120), ("di", 120)]
    ann.send(Server.hosting.stay(friends.id))
    expect requests(friends).is_empty()
  })
}

test "a request ends when its asker is removed, and they all do when the host leaves" {
  play(() => {
    friends = gather(accounts())
    ann = friends.clients[0]
    for member in friends.clients[1..] { member.send(Server.hosting.ask(friends.id)) }
    ann.send(Server.workshops.remove(friends.id, friends.member_id("cy")))
    expect requests(friends) == [("bo", 120), ("di", 120)]
    ann.send(Server.workshops.leave(friends.id))
    expect requests(friends).is_empty()
  })
}

// ## Taking over

const too_soon = "The host still has time to answer."
const not_asking = "You have no request standing. Ask to host first."

fn hosts(friends: Friends) -> List<Text> {
  members = friends.host().send(Server.workshops.details(friends.id)).members
  members.filter(it => it.is_host).map(it => copy it.name)
}

test "friends whose host and caller has gone silent play on, and keep their rugs" {
  play(() => {
    friends = playing()
    bo = friends.clients[1]
    tie_all_red(friends)
    start_round(friends)
    play_line(friends, three_red, [:tie, :tie, :tie])
    boards = List.filled_by(4, member => board_of(friends, member))
    rug = bo.send(Server.rugs.story(friends.id, 1))

    bo.send(Server.hosting.ask(friends.id))
    restarts = each(false, true)
    if restarts { kill() }
    wait(119s)
    if restarts { scenarios.start([]) }
    expect bo.send(Server.hosting.take_over(friends.id)) fails e and e.message == too_soon
    wait(1s)
    expect hosts(friends) == ["ann"]
    bo.send(Server.hosting.take_over(friends.id))
    expect hosts(friends) == ["bo"]
    expect bo.send(Server.workshops.details(friends.id)).code == friends.code
    expect List.filled_by(4, member => board_of(friends, member)) == boards
    expect own_loom(friends, 1).index == 0

    bo.send(Server.workshops.remove(friends.id, friends.member_id("ann")))
    seen = board_of(friends, 1)
    expect seen.caller.name == "Lark" and seen.song.size == 2
    expect bo.send(Server.rugs.story(friends.id, 1)) == rug
    code = bo.send(Server.workshops.details(friends.id)).code
    expect guest("ann").send(Server.workshops.join(code)) == friends.id
    expect member_names(bo, friends.id) == ["bo", "cy", "di", "ann"]
  })
}

test "a late answer still ends a request, and the next one takes two whole minutes" {
  play(() => {
    friends = gather(accounts(["ann", "bo"]))
    [ann, bo] = friends.clients else never
    taking_over = Server.hosting.take_over(friends.id)
    bo.send(Server.hosting.ask(friends.id))
    wait(10m)
    ann.send(Server.hosting.stay(friends.id))
    expect bo.send(taking_over) fails e and e.message == not_asking

    bo.send(Server.hosting.ask(friends.id))
    wait(119s)
    expect bo.send(taking_over) fails e and e.message == too_soon
    wait(1s)
    bo.send(taking_over)
  })
}

test "when the host's answer and two askers' presses arrive together, exactly one is accepted" {
  play(() => {
    names: [Str] = ["ann", "bo", "cy"]
    friends = gather(guests(names))
    for asker in friends.clients[1..] { asker.send(Server.hosting.ask(friends.id)) }
    wait(2m)
    simulate(only: [], () => {
      replies = tasks.map_index(3, i => {
        call = if i == 0 {
          Server.hosting.stay(friends.id)
        } else {
          Server.hosting.take_over(friends.id)
        }

        friends.clients[i].post_call(call)
      })

      accepted = [0, 1, 2].filter(i => replies[i].status() == 200)
      expect accepted.size == 1 and hosts(friends) == [Text(names[accepted[0]])]
    })
  })
}

test "only a request of one's own counts, and taking over ends the rest" {
  play(() => {
    (friends, stranger) = (gather(accounts()), joined("mal"))
    [ann, bo, cy, di] = friends.clients else never
    (asking, taking_over) = (Server.hosting.ask(friends.id), Server.hosting.take_over(friends.id))
    for asker in [copy bo, copy cy] {
      asker.send(asking)
      wait(1m)
    }

    expect cy.send(taking_over) fails e and e.message == too_soon
    expect di.send(taking_over) fails e and e.message == not_asking
    expect stranger.send(taking_over) fails e and e.kind is :not_found
    bo.send(taking_over)
    wait(1m)
    expect cy.send(taking_over) fails e and e.message == not_asking

    di_id = friends.member_id("di")
    expect ann.send(Server.game.start(friends.id, :person(di_id), :doormat)) fails e
      and e.kind is :forbidden
    expect ann.send(Server.workshops.remove(friends.id, di_id)) fails e and e.kind is :forbidden
    ann.send(asking)
    expect requests(friends) == [("ann", 120)]
  })
}

test "the host lets an asker host at once, and is the host again when that one leaves" {
  play(() => {
    friends = gather(accounts())
    [ann, bo, cy, _] = friends.clients else never
    letting_cy = Server.hosting.let_host(friends.id, friends.member_id("cy"))
    expect ann.send(letting_cy) fails e and e.message == "They aren't asking to host."
    cy.send(Server.hosting.ask(friends.id))
    expect cy.send(letting_cy) fails e and e.kind is :forbidden
    ann.send(letting_cy)
    expect member_names(ann, friends.id) == ["ann", "bo", "cy", "di"] and hosts(friends) == ["cy"]

    bo.send(Server.hosting.ask(friends.id))
    bo.send(Server.workshops.leave(friends.id))
    _ = bo.send(Server.workshops.join(friends.code))
    wait(2m)
    expect bo.send(Server.hosting.take_over(friends.id)) fails e and e.message == not_asking
    expect hosts(friends) == ["cy"]
    cy.send(Server.workshops.leave(friends.id))
    expect hosts(friends) == ["ann"]
  })
}

test "someone who is removed after their two minutes are up can do nothing about hosting" {
  play(() => {
    friends = gather(accounts(["ann", "bo"]))
    [ann, bo] = friends.clients else never
    bo.send(Server.hosting.ask(friends.id))
    wait(2m)
    ann.send(Server.workshops.remove(friends.id, friends.member_id("bo")))
    expect bo.send(Server.hosting.take_over(friends.id)) fails e and e.kind is :not_found
    expect bo.send(Server.hosting.withdraw(friends.id)) fails e and e.kind is :not_found
    expect bo.send(Server.hosting.ask(friends.id)) fails e and e.kind is :not_found
  })
}
