import server/access_test { Customer }
import server/request_search
import server/scenarios { as_user }
import server/two_worlds
import ../share/knots { Line }
import ./account
import ./commissions
import ./game
import ./hosting
import ./main { play_with, unpaced }
import ./rugs
import ./workshops
import ./helpers/commissioning { call_off_next, leave_next_to_apprentices, open_of, take_next }
import ./helpers/friends { Friends }
import ./helpers/people { joined }
import ./helpers/rounds { play_line, playing, three_red, turn }

fn play_unpaced(scene: fn()) { play_with([unpaced], scene) }

const by_invitation = "/_calls/workshops/read_invitation /_calls/workshops/join"

// This fails if a user can see or change what's in a workshop that they aren't in. It finds each
// export by itself.
test "each route keeps workshops apart" with scenarios {
  set_time_limit(5m)
  access_test.run(play_unpaced, set_up_workshop, [
    :shared("/_calls/account/join"),
    :shared("/_calls/account/enter_as_guest"),
    :shared("/_calls/reset/*"),

    // An invitation works for whoever has it, even someone who was once removed. That their old one
    // stops working is tested in workshops.tests.
    :shared_input(by_invitation, "code"),
    :outlives_removal(by_invitation),
    :untested("/_calls/hosting/* /_calls/commissions/*"),  // The next two tests have these.
  ])
}

// These need a second member, whom the test above sends away as it tries leaving and removing.
test "each route for asking to host keeps workshops apart" with scenarios {
  set_time_limit(5m)
  access_test.run(play_unpaced, set_up_workshop, [
    :untested("/_calls/account/* /_calls/reset/* /_calls/game/* {by_invitation}"),
    :untested("/_calls/workshops/leave /_calls/workshops/remove /_calls/commissions/*"),
  ])
}

// These need a workshop that's between rounds.
test "each route for commissions keeps workshops apart" with scenarios {
  set_time_limit(5m)
  access_test.run(play_unpaced, set_up_commission, [
    :untested("/_calls/account/* /_calls/reset/* /_calls/hosting/* /_calls/workshops/*"),
    :untested("/_calls/game/sing /_calls/game/answer /_calls/game/take_seat"),
  ])
}

// This sends made-up calls of every kind, and fails if one breaks a rule, panics or gets a 500.
test "no call crashes the server, or gets past its own refusals" (seed: request_search.Seed)
    with scenarios {
  set_time_limit(10m)
  request_search.run(play_unpaced, seed, set_up_workshop)
}

test "no call crashes the server while a commission is open" (seed: request_search.Seed)
    with scenarios {
  set_time_limit(10m)
  request_search.run(play_unpaced, seed, set_up_commission)
}

// This is called for each of two hosts, on one server.
fn set_up_workshop(name: Str) -> Customer {
  (newcomer, signed_out) = (joined(name), joined("old-{name}"))
  expect signed_out.post("/_calls/sign_out", "").status() == 204

  // The test copies this request. Left to itself, it can make up a password that's too short.
  changed = newcomer.post_call(Server.account.change_password("a-password", "a-password"))
  expect changed.status() == 200
  host = as_user(name).with_login(changed)  // The reply has their new session.

  id = host.send(Server.workshops.open("{name}'s workshop"))
  code = host.send(Server.workshops.details(id)).code
  (friend, leaver) = (joined("friend-{name}"), joined("left-{name}"))
  for guest in [copy friend, copy leaver] { _ = guest.send(Server.workshops.join(code)) }
  members = host.send(Server.workshops.details(id)).members

  // The friend hosts for a while, and is left asking to again.
  friend.send(Server.hosting.ask(id))
  host.send(Server.hosting.let_host(id, members[1].id))
  host.send(Server.hosting.ask(id))
  scenarios.wait(2m)
  host.send(Server.hosting.take_over(id))
  friend.send(Server.hosting.ask(id))

  // The first round makes a rug.
  host.send(Server.game.start(id, :person(members[0].id), :doormat))
  friends = Friends { id, code, clients: [copy host, copy friend, copy leaver] }
  for _ in 0..9 { play_line(friends, three_red, [:sit_out, :sit_out]) }
  _ = host.send(Server.rugs.story(id, 1))

  // In the second, the friend has one line to answer, and the leaver has answered it.
  host.send(Server.game.start(id, :person(members[0].id), :palace))
  first_line = turn(friends, 1, round_number: 2)
  host.send(Server.game.sing(first_line, three_red))
  leaver.send(Server.game.answer(first_line, :tie))

  // Two seats pass to an apprentice, and are taken back.
  for (holder, place) in [(copy host, Place.caller), (copy leaver, Place.loom(1))] {
    holder.send(Server.game.hand_over(id, 2, place, 0))
    holder.send(Server.game.take_seat(id, 2, place))
  }

  // Those hand-overs are out of date now. One of an apprentice's seat can be sent again.
  host.send(Server.game.hand_over(id, 2, :loom(2), 0))

  Customer {
    people: [copy host, friend],
    refused: [(signed_out, "/_calls/account/my_name")],
    leavers: [(leaver, host.new_call(Server.workshops.remove(id, members[2].id)))],
  }
}

// One commission has ended, and the next has a rug and its second chance.
fn set_up_commission(name: Str) -> Customer {
  (host, leaver) = (joined(name), joined("left-{name}"))
  id = host.send(Server.workshops.open("{name}'s workshop"))
  code = host.send(Server.workshops.details(id)).code
  friends = Friends { id, code, clients: [copy host] }
  take_next(friends, :inn)
  leave_next_to_apprentices(friends)
  host.send(Server.commissions.set_aside(id, open_of(friends).stamp))
  call_off_next(friends)
  host.send(Server.commissions.give_up(id, open_of(friends).stamp))
  take_next(friends, :sultan)
  leave_next_to_apprentices(friends)
  _ = host.send(Server.rugs.story(id, 1))

  _ = leaver.send(Server.workshops.join(code))
  removal = host.new_call(Server.workshops.remove(id, friends.member_id("left-{name}")))
  Customer { people: [host], leavers: [(leaver, removal)] }
}

// ## Secrets between members
// Each of these plays a scene twice, changing only Bo's answer. The outsiders then make every call,
// and the test fails if any of them is sent something different.

// An apprentice who takes a seat answers for it. The line is then complete, and the caller is meant
// to see its results.
const ends_the_wait: [Str] = ["POST /_calls/game/hand_over"]

test "nobody can tell how a knotter has answered while the line is waiting" with scenarios {
  set_time_limit(5m)
  two_worlds.run(play_unpaced, worlds => {
    friends = playing()
    [ann, bo, cy, di] = friends.clients else never
    play_line(friends, three_red, [])
    _ = worlds.secretly_either(
      owner: bo,
      outsiders: [ann, cy, di],
      () => bo.post_call(Server.game.answer(turn(friends, 1), :tie)),
      () => bo.post_call(Server.game.answer(turn(friends, 1), :sit_out)),
    )

    cy.send(Server.game.answer(turn(friends, 1), :tie))
  }, except: ends_the_wait)
}

test "a knotter can't tell what's on another loom, even once it's full" with scenarios {
  set_time_limit(5m)
  two_worlds.run(play_unpaced, worlds => {
    friends = playing()
    [ann, bo, cy, di] = friends.clients else never
    four_red = Line { count: 4, dye: :red }
    for _ in 0..2 { play_line(friends, four_red, [:tie, :sit_out, :sit_out]) }
    play_line(friends, four_red, [])
    _ = worlds.secretly_either(
      owner: bo,
      outsiders: [cy, di],
      () => bo.post_call(Server.game.answer(turn(friends, 3), :tie)),
      () => bo.post_call(Server.game.answer(turn(friends, 3), :sit_out)),
    )

    for knotter in [copy cy, copy di] { knotter.send(Server.game.answer(turn(friends, 3), :tie)) }
    ann.send(Server.game.sing(turn(friends, 4), four_red))
  })
}
