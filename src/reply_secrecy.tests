// Each of these plays a scene on two servers that were given different deals. The outsiders then
// make every call, and the test fails if any of them is sent something different. Unlike the
// proofs, that covers exports that are added later, and the bytes that are really sent.
import server/http { SignedIn }
import server/saved_state
import server/scenarios { Reply }
import server/two_worlds
import server/verbs { Verbs }
import ../share/knots { lines, row }
import ../share/seating { all_places }
import ./design { Design, Row, hints, sample_design }
import ./hosting
import ./main { unpaced }
import ./routes
import ./state { database }
import ./helpers/commissioning { open_of, take_next }
import ./helpers/friends { Friends, gather }
import ./helpers/people { guest, guests }
import ./helpers/rounds { handing_over, three_red, turn }

with scenarios

// No pattern is as it is in the sample, and only the first loom has the same hints.
fn with_other_patterns() -> Design {
  rows = [
    Row { pattern: row("rrbbb"), hints: hints(".r..b") },
    Row { pattern: row("rryyy"), hints: hints("r...y") },
    Row { pattern: row("yyyrr"), hints: hints("..y..") },
  ]

  Design { ..sample_design(), rows, perfect_song: lines("3y 2r 3b 3y") }
}

fn with_other_hints() -> Design {
  var design = sample_design()
  for loom, known in ["..r..", "r...y", ".br.."] { design.rows[loom].hints = hints(known) }
  design
}

// A real deal is random, so these scenes' server has one more route, by which the host starts a
// round with a chosen one. Ann is the host, and the fourth member joins too late for a seat.
fn rig(caller: SignedIn<Text>, id: Str, deal: Str, request: http.Request) -> http.Response {
  (design, calling_member) = match deal {
    "bo-calls" => (sample_design(), 1)
    "bo-calls-other-patterns" => (with_other_patterns(), 1)
    "ann-calls" => (sample_design(), 0)
    else => (with_other_hints(), 0)
  }

  database.write(request, caller, (db, tx) => {
    tx.skip_proof()
    workshop = db.workshops.get(id) else return http.empty(404)
    picked = Holder.person(workshop.member_ids[calling_member])
    round = Round(1, design, picked, workshop.member_ids) catch _ { return http.empty(400) }
    db.rounds.put(id, Private(id, round))
    http.empty(204)
  })
}

// A host who hands over every seat has the apprentices finish the round, which is then meant to be
// shown. So the scenes hand over just one.
const left_out: [Str] = ["POST /rig/:id/:deal", "POST /_calls/game/hand_over"]

fn main() {
  with saved_state.Store = database.open(state.store_options) {
    http.serve(
      "127.0.0.1",
      scenarios.port,
      routes.config(),
      routes.identify,
      backend.error_response,
      store: database.upkeep(),
      router => {
        routes.add(edit router)
        router.write("POST /rig/:id/:deal", rig)
      },
    )
  }
}

fn play_rigged(scene: fn()) { scenarios.run(main, settings: [unpaced], scene) }

// With these in the workshop, an apprentice will have the third loom.
const first_three: [Str] = ["ann", "bo", "cy"]

fn post_deal(friends: Friends, deal: Str) -> Reply {
  friends.clients[0].post("/rig/{friends.id}/{deal}", "")
}

test "neither a host who knots nor a listener can tell the patterns, or another loom's hints" {
  set_time_limit(5m)
  is_called_off = each(false, true)
  two_worlds.run(play_rigged, worlds => {
    (friends, di) = (gather(guests(first_three)), guest("di"))
    [ann, bo, cy] = friends.clients else never
    _ = worlds.secretly_either(
      owner: bo,
      outsiders: [ann, di],
      () => post_deal(friends, "bo-calls"),
      () => post_deal(friends, "bo-calls-other-patterns"),
    )

    _ = di.send(Server.workshops.join(friends.code))
    _ = bo.send(Server.game.stage(friends.id))

    // Three red is right for Ann in only one of the deals.
    bo.send(Server.game.sing(turn(friends, 1), three_red))
    for knotter in [copy ann, copy cy] { knotter.send(Server.game.answer(turn(friends, 1), :tie)) }
    bo.send(Server.game.sing(turn(friends, 2), three_red))
    expect di.send(handing_over(friends, :caller)) fails e and e.kind is :forbidden
    ann.send(handing_over(friends, :loom(1)))
    if is_called_off { ann.send(Server.game.call_off(friends.id, 1)) }
  }, except: left_out)
}

test "a commission tells nobody the patterns of a round that's under way or called off" {
  set_time_limit(5m)
  is_called_off = each(false, true)
  two_worlds.run(play_rigged, worlds => {
    (friends, di) = (gather(guests(first_three)), guest("di"))
    [ann, bo, cy] = friends.clients else never
    take_next(friends, :inn)
    _ = worlds.secretly_either(
      owner: bo,
      outsiders: [ann, di],
      () => post_deal(friends, "bo-calls"),
      () => post_deal(friends, "bo-calls-other-patterns"),
    )

    _ = di.send(Server.workshops.join(friends.code))
    _ = bo.send(Server.game.stage(friends.id))

    // After this line, the rows would have a different score in each deal.
    bo.send(Server.game.sing(turn(friends, 1), three_red))
    for knotter in [copy ann, copy cy] { knotter.send(Server.game.answer(turn(friends, 1), :tie)) }
    seen = open_of(friends).stamp
    if is_called_off {
      ann.send(Server.game.call_off(friends.id, 1, seen: seen))
      ann.send(Server.commissions.give_up(friends.id, open_of(friends).stamp))
    }
  }, except: left_out)
}

test "a host who calls can't tell anyone's hints" {
  set_time_limit(5m)
  two_worlds.run(play_rigged, worlds => {
    friends = gather(guests())
    [ann, bo, ..] = friends.clients else never
    _ = worlds.secretly_either(
      owner: bo,
      outsiders: [ann],
      () => post_deal(friends, "ann-calls"),
      () => post_deal(friends, "ann-calls-other-hints"),
    )

    ann.send(Server.game.sing(turn(friends, 1), three_red))
    for knotter in friends.clients[1..] { knotter.send(Server.game.answer(turn(friends, 1), :tie)) }
    ann.send(Server.game.sing(turn(friends, 2), three_red))
    ann.send(handing_over(friends, :loom(1)))
  }, except: left_out)
}

test "neither a knotter who takes over nor a listener who asks to host can tell the patterns" {
  run_as_written()
  set_time_limit(5m)
  two_worlds.run(play_rigged, worlds => {
    (friends, di) = (gather(guests(first_three)), guest("di"))
    [ann, bo, _] = friends.clients else never
    _ = worlds.secretly_either(
      owner: bo,
      outsiders: [ann, di],
      () => post_deal(friends, "bo-calls"),
      () => post_deal(friends, "bo-calls-other-patterns"),
    )

    _ = di.send(Server.workshops.join(friends.code))
    _ = bo.send(Server.game.stage(friends.id))
    asking = Server.hosting.ask(friends.id)
    bo.send(asking)
    ann.send(Server.hosting.let_host(friends.id, friends.member_id("bo")))
    ann.send(asking)
    scenarios.wait(2m)
    ann.send(Server.hosting.take_over(friends.id))
    di.send(asking)
  }, except: left_out)
}

// They press for each seat, with the last place first, and get whichever the server allows.
fn try_every_seat(friends: Friends, member: Int) {
  for place in all_places.reversed() {
    _ = friends.clients[member].post_call(Server.game.take_seat(friends.id, 1, place))
  }
}

test "a knotter who hands over can't tell the patterns or another loom's hints by taking a seat" {
  set_time_limit(5m)
  two_worlds.run(play_rigged, worlds => {
    friends = gather(guests(first_three))
    [ann, bo, ..] = friends.clients else never
    _ = worlds.secretly_either(
      owner: bo,
      outsiders: [ann],
      () => post_deal(friends, "bo-calls"),
      () => post_deal(friends, "bo-calls-other-patterns"),
    )

    _ = bo.send(Server.game.stage(friends.id))
    bo.send(Server.game.sing(turn(friends, 1), three_red))
    for place in [Place.caller, :loom(0)] { ann.send(handing_over(friends, place)) }
    try_every_seat(friends, 0)
  }, except: left_out)
}

test "a caller who hands over can't tell anyone's hints by taking a seat" {
  set_time_limit(5m)
  two_worlds.run(play_rigged, worlds => {
    friends = gather(guests(first_three))
    [ann, bo, ..] = friends.clients else never
    _ = worlds.secretly_either(
      owner: bo,
      outsiders: [ann],
      () => post_deal(friends, "ann-calls"),
      () => post_deal(friends, "ann-calls-other-hints"),
    )

    ann.send(Server.game.sing(turn(friends, 1), three_red))
    ann.send(handing_over(friends, :caller))
    try_every_seat(friends, 0)
  }, except: left_out)
}
