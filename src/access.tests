import server/access_test { Customer }
import server/scenarios
import ./account { joined }
import ./main { play }
import ./workshops

const by_invitation = "/_calls/workshops/read_invitation /_calls/workshops/join"

// This fails if a user can see or change what's in a workshop that they aren't in. It finds each
// export by itself.
test "each route keeps workshops apart" with scenarios {
  set_time_limit(5m)
  access_test.run(play, set_up_workshop, [
    :shared("/_calls/account/join"),
    :shared("/_calls/reset/*"),

    // An invitation works for whoever has it, even someone who was once removed. That their old one
    // stops working is tested in workshops.tests.
    :shared_input(by_invitation, "code"),
    :outlives_removal(by_invitation),
  ])
}

// This is called for each of two hosts, on one server.
fn set_up_workshop(name: Str) -> Customer {
  (host, signed_out) = (joined(name), joined("old-{name}"))
  expect signed_out.post("/_calls/sign_out", "").status() == 204
  id = host.send(Server.workshops.open("{name}'s workshop"))
  code = host.send(Server.workshops.details(id)).code
  (friend, leaver) = (joined("friend-{name}"), joined("left-{name}"))
  for guest in [copy friend, copy leaver] { _ = guest.send(Server.workshops.join(code)) }
  leaver_id = host.send(Server.workshops.details(id)).members[2].id

  Customer {
    people: [copy host, friend],
    refused: [(signed_out, "/_calls/account/my_name")],
    leavers: [(leaver, host.new_call(Server.workshops.remove(id, leaver_id)))],
  }
}
