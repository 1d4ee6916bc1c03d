import server/access_test { Customer }
import server/scenarios
import ./account { joined }
import ./main { play }
import ./workshops

// This fails if a user can see or change what's in a workshop that they aren't in. It finds each
// export by itself.
test "each route keeps workshops apart" with scenarios {
  set_time_limit(5m)
  access_test.run(play, set_up_workshop, [
    :shared("/_calls/account/join"),
    :shared("/_calls/reset/*"),
  ])
}

// This is called for each of two hosts, on one server.
fn set_up_workshop(name: Str) -> Customer {
  (host, signed_out) = (joined(name), joined("old-{name}"))
  expect signed_out.post("/_calls/sign_out", "").status() == 204
  _ = host.send(Server.workshops.open("{name}'s workshop"))
  Customer { people: [host], refused: [(signed_out, "/_calls/account/my_name")] }
}
