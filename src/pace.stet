// How fast one address may add to the server's memory, and one host may start rounds. All that's
// saved stays in memory, so without these limits a script could fill the server in minutes.
import calls
import json
import settings
import server/backend { User }
import server/http
import server/rate { Rate }

// ## Changes

// A new guest costs nothing, so this goes by address. Fifty people who each play alone, with a move
// every two seconds, are charged about 16,000 bytes a second.
const for_each_address = Rate { name: "bytes_by_address", n: 20_000, per: 1s, burst: 3_000_000 }

// The most memory that a change can add, as test/memory.mjs measures it. The store remembers every
// press for a day, in about 280 bytes. A change also pays for what a later one will make of it, so
// starting a round pays for its rug, and opening a workshop for keeping its latest round.
table bytes_charged(route: Str) -> Int {
  "/_calls/game/sing" or "/_calls/game/answer" => 350
  "/_calls/workshops/open" => 2600
  "/_calls/game/start"     => 2600
  _                        => 1000
}

// A page that's refused a sign-out forgets its session anyway, which would strand a guest in their
// workshops. All that leaving those adds has been paid for.
const free_route = "/_calls/sign_out"

// Every request comes through here, so a change that's added later is limited too.
pub data Paced {}

pub Paced is http.Order<Text> {
  fn answer(self, edit arrived: http.Arrived<Text>, steps: http.OrderSteps<Text>) -> http.Response {
    found = arrived.require_route()
    route = Text(arrived.pattern(found))

    // Nothing is given back if the route refuses, since a page's cancel is a refusal that's saved.
    is_charged = found.writes and route != free_route
    if is_charged
        and not spend(for_each_address, "{arrived.request().source()}", bytes_charged(route)) {
      return refusal()
    }

    arrived.run(steps, found)
  }
}

// Given a shorter wait, the page would go on trying for half a minute before it told anyone.
fn refusal() -> http.Response {
  message = "Too many changes are coming from your network. Try again shortly."
  http.json(429, json.encode(calls.RefusalBody { kind: "unreachable", message }))
    .header("retry-after", "60")
}

// ## Rounds

const for_each_host = Rate { name: "rounds_by_host", n: 120, per: 1h, burst: 60 }

// Only `count_round` makes one, and no round is begun without one.
pub type Counted { pub readonly host_id: Text }

pub fn count_round(user: User) -> Counted {
  if not spend(for_each_host, user.id, 1) {
    fail calls.invalid("That's a lot of rounds at once. Try again in a minute.")
  }

  Counted { host_id: user.id }
}

// ## The setting

fn spend(limit: Rate, key: Str, amount: Int) -> Bool {
  multiplier = multiplier_setting() catch _ { panic("main has checked the setting") }
  rate.spend(Rate { ..limit, multiplier }, key, amount)
}

// PACE multiplies both limits, as for a whole school behind one address.
pub fn multiplier_setting() -> Int { settings.int("PACE", 1, max: 1000) else 1 }
