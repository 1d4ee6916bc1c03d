// How fast rounds may be started. Each can become a rug, which stays in memory, so without these
// limits a script could fill the server in minutes.
import calls
import settings
import server/backend { Request, User }
import server/rate { Rate }

const for_each_host = Rate { name: "rounds_by_host", n: 120, per: 1h, burst: 60 }

// A new guest costs nothing, so their network has a limit too, with room for a classroom.
const for_each_network = Rate { name: "rounds_by_network", n: 3600, per: 1h, burst: 300 }

// Only `count_round` makes one, and no round is begun without one.
pub type Counted { pub readonly host_id: Text }

// The host is counted first, so that one who is refused takes nothing from their neighbors.
pub fn count_round(user: User, request: Request) -> Counted {
  if not spend(for_each_host, user.id) or not spend(for_each_network, "{request.source()}") {
    fail calls.invalid("That's a lot of rounds at once. Try again in a minute.")
  }

  Counted { host_id: user.id }
}

fn spend(limit: Rate, key: Str) -> Bool {
  multiplier = multiplier_setting() catch _ { panic("main has checked the setting") }
  rate.spend(Rate { ..limit, multiplier }, key, 1)
}

// PACE multiplies both limits, as for a whole school behind one address.
pub fn multiplier_setting() -> Int { settings.int("PACE", 1, max: 1000) else 1 }
