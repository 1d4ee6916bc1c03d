// Starts the server, which embeds the built page. Its settings are HOST, PORT, HOSTS, DATA,
// STET_BEHIND_PROXY, PACE and those in mail_settings.stet.

import cores
import settings
import system
import server/backend
import server/built_page
import server/compression
import server/config
import server/earlier_pages
import server/http
import server/private_rows
import server/saved_state
import ./access
import ./apprentices
import ./commissions
import ./game
import ./pace
import ./round
import ./routes
import ./state { database }
import ./workshop
import ./workshops

// These have only proofs, which a release checks because they're imported here.
import ./acceptance
import ./fairness
import ./reply_secrecy
import ./secrecy
import ./truth

// Only these can look inside a saved round. `stage` gives one seat's share of it, and
// `round_to_change` needs a transaction, which no query has.
claim never uses private_rows.read_as except [
  access.stage,
  access.round_to_change,
  state.State.rules,
  state.State.invariants,
]

// reply_secrecy.stet has a proof for each of these, so add one there before listing another.
claim never uses access.stage except [game.stage, workshops.mine]

claim never uses access.round_to_change except [
  commissions.take_on,
  commissions.set_aside,
  commissions.give_up,
  game.begin_round,
  game.sing,
  game.answer,
  game.hand_over,
  game.take_seat,
  game.call_off,
  workshops.leave,
  workshops.remove,
]

// A person's move comes from their own call, and an apprentice's from `play`, which is proved to
// choose it from what that seat may know.
claim never uses round.Round.sing except [game.sing, apprentices.play]
claim never uses round.Round.answer except [game.answer, apprentices.play]

// However a move is made, it's saved by this, which takes only apprentices' moves that are fair.
claim never uses private_rows.Private.new except [game.put_round]

// This takes a `pace.Counted`, so nobody can make rounds, and then rugs, without limit.
claim never uses round.Round.new except [game.begin_round]

// Any code can read a workshop's invitation, but `join` is proved to need it from its caller.
claim never uses workshop.Workshop.admit except [workshops.join]

fn main() {
  system.private_file_modes()  // so that this machine's other users can't read what it saves
  host = settings.host("HOST") else "127.0.0.1"
  port = settings.port("PORT") else 8080
  routes.config().validate(host)  // so that a bad setting stops it before it upgrades the data
  _ = pace.multiplier_setting()
  var page = built_page.load()
  with saved_state.Store = database.open(state.store_options) {
    // After a deploy, a returning visitor then downloads only what has changed in the scripts.
    earlier_pages.remember(edit page, database.upload_folder().path)

    // Up to four cores serve requests. They share what's provided above, and each has its own
    // copy of anything that's created inside this call (stet doc SERVICE.cores).
    cores.each(config.core_count(port), _ => {
      http.serve(
        host,
        port,
        routes.config(),
        routes.identify,
        backend.error_response,
        store: database.upkeep(),
        router => {
          routes.add(edit router)

          router.public_page("GET /*", page)
          router.health("/healthz", () => true)
        },
        order: compression.Gzipped(pace.Paced {}),
      )
    })
  }
}
