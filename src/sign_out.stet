// Signing out. A guest can't sign back in, so they also leave their workshops. Otherwise their
// friends would be left waiting for a player, or a host, who can't come back.
import server/backend { Tx }
import server/http { IfSignedIn, SignedIn }
import server/members
import server/verbs { Verbs }
import ./access
import ./account
import ./state { database, State }
import ./workshops

pub fn add_routes(edit router: backend.Router) {
  // This takes the place of `backend.add_sign_out`, at the address that `Server.sign_out` calls.
  router.write("POST /_calls/sign_out", sign_out)

  // The page asks this before it ends a session, by signing in or out.
  router.read("GET /session/is_guest", (browser: IfSignedIn<Text>) => {
    http.json(200, "{browser.caller is some(caller) and account.belongs_to_guest(caller.id)}")
  })
}

fn sign_out(caller: SignedIn<Text>, request: http.Request) -> http.Response {
  if not account.belongs_to_guest(caller.id) { return members.log_out(request, caller, database) }

  // The browser keeps its cookie, which no longer opens anything.
  loop {
    is_signed_out = database.change(caller, (db, tx) => take_next_step_out(edit db, edit tx))
    if is_signed_out { return http.empty(204) }
  }
}

// Leaves one workshop, or ends the session and returns true if there's none left. So neither a
// crash nor a join from another tab can leave a guest in a workshop with no way back to it.
fn take_next_step_out(edit db: State, edit tx: Tx) -> Bool {
  if access.workshops_of(db, tx.user_id).first() is some((id, _)) {
    workshops.leave(edit db, edit tx, id) catch _ { panic("a member can always leave") }
    return false
  }

  members.end_sessions(edit tx, copy tx.user_id, members.as_self(), database)
  true
}
