// Signing out. A guest can't sign back in, so they also leave their workshops. Otherwise their
// friends would be left waiting for a player, or a host, who can't come back.
import server/backend { Tx }
import server/http { SignedIn }
import server/members
import server/verbs { Verbs }
import ./access
import ./state { database, State }
import ./workshops

// This takes the place of `backend.add_sign_out`, at the address that `Server.sign_out` calls.
pub fn add_route(edit router: backend.Router) { router.write("POST /_calls/sign_out", sign_out) }

fn sign_out(caller: SignedIn<Text>, request: http.Request) -> http.Response {
  if database.members().get(caller.id)?.guest != true {
    return members.log_out(request, caller, database)
  }

  // The browser keeps its cookie, which no longer opens anything.
  loop {
    is_signed_out = database.change(caller, (db, tx) => take_next_step_out(edit db, edit tx))
    if is_signed_out { return http.empty(204) }
  }
}

// Leaves one workshop, or ends the session and returns true if there's none left. So neither a
// crash nor a join from another tab can leave a guest in a workshop with no way back to it.
fn take_next_step_out(edit db: State, edit tx: Tx) -> Bool {
  if access.workshops_of(db, tx.user_id).first() is some((id, _)) {
    workshops.leave(edit db, edit tx, id) catch _ { panic("a member can always leave") }
    return false
  }

  members.end_sessions(edit tx, copy tx.user_id, members.as_self(), database)
  true
}
