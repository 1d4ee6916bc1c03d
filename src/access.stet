// Who may see and do what. Queries and mutations get their rows from these functions, and don't
// test the user themselves.
import calls
import ./invitation
import ./state { State }
import ./workshop { Workshop }

// ## Workshops

// The workshops that the user is in, with their ids. The newest is first.
pub fn workshops_of(db: State, user_id: Str) -> List<(Text, Workshop)> {
  db.workshops.all_with_key(it => it.member, user_id).reversed().to_list()
}

// A stranger gets the same answer whether or not there's such a workshop.
pub fn as_member(db: State, user_id: Str, id: Str) -> Workshop {
  if db.workshops.get(id) is some(workshop) and workshop.member_ids.has(user_id) { return workshop }
  fail calls.not_found("You aren't in that workshop. Ask its host for an invitation.")
}

pub fn is_host(workshop: Workshop, user_id: Str) -> Bool { workshop.host_id() == user_id }

pub fn as_host(db: State, user_id: Str, id: Str) -> Workshop {
  workshop = as_member(db, user_id, id)
  if not is_host(workshop, user_id) { fail calls.forbidden("Only the host can do that.") }
  workshop
}

// The workshop that this code is for, with its id.
pub fn invited_to(db: State, code: Str) -> (Text, Workshop) {
  db.workshops.find(it => it.code, invitation.key(code))
    else fail calls.not_found("No workshop has that invitation. Ask its host for a new one.")
}
