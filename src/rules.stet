// How saved rows may change. `State.rules` asks these about every change, whichever mutation made
// it. In each, `was` is none for a row that's being added, and `now` for one that's being removed.
import ./workshop { Workshop }

fn is_member(workshop: Workshop?, user_id: Str) -> Bool {
  workshop is some(it) and it.member_ids.has(user_id)
}

fn is_host(workshop: Workshop?, user_id: Str) -> Bool {
  workshop is some(it) and it.member_ids[0] == user_id
}

// ## Workshops

pub fn adds_only(user_id: Str, was: Workshop?, now: Workshop?) -> Bool {
  workshop = now else return true
  workshop.member_ids.all(id => id == user_id or is_member(was, id))
}

// Taking the host's place would be a way round this, so that's refused too.
pub fn leaves_others_to_host(user_id: Str, was: Workshop?, now: Workshop?) -> Bool {
  workshop = was else return true
  if is_host(was, user_id) { return true }
  is_host(now, workshop.member_ids[0])
    and workshop.member_ids.all(id => id == user_id or is_member(now, id))
}
