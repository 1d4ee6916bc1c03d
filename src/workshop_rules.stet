// How a saved workshop may change. `State.rules` asks these about every change, whichever mutation
// made it. In each, `was` is none for one that's being opened, and `now` for one that's closing.
import ./invitation
import ./workshop { Workshop }

pub fn is_member(workshop: Workshop?, user_id: Str) -> Bool {
  workshop is some(it) and it.member_ids.has(user_id)
}

pub fn is_host(workshop: Workshop?, user_id: Str) -> Bool {
  workshop is some(it) and host_of(it) == user_id
}

fn host_of(workshop: Workshop) -> Str { workshop.chosen_host else workshop.member_ids[0] }

// ## Members and the invitation

pub fn adds_only(user_id: Str, was: Workshop?, now: Workshop?) -> Bool {
  workshop = now else return true
  workshop.member_ids.all(id => id == user_id or is_member(was, id))
}

pub fn leaves_others_to_host(user_id: Str, was: Workshop?, now: Workshop?) -> Bool {
  workshop = was else return true
  is_host(was, user_id) or workshop.member_ids.all(id => id == user_id or is_member(now, id))
}

pub fn keeps_order(was: Workshop?, now: Workshop?) -> Bool {
  (some(earlier), some(workshop)) = (was, now) else return true
  if workshop.member_ids == earlier.member_ids { return true }
  stayers = earlier.member_ids.filter(id => workshop.member_ids.has(id))
  stayers.size <= workshop.member_ids.size and workshop.member_ids[..stayers.size] == stayers
}

pub fn keeps_names(was: Workshop?, now: Workshop?) -> Bool {
  (some(earlier), some(workshop)) = (was, now) else return true
  earlier.saved_names.all(
    (id, name) => not is_member(now, id) or workshop.saved_names.get(id) == name
  )
}

pub fn leaves_invitation_to_host(user_id: Str, was: Workshop?, now: Workshop?) -> Bool {
  (some(earlier), some(workshop)) = (was, now) else return true
  workshop.code == earlier.code or is_host(was, user_id)
}

pub fn shuts_out_the_removed(user_id: Str, was: Workshop?, now: Workshop?) -> Bool {
  (some(earlier), some(workshop)) = (was, now) else return true
  earlier.member_ids.all(id => id == user_id or is_member(now, id))
    or invitation.key(workshop.code) != invitation.key(earlier.code)
}

// ## Hosting

pub fn keeps_host(user_id: Str, time: Moment, was: Workshop?, now: Workshop?) -> Bool {
  (some(earlier), some(workshop)) = (was, now) else return true
  host = host_of(workshop)
  if host == host_of(earlier) { return true }
  if is_host(was, user_id) and not is_member(now, user_id) { return host == workshop.member_ids[0] }

  asked_at = earlier.host_requests.get(host) else return false
  is_host(was, user_id) or (user_id == host and time - asked_at >= 2m)
}

// A request that was made for someone, or dated earlier, would cut the host's two minutes short.
pub fn dates_requests_truly(user_id: Str, time: Moment, was: Workshop?, now: Workshop?) -> Bool {
  workshop = now else return true
  workshop.host_requests.all((id, asked_at) => match request_of(was, id) {
    some(earlier) => asked_at == earlier
    none => id == user_id and asked_at == time and is_member(now, id) and not is_host(now, id)
  })
}

pub fn ends_requests(user_id: Str, was: Workshop?, now: Workshop?) -> Bool {
  (some(earlier), some(workshop)) = (was, now) else return true
  if not is_host(now, host_of(earlier)) { return workshop.host_requests.is_empty() }
  earlier.member_ids.all(id => if workshop.host_requests.has(id) {
    is_member(now, id)
  } else {
    not earlier.host_requests.has(id) or id == user_id or is_host(was, user_id)
  })
}

fn request_of(workshop: Workshop?, user_id: Str) -> Moment? {
  (try workshop).host_requests.get(user_id)
}
