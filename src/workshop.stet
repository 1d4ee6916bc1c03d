// A workshop is a group of friends who play together.
import calls
import server/store
import ../share/limits { max_members }
import ./invitation
import ./member_names { MemberNames }
import ./state { Names }

pub type WorkshopName = Text
  where not it.is_blank() and it.char_count() <= 40, "Enter a name of up to 40 characters."

// The members are in the order that they joined. A saved rule can't see the code that a call
// brought, so only this file can write the fields, and `admit` is the one way to add a member.
pub type Workshop {
  pub readonly name: WorkshopName,
  pub readonly code: Text,
  pub readonly member_ids: List<Text>,

  // Show `member_names`, since this is empty in a workshop that was saved before twins were
  // numbered, until someone joins or leaves.
  pub readonly saved_names: MemberNames = Map(),

  // With none, the host is whoever has been there longest.
  pub readonly chosen_host: Text? = none,

  // When each member who is asking to host began to, by user id.
  pub readonly host_requests: Map<Text, Moment> = Map(),
}
  where 1 <= member_ids.size <= max_members
    and (chosen_host is none or (chosen_host is some(id) and member_ids.has(id)))

pub Workshop is store.Row

pub fn Workshop.new(name: WorkshopName, host_id: Text, accounts: Names) -> Workshop {
  saved_names = member_names.completed(Map(), [host_id], accounts)
  Workshop { name, code: invitation.new_code(), member_ids: [host_id], saved_names }
}

pub fn Workshop.member_names(self, accounts: Names) -> MemberNames {
  member_names.completed(@saved_names, @member_ids, accounts)
}

pub fn Workshop.host_id(self) -> Str { @chosen_host else @member_ids[0] }

pub fn Workshop.has_room(self) -> Bool { @member_ids.size < max_members }

pub fn Workshop.admit(edit self, user_id: Str, code: Str, accounts: Names) {
  claim succeeds
    == (invitation.key(code) == invitation.key(@code) and old @member_ids.size < max_members)
  claim @member_ids == if succeeds { old @member_ids + [user_id] } else { old @member_ids }

  if invitation.key(code) != invitation.key(@code) { fail invitation.unknown }
  if not @has_room() {
    fail calls.invalid("That workshop is full. It holds four people.")
  }

  @member_ids.push(user_id)
  @saved_names = @member_names(accounts)
}

// Returns none if they were its last member.
pub fn Workshop.without(self, member_id: Str, accounts: Names) -> Workshop? {
  claim every id in @member_ids {
    id == member_id or (result is some(rest) and rest.member_ids.has(id))
  }

  claim if result is some(rest) { not rest.member_ids.has(member_id) }

  member_ids = @member_ids.filter(other => other != member_id)
  if member_ids.is_empty() { return none }
  saved_names = @member_names(accounts).filter((other, _) => other != member_id)
  if member_id == @host_id() {
    return Workshop { ..self, member_ids, saved_names, chosen_host: none, host_requests: Map() }
  }

  host_requests = @host_requests.filter((other, _) => other != member_id)
  Workshop { ..self, member_ids, saved_names, host_requests }
}

pub fn Workshop.change_invitation(edit self) {
  claim invitation.key(@code) != invitation.key(old @code)
  claim identical(self, Workshop { ..old self, code: @code })

  old_key = invitation.key(@code)
  while invitation.key(@code) == old_key { @code = invitation.new_code() }
}

// ## Asking to host

// How long the host has to answer.
pub const host_wait = 2m

// Asking again doesn't restart the wait.
pub fn Workshop.ask_to_host(edit self, member_id: Str, now: Moment) {
  if not @host_requests.has(member_id) { @host_requests[member_id] = now }
}

pub fn Workshop.withdraw_request(edit self, member_id: Str) {
  @host_requests.retain((id, _) => id != member_id)
}

pub fn Workshop.end_requests(edit self) { @host_requests.clear() }

pub fn Workshop.grant_request(edit self, member_id: Str) {
  if not @host_requests.has(member_id) { fail calls.invalid("They aren't asking to host.") }
  @chosen_host = member_id
  @end_requests()
}

pub fn Workshop.take_over(edit self, member_id: Str, now: Moment) {
  asked_at = @host_requests.get(member_id)
    else fail calls.invalid("You have no request standing. Ask to host first.")
  if now - asked_at < host_wait { fail calls.invalid("The host still has time to answer.") }
  @grant_request(member_id)
}

// ## Finding one

pub data WorkshopIndexes { member: store.Index<Text>, code: store.Index<Text> }

pub WorkshopIndexes is store.Indexes<Text, Workshop> {
  fn add_keys(edit self, _id: Text, workshop: Workshop) {
    claim adds_just(old @member, @member, workshop.member_ids)

    for id in workshop.member_ids { @member.add(id) }
    @code.add_unique(invitation.key(workshop.code))
  }
}

spec fn adds_just(was: store.Index<Text>, now: store.Index<Text>, ids: [Text]) -> Bool {
  opaque

  every id: Text { now.has(id) == (was.has(id) or ids.has(id)) }
}
