// A workshop is a group of friends who play together.
import calls
import server/store
import ../share/limits { max_members }
import ./invitation

pub type WorkshopName = Text
  where not it.is_blank() and it.char_count() <= 40, "Enter a name of up to 40 characters."

// The members are in the order that they joined, and the first is the host. A saved rule can't see
// the code that a request brought, so only this file can write the fields, and `admit` is the one
// way to add a member.
pub type Workshop {
  pub readonly name: WorkshopName,
  pub readonly code: Text,
  pub readonly member_ids: List<Text>,
} where 1 <= member_ids.size <= max_members

pub Workshop is store.Row

pub fn Workshop.new(name: WorkshopName, host_id: Str) -> Workshop {
  Workshop { name, code: invitation.new_code(), member_ids: [host_id] }
}

pub fn Workshop.host_id(self) -> Str { @member_ids[0] }

pub fn Workshop.has_room(self) -> Bool { @member_ids.size < max_members }

pub fn Workshop.admit(edit self, user_id: Str, code: Str) {
  claim succeeds
    == (invitation.key(code) == invitation.key(@code) and old @member_ids.size < max_members)
  claim @member_ids == if succeeds { old @member_ids + [user_id] } else { old @member_ids }

  if invitation.key(code) != invitation.key(@code) { fail invitation.unknown }
  if not @has_room() {
    fail calls.invalid("That workshop is full. It holds four people.")
  }

  @member_ids.push(user_id)
}

// Returns none if they were its last member.
pub fn Workshop.without(self, member_id: Str) -> Workshop? {
  claim every id in @member_ids {
    id == member_id or (result is some(rest) and rest.member_ids.has(id))
  }

  claim if result is some(rest) { not rest.member_ids.has(member_id) }

  member_ids = @member_ids.filter(other => other != member_id)
  if member_ids.is_empty() { none } else { Workshop { ..self, member_ids } }
}

pub fn Workshop.change_invitation(edit self) {
  claim invitation.key(@code) != invitation.key(old @code)
  claim identical(self, Workshop { ..old self, code: @code })

  old_key = invitation.key(@code)
  while invitation.key(@code) == old_key { @code = invitation.new_code() }
}

pub data WorkshopIndexes { member: store.Index<Text>, code: store.Index<Text> }

pub WorkshopIndexes is store.Indexes<Text, Workshop> {
  fn add_keys(edit self, _id: Text, workshop: Workshop) {
    for id in workshop.member_ids { @member.add(id) }
    @code.add_unique(invitation.key(workshop.code))
  }
}
