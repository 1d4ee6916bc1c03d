// A workshop is a group of friends who play together.
import server/store
import ../share/limits { max_members }
import ./invitation

pub type WorkshopName = Text
  where not it.is_blank() and it.char_count() <= 40, "Enter a name of up to 40 characters."

// The members are in the order that they joined, and the first is the host.
pub data Workshop { name: WorkshopName, code: Text, member_ids: List<Text> }
  where 1 <= member_ids.size <= max_members

pub fn Workshop.host_id(self) -> Str { @member_ids[0] }

pub fn Workshop.has_room(self) -> Bool { @member_ids.size < max_members }

pub data WorkshopIndexes { member: store.Index<Text>, code: store.Index<Text> }

pub WorkshopIndexes is store.Indexes<Text, Workshop> {
  fn add_keys(edit self, _id: Text, workshop: Workshop) {
    for id in workshop.member_ids { @member.add(id) }
    @code.add_unique(invitation.key(workshop.code))
  }
}
