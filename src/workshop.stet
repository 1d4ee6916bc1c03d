// A workshop is a group of friends who play together.
import server/store
import ../share/limits { max_members }

pub type WorkshopName = Text
  where not it.is_blank() and it.char_count() <= 40, "Enter a name of up to 40 characters."

// The members are in the order that they joined, and the first is the host.
pub data Workshop { name: WorkshopName, member_ids: List<Text> }
  where 1 <= member_ids.size <= max_members

pub fn Workshop.host_id(self) -> Str { @member_ids[0] }

pub data WorkshopIndexes { member: store.Index<Text> }

pub WorkshopIndexes is store.Indexes<Text, Workshop> {
  fn add_keys(edit self, _id: Text, workshop: Workshop) {
    for id in workshop.member_ids { @member.add(id) }
  }
}

// ## How a workshop may change
// `State.rules` asks these about every change. `was` is none for a workshop that's being opened,
// and `now` is none for one that's being deleted.

pub fn adds_only(user_id: Str, was: Workshop?, now: Workshop?) -> Bool {
  workshop = now else return true
  workshop.member_ids.all(
    id => id == user_id or (was is some(earlier) and earlier.member_ids.has(id))
  )
}
