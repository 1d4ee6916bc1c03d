// Opening a workshop, and listing the ones that a person is in.
import calls
import server/backend { Tx, User }
import ../share/limits { max_workshops_each }
import ./access
import ./account
import ./state { State }
import ./workshop { Workshop, WorkshopName }

pub data Listed { key id: Text, name: Text, member_names: List<Text> }

export query mine(user: User, db: State) -> List<Listed> {
  access.workshops_of(db, user).map(((id, workshop)) => Listed {
    id,
    name: workshop.name,
    member_names: workshop.member_ids.map(member_id => account.name_of(db, member_id)),
  })
}

// Returns the new workshop's id.
export mutation open(edit db: State, edit tx: Tx, name: WorkshopName) -> Text {
  check_may_add_workshop(db, tx.user_id)
  id = tx.new_id()
  db.workshops.insert(id, Workshop { name, member_ids: [tx.user_id] })
  id
}

fn check_may_add_workshop(db: State, user_id: Str) {
  if db.workshops.count_by(it => it.member, user_id) >= max_workshops_each {
    fail calls.invalid("You're in {max_workshops_each} workshops already. Leave one first.")
  }
}
