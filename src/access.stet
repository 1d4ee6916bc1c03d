// Who may see and do what. Queries and mutations get their rows from these functions, and don't
// test the user themselves.
import server/backend { User }
import ./state { State }
import ./workshop { Workshop }

// The workshops that the user is in, with their ids. The newest is first.
pub fn workshops_of(db: State, user: User) -> List<(Text, Workshop)> {
  db.workshops.all_with_key(it => it.member, user.id).reversed().to_list()
}
