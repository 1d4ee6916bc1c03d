// Asking to host, so that friends can play on when their host is gone.
import server/backend { Tx }
import ./access
import ./state { State }

export mutation ask(edit db: State, edit tx: Tx, id: Text) {
  var workshop = access.as_ordinary_member(db, tx.user_id, id)
  workshop.ask_to_host(tx.user_id, tx.now)
  db.workshops.put(id, workshop)
}

export mutation withdraw(edit db: State, edit tx: Tx, id: Text) {
  var workshop = access.as_ordinary_member(db, tx.user_id, id)
  workshop.withdraw_request(tx.user_id)
  db.workshops.put(id, workshop)
}

// The host's "I'm here".
export mutation stay(edit db: State, edit tx: Tx, id: Text) {
  var workshop = access.as_host(db, tx.user_id, id)
  workshop.end_requests()
  db.workshops.put(id, workshop)
}

export mutation let_host(edit db: State, edit tx: Tx, id: Text, member_id: Text) {
  var workshop = access.as_host(db, tx.user_id, id)
  workshop.grant_request(member_id)
  db.workshops.put(id, workshop)
}

export mutation take_over(edit db: State, edit tx: Tx, id: Text) {
  var workshop = access.as_ordinary_member(db, tx.user_id, id)
  workshop.take_over(tx.user_id, tx.now)
  db.workshops.put(id, workshop)
}
