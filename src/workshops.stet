// Opening, joining and leaving workshops.
import calls
import time
import server/backend { Now, Tx, User }
import ../share/board_shape { Board }
import ../share/limits { max_workshops_each }
import ./access { Stage }
import ./game
import ./invitation
import ./member_names
import ./rugs { Summary }
import ./state { State }
import ./workshop { Workshop, WorkshopName, host_wait }

pub type Activity = resting | playing | your_turn

pub data Listed {
  key id: Text,
  name: Text,
  member_names: List<Text>,
  activity: Activity,
  newest_rug: Summary?,
}

export query mine(user: User, db: State) -> List<Listed> {
  access.workshops_of(db, user.id).map(((id, workshop)) => listed(db, user.id, id, workshop))
}

pub fn listed(db: State, user_id: Str, id: Text, workshop: Workshop) -> Listed {
  stage = access.stage(db, user_id, id) catch _ { panic("only a member's workshops are listed") }
  newest_rug = access.newest_rug(db, user_id, id) catch _ {
    panic("`stage` has found them a member")
  }

  names = workshop.member_names(db.names)
  Listed {
    id,
    name: workshop.name,
    member_names: workshop.member_ids.map(member_id => member_names.of_member(names, member_id)),
    activity: activity(stage),
    newest_rug: newest_rug.map(rugs.summarize),
  }
}

fn activity(stage: Stage) -> Activity {
  :under_way(Board { sight, knotters, .. }) = stage else return :resting
  is_your_turn = match sight {
    :caller(_) => knotters.all(knotter => knotter.has_answered)
    :knotter(loom) => not knotters[loom.index].has_answered
    :listener => false
  }

  if is_your_turn { :your_turn } else { :playing }
}

pub data Member { key id: Text, name: Text, is_host: Bool, is_you: Bool }

// `time_left` is by the server's clock, since a phone's may be wrong.
pub data HostRequest { asker: Member, asked_at: Moment, time_left: time.Milliseconds }

pub data Details {
  id: Text,
  name: Text,
  code: Text,
  members: List<Member>,
  you_are_host: Bool,
  host_requests: List<HostRequest>,
}

export query details(user: User, now: Now, db: State, id: Text) -> Details {
  describe(db, user.id, now, id, access.as_member(db, user.id, id))
}

// Those of the caller's workshops in which someone is asking to host.
pub data Asked { workshops: List<Details> = [], is_visitor: Bool = false }

// Every screen calls this, so a visitor may. That's also how the page's layout learns that they're
// one, without a call of its own.
export query with_host_requests(user: User?, now: Now, db: State) -> Asked by anyone {
  user_id = user?.id else return Asked { is_visitor: true }
  workshops = access.workshops_of(db, user_id)
    .filter(((_, workshop)) => not workshop.host_requests.is_empty())
    .map(((id, workshop)) => describe(db, user_id, now, id, workshop))

  Asked { workshops }
}

pub fn describe(db: State, user_id: Str, now: Moment, id: Text, workshop: Workshop) -> Details {
  names = workshop.member_names(db.names)
  members = workshop.member_ids.map(member_id => Member {
    id: member_id,
    name: member_names.of_member(names, member_id),
    is_host: access.is_host(workshop, member_id),
    is_you: member_id == user_id,
  })

  host_requests = members.filter_map(asker => {
    asked_at = try workshop.host_requests.get(asker.id)
    HostRequest { asker, asked_at, time_left: max(asked_at + host_wait - now, 0s) }
  })

  you_are_host = access.is_host(workshop, user_id)
  Details { id, name: workshop.name, code: workshop.code, members, you_are_host, host_requests }
}

// Returns the new workshop's id.
export mutation open(edit db: State, edit tx: Tx, name: WorkshopName) -> Text {
  check_may_add_workshop(db, tx.user_id)
  id = tx.new_id()
  db.workshops.insert(id, Workshop(name, tx.user_id, db.names))
  id
}

fn check_may_add_workshop(db: State, user_id: Str) {
  if db.workshops.count_by(it => it.member, user_id) >= max_workshops_each {
    fail calls.invalid("You're in {max_workshops_each} workshops already. Leave one first.")
  }
}

// ## Joining

pub type Welcome = has_room | full | already_in(id: Text)

pub data Invitation { workshop_name: Text, host_name: Text, welcome: Welcome }

export query read_invitation(user: User, db: State, code: Text) -> Invitation {
  (id, workshop) = access.invited_to(db, code)
  Invitation {
    workshop_name: workshop.name,
    host_name: member_names.of_member(workshop.member_names(db.names), workshop.host_id()),
    welcome: if workshop.member_ids.has(user.id) {
      :already_in(id)
    } else if workshop.has_room() {
      :has_room
    } else {
      :full
    },
  }
}

// Returns the workshop's id. Joining twice does no harm.
export mutation join(edit db: State, edit tx: Tx, code: Text) -> Text {
  // Any workshop that changes is one whose invitation they brought.
  claim every id: Text {
    identical(db.workshops.row(id), old db.workshops.row(id))
      or (old db.workshops.row(id) is some(was)
        and invitation.key(was.code) == invitation.key(code))
  }

  claim if succeeds {
    db.workshops.row(result) is some(now) and now.member_ids.has(tx.user_id)
  }

  var (id, workshop) = access.invited_to(db, code)
  if workshop.member_ids.has(tx.user_id) { return id }
  workshop.admit(tx.user_id, code, db.names)
  check_may_add_workshop(db, tx.user_id)
  db.workshops.put(id, workshop)
  id
}

// For when the invitation has reached someone unwelcome, who isn't a member and so can't be
// removed.
export mutation change_invitation(edit db: State, edit tx: Tx, id: Text) {
  var workshop = access.as_host(db, tx.user_id, id)
  workshop.change_invitation()
  db.workshops.put(id, workshop)
}

// ## Leaving

export mutation leave(edit db: State, edit tx: Tx, id: Text) {
  workshop = access.as_member(db, tx.user_id, id)
  take_out(edit db, edit tx, id, workshop, tx.user_id)
}

export mutation remove(edit db: State, edit tx: Tx, id: Text, member_id: Text) {
  var workshop = access.as_host(db, tx.user_id, id)
  if not workshop.member_ids.has(member_id) { fail calls.invalid("They've already left.") }

  // Otherwise they could come straight back.
  workshop.change_invitation()
  take_out(edit db, edit tx, id, workshop, member_id)
}

fn take_out(edit db: State, edit tx: Tx, id: Str, workshop: Workshop, member_id: Str) {
  if workshop.without(member_id, db.names) is some(rest) {
    game.vacate_seat(edit db, edit tx, id, member_id)
    db.workshops.put(id, rest)
  } else {
    db.workshops.remove(id)
    db.rounds.remove(id)
    _ = db.rugs.remove_range(:under(id))
    db.commissions.remove(id)
    _ = db.ended_commissions.remove_range(:under(id))
  }
}
