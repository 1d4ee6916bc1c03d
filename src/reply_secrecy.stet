// Proofs that no reply and no refusal gives a secret away. Each makes the same call on two servers
// whose data differ only in what the caller may not know of one round, and compares what comes
// back. main.stet claims that no other export can look inside a round.
import server/backend { Tx, User }
import server/private_rows { Private }
import ../share/commission_kinds { CommissionKind }
import ../share/knots { Answer, Line }
import ../share/rug_sizes { RugSize }
import ../share/seating { Place }
import ./access
import ./commissions { Stamp }
import ./game { NewRound, Turn }
import ./round { Holder, Round }
import ./secrecy { boards_are_alike, look_alike, sound_alike }
import ./state { State }
import ./workshop { Workshop }
import ./workshops

// The workshop `id` has the round `a` on the first server, and `b` on the second.
pub data Servers { first: State, second: State, id: Text, a: Round, b: Round }

// They agree on what every member may know, which includes whether the round is over.
spec fn Servers.sound_alike(self) -> Bool {
  identical(@first.names, @second.names)
    and identical(@first.workshops, @second.workshops)
    and identical(@first.rugs, @second.rugs)
    and @have_same_commissions()
    and @first.rounds.differs_only_at(@second.rounds, @id)
    and identical(@first.rounds.row(@id), some(Private(@id, @a)))
    and identical(@second.rounds.row(@id), some(Private(@id, @b)))
    and sound_alike(@a, @b)
    and @a.is_called_off == @b.is_called_off
    and @a.is_finished() == @b.is_finished()
}

spec fn Servers.have_same_commissions(self) -> Bool {
  identical(@first.commissions, @second.commissions)
    and identical(@first.ended_commissions, @second.ended_commissions)
}

// They also agree on what this person's seat shows, which is nothing once a round is called off.
spec fn Servers.look_alike(self, user_id: Str) -> Bool {
  @sound_alike() and (@a.is_called_off or look_alike(@a, @b, user_id))
}

type Outcome<T, E> = replied(T) | refused(E)

inline fn outcome<T, E>(f: fn() -> T fails E) -> Outcome<T, E> {
  :replied(f() catch failure { return :refused(failure) })
}

// ## Queries

inline fn Servers.reply_alike<T, E>(self, ask: fn(State) -> T fails E) -> ProofOnly<Bool> {
  (from_first, from_second) = (outcome(() => ask(@first)), outcome(() => ask(@second)))
  proof_only(identical(from_first, from_second))
}

pub fn stage_keeps_secrets(servers: Servers, user: User, id: Text) -> ProofOnly<Bool>
    fails nothing {
  proved require servers.look_alike(user.id)
  claim result

  proof if not servers.a.is_called_off
      and access.names_in(servers.first, user.id, id) returns names {
    boards_are_alike(servers.a, servers.b, names, user.id)
  }

  servers.reply_alike(db => game.stage(user, db, id))
}

pub fn mine_keeps_secrets(servers: Servers, user: User) -> ProofOnly<Bool> fails nothing {
  proved require servers.look_alike(user.id)
  claim result

  rows = access.workshops_of(servers.first, user.id)
  prove every row in rows { is_listed_alike(servers, user.id, row.0, row.1) } by {
    listings_are_alike(servers, user.id, row.0, row.1)
  }

  servers.reply_alike(db => workshops.mine(user, db))
}

spec fn is_listed_alike(servers: Servers, user_id: Str, id: Text, workshop: Workshop) -> Bool {
  if workshops.listed(servers.first, user_id, id, workshop) returns x
      and workshops.listed(servers.second, user_id, id, workshop) returns y {
    identical(x, y)
  }
}

proof fn listings_are_alike(servers: Servers, user_id: Str, id: Text, workshop: Workshop) {
  require servers.look_alike(user_id)
  claim is_listed_alike(servers, user_id, id, workshop)

  if not servers.a.is_called_off and access.names_in(servers.first, user_id, id) returns names {
    boards_are_alike(servers.a, servers.b, names, user_id)
  }

  prove if access.stage(servers.first, user_id, id) returns x
      and access.stage(servers.second, user_id, id) returns y {
    identical(x, y)
  }

  prove if access.newest_rug(servers.first, user_id, id) returns x
      and access.newest_rug(servers.second, user_id, id) returns y {
    identical(x, y)
  }
}

// These two servers have the same round, and can differ in who hosts it and who is asking to.
pub proof fn hosting_shows_no_more(first: State, second: State, user: User, id: Text) {
  require identical(first.names, second.names) and identical(first.rounds, second.rounds)
  require first.workshops.row(id) is some(a)
    and second.workshops.row(id) is some(b)
    and identical(a.member_ids, b.member_ids)
    and identical(a.saved_names, b.saved_names)

  claim if game.stage(user, first, id) returns x and game.stage(user, second, id) returns y {
    identical(x, y)
  }
}

// ## Mutations
// These don't even depend on what the caller's own seat shows.

inline fn Servers.change_alike<T, E>(
  edit self,
  edit tx: Tx,
  change: fn(edit State, edit Tx) -> T fails E,
) -> ProofOnly<Bool> {
  from_first = outcome(() => change(edit @first, edit tx))
  from_second = outcome(() => change(edit @second, edit tx))
  proof_only(identical(from_first, from_second))
}

// A mutation could also give a secret away by copying it to a table that members can read. This
// leaves out the invitations, which are random.
spec fn Servers.have_same_people(self) -> Bool {
  identical(@first.names, @second.names) and every id: Text {
    @first.workshops.row(id)?.name == @second.workshops.row(id)?.name
      and @first.workshops.row(id)?.member_ids == @second.workshops.row(id)?.member_ids
      and identical(@first.workshops.row(id)?.saved_names, @second.workshops.row(id)?.saved_names)
      and @first.workshops.row(id)?.chosen_host == @second.workshops.row(id)?.chosen_host
      and identical(
        @first.workshops.row(id)?.host_requests,
        @second.workshops.row(id)?.host_requests,
      )
  }
}

// This is the transaction of `game.start`, which reads no rows before it.
pub fn start_keeps_secrets(edit servers: Servers, edit tx: Tx, asked: NewRound) -> ProofOnly<Bool>
    fails nothing {
  proved require servers.sound_alike()
  claim result
  claim servers.have_same_people()

  proof {
    unfold game.begin_round
    unfold Round.new
    unfold commissions.check_next_round
    unfold access.round_to_change
  }

  prove servers.a.is_under_way() == servers.b.is_under_way()
  servers.change_alike(edit tx, (db, its_tx) => game.begin_round(edit db, edit its_tx, asked))
}

pub fn sing_keeps_secrets(
  edit servers: Servers,
  edit tx: Tx,
  turn: Turn,
  line: Line,
) -> ProofOnly<Bool> fails nothing {
  proved require servers.sound_alike()
  claim result
  claim servers.have_same_people()

  proof {
    unfold game.sing
    unfold Round.sing
  }

  servers.change_alike(edit tx, (db, its_tx) => game.sing(edit db, edit its_tx, turn, line))
}

pub fn answer_keeps_secrets(
  edit servers: Servers,
  edit tx: Tx,
  turn: Turn,
  choice: Answer,
) -> ProofOnly<Bool> fails nothing {
  proved require servers.sound_alike()
  claim result
  claim servers.have_same_people()

  proof {
    unfold game.answer
    unfold access.own_loom
    unfold Round.answer
  }

  prove servers.a.loom_of(tx.user_id) == servers.b.loom_of(tx.user_id)
  prove if servers.a.loom_of(tx.user_id) is some(loom) {
    servers.a.looms[loom].answers.size == servers.b.looms[loom].answers.size
  }

  servers.change_alike(edit tx, (db, its_tx) => game.answer(edit db, edit its_tx, turn, choice))
}

pub fn hand_over_keeps_secrets(
  edit servers: Servers,
  edit tx: Tx,
  id: Text,
  number: Int,
  place: Place,
  times_passed: Int,
) -> ProofOnly<Bool> fails nothing {
  proved require servers.sound_alike()
  claim result
  claim servers.have_same_people()

  proof {
    unfold game.hand_over
    unfold access.check_may_hand_over
  }

  prove servers.a.seat(place).holder == servers.b.seat(place).holder
  prove servers.a.seat(place).times_passed == servers.b.seat(place).times_passed
  prove servers.a.is_under_way() == servers.b.is_under_way()
  servers.change_alike(
    edit tx,
    (db, its_tx) => game.hand_over(edit db, edit its_tx, id, number, place, times_passed),
  )
}

pub fn take_seat_keeps_secrets(
  edit servers: Servers,
  edit tx: Tx,
  id: Text,
  number: Int,
  place: Place,
) -> ProofOnly<Bool> fails nothing {
  proved require servers.sound_alike()
  claim result
  claim servers.have_same_people() and servers.have_same_commissions()

  proof {
    unfold game.take_seat
    unfold access.check_may_take_seat
    unfold Round.take_seat
  }

  prove servers.a.seat(place).holder == servers.b.seat(place).holder
  prove servers.a.place_of(tx.user_id) == servers.b.place_of(tx.user_id)
  servers.change_alike(
    edit tx,
    (db, its_tx) => game.take_seat(edit db, edit its_tx, id, number, place),
  )
}

pub fn call_off_keeps_secrets(
  edit servers: Servers,
  edit tx: Tx,
  id: Text,
  number: Int,
  seen: Stamp?,
) -> ProofOnly<Bool> fails nothing {
  proved require servers.sound_alike()
  claim result
  claim servers.have_same_people() and servers.have_same_commissions()

  servers.change_alike(
    edit tx,
    (db, its_tx) => game.call_off(edit db, edit its_tx, id, number, seen: seen),
  )
}

pub fn leave_keeps_secrets(edit servers: Servers, edit tx: Tx, id: Text) -> ProofOnly<Bool>
    fails nothing {
  proved require servers.sound_alike()
  claim result
  claim servers.have_same_people()

  servers.change_alike(edit tx, (db, its_tx) => workshops.leave(edit db, edit its_tx, id))
}

pub fn remove_keeps_secrets(
  edit servers: Servers,
  edit tx: Tx,
  id: Text,
  member_id: Text,
) -> ProofOnly<Bool> fails nothing {
  proved require servers.sound_alike()
  claim result
  claim servers.have_same_people()

  servers.change_alike(
    edit tx,
    (db, its_tx) => workshops.remove(edit db, edit its_tx, id, member_id),
  )
}

pub fn take_on_keeps_secrets(
  edit servers: Servers,
  edit tx: Tx,
  id: Text,
  number: Int,
  kind: CommissionKind,
) -> ProofOnly<Bool> fails nothing {
  proved require servers.sound_alike()
  claim result
  claim servers.have_same_people() and servers.have_same_commissions()

  servers.change_alike(
    edit tx,
    (db, its_tx) => commissions.take_on(edit db, edit its_tx, id, number, kind),
  )
}

pub fn set_aside_keeps_secrets(
  edit servers: Servers,
  edit tx: Tx,
  id: Text,
  seen: Stamp,
) -> ProofOnly<Bool> fails nothing {
  proved require servers.sound_alike()
  claim result
  claim servers.have_same_people() and servers.have_same_commissions()

  servers.change_alike(
    edit tx,
    (db, its_tx) => commissions.set_aside(edit db, edit its_tx, id, seen),
  )
}

pub fn give_up_keeps_secrets(
  edit servers: Servers,
  edit tx: Tx,
  id: Text,
  seen: Stamp,
) -> ProofOnly<Bool> fails nothing {
  proved require servers.sound_alike()
  claim result
  claim servers.have_same_people() and servers.have_same_commissions()

  servers.change_alike(edit tx, (db, its_tx) => commissions.give_up(edit db, edit its_tx, id, seen))
}
