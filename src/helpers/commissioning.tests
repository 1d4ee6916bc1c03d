// Taking a commission, reading it and playing its rounds, by calling the server.
import ../../share/commission_kinds { CommissionKind }
import ../commissions { Latest, Open }
import ../game
import ../round { Holder }
import ../workshops
import ./friends { Friends }
import ./rounds { board_of, finish_with, hand_over_all }

pub fn latest_of(friends: Friends) -> Latest {
  friends.host().send(Server.commissions.latest(friends.id))
}

pub fn open_of(friends: Friends) -> Open { latest_of(friends).open else panic("none is open") }

pub fn offered(friends: Friends) -> Text {
  members = friends.host().send(Server.workshops.details(friends.id)).members
  copy (members.first_where(it => it.id == open_of(friends).next_caller_id) else never).name
}

pub fn take_next(friends: Friends, kind: CommissionKind) {
  friends.host().send(Server.commissions.take_on(friends.id, latest_of(friends).next_number, kind))
}

// The host starts the round that's offered.
pub fn start_next(friends: Friends, caller: Holder? = none) {
  open = open_of(friends)
  picked: Holder = caller else :person(open.next_caller_id)
  size = open.next_size else panic("every place is filled")
  friends.host().send(Server.game.start(friends.id, picked, size, seen: open.stamp))
}

pub fn make_rugs(friends: Friends, scores: [Int]) {
  for score in scores {
    start_next(friends)
    finish_with(friends, score)
  }
}

pub fn leave_next_to_apprentices(friends: Friends) {
  start_next(friends)
  hand_over_all(friends)
}

pub fn call_off_next(friends: Friends) {
  start_next(friends)
  (number, seen) = (board_of(friends, 0).round_number, open_of(friends).stamp)
  friends.host().send(Server.game.call_off(friends.id, number, seen: seen))
}

pub fn give_up_now(friends: Friends) {
  friends.host().send(Server.commissions.give_up(friends.id, open_of(friends).stamp))
}
