// Commissions that are played by calling the server directly, as anyone could.
import server/scenarios
import ../share/knots { Answer, stretches }
import ./account { guest }
import ./apprentices
import ./game { Turn, board_of, three_red }
import ./main { play }
import ./round { Place, Seat }
import ./sight { WatchedLoom }
import ./workshops { Friends, gather }

with scenarios

pub fn guests(names: [Str] = ["ann", "bo", "cy", "di"]) -> Friends {
  gather(names.map(name => guest(name)))
}

pub fn latest_of(friends: Friends) -> Latest {
  friends.host().send(Server.commissions.latest(friends.id))
}

pub fn open_of(friends: Friends) -> Open { latest_of(friends).open else panic("none is open") }

pub fn take_next(friends: Friends, kind: CommissionKind) {
  friends.host().send(Server.commissions.take_on(friends.id, latest_of(friends).next_number, kind))
}

// The host starts the round that's offered.
pub fn start_next(friends: Friends, caller: Seat? = none) {
  open = open_of(friends)
  seat: Seat = caller else :person(open.next_caller_id)
  size = open.next_size else panic("every place is filled")
  friends.host().send(Server.game.start(friends.id, seat, size, seen: open.stamp))
}

// Four friends play the round to just this score. They tie that many knots right, and no others.
pub fn finish_with(friends: Friends, score: Int) {
  caller = [0, 1, 2, 3].first_where(member => board_of(friends, member).caller.is_you) else never
  knotters = [0, 1, 2, 3].filter(member => member != caller)
  while friends.clients[caller].send(Server.game.stage(friends.id)) is :under_way(board) {
    :caller(seen) = board.sight else never
    width = board.size.width
    looms = List.filled_by(3, i => {
      WatchedLoom { ..seen[i], pattern: seen[i].pattern[..(score - i * width).clamp(0, width)] }
    })

    wanted = looms.map(loom => stretches(loom.pattern[loom.knots.size..]).first())
    line = if wanted.all(it => it is none) { three_red } else { apprentices.choose_line(looms) }
    next = Turn {
      workshop_id: friends.id,
      round_number: board.round_number,
      line_number: board.song.size + 1,
    }

    friends.clients[caller].send(Server.game.sing(next, line))
    for i, member in knotters {
      choice: Answer = if wanted[i] == line { :tie } else { :sit_out }
      friends.clients[member].send(Server.game.answer(next, choice))
    }
  }
}

pub fn make_rugs(friends: Friends, scores: [Int]) {
  for score in scores {
    start_next(friends)
    finish_with(friends, score)
  }
}

// The host hands over every seat, so the apprentices finish the round.
pub fn hand_over_all(friends: Friends) {
  host = friends.host()
  :under_way(board) = host.send(Server.game.stage(friends.id)) else panic("no round is under way")
  for place in [Place.caller, :loom(0), :loom(1), :loom(2)] {
    player = if place is :loom(i) { board.knotters[i].player } else { board.caller }
    if not player.is_apprentice {
      host.send(Server.game.hand_over(friends.id, board.round_number, place))
    }
  }
}

pub fn leave_next_to_apprentices(friends: Friends) {
  start_next(friends)
  hand_over_all(friends)
}

pub fn call_off_next(friends: Friends) {
  start_next(friends)
  (number, seen) = (board_of(friends, 0).round_number, open_of(friends).stamp)
  friends.host().send(Server.game.call_off(friends.id, number, seen: seen))
}

pub fn offered(friends: Friends) -> Text {
  members = friends.host().send(Server.workshops.details(friends.id)).members
  copy (members.first_where(it => it.id == open_of(friends).next_caller_id) else never).name
}

fn ended(friends: Friends) -> (Outcome, Int) {
  ending = latest_of(friends).ending else panic("none has ended")
  (ending.outcome, ending.tally.total)
}

fn gallery_rounds(friends: Friends) -> List<Int> {
  friends.host().send(Server.rugs.gallery(friends.id, none)).rugs.map(it => it.round_number)
}

test "four friends call in turn, and deliver the inn with no point to spare" {
  play(() => {
    friends = guests()
    ann = friends.clients[0]
    take_next(friends, :inn)
    for (caller, total, score) in [("ann", 0, 33), ("bo", 33, 28), ("cy", 61, 36), ("di", 97, 38)] {
      expect offered(friends) == caller and open_of(friends).tally.total == total
      make_rugs(friends, [score])
    }

    expect ended(friends) == (:delivered, 135)
    delivered = latest_of(friends)
    full = Stamp { number: 1, filled: 4, has_second_chance: true }
    expect ann.send(Server.commissions.set_aside(friends.id, full)) fails e and e.kind is :invalid

    ann.send(Server.game.start(friends.id, :person(friends.member_id("ann")), :palace))
    finish_with(friends, 54)
    expect latest_of(friends) == delivered
  })
}

test "a commission that's a point short stays open, until the host gives up or tries again" {
  play(() => {
    friends = guests()
    ann = friends.clients[0]
    take_next(friends, :inn)
    make_rugs(friends, [33, 28, 36, 37])
    short = open_of(friends)
    expect short.tally.total == 134 and short.is_within_reach
    caller = Seat.person(short.next_caller_id)
    for size in RugSize.all {
      expect ann.send(Server.game.start(friends.id, caller, size, seen: short.stamp)) fails e
        and e.message == "All four places are filled. Use the second chance, or give up."
    }

    if each(true, false) {
      ann.send(Server.commissions.give_up(friends.id, short.stamp))
      expect ended(friends) == (:fell_short, 134)
    } else {
      ann.send(Server.commissions.set_aside(friends.id, short.stamp))
      expect open_of(friends).tally.total == 97 and offered(friends) == "ann"
      make_rugs(friends, [30])
      expect ended(friends) == (:fell_short, 127) and gallery_rounds(friends) == [5, 4, 3, 2, 1]
    }
  })
}

test "the first round that's called off spends the second chance, and the next scores 0" {
  play(() => {
    friends = guests()
    ann = friends.clients[0]
    take_next(friends, :merchant)
    make_rugs(friends, [31])
    call_off_next(friends)
    retrying = open_of(friends)
    expect retrying.tally.total == 31 and not retrying.stamp.has_second_chance
    expect retrying.tally.places.size == 1 and offered(friends) == "bo"

    make_rugs(friends, [40])
    expect ann.send(Server.commissions.set_aside(friends.id, open_of(friends).stamp)) fails e
      and e.message == "The second chance is spent."
    expect open_of(friends).is_within_reach
    call_off_next(friends)
    expect open_of(friends).tally.places.map(it => it?.score) == [31, 40, none]
    expect not open_of(friends).is_within_reach

    make_rugs(friends, [54])
    expect ended(friends) == (:fell_short, 125) and gallery_rounds(friends) == [5, 3, 1]
    for number in [2, 4] {
      expect ann.send(Server.rugs.story(friends.id, number)) fails e and e.kind is :not_found
    }
  })
}
