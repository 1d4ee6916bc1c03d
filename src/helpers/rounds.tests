// Starting a round, reading it and playing it, by calling the server.
import calls
import ../../share/board_shape { Board, OwnLoom, WatchedLoom }
import ../../share/knots { Answer, Line, stretches }
import ../../share/rug_sizes { RugSize }
import ../../share/seating { Place, all_places }
import ../apprentices
import ../game { Turn }
import ./friends { Friends, gather }
import ./people { accounts, everyone }

pub const three_red = Line { count: 3, dye: :red }

// ## Starting

// The host starts it, outside any commission. A doormat has 11 knots to a row, and nine lines.
pub fn start_round(friends: Friends, caller: Str = "ann", size: RugSize = :doormat) {
  friends.host().send(Server.game.start(friends.id, :person(friends.member_id(caller)), size))
}

// Most scenes begin this way, with Ann hosting and calling.
pub fn playing(names: [Str] = everyone) -> Friends {
  friends = gather(accounts(names))
  start_round(friends)
  friends
}

// ## Reading

pub fn board_of(friends: Friends, member: Int) -> Board {
  stage = friends.clients[member].send(Server.game.stage(friends.id))
  :under_way(board) = stage else panic("no round is under way")
  board
}

pub fn watched(friends: Friends) -> List<WatchedLoom> {
  :caller(looms) = board_of(friends, 0).sight else panic("Ann isn't the caller")
  looms
}

pub fn own_loom(friends: Friends, member: Int) -> OwnLoom {
  :knotter(loom) = board_of(friends, member).sight else panic("they aren't a knotter")
  loom
}

// ## Playing

pub fn turn(friends: Friends, line_number: Int, round_number: Int = 1) -> Turn {
  Turn { workshop_id: friends.id, round_number, line_number }
}

// Ann sings the next line, and the others give these answers.
pub fn play_line(friends: Friends, line: Line, answers: [Answer]) {
  board = board_of(friends, 0)
  next = turn(friends, board.song.size + 1, round_number: board.round_number)
  friends.clients[0].send(Server.game.sing(next, line))
  for i, choice in answers {
    friends.clients[i + 1].send(Server.game.answer(next, choice))
  }
}

// The call that a screen would send if it were drawn now.
pub fn handing_over(friends: Friends, place: Place) -> calls.ExportCall<()> {
  stage = friends.host().send(Server.game.stage(friends.id))
  :under_way(board) = stage else panic("no round is under way")
  Server.game.hand_over(friends.id, board.round_number, place, board.seat(place).times_passed)
}

// ## Finishing

// Each knotter ties three red four times, which fills a doormat's rows.
pub fn tie_all_red(friends: Friends) {
  for _ in 0..4 { play_line(friends, three_red, [:tie, :tie, :tie]) }
}

// Four friends play the round to just this score. They tie that many knots right, and no others.
pub fn finish_with(friends: Friends, score: Int) {
  caller = [0, 1, 2, 3].first_where(member => board_of(friends, member).caller.is_you) else never
  knotters = [0, 1, 2, 3].filter(member => member != caller)
  while friends.clients[caller].send(Server.game.stage(friends.id)) is :under_way(board) {
    :caller(seen) = board.sight else never
    width = board.size.width
    looms = List.filled_by(3, i => {
      WatchedLoom { ..seen[i], pattern: seen[i].pattern[..(score - i * width).clamp(0, width)] }
    })

    wanted = looms.map(loom => stretches(loom.pattern[loom.knots.size..]).first())
    line = if wanted.all(it => it is none) { three_red } else { apprentices.choose_line(looms) }
    next = Turn {
      workshop_id: friends.id,
      round_number: board.round_number,
      line_number: board.song.size + 1,
    }

    friends.clients[caller].send(Server.game.sing(next, line))
    for i, member in knotters {
      choice: Answer = if wanted[i] == line { :tie } else { :sit_out }
      friends.clients[member].send(Server.game.answer(next, choice))
    }
  }
}

// The host hands over every seat, so the apprentices finish the round.
pub fn hand_over_all(friends: Friends) {
  host = friends.host()
  :under_way(board) = host.send(Server.game.stage(friends.id)) else panic("no round is under way")
  for place in all_places {
    if not board.seat(place).player.is_apprentice { host.send(handing_over(friends, place)) }
  }
}
