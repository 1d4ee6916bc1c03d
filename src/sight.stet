// What each seat may know while a round is under way. People's screens and the apprentices' choices
// are both made from these, and never from the round itself.
import ../share/board_shape { OwnLoom, Sight, WatchedLoom }
import ../share/knots { weave }
import ../share/limits { LoomIndex }
import ./round { Round }

pub fn of_person(round: Round, user_id: Str) -> Sight {
  if round.seat(:caller).holder == :person(user_id) { return :caller(watched_looms(round)) }
  if round.loom_of(user_id) is some(loom) { :knotter(own_loom(round, loom)) } else { :listener }
}

pub fn watched_looms(round: Round) -> List<WatchedLoom> {
  [watched_loom(round, 0), watched_loom(round, 1), watched_loom(round, 2)]
}

fn watched_loom(round: Round, loom: LoomIndex) -> WatchedLoom {
  answered_by_all = if round.all_have_answered() { round.song.size } else { round.song.size - 1 }
  answers = round.looms[loom].answers[..answered_by_all]
  WatchedLoom {
    pattern: round.design.rows[loom].pattern,
    knots: weave(round.song, answers, round.design.width),
    answers,
  }
}

pub fn own_loom(round: Round, loom: LoomIndex) -> OwnLoom {
  OwnLoom {
    index: loom,
    hints: round.design.rows[loom].hints,
    knots: round.knots(loom),
    answers: round.looms[loom].answers,
  }
}
