// Finished rounds, in which nothing is secret any more.
import server/backend { User }
import ../share/knots { Answer, Dye, Line }
import ../share/limits { LoomIndex, loom_count }
import ../share/rug_sizes { RugSize }
import ./access
import ./account
import ./board { Player }
import ./member_names { MemberNames }
import ./round { Place, Round }
import ./state { Rug, State }

// What it takes to draw a rug and label it. `rows` are the knots that were tied.
pub data Summary {
  key round_number: Int,
  size: RugSize,
  width: Size,
  rows: List<List<Dye>>,
  score: Int,
  out_of: Int,
  finished_at: Moment,
}

pub fn summarize(rug: Rug) -> Summary {
  claim result.score == rug.round.score() and result.out_of == loom_count * rug.round.design.width
  claim result.rows == [rug.round.knots(0), rug.round.knots(1), rug.round.knots(2)]

  round = rug.round
  Summary {
    round_number: round.number,
    size: round.design.size,
    width: round.design.width,
    rows: List.filled_by(loom_count, loom => round.knots(loom)),
    score: round.score(),
    out_of: round.best_possible_score(),
    finished_at: rug.finished_at,
  }
}

// `next` is what to pass as `before` for older rugs, if there are any.
pub data Gallery { rugs: List<Summary>, next: Text?, total: Int }

const page_size = 12

export query gallery(user: User, db: State, id: Text, before: Text?) -> Gallery {
  (page, total) = access.rugs(db, user.id, id, before else "", page_size)
  Gallery { rugs: page.items.map(summarize), next: page.next, total }
}

// A seat is credited to whoever made its first move, and then to any apprentice who made the rest.
pub data Relief { apprentice: Player, from_line: Int }

pub data RevealedLoom {
  knotter: Player,
  relief: Relief?,
  pattern: List<Dye>,
  hints: List<Dye?>,
  answers: List<Answer>,
}

pub data Story {
  summary: Summary,
  caller: Player,
  caller_relief: Relief?,
  looms: List<RevealedLoom>,
  song: List<Line>,
  perfect_song: List<Line>,
}

export query story(user: User, db: State, id: Text, round_number: Int) -> Story {
  story_of(db, user.id, access.rug(db, user.id, id, round_number))
}

export query newest(user: User, db: State, id: Text) -> Story? {
  story_of(db, user.id, try access.newest_rug(db, user.id, id))
}

fn story_of(db: State, user_id: Str, rug: Rug) -> Story {
  names = rug.names else account_names(db, rug.round)
  (caller, caller_relief) =
    credit(rug.round, :caller, board.caller(rug.round, names, user_id), user_id)
  Story {
    summary: summarize(rug),
    caller,
    caller_relief,
    looms: List.filled_by(loom_count, loom => revealed_loom(names, user_id, rug.round, loom)),
    song: rug.round.song,
    perfect_song: rug.round.design.perfect_song,
  }
}

fn account_names(db: State, round: Round) -> MemberNames {
  var names = MemberNames()
  for seat in [copy round.caller] + round.looms.map(loom => copy loom.knotter) {
    if seat is :person(id) { names[id] = account.name_of(db, id) }
  }

  names
}

fn revealed_loom(names: MemberNames, user_id: Str, round: Round, loom: LoomIndex) -> RevealedLoom {
  last_seated = board.knotter(round, loom, names, user_id).player
  (knotter, relief) = credit(round, :loom(loom), last_seated, user_id)
  RevealedLoom {
    knotter,
    relief,
    pattern: round.design.rows[loom].pattern,
    hints: round.design.rows[loom].hints,
    answers: round.looms[loom].answers,
  }
}

fn credit(round: Round, place: Place, last_seated: Player, user_id: Str) -> (Player, Relief?) {
  passed = round.hand_overs.first_where(it => it.place == place) else return (last_seated, none)
  if passed.lines_played == 0 { return (last_seated, none) }

  person = Player { name: passed.name, is_you: passed.user_id == user_id }
  if passed.lines_played == round.lines_played(place) { return (person, none) }
  (person, Relief { apprentice: last_seated, from_line: passed.lines_played + 1 })
}
