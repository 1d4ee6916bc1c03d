// Finished rounds, in which nothing is secret any more.
import server/backend { User }
import ../share/board_shape { Player }
import ../share/knots { Answer, Dye, Line }
import ../share/limits { LoomIndex, loom_count }
import ../share/rug_sizes { RugSize }
import ../share/seating { Place, all_places }
import ./access
import ./account
import ./board
import ./member_names { MemberNames }
import ./round { Holder, Round }
import ./state { Rug, State }

// What it takes to draw a rug and label it. `rows` are the knots that were tied.
pub data Summary {
  key round_number: Int,
  size: RugSize,
  width: Size,
  rows: List<List<Dye>>,
  score: Int,
  out_of: Int,
  finished_at: Moment,
}

pub fn summarize(rug: Rug) -> Summary {
  claim result.score == rug.round.score() and result.out_of == loom_count * rug.round.design.width
  claim result.rows == [rug.round.knots(0), rug.round.knots(1), rug.round.knots(2)]

  round = rug.round
  Summary {
    round_number: round.number,
    size: round.design.size,
    width: round.design.width,
    rows: List.filled_by(loom_count, loom => round.knots(loom)),
    score: round.score(),
    out_of: round.best_possible_score(),
    finished_at: rug.finished_at,
  }
}

// `next` is what to pass as `before` for older rugs, if there are any.
pub data Gallery { rugs: List<Summary>, next: Text?, total: Int }

const page_size = 12

export query gallery(user: User, db: State, id: Text, before: Text?) -> Gallery {
  (page, total) = access.rugs(db, user.id, id, before else "", page_size)
  Gallery { rugs: page.items.map(summarize), next: page.next, total }
}

// One player's unbroken run of moves in a seat.
pub data Credit { player: Player, from_line: Int }

// A tab that was opened before seats could be taken shows just a seat's first two credits, from
// `knotter` and `relief`, or `caller` and `caller_relief`. Without those it couldn't go on playing.
pub data Relief { apprentice: Player, from_line: Int }

pub data RevealedLoom {
  credits: List<Credit>,
  knotter: Player,
  relief: Relief?,
  pattern: List<Dye>,
  hints: List<Dye?>,
  answers: List<Answer>,
}

pub data Story {
  summary: Summary,
  caller_credits: List<Credit>,
  caller: Player,
  caller_relief: Relief?,
  looms: List<RevealedLoom>,
  song: List<Line>,
  perfect_song: List<Line>,
}

export query story(user: User, db: State, id: Text, round_number: Int) -> Story {
  story_of(db, user.id, access.rug(db, user.id, id, round_number))
}

export query newest(user: User, db: State, id: Text) -> Story? {
  story_of(db, user.id, try access.newest_rug(db, user.id, id))
}

fn story_of(db: State, user_id: Str, rug: Rug) -> Story {
  names = rug.names else account_names(db, rug.round)
  caller_credits = credits_at(rug.round, :caller, names, user_id)
  Story {
    summary: summarize(rug),
    caller: mover(rug.round, :caller, 1, names, user_id).1,
    caller_relief: first_relief(caller_credits),
    caller_credits,
    looms: List.filled_by(loom_count, loom => revealed_loom(names, user_id, rug.round, loom)),
    song: rug.round.song,
    perfect_song: rug.round.design.perfect_song,
  }
}

fn account_names(db: State, round: Round) -> MemberNames {
  var names = MemberNames()
  for place in all_places {
    if round.seat(place).holder is :person(id) { names[id] = account.name_of(db, id) }
  }

  names
}

fn revealed_loom(names: MemberNames, user_id: Str, round: Round, loom: LoomIndex) -> RevealedLoom {
  credits = credits_at(round, :loom(loom), names, user_id)
  RevealedLoom {
    knotter: mover(round, :loom(loom), 1, names, user_id).1,
    relief: first_relief(credits),
    credits,
    pattern: round.design.rows[loom].pattern,
    hints: round.design.rows[loom].hints,
    answers: round.looms[loom].answers,
  }
}

fn credits_at(round: Round, place: Place, names: MemberNames, user_id: Str) -> List<Credit> {
  var credits = List<Credit>(), previous: Holder? = none
  for line_number in 1..=round.seat(place).lines_played {
    (holder, player) = mover(round, place, line_number, names, user_id)
    if previous != holder { credits.push(Credit { player, from_line: line_number }) }
    previous = holder
  }

  credits
}

// Who made a seat's move for this line. Two people can have had one name, so it gives their id too.
fn mover(
  round: Round,
  place: Place,
  line_number: Int,
  names: MemberNames,
  user_id: Str,
) -> (Holder, Player) {
  for passed in round.hand_overs {
    if passed.place == place and (passed.taken_after else 0) < line_number <= passed.lines_played {
      player = Player { name: passed.name, is_you: passed.user_id == user_id }
      return (:person(passed.user_id), player)
    }
  }

  seat = round.seat(place)
  holder: Holder = if line_number > (seat.taken_after else 0) { seat.holder } else { :apprentice }
  (holder, board.player(holder, place, names, user_id))
}

fn first_relief(credits: [Credit]) -> Relief? {
  second = try credits.get(1)
  Relief { apprentice: second.player, from_line: second.from_line }
}
