// Finished rounds, in which nothing is secret any more.
import server/backend { User }
import ../share/board_shape { Player }
import ../share/knots { Answer, Dye, Line }
import ../share/limits { LoomIndex, loom_count }
import ../share/rug_sizes { RugSize }
import ../share/seating { all_places }
import ./access
import ./account
import ./credits { Credit }
import ./member_names { MemberNames }
import ./round { Round }
import ./state { Rug, State }

// ## The gallery

// What it takes to draw a rug and label it. `rows` are the knots that were tied.
pub data Summary {
  key round_number: Int,
  size: RugSize,
  width: Size,
  rows: List<List<Dye>>,
  score: Int,
  out_of: Int,
  finished_at: Moment,
}

pub fn summarize(rug: Rug) -> Summary {
  claim result.score == rug.round.score() and result.out_of == loom_count * rug.round.design.width
  claim result.rows == [rug.round.knots(0), rug.round.knots(1), rug.round.knots(2)]

  round = rug.round
  Summary {
    round_number: round.number,
    size: round.design.size,
    width: round.design.width,
    rows: List.filled_by(loom_count, loom => round.knots(loom)),
    score: round.score(),
    out_of: round.best_possible_score(),
    finished_at: rug.finished_at,
  }
}

// `next` is what to pass as `before` for older rugs, if there are any.
pub data Gallery { rugs: List<Summary>, next: Text?, total: Int }

const page_size = 12

export query gallery(user: User, db: State, id: Text, before: Text?) -> Gallery {
  (page, total) = access.rugs(db, user.id, id, before else "", page_size)
  Gallery { rugs: page.items.map(summarize), next: page.next, total }
}

// ## One rug's story
// `Story.new` and `RevealedLoom.new` fill in the fields that are only for older tabs.

pub data Story {
  summary: Summary,
  caller_credits: List<Credit>,
  caller: Player?,         // for older tabs
  caller_relief: Relief?,  // for older tabs
  looms: List<RevealedLoom>,
  song: List<Line>,
  perfect_song: List<Line>,
}

pub data RevealedLoom {
  credits: List<Credit>,
  knotter: Player?,  // for older tabs
  relief: Relief?,   // for older tabs
  pattern: List<Dye>,
  hints: List<Dye?>,
  answers: List<Answer>,
}

export query story(user: User, db: State, id: Text, round_number: Int) -> Story {
  story_of(db, user.id, access.rug(db, user.id, id, round_number))
}

export query newest(user: User, db: State, id: Text) -> Story? {
  story_of(db, user.id, try access.newest_rug(db, user.id, id))
}

fn story_of(db: State, user_id: Str, rug: Rug) -> Story {
  round = rug.round
  names = rug.names else account_names(db, round)
  caller_credits = credits.of_seat(round, :caller, names, user_id)
  looms = List.filled_by(loom_count, loom => revealed_loom(round, loom, names, user_id))
  Story(summarize(rug), caller_credits, looms, round.song, round.design.perfect_song)
}

fn account_names(db: State, round: Round) -> MemberNames {
  var names = MemberNames()
  for place in all_places {
    if round.seat(place).holder is :person(id) { names[id] = account.name_of(db, id) }
  }

  names
}

fn revealed_loom(round: Round, loom: LoomIndex, names: MemberNames, user_id: Str) -> RevealedLoom {
  row = round.design.rows[loom]
  knotter_credits = credits.of_seat(round, :loom(loom), names, user_id)
  RevealedLoom(knotter_credits, row.pattern, row.hints, round.looms[loom].answers)
}

// ## For older tabs
// A tab that was opened before seats could be taken shows just a seat's first two credits, from
// `knotter` and `relief`, or `caller` and `caller_relief`. Without those it couldn't go on playing.
// Today's page reads none of this.

// Whoever came second, which can be a person. Those tabs know the field as `apprentice`.
pub data Relief { apprentice: Player, from_line: Int }

// In a rug that was really played, every seat has a first credit.
fn first_two(all: [Credit]) -> (Player?, Relief?) {
  relief = all.get(1).map(it => Relief { apprentice: it.player, from_line: it.from_line })
  (all.first()?.player, relief)
}

fn Story.new(
  take summary: Summary,
  take caller_credits: List<Credit>,
  take looms: List<RevealedLoom>,
  song: [Line],
  perfect_song: [Line],
) -> Story {
  (caller, caller_relief) = first_two(caller_credits)
  Story { summary, caller_credits, caller, caller_relief, looms, song, perfect_song }
}

fn RevealedLoom.new(
  take knotter_credits: List<Credit>,
  pattern: [Dye],
  hints: [Dye?],
  answers: [Answer],
) -> RevealedLoom {
  (knotter, relief) = first_two(knotter_credits)
  RevealedLoom { credits: knotter_credits, knotter, relief, pattern, hints, answers }
}
