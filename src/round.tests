import ../share/knots { lines, row }
import ../share/seating { Place }
import ./design { sample_design }

// Ann calls, and Bo, Cy and Di have the rows rrrbb, rrryy and bbrrr. There are five lines.
pub fn sample_round() -> Round {
  Round(1, sample_design(), :person("ann"), ["ann", "bo", "cy", "di"]) catch _ { never }
}

pub fn sample_names() -> MemberNames {
  Map.of(["ann", "bo", "cy", "di"], id => (Text(id), Text(id)))
}

// Plays turns such as "3r:tt-", in which three red is sung, two looms tie and the third sits out.
// A dot is a loom that hasn't answered yet.
pub fn played(turns: Str) -> Round {
  var round = sample_round()
  for turn in turns.words() {
    round.sing(round.song.size + 1, lines(turn[..2])[0])
    for loom in 0..3 {
      mark = turn[3 + loom]
      if mark != '.' {
        round.answer(loom, round.song.size, if mark == 't' { :tie } else { :sit_out })
      }
    }
  }

  round
}

// For tests of the saved rules, which need rounds that no move could make.
pub fn numbered(round: Round, number: Int) -> Round { Round { ..round, number } }

pub fn marked_called_off(round: Round) -> Round { Round { ..round, is_called_off: true } }

pub fn without_hand_overs(round: Round) -> Round { Round { ..round, hand_overs: [] } }

pub fn with_counts_of(round: Round, other: Round) -> Round {
  Round { ..round, pass_counts: other.pass_counts }
}

// As it was saved before seats could be taken, with just the fields that a round had then. Bo, who
// went by `name`, has handed over the first loom, and Ann has only ever sung two blue.
pub fn saved_earlier(name: Text, lines_played: Size, lines_sung: Size) -> Round {
  loom = Loom { knotter: :apprentice, answers: List.filled(lines_sung, Answer.sit_out) }
  Round {
    number: 1,
    design: Design { ..sample_design(), max_lines: 9 },
    caller: :person("ann"),
    looms: [copy loom, copy loom, loom],
    song: List.filled(lines_sung, two_blue),
    hand_overs: [HandOver { place: :loom(0), user_id: "bo", name, lines_played }],
  }
}

pub fn redesigned(take round: Round, change: fn(edit Design)) -> Round {
  change(edit round.design)
  round
}

const two_blue = Line { count: 2, dye: :blue }

fn knotters(caller: Holder, member_ids: [Text]) -> List<Holder> {
  Round(1, sample_design(), caller, member_ids).looms.map(loom => copy loom.knotter)
}

test "the other friends each get a loom, and apprentices get the rest" {
  expect knotters(:person("cy"), ["ann", "bo", "cy", "di"])
    == [:person("ann"), :person("bo"), :person("di")]
  expect knotters(:person("ann"), ["ann", "bo"]) == [:person("bo"), :apprentice, :apprentice]
  expect knotters(:apprentice, ["ann"]) == [:person("ann"), :apprentice, :apprentice]
}

test "the caller has to be in the workshop, and no friend goes without a seat" {
  expect knotters(:person("mal"), ["ann"]) fails e and e.message.contains("has left")
  expect knotters(:apprentice, ["ann", "bo", "cy", "di"]) fails e and e.message.contains("four")
}

test "the next line waits for every loom" {
  var round = played(each("3r:.tt", "3r:t.t", "3r:tt.", "3r:..."))
  expect round.sing(2, two_blue) fails e and e.message.starts_with("Wait until all three")
}

test "a line has to be the next one, and in one of the rug's colors" {
  var round = played("3r:tt-")
  expect round.sing(each(1, 3), two_blue) fails e and e.message.contains("has moved on")
  expect round.sing(2, Line { count: 2, dye: :green }) fails e
    and e.message == "There's no green in this rug."
}

test "a loom answers each line once, and only once it has been sung" {
  var round = played("3r:tt- 2b:t..")
  expect round.answer(0, 2, :sit_out) fails e and e.message.contains("already answered")
  expect round.answer(1, 1, :tie) fails e and e.message.contains("already answered")
  expect round.answer(1, each(0, 3), :tie) fails e and e.message == "That line hasn't been sung."
  expect round.knots(0) == row("rrrbb") and round.knots(1) == row("rrr")
}

test "a round finishes early when all three rows are full" {
  expect not played("3r:tt- 2b:t-t 2y:-t-").is_finished()
  expect not played("3r:tt- 2b:t-t 2y:-t- 3r:.-t").is_finished()
  var round = played("3r:tt- 2b:t-t 2y:-t- 3r:--t")
  expect round.is_finished() and round.score() == 15 and round.best_possible_score() == 15
  expect round.sing(5, two_blue) fails e and e.message == "That round is finished."
}

test "a round finishes with its last line, and an empty position scores nothing" {
  round = played("3r:t-t 2b:tt- 1y:--- 1y:--- 2r:--t")
  expect round.is_finished()

  // The looms have rrrbb, bb and rrrrr.
  expect (round.row_score(0), round.row_score(1), round.row_score(2)) == (5, 0, 3)
  expect round.score() == 8
}

test "a seat is taken only from an apprentice, while the round is under way" {
  place = each<Place>(:caller, :loom(0), :loom(1), :loom(2))
  var round = played("3r:tt- 2b:t..")
  expect round.take_seat(place, "ed") fails e and e.message == "Someone else has that seat."
  round.hand_to_apprentice(place, sample_names())

  var called_off = marked_called_off(round)
  expect called_off.take_seat(place, "ed") fails e and e.message.contains("called that round off")
  round.take_seat(place, "ed")
  expect round.place_of("ed") == place and round.song == lines("3r 2b")
  expect round.looms.map(loom => copy loom.answers) == [[:tie, :tie], [:tie], [:sit_out]]
}

test "the caller whom the host picked stays the same, whoever takes that seat" {
  picked = each(Holder.apprentice, Holder.person("ann"))
  var round = Round(1, sample_design(), picked, ["ann"])
  for taker in ["bo", "cy", "bo"] {
    round.hand_to_apprentice(:caller, sample_names())
    expect round.picked_caller() == picked
    round.take_seat(:caller, taker)
    expect round.picked_caller() == picked
  }
}

test "a round doesn't grow when someone keeps sitting down and getting up" {
  var round = played("3r:tt-")
  for _ in 0..50 {
    round.hand_to_apprentice(:loom(0), sample_names())
    round.take_seat(:loom(0), "bo")
  }

  expect round.hand_overs.size == 1
}

type Move = sing(line: Line) | answer(loom: LoomIndex, answer: Answer)

// The model keeps each loom's knots, and ties them one at a time.
test "any moves give what a plain model does" (moves: List<Move>) {
  var round = sample_round(), rows = List.filled(3, List<Dye>()), waiting = List<Int>()
  var sung = List<Line>()
  for move in moves + moves + moves {
    is_over = waiting.is_empty() and (sung.size == 5 or rows.all(knots => knots.size == 5))
    expect round.is_finished() == is_over
    match move {
      :sing(line) => {
        is_allowed = not is_over and waiting.is_empty() and line.dye is :red | :blue | :gold
        expect (round.sing(sung.size + 1, line) fails _) != is_allowed
        if is_allowed { (sung, waiting) = (sung + [line], [0, 1, 2]) }
      }
      :answer(loom, answer) => {
        expect (round.answer(loom, sung.size, answer) fails _) != waiting.has(loom)
        if waiting.has(loom) and answer is :tie {
          line = sung[sung.size - 1]
          for _ in 0..line.count {
            if rows[loom].size < 5 { rows[loom].push(line.dye) }
          }
        }

        waiting.retain(other => other != loom)
      }
    }

    for loom in 0..3 { expect round.knots(loom) == rows[loom] }
  }
}
