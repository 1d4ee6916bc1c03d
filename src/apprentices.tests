import random
import ../share/knots { lines, row }
import ../share/rug_sizes { RugSize }
import ./design { Row, deal, hints, sample_design }
import ./round { sample_names }

// The knotter has sat out every line of the song but the last, which is the one to answer.
fn answer_of(known: Str, knots: Str, song: Str) -> Answer {
  answers = List.filled(lines(song).size - 1, Answer.sit_out)
  choose_answer(OwnLoom { index: 0, hints: hints(known), knots: row(knots), answers }, lines(song))
}

test "an apprentice ties a line that agrees with their hints, and never one that clashes" {
  expect answer_of("...b..r", "yy", "2b") is :tie
  expect answer_of("...b..r", "yybbb", "4r") is :tie
  expect answer_of("...b..r", "yy", each("2r", "2r 2r")) is :sit_out
  expect answer_of("...b.r.", "yy", "4b") is :sit_out
  expect answer_of("...b", "yybb", each("2r", "2r 2r")) is :sit_out
}

test "with no hint to go on, an apprentice ties a new color or a line that's sung twice" {
  expect answer_of("b.......", "bb", "3r") is :tie
  expect answer_of("b.......", "bb", "3b") is :sit_out
  expect answer_of("b....y..", "bb", "2r") is :sit_out
  expect answer_of("b....y..", "bb", "2r 2r") is :tie
}

fn line_for(patterns: [Str]) -> Text {
  choose_line(patterns.map(it => WatchedLoom { pattern: row(it), knots: [], answers: [] })).words()
}

test "an apprentice caller looks ahead for stretches to share" {
  // Starting with the red that two looms want takes five lines, and starting with blue takes four.
  expect line_for(["rryyww", "rrww", "bbrryyww"]) == "two blue"
  expect line_for(["", "yyy", ""]) == "three gold"
}

test "apprentices play until a person has to move, and never move for one" {
  var round = Round(1, sample_design(), :apprentice, ["bo"])
  play(edit round)
  expect round.song.size == 1 and round.looms.map(loom => loom.answers.size) == [0, 1, 1]

  var called = Round(1, sample_design(), :person("ann"), ["ann"])
  play(edit called)
  expect called.song.is_empty()
  called.sing(1, Line { count: 3, dye: :red })
  play(edit called)
  expect called.song.size == 1
    and called.looms.map(it => it.answers[0]) == [:tie, :sit_out, :sit_out]
}

test "an apprentice who is handed a waiting line answers by the hints, and not by the pattern" {
  var design = sample_design()
  design.rows[0] = Row { pattern: row("rrbbb"), hints: hints("..b..") }
  var round = Round(1, design, :person("ann"), ["ann", "bo"])
  round.sing(1, Line { count: 3, dye: :red })
  round.hand_to_apprentice(:loom(0), sample_names())
  play(edit round)
  expect round.looms[0].answers == [:sit_out]
}

fn played_by_apprentices(size: RugSize, seed: Int) -> Round {
  var rng = random.new(seed)
  var round = Round(1, deal(size, edit rng), :apprentice, [])
  play(edit round)
  round
}

test "apprentices finish any round by themselves" (size: RugSize, seed: u32) {
  expect played_by_apprentices(size, seed).is_finished()
}

fn perfect_rugs_in_100(size: RugSize) -> Int {
  rounds = List.filled_by(100, seed => played_by_apprentices(size, seed))
  rounds.count(round => round.score() == round.best_possible_score())
}

test "careful play usually makes a perfect doormat, and a larger rug is harder" {
  (doormats, runners) = (perfect_rugs_in_100(:doormat), perfect_rugs_in_100(:runner))
  expect 0 < perfect_rugs_in_100(:palace) < runners < 50 < doormats < 100
}
