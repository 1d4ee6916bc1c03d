// What it means that an apprentice knows only what a person in that seat would. Each of their moves
// has to be the result of `answer_knowing` or `line_knowing`, whose parameters are all that the
// seat could see at the time. Only proofs call those two.
import ../share/board_shape { OwnLoom, WatchedLoom }
import ../share/knots { Answer, Dye, Line, weave }
import ../share/limits { LoomIndex, loom_count }
import ./apprentices
import ./round { Round }

// A knotter has their own hints and earlier answers, and the song up to the line to answer.
fn answer_knowing(
  index: LoomIndex,
  hints: [Dye?],
  answers: [Answer],
  song: [Line],
  width: Size,
) -> Answer {
  own = OwnLoom { index, hints, knots: weave(song, answers, width), answers }
  apprentices.choose_answer(own, song)
}

// The caller has the patterns, the earlier lines, and how each loom answered them.
fn line_knowing(
  patterns: [List<Dye>; loom_count],
  answers: [List<Answer>; loom_count],
  song: [Line],
  width: Size,
) -> Line {
  apprentices.choose_line([
    watched(patterns[0], answers[0], song, width),
    watched(patterns[1], answers[1], song, width),
    watched(patterns[2], answers[2], song, width),
  ])
}

fn watched(pattern: [Dye], answers: [Answer], song: [Line], width: Size) -> WatchedLoom {
  WatchedLoom { pattern, knots: weave(song, answers, width), answers }
}

// Whether the apprentices' moves since `was` were all chosen that way.
pub spec fn moved_by_sight(was: Round, now: Round) -> Bool {
  opaque

  sang_by_sight(now, was.song.size)
    and every loom in 0..loom_count { answered_by_sight(now, loom, was.looms[loom].answers.size) }
}

// The same of a round that's being saved in the place of `was`, which may be an earlier round.
pub spec fn saved_by_sight(was: Round?, round: Round) -> Bool {
  opaque

  if was is some(earlier) and earlier.number == round.number {
    return moved_by_sight(earlier, round)
  }

  sang_by_sight(round, 0) and every loom in 0..loom_count { answered_by_sight(round, loom, 0) }
}

// Whether no line or answer has been added since `was` for a seat that's now an apprentice's.
pub spec fn only_people_moved(was: Round?, now: Round) -> Bool {
  earlier = if was?.number == now.number { was } else { none }
  (now.caller is not :apprentice or now.song.size == (earlier?.song.size else 0))
    and every loom in 0..loom_count {
      now.looms[loom].knotter is not :apprentice
        or now.looms[loom].answers.size
          == if earlier is some(it) { it.looms[loom].answers.size } else { 0 }
    }
}

spec fn sang_by_sight(round: Round, first_line: Size) -> Bool {
  (rows, looms) = (round.design.rows, round.looms)
  round.caller is not :apprentice or every line in first_line..round.song.size {
    round.song[line] == line_knowing(
      [rows[0].pattern, rows[1].pattern, rows[2].pattern],
      [looms[0].answers[..line], looms[1].answers[..line], looms[2].answers[..line]],
      round.song[..line],
      round.design.width,
    )
  }
}

spec fn answered_by_sight(round: Round, loom: LoomIndex, first_line: Size) -> Bool {
  (hints, answers) = (round.design.rows[loom].hints, round.looms[loom].answers)
  round.looms[loom].knotter is not :apprentice or every line in first_line..answers.size {
    answers[line]
      == answer_knowing(loom, hints, answers[..line], round.song[..line + 1], round.design.width)
  }
}
