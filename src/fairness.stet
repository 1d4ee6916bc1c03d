// Proofs of what `Design.is_fair` means for the players. Dealing and the saved rules both rest on
// that test, so nothing else would notice if it let an unfair design through.
import ../share/knots { Answer, Line, no_row_takes_fewer_lines, weave }
import ../share/limits { loom_count }
import ./design { Design, best_answers }

pub proof fn rows_differ_and_are_one_length(design: Design) {
  require design.is_fair()

  claim every row in design.rows { row.pattern.size == design.width }
  claim every i in 0..loom_count {
    every j in 0..i { design.rows[i].pattern != design.rows[j].pattern }
  }
}

pub proof fn hints_are_few_and_true(design: Design) {
  require design.is_fair()

  claim every row in design.rows {
    row.hints.size == row.pattern.size
      and 0 < 2 * row.hints.count(hint => hint is not none) < row.pattern.size
      and every i, hint in row.hints { hint is none or hint == row.pattern[i] }
  }
}

// The caller is allowed to sing all of the perfect song, and each knotter can make their row of it.
pub proof fn perfect_rug_is_possible(design: Design) {
  spec song = design.perfect_song

  require design.is_fair()

  claim song.size <= design.max_lines and every line in song { design.size.dyes().has(line.dye) }
  claim every row in design.rows {
    best_answers(row.pattern, song).size == song.size
      and weave(song, best_answers(row.pattern, song), design.width) == row.pattern
  }
}

// However a perfect rug is made, two looms tied the same line.
pub proof fn rows_cannot_be_sung_separately(
  design: Design,
  song: [Line],
  first: [Answer],
  second: [Answer],
  third: [Answer],
) {
  require design.is_fair()
  require first.size == second.size == third.size == song.size and song.size <= design.max_lines
  require weave(song, first, design.width) == design.rows[0].pattern
  require weave(song, second, design.width) == design.rows[1].pattern
  require weave(song, third, design.width) == design.rows[2].pattern

  claim any i in 0..song.size { is_shared(first[i], second[i], third[i]) }

  no_row_takes_fewer_lines(song, first, design.width)
  no_row_takes_fewer_lines(song, second, design.width)
  no_row_takes_fewer_lines(song, third, design.width)
  more_ties_than_lines_share_one(first, second, third)
}

spec fn is_shared(a: Answer, b: Answer, c: Answer) -> Bool {
  (a is :tie and b is :tie) or (a is :tie and c is :tie) or (b is :tie and c is :tie)
}

spec fn ties(answers: [Answer]) -> Int { answers.count(answer => answer is :tie) }

proof fn more_ties_than_lines_share_one(a: [Answer], b: [Answer], c: [Answer]) {
  require a.size == b.size == c.size
  claim ties(a) + ties(b) + ties(c) <= a.size or any i in 0..a.size { is_shared(a[i], b[i], c[i]) }

  if a.size > 0 {
    more_ties_than_lines_share_one(a[..a.size - 1], b[..a.size - 1], c[..a.size - 1])
  }
}
