// A design is what's dealt for one round: three rows to make, and each knotter's hints.
import random { Rng }
import ../share/knots { Answer, Dye, Line, max_count, stretches, tie, weave }
import ../share/limits { loom_count }
import ../share/rug_sizes { RugSize }

// `hints` is the pattern as its knotter knows it, with none for each knot that they don't.
pub data Row { pattern: List<Dye>, hints: List<Dye?> }

// The size's numbers are copied here, so that saved rounds stay as they were if those are tuned.
// `perfect_song` is one way to make all three rows, which is shown when the round is finished.
pub data Design {
  size: RugSize,
  width: Size,
  max_lines: Size,
  rows: [Row; loom_count],
  perfect_song: List<Line>,
}

// ## What makes a design fair
// fairness.stet proves what this test means for the players.

pub fn Design.is_fair(self) -> Bool {
  (first, second, third) = (@rows[0].pattern, @rows[1].pattern, @rows[2].pattern)
  are_different = first != second and second != third and first != third
  lines_if_separate = stretches(first).size + stretches(second).size + stretches(third).size

  are_different
    and @perfect_song.size <= @max_lines < lines_if_separate
    and @perfect_song.all(line => @size.dyes().has(line.dye))
    and @rows.all(row => row.is_fair(@width) and can_make(row.pattern, @perfect_song))
}

fn Row.is_fair(self, width: Size) -> Bool {
  if @pattern.size != width or @hints.size != width { return false }
  for i, hint in @hints {
    if hint is some(dye) and dye != @pattern[i] { return false }
  }

  known = @hints.count(hint => hint is not none)
  0 < known < width - known
}

fn can_make(pattern: [Dye], song: [Line]) -> Bool {
  weave(song, best_answers(pattern, song), pattern.size) == pattern
}

// The answers of a knotter who ties each line that is their next stretch.
pub fn best_answers(pattern: [Dye], song: [Line]) -> List<Answer> {
  claim result.size == song.size

  var knots = List<Dye>(), answers = List<Answer>()
  for line in song {
    is_next = stretches(pattern[knots.size..]).first() == line
    if is_next { knots = tie(knots, line, pattern.size) }
    answers.push(if is_next { :tie } else { :sit_out })
  }

  answers
}

// ## Dealing one
// The song is made up first, and each row is then made from some of its lines. That's what gives
// the rows stretches to share.

const shortest_stretch = 2

// The caller can waste this many lines, and still finish all three rows.
const spare_lines = 2

// Some songs hold no row of the right length, so the search gives up on one after this many tries.
const tries_for_a_row = 100

pub fn deal(size: RugSize, edit rng: Rng) -> Design {
  claim result.is_fair() and result.size == size

  loop {
    if propose(size, edit rng) is some(design) and design.is_fair() { return design }
  }
}

fn propose(size: RugSize, edit rng: Rng) -> Design? {
  song = List.filled_by(size.max_lines - spare_lines, _ => random_line(size, edit rng))
  var parts = List<List<Int>>()
  for _ in 0..loom_count { parts.push(try choose_part(song, size, edit rng)) }

  var perfect_song = List<Line>()
  for i, line in song {
    if parts.any(part => part.has(i)) { perfect_song.push(line) }
  }

  rows = parts.map(part => make_row(part.map(i => song[i]), size, edit rng))
  Design {
    size,
    width: size.width,
    max_lines: size.max_lines,
    rows: [rows[0], rows[1], rows[2]],
    perfect_song,
  }
}

fn random_line(size: RugSize, edit rng: Rng) -> Line {
  Line { count: rng.between(shortest_stretch, max_count), dye: Dye.all[rng.below(size.dye_count)] }
}

// Chooses the positions in the song of the lines that are meant for one loom. They fill its row
// exactly, and no two in a row have the same color.
fn choose_part(song: [Line], size: RugSize, edit rng: Rng) -> List<Int>? {
  for _ in 0..tries_for_a_row {
    part = choose_positions(size.stretch_count, song.size, edit rng)
    lines = part.map(i => song[i])
    if lines.sum(line => line.count) == size.width and changes_color(lines) { return part }
  }

  none
}

fn changes_color(lines: [Line]) -> Bool {
  for i in 1..lines.size {
    if lines[i].dye == lines[i - 1].dye { return false }
  }

  true
}

// Each hint is in a different stretch, so that none is wasted.
fn make_row(lines: [Line], size: RugSize, edit rng: Rng) -> Row {
  hinted = choose_positions(size.hint_count, lines.size, edit rng)
  var row = Row { pattern: [], hints: List.filled(size.width, none) }
  for i, line in lines {
    if hinted.has(i) {
      row.hints[row.pattern.size + rng.below(line.count)] = line.dye
    }

    row.pattern.grow_by(line.count, line.dye)
  }

  row
}

// Returns `count` different numbers below `limit`, in order.
fn choose_positions(count: Size, limit: Size, edit rng: Rng) -> List<Int> {
  rng.sample(List.filled_by(limit, i => i), count).sorted()
}
