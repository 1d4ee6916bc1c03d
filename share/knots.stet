// Knots, lines and rows, and the two sums that the game rests on: tying and scoring.

pub type Dye = red | blue | gold | green | white

pub const max_count = 4
pub type Count = Int where 1 <= it <= max_count, "A line has one to four knots."

// One line of the song, such as "three red".
pub data Line { count: Count, dye: Dye }

pub fn Line.words(self) -> Text { "{count_word(@count)} {@dye.name}" }

pub table count_word(count: Count) -> Str {
  1    => "one"
  2    => "two"
  3    => "three"
  else => "four"
}

pub type Answer = tie | sit_out

// Returns the knots on a loom once its knotter has tied this line. A row holds `width` knots.
pub fn tie(knots: [Dye], line: Line, width: Size) -> List<Dye> {
  // It adds exactly the called knots, up to the row's end.
  claim if knots.size <= width { result.size == min(knots.size + line.count, width) }
  claim every i in knots.size..result.size { result[i] == line.dye }

  // No knot that was there is lost or changed.
  claim result.size >= knots.size and every i in 0..knots.size { result[i] == knots[i] }

  var tied: List<Dye> = copy knots
  tied.grow_by((width - knots.size).clamp(0, line.count), line.dye)
  tied
}

// Returns the knots on a loom whose knotter has given these answers to the song's first lines.
pub fn weave(song: [Line], answers: [Answer], width: Size) -> List<Dye> {
  claim result.size <= width

  var knots = List<Dye>()
  for i in 0..min(song.size, answers.size) {
    if answers[i] is :tie { knots = tie(knots, song[i], width) }
  }

  knots
}

// Each answer does just what its knotter chose, whatever came before it.
pub proof fn answer_ties_line_or_nothing(
  song: [Line],
  answers: [Answer],
  line_index: Int,
  width: Size,
) {
  require 0 <= line_index < min(song.size, answers.size)

  spec before = weave(song, answers[..line_index], width)
  spec after = weave(song, answers[..line_index + 1], width)
  claim after
    == if answers[line_index] is :tie { tie(before, song[line_index], width) } else { before }
}

// The number of positions at which the knot is the pattern's.
pub fn count_matches(knots: [Dye], pattern: [Dye]) -> Size {
  claim result == range_list(0, min(knots.size, pattern.size)).count(i => knots[i] == pattern[i])
  claim result <= knots.size and result <= pattern.size

  // A row gets full marks just when it's the pattern.
  claim if knots.size <= pattern.size { (result == pattern.size) == (knots == pattern) }

  var matches = 0
  for i in 0..min(knots.size, pattern.size) {
    if knots[i] == pattern[i] { matches += 1 }
  }

  matches
}

// The fewest lines that make these knots: one for each stretch of a color, or more for a stretch
// that's too long for a line.
pub fn stretches(knots: [Dye]) -> List<Line> {
  claim result.size == fewest_lines(knots)
  claim every line in result { knots.has(line.dye) }

  var lines = List<Line>()
  for at, dye in knots {
    invariant lines.size == fewest_lines(knots[..at])
    invariant lines.is_empty() == (at == 0)
    invariant if at > 0 {
      lines[lines.size - 1].dye == knots[at - 1]
        and lines[lines.size - 1].count == last_count(knots[..at])
    }

    invariant every line in lines { knots.has(line.dye) }

    if lines.last() is some(last) and last.dye == dye and last.count < max_count {
      lines[lines.size - 1].count += 1
    } else {
      lines.push(Line { count: 1, dye })
    }
  }

  lines
}

// ## No song makes a row in fewer lines

// How many knots are in the last of the row's stretches.
spec fn last_count(knots: [Dye]) -> Int {
  claim 0 <= result <= max_count and (result == 0) == knots.is_empty()

  if knots.size <= 1 { return knots.size }
  earlier = last_count(knots[..knots.size - 1])
  if knots[knots.size - 1] == knots[knots.size - 2] and earlier < max_count {
    earlier + 1
  } else {
    1
  }
}

pub spec fn fewest_lines(knots: [Dye]) -> Int {
  if knots.is_empty() { return 0 }
  fewest_lines(knots[..knots.size - 1]) + if last_count(knots) == 1 { 1 } else { 0 }
}

// Whatever is sung, a knotter has to tie at least that many lines.
pub proof fn no_row_takes_fewer_lines(song: [Line], answers: [Answer], width: Size) {
  require answers.size <= song.size
  claim fewest_lines(weave(song, answers, width)) <= answers.count(answer => answer is :tie)

  if answers.size > 0 {
    last = answers.size - 1
    no_row_takes_fewer_lines(song, answers[..last], width)
    answer_ties_line_or_nothing(song, answers, last, width)
    prove answers[..last + 1] == answers
    prove answers.count(answer => answer is :tie)
      == answers[..last].count(answer => answer is :tie) + if answers[last] is :tie { 1 } else { 0 }
    if answers[last] is :tie {
      before = weave(song, answers[..last], width)
      after = tie(before, song[last], width)
      one_color_takes_one_line(after, before.size, song[last].dye)
      prove after[..before.size] == before
      prove fewest_lines(after) <= fewest_lines(before) + 1
      prove weave(song, answers, width) == after
    }
  }
}

proof fn one_color_takes_one_line(knots: [Dye], from: Int, dye: Dye) {
  require 0 <= from <= knots.size <= from + max_count
  require every i in from..knots.size { knots[i] == dye }

  spec added = fewest_lines(knots) - fewest_lines(knots[..from])
  claim added == 0 or (added == 1 and last_count(knots) <= knots.size - from)

  if from < knots.size { one_color_takes_one_line(knots[..knots.size - 1], from, dye) }
}
