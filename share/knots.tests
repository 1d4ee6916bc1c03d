// Reads a row such as "rrbbb". Gold is y, since g is green.
pub fn row(letters: Str) -> List<Dye> { letters.bytes.map(dye_of) }

// Reads a song such as "3r 2b".
pub fn lines(song: Str) -> List<Line> {
  song.words().list().map(word => Line { count: word[0] - '0', dye: dye_of(word[1]) })
}

table dye_of(letter: u8) -> Dye {
  'r'  => :red
  'b'  => :blue
  'y'  => :gold
  'g'  => :green
  else => :white
}

test "a line reads as it's sung" {
  expect lines("1w 2b 3r 4y").map(line => line.words())
    == ["one white", "two blue", "three red", "four gold"]
}

test "tying adds the called knots, and stops at the row's end" {
  three_red = Line { count: 3, dye: :red }
  expect tie([], three_red, 5) == row("rrr")
  expect tie(row("bb"), three_red, 5) == row("bbrrr")
  expect tie(row("bbbb"), three_red, 5) == row("bbbbr")
  expect tie(row("bbbbb"), three_red, 5) == row("bbbbb")
}

test "a loom has the lines that were tied, and none that were sat out or not yet answered" {
  expect weave(lines("2r 3b 2y 4g"), [:tie, :sit_out, :tie], 9) == row("rryy")
  expect weave(lines("4r 4b 4y"), [:tie, :tie, :tie], 5) == row("rrrrb")
}

test "only a knot that matches at its own position scores" {
  pattern = row("rrbbb")
  expect count_matches(pattern, pattern) == 5
  expect count_matches(row("rrrbb"), pattern) == 4
  expect count_matches(row("bbrrr"), pattern) == 0
  expect count_matches(row("r"), pattern) == 1
  expect count_matches([], pattern) == 0
}

test "a stretch ends where the color changes, or a line can hold no more" {
  expect stretches(row("rrbbbr")) == lines("2r 3b 1r")
  expect stretches(row("rrrrrr")) == lines("4r 2r")
  expect stretches([]).is_empty()
}

test "tying a row's stretches makes that row" (knots: List<Dye>) {
  var tied = List<Dye>()
  for line in stretches(knots) { tied = tie(tied, line, knots.size) }
  expect tied == knots
}
