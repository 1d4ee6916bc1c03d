import ../share/knots { lines, row }

// Reads hints such as "r..b.", where a dot is a knot that isn't known.
pub fn hints(letters: Str) -> List<Dye?> {
  List.filled_by(letters.size, i => if letters[i] == '.' { none } else { row(letters)[i] })
}

// A small design whose rounds can be worked out by hand. Its rows take six lines separately.
pub fn sample_design() -> Design {
  Design {
    size: :doormat,
    width: 5,
    max_lines: 5,
    rows: [
      Row { pattern: row("rrrbb"), hints: hints(".r..b") },
      Row { pattern: row("rrryy"), hints: hints("...y.") },
      Row { pattern: row("bbrrr"), hints: hints("b...r") },
    ],
    perfect_song: lines("3r 2b 2y 3r"),
  }
}

fn is_fair_after(change: fn(edit Design)) -> Bool {
  var design = sample_design()
  change(edit design)
  design.is_fair()
}

test "a fair design has three different rows of one length" {
  expect sample_design().is_fair()
  (loom, other) = each((0, 1), (1, 2), (0, 2))
  expect not is_fair_after(it => it.rows[loom] = copy it.rows[other])
  expect not is_fair_after(it => it.rows[loom].pattern = row("rrr"))
}

test "a fair design has too few lines to sing each row separately, but enough to finish" {
  expect is_fair_after(it => it.max_lines = 4)
  expect not is_fair_after(it => it.max_lines = each(3, 6))
  expect not is_fair_after(it => it.perfect_song = lines(each("3r 2b 2y", "2b 2y 3r 3r")))
}

test "a fair design's perfect song is in the rug's colors, or the caller couldn't sing it" {
  var design = sample_design()
  design.rows[1] = Row { pattern: row("rrrgg"), hints: hints("...g.") }
  design.perfect_song = lines("3r 2b 2g 3r")
  expect not design.is_fair()
  design.size = :runner
  expect design.is_fair()
}

test "a fair design has a few hints for each row, and they're true" {
  loom = each(0..3)
  expect not is_fair_after(it => it.rows[loom].hints = hints(each(".....", "..b..", "..r")))
  expect not is_fair_after(it => it.rows[0].hints = hints("rr..b"))
}

test "a dealt design has what its size promises" (size: RugSize, seed: u32) {
  var rng = random.new(seed)
  design = deal(size, edit rng)
  expect design.is_fair() and design.max_lines == size.max_lines
  expect design.perfect_song.size <= size.max_lines - 2
  for dealt in design.rows {
    expect dealt.pattern.size == size.width and dealt.pattern.all(dye => size.dyes().has(dye))
    expect dealt.hints.count(hint => hint is not none) == size.hint_count
    expect stretches(dealt.pattern).size == size.stretch_count

    var start = 0
    for stretch in stretches(dealt.pattern) {
      end = start + stretch.count
      expect stretch.count >= 2 and dealt.pattern.get(end) != stretch.dye
      expect dealt.hints[start..end].count(hint => hint is not none) <= 1
      start = end
    }
  }
}
