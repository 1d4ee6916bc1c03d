// Knots as they're drawn. Each color has a shape too, for people who can't tell the colors apart.
import icons { Icon }
import ../../share/knots { Dye, Line, stretches, tie }

// `coming` is a knot that would be there if a line were tied, and `passed` is a part of a pattern
// that its loom has already covered.
pub type Look = plain | coming | wrong | passed

pub view Knot(dye: Dye, look: Look = :plain) {
  <span class="knot" data-dye={dye.name} data-look={look.name}>
    match dye {
      :red => <Icon name={icons.diamond}/>
      :blue => <Icon name={icons.circle}/>
      :gold => <Icon name={icons.star}/>
      :green => <Icon name={icons.triangle}/>
      :white => <Icon name={icons.square}/>
    }
  </span>
}

pub view LineKnots(line: Line) {
  <span class="line-knots" aria-hidden="true">
    for _ in 0..line.count { <Knot dye={line.dye}/> }
  </span>
}

// The first `passed` knots are dimmed.
pub view PatternRow(pattern: List<Dye>, passed: Int = 0) {
  <div class="knots pattern" role="img" aria-label="Pattern: {in_words(pattern)}">
    for i, dye in pattern key i {
      <Knot dye={dye} look={if i < passed { :passed } else { :plain }}/>
    }
  </div>
}

pub view HintRow(hints: List<Dye?>) {
  <div class="knots hints" role="img" aria-label="Hints: {hints_in_words(hints)}">
    for i, hint in hints key i {
      if hint is some(dye) { <Knot dye={dye}/> } else { <span class="gap">"?"</span> }
    }
  </div>
}

// The knots on a loom, followed by those that `coming` would add. Any that differ from `pattern`
// are crossed out, so it's left empty for someone who doesn't know it.
pub view LoomRow(knots: List<Dye>, width: Size, coming: Line? = none, pattern: List<Dye> = []) {
  live shown = if coming is some(line) { tie(knots, line, width) } else { copy knots }

  <div class="knots woven" role="img" aria-label="Loom: {in_words(knots)}">
    for i in 0..width {
      if @shown.get(i) is some(dye) {
        is_wrong = pattern.get(i) is some(wanted) and wanted != dye
        look: Look = if i >= knots.size { :coming } else if is_wrong { :wrong } else { :plain }
        <Knot key={look} dye={dye} look={look}/>
      } else {
        <span class="gap"></span>
      }
    }
  </div>
}

pub view Ruler(width: Size) {
  <div class="knots ruler" aria-hidden="true">
    for position in 1..=width { <span>"{position}"</span> }
  </div>
}

fn in_words(knots: [Dye]) -> Text {
  if knots.is_empty() { "no knots" } else { stretches(knots).map(line => line.words()).join(", ") }
}

fn hints_in_words(hints: [Dye?]) -> Text {
  var known = List<Text>()
  for i, hint in hints {
    if hint is some(dye) { known.push("knot {i + 1} of {hints.size} is {dye.name}") }
  }

  known.join(", ")
}
