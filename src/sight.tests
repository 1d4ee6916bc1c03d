import ../share/knots { Dye, row }
import ./design { hints }
import ./round { played }

fn knots_that_ann_sees(turns: Str) -> List<List<Dye>> {
  :caller(looms) = of_person(played(turns), "ann") else panic("Ann is the caller")
  looms.map(loom => copy loom.knots)
}

test "the caller sees a line's results only once everyone has answered it" {
  expect knots_that_ann_sees("") == [[], [], []]
  expect knots_that_ann_sees("3r:tt- 2b:t.t") == [row("rrr"), row("rrr"), []]
  expect knots_that_ann_sees("3r:tt- 2b:t-t") == [row("rrrbb"), row("rrr"), row("bb")]
}

test "a knotter sees their own hints, and their own knots at once" {
  own = OwnLoom { index: 2, hints: hints("b...r"), knots: row("bb"), answers: [:sit_out, :tie] }
  expect of_person(played("3r:tt- 2b:..t"), "di") == :knotter(own)
}

test "someone with no seat sees no loom" { expect of_person(played("3r:tt-"), "ed") is :listener }
