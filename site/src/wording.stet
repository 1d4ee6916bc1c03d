// Phrases that several views share.
import ../../share/apprentice_names
import ../../share/board_shape { Board, Player }
import ../../src/credits { Credit }

pub fn name_of(player: Player) -> Text {
  if player.is_you {
    "{player.name} (you)"
  } else if player.is_apprentice {
    apprentice_names.in_full(player.name)
  } else {
    copy player.name
  }
}

// Who played a seat, as in "Sam, then Apprentice Pip from line 9".
pub fn credit(credits: [Credit]) -> Text {
  credits
    .map(it => if it.from_line == 1 {
      name_of(it.player)
    } else {
      "{name_of(it.player)} from line {it.from_line}"
    })
    .join(", then ")
}

// Who the round is waiting for, as in "Waiting for Bo and Cy to answer."
pub fn waiting(board: Board) -> Text {
  names = board.knotters.filter(it => not it.has_answered).map(it => name_of(it.player))
  last = names.last() else return "Waiting for {name_of(board.seat(:caller).player)} to sing."
  others = names[..names.size - 1].join(", ")
  if others.is_empty() {
    "Waiting for {last} to answer."
  } else {
    "Waiting for {others} and {last} to answer."
  }
}

pub fn verdict(score: Int, out_of: Int) -> Str { verdict_for_percent(100 * score / out_of) }

table verdict_for_percent(percent: Int) -> Str {
  100     => "A masterpiece"
  90..=99 => "Fit for a palace"
  75..=89 => "It will sell at the bazaar"
  50..=74 => "Best kept under a table"
  else    => "The cat will love it"
}

expect verdict(33, 33) == "A masterpiece" and verdict(53, 54) == "Fit for a palace"

expect verdict(25, 33) == "It will sell at the bazaar"
  and verdict(24, 33) == "Best kept under a table"

expect verdict(16, 33) == "The cat will love it"
