// Phrases that several views share.
import ../../src/board { Board, Player }

pub fn name_of(player: Player) -> Text {
  if player.is_you {
    "{player.name} (you)"
  } else if player.is_apprentice {
    "Apprentice {player.name}"
  } else {
    copy player.name
  }
}

// Who the round is waiting for, as in "Waiting for Bo and Cy to answer."
pub fn waiting(board: Board) -> Text {
  names = board.knotters.filter(it => not it.has_answered).map(it => name_of(it.player))
  last = names.last() else return "Waiting for {name_of(board.caller)} to sing."
  others = names[..names.size - 1].join(", ")
  if others.is_empty() {
    "Waiting for {last} to answer."
  } else {
    "Waiting for {others} and {last} to answer."
  }
}
