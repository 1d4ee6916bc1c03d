// The shape of a board, which is all that one person is sent about a round that's under way.
// src/board.stet fills it in.
import ./knots { Answer, Dye, Line }
import ./limits { LoomIndex }
import ./rug_sizes { RugSize }
import ./seating { Place }

pub data Player { name: Text, is_you: Bool = false, is_apprentice: Bool = false }

pub data Knotter { player: Player, has_answered: Bool, times_passed: Int }

// Every member gets the same, apart from `sight`, `places_to_take` and who is marked as them.
pub data Board {
  round_number: Int,
  size: RugSize,
  max_lines: Int,
  song: List<Line>,
  caller: Player,
  is_caller_new: Bool,  // They took that seat after the latest line was sung.
  caller_times_passed: Int,
  knotters: List<Knotter>,
  sight: Sight,
  places_to_take: List<Place>,
}

// ## Seats

pub data ShownSeat { player: Player, times_passed: Int, is_awaited: Bool }

// A board is sent with the caller's seat in loose fields, as tabs that are already open expect.
pub fn Board.seat(self, place: Place) -> ShownSeat {
  :loom(index) = place else {
    is_awaited = @is_callers_turn()
    return ShownSeat { player: @caller, times_passed: @caller_times_passed, is_awaited }
  }

  Knotter { player, times_passed, has_answered } = @knotters[index]
  ShownSeat { player, times_passed, is_awaited: not has_answered }
}

pub fn Board.is_callers_turn(self) -> Bool { @knotters.all(knotter => knotter.has_answered) }

// ## What a seat shows

// A loom as the caller sees it, after the last line that everyone has answered.
pub data WatchedLoom { pattern: List<Dye>, knots: List<Dye>, answers: List<Answer> }

// A loom as its own knotter sees it.
pub data OwnLoom { index: LoomIndex, hints: List<Dye?>, knots: List<Dye>, answers: List<Answer> }

pub type Sight = caller(looms: List<WatchedLoom>) | knotter(loom: OwnLoom) | listener
