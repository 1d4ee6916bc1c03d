// Each of a round's four seats is known by its place. Given one, `Round.seat` says all that the
// server knows of that seat, and `Board.seat` all that a member is shown.
import ./limits { LoomIndex }

pub type Place = caller | loom(index: LoomIndex)

pub const all_places: [Place] = [:caller, :loom(0), :loom(1), :loom(2)]
