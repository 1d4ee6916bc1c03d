// Each of a round's four seats is known by its place. The server asks `Round.seat` about one.
import ./limits { LoomIndex }

pub type Place = caller | loom(index: LoomIndex)

pub const all_places: [Place] = [:caller, :loom(0), :loom(1), :loom(2)]
