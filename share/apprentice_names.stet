// Each seat has its own apprentice.
pub const caller = "Lark"
pub const knotters: [Str] = ["Pip", "Wren", "Moss"]

pub fn in_full(name: Str) -> Text { "Apprentice {name}" }
