// An invitation is a code such as K7QM-2X9D-HT4B, which can be sent as a link or read out across a
// room.
import calls

pub const unknown = calls.not_found("No workshop has that invitation. Ask its host for a new one.")

// This leaves out the letters and digits that are mistaken for each other.
const alphabet = "ABCDEFGHJKMNPQRSTUVWXYZ23456789"

// Nothing limits wrong guesses, so its length is all that keeps a stranger out.
pub fn new_code() -> Text {
  "{random_letters(4)}-{random_letters(4)}-{random_letters(4)}"
}

fn random_letters(count: Size) -> Text {
  var letters = ""
  for _ in 0..count {
    letters.push_char(Char(alphabet[Random.below(alphabet.size)]))
  }

  letters
}

// What codes are compared by, so that case, spaces and the hyphen don't matter.
pub fn key(code: Str) -> Text { code.upper_ascii().replace("-", "").replace(" ", "") }

expect key(" k7qm 2x9d") == key("K7QM-2X9D")
expect key("K7QM-2X9E") != key("K7QM-2X9D")
