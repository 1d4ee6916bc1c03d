// Anyone can become a guest, and nothing slows down wrong codes. So there have to be enough that
// 100,000 guesses a second take ten years to find any one of 10,000 workshops.
pub const codes_needed = 100_000 * (10 * 365 * 24 * 3600) * 10_000

test "an invitation is too long to guess" {
  expect alphabet.size.pow(key(new_code()).size) >= codes_needed
}
