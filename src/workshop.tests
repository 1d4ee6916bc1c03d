// For tests of the saved rules, which need workshops that no mutation could make.
pub fn attic(member_ids: List<Text>, code: Str) -> Workshop {
  Workshop { name: "Attic", code, member_ids }
}

test "a workshop admits someone with its own invitation, and no other" {
  var workshop = attic(["ann"], "K7QM-2X9D")
  expect workshop.admit("mal", each("", "K7QM", "K7QM-2X9E")) fails e and e.kind is :not_found
  workshop.admit("bo", "k7qm 2x9d")
  expect workshop.member_ids == ["ann", "bo"]
}
