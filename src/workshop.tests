// For tests of the saved rules, which need workshops that no mutation could make.
pub fn attic(member_ids: List<Text>, code: Str) -> Workshop {
  Workshop { name: "Attic", code, member_ids }
}

pub fn hosted_by(workshop: Workshop, host_id: Str) -> Workshop {
  Workshop { ..workshop, chosen_host: host_id }
}

pub fn renamed(take workshop: Workshop, id: Str, name: Str) -> Workshop {
  workshop.saved_names[id] = name
  workshop
}

test "a workshop admits someone with its own invitation, and no other" {
  var workshop = attic(["ann"], "K7QM-2X9D")
  expect workshop.admit("mal", each("", "K7QM", "K7QM-2X9E"), Names()) fails e
    and e.kind is :not_found
  workshop.admit("bo", "k7qm 2x9d", Names())
  expect workshop.member_ids == ["ann", "bo"]
}

test "a request can be taken up from the very moment that it's two minutes old" {
  var workshop = attic(["ann", "bo"], "K7QM-2X9D")
  asked_at = Moment.epoch()
  workshop.ask_to_host("bo", asked_at)
  expect workshop.take_over("bo", asked_at + each(-1h, 0s, 119_999ms)) fails _
  workshop.take_over("bo", asked_at + each(120s, 876_000h))
  expect workshop.host_id() == "bo"
}

// Anyone can become a guest, and nothing slows down wrong codes. So there have to be enough that
// 100,000 guesses a second take ten years to find any one of 10,000 workshops.
const codes_needed = 100_000 * (10 * 365 * 24 * 3600) * 10_000

// This counts the letters that really turn up, so padding or a poor source of chance would fail it.
test "however a workshop gets its invitation, there are too many like it to guess" {
  is_changed = each(false, true)
  keys = List.filled_by(2000, _ => {
    var workshop = Workshop("Attic", "ann", Names())
    if is_changed { workshop.change_invitation() }
    invitation.key(workshop.code)
  })

  var possible: i128 = 1
  for position in 0..keys[0].size { possible *= Set.of(keys.map(it => it[position])).size }
  expect possible >= codes_needed and Set.of(keys).size == keys.size
}
