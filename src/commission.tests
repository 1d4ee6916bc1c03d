const friends: List<Text> = ["ann", "bo", "cy", "di"]

fn weave_next(edit commission: Commission, score: Int, caller: Holder = :apprentice) {
  size = commission.next_size() else panic("every place is filled")
  commission.fill(Woven { round_number: next_round(commission), size, score, caller })
}

fn next_round(commission: Commission) -> Int { (commission.last_round else 0) + 1 }

// Takes steps such as "33 aside off 28 quit", in which a number is a rug's score.
pub fn taken(steps: Str, kind: CommissionKind = :inn) -> Commission {
  var commission = Commission(1, kind)
  for step in steps.words() {
    match step {
      "aside" => commission.set_aside()
      "off" => commission.call_off(next_round(commission))
      "quit" => commission.give_up()
      else => weave_next(edit commission, step.to_int() else never)
    }
  }

  commission
}

fn ending(steps: Str, kind: CommissionKind) -> (Int, Outcome?) {
  commission = taken(steps, kind: kind)
  (commission.total(), commission.outcome())
}

test ending {
  "", :inn                       => (0, none)
  "33 28 36 38", :inn            => (135, :delivered)
  "33 28 36 37", :inn            => (134, none)
  "33 28 36 37 quit", :inn       => (134, :fell_short)
  "33 28 36 37 aside", :inn      => (97, none)
  "33 28 36 37 aside 30", :inn   => (127, :fell_short)
  "33 28 36 37 aside 38", :inn   => (135, :delivered)
  "33 28 36 37 aside off", :inn  => (97, :fell_short)
  "33 28 36 37 aside quit", :inn => (97, :given_up)
  "33 quit", :inn                => (33, :given_up)
  "off off off off", :inn        => (0, none)
  "off off off off off", :inn    => (0, :fell_short)
  "31 off 40 off 54", :merchant  => (125, :fell_short)
  "33 42 42 41", :merchant       => (158, :delivered)
  "off 33 42 42 40", :merchant   => (157, :fell_short)
  "40 50 aside off", :sultan     => (40, none)
  "42 54 54 40", :sultan         => (190, :delivered)
  "42 54 54 39", :sultan         => (189, none)
}

test "there's one second chance, and setting aside takes a rug" {
  expect taken("aside") fails e and e.message == "This commission has no rug to set aside."
  expect taken(each("33 aside aside", "33 aside 30 aside", "33 off aside", "off off aside")) fails e
    and e.message == "The second chance is spent."
}

fn within_reach(steps: Str) -> Bool { taken(steps).is_within_reach() }

// The inn allows 15 wrong knots.
test within_reach {
  ""            => true
  "0"           => true
  "off 18"      => true
  "off 17"      => false
  "18 0"        => true
  "17 33"       => false
  "off off"     => false
  "33 28 36 37" => true
  "33 28 31 42" => false
}

// Tries every way to go on with perfect rugs.
fn can_deliver(commission: Commission) -> Bool {
  if commission.outcome() is some(outcome) { return outcome is :delivered }
  var woven = copy commission, retried = copy commission
  if commission.next_size() is some(size) {
    weave_next(edit woven, 3 * size.width)
    if can_deliver(woven) { return true }
  }

  retried.set_aside() catch _ { return false }
  can_deliver(retried)
}

type Slips = Int where 0 <= it <= 16
type Step = weave(Slips) | call_off | set_aside

test "the goal is within reach just when some play delivers" (
  kind: CommissionKind,
  steps: List<Step>,
) {
  var commission = Commission(1, kind)
  for step in steps {
    if not commission.is_open() { break }
    match (step, commission.next_size()) {
      (:weave(slips), some(size)) => weave_next(edit commission, 3 * size.width - slips)
      (:call_off, some(_)) => commission.call_off(next_round(commission))
      else => commission.set_aside() catch _ {}
    }

    expect commission.is_within_reach() == can_deliver(commission)
  }
}

test "the turn goes to whoever has called least, and in a tie to whoever has been there longest" {
  var commission = Commission(1, :inn)
  for friend in friends {
    expect commission.next_caller(friends) == friend
    weave_next(edit commission, 20, caller: :person(friend))
  }

  // Di's rug is set aside, but she did call it.
  commission.set_aside()
  expect commission.next_caller(friends) == "ann"
  expect commission.next_caller(["di", "cy"]) == "di"
  expect commission.next_caller(["ann", "di", "eve", "fay"]) == "eve"
}

// For tests of the saved rules, which need commissions that no mutation could make.
pub fn with_places(commission: Commission, places: List<Woven?>) -> Commission {
  Commission { ..commission, places }
}

pub fn with_chance(commission: Commission, second_chance: SecondChance) -> Commission {
  Commission { ..commission, second_chance }
}

pub fn with_goal(commission: Commission, goal: Int) -> Commission {
  Commission { ..commission, goal }
}
