// One round of the game: who sits where, what has been sung, and how each loom has answered. The
// knots aren't saved, since they follow from the song and the answers.
import calls
import server/store
import ../share/knots { Answer, Dye, Line, count_matches, weave }
import ../share/limits { LoomIndex, loom_count }
import ../share/seating { Place }
import ./design { Design }
import ./member_names { MemberNames }

// ## Seats
// `Round.seat` takes a `Place`, and gives all that there is to know about the seat there.
//
// The saved data has no such record. It keeps the caller's seat in the round's own fields, a
// knotter's in a `Loom`, and all four counts in `pass_counts`. Outside this file, only claims and
// proofs name those, since they're about just what's saved.

pub type Holder = person(id: Text) | apprentice

pub data Seat {
  holder: read Holder,

  // How many lines have been sung or answered from it, by anyone.
  lines_played: Size,

  // How many had been when its holder took it from an apprentice. It's none if they didn't.
  taken_after: Size?,

  // How often it has changed hands.
  times_passed: Int,
}

// ## What's saved

pub data Loom { knotter: Holder, answers: List<Answer> = [], taken_after: Size? = none }

// A person whose seat passed to an apprentice, after it had sung or answered `lines_played` lines.
// Their name is kept here, since they may have left by the time that the rug is finished.
pub data HandOver {
  place: Place,
  user_id: Text,
  name: Text,
  lines_played: Size,
  taken_after: Size? = none,
}

// No loom is ever more than a line behind the song, which is to say that the next line waits until
// all have answered. Only this file can write the fields, so every move is made by `sing` or
// `answer`, and main.stet says who may call those.
pub type Round {
  pub readonly number: Int,
  pub readonly design: Design,
  pub readonly caller: Holder,
  pub readonly looms: [Loom; loom_count],
  pub readonly song: List<Line> = [],
  pub readonly is_called_off: Bool = false,
  pub readonly hand_overs: List<HandOver> = [],
  pub readonly caller_taken_after: Size? = none,
  pub readonly pass_counts: [Int; loom_count + 1] = [0, 0, 0, 0],  // by `position`
}
  where song.size <= design.max_lines
    and song.size - 1 <= looms[0].answers.size <= song.size
    and song.size - 1 <= looms[1].answers.size <= song.size
    and song.size - 1 <= looms[2].answers.size <= song.size
    and nobody_sits_twice(caller, looms[0].knotter, looms[1].knotter, looms[2].knotter)

pub Round is store.Row

fn position(place: Place) -> Int {
  if place is :loom(index) { index + 1 } else { 0 }
}

fn nobody_sits_twice(a: Holder, b: Holder, c: Holder, d: Holder) -> Bool {
  (a is :apprentice or (a != b and a != c and a != d))
    and (b is :apprentice or (b != c and b != d))
    and (c is :apprentice or c != d)
}

// The friends who aren't the caller each get a loom, and apprentices get the rest.
pub fn Round.new(number: Int, take design: Design, caller: Holder, member_ids: [Text]) -> Round {
  if caller is :person(caller_id) and not member_ids.has(caller_id) {
    fail calls.invalid("That person has left the workshop. Pick another caller.")
  }

  knotter_ids = member_ids.filter(member_id => caller != :person(member_id))
  if knotter_ids.size > loom_count {
    fail calls.invalid("There are four of you and three looms, so one of you has to call.")
  }

  looms = [new_loom(knotter_ids, 0), new_loom(knotter_ids, 1), new_loom(knotter_ids, 2)]
  Round { number, design, caller, looms }
}

fn new_loom(knotter_ids: [Text], index: LoomIndex) -> Loom {
  Loom { knotter: if knotter_ids.get(index) is some(id) { :person(id) } else { :apprentice } }
}

// ## How it stands

pub fn Round.seat(self, place: Place) -> Seat {
  times_passed = @pass_counts[position(place)]
  match place {
    :caller => Seat {
      holder: @caller,
      lines_played: @song.size,
      taken_after: @caller_taken_after,
      times_passed,
    }
    :loom(index) => Seat {
      holder: @looms[index].knotter,
      lines_played: @looms[index].answers.size,
      taken_after: @looms[index].taken_after,
      times_passed,
    }
  }
}

// The game and its saved rules both go by `seat`, so a slip there would fool them both.
pub proof fn seats_are_as_saved(round: Round, index: LoomIndex) {
  spec (caller, knotter) = (round.seat(:caller), round.seat(:loom(index)))

  claim caller.holder == round.caller
    and caller.lines_played == round.song.size
    and caller.taken_after == round.caller_taken_after
    and caller.times_passed == round.pass_counts[0]
  claim knotter.holder == round.looms[index].knotter
    and knotter.lines_played == round.looms[index].answers.size
    and knotter.taken_after == round.looms[index].taken_after
    and knotter.times_passed == round.pass_counts[index + 1]
}

// The caller whom the host picked, even if that seat has passed since. If the first person in it
// had to take it, that was an apprentice.
pub fn Round.picked_caller(self) -> Holder {
  if @hand_overs.first_where(it => it.place is :caller) is some(first) {
    return if first.taken_after is none { :person(first.user_id) } else { :apprentice }
  }

  if @caller_taken_after is none { copy @caller } else { :apprentice }
}

pub fn Round.place_of(self, user_id: Str) -> Place? {
  if @caller == :person(user_id) { :caller } else { :loom(try @loom_of(user_id)) }
}

pub fn Round.loom_of(self, user_id: Str) -> LoomIndex? {
  claim if result is some(loom) {
    @looms[loom].knotter == :person(user_id)
  } else {
    every loom in @looms { loom.knotter != :person(user_id) }
  }

  for loom in 0..loom_count {
    if @looms[loom].knotter == :person(user_id) { return loom }
  }

  none
}

pub fn Round.has_answered(self, loom: LoomIndex) -> Bool { @looms[loom].answers.size == @song.size }

pub fn Round.all_have_answered(self) -> Bool {
  @has_answered(0) and @has_answered(1) and @has_answered(2)
}

pub fn Round.knots(self, loom: LoomIndex) -> List<Dye> {
  weave(@song, @looms[loom].answers, @design.width)
}

fn Round.is_full(self, loom: LoomIndex) -> Bool { @knots(loom).size == @design.width }

pub fn Round.is_finished(self) -> Bool {
  are_all_full = @is_full(0) and @is_full(1) and @is_full(2)
  @all_have_answered() and (@song.size == @design.max_lines or are_all_full)
}

pub fn Round.is_under_way(self) -> Bool { not @is_called_off and not @is_finished() }

// A round is finished once its last line has been answered, or sooner if all three rows are full.
pub proof fn round_ends_when_it_should(round: Round) {
  spec width = round.design.width
  spec is_waiting = any loom in round.looms { loom.answers.size < round.song.size }
  spec has_lines_left = round.song.size < round.design.max_lines
  spec has_room = any loom in round.looms { weave(round.song, loom.answers, width).size < width }

  claim round.is_finished() == not (is_waiting or (has_lines_left and has_room))
  claim round.is_under_way() == not (round.is_called_off or round.is_finished())

  // It's never stuck, with no answer to wait for and no line to sing.
  claim if round.is_under_way() { is_waiting or has_lines_left }
}

pub fn Round.row_score(self, loom: LoomIndex) -> Int {
  count_matches(@knots(loom), @design.rows[loom].pattern)
}

pub fn Round.score(self) -> Int {
  claim result == @matching_positions(0) + @matching_positions(1) + @matching_positions(2)
  claim 0 <= result <= @best_possible_score()

  // Friends who make every row get full marks, and nobody else does.
  claim if every row in @design.rows { row.pattern.size == @design.width } {
    (result == @best_possible_score())
      == every loom in 0..loom_count { @knots(loom) == @design.rows[loom].pattern }
  }

  @row_score(0) + @row_score(1) + @row_score(2)
}

// Only a position that has a knot is counted, so an empty one scores nothing.
spec fn Round.matching_positions(self, loom: LoomIndex) -> Int {
  knots = weave(@song, @looms[loom].answers, @design.width)
  pattern = @design.rows[loom].pattern
  range_list(0, min(knots.size, pattern.size)).count(i => knots[i] == pattern[i])
}

pub fn Round.best_possible_score(self) -> Int { loom_count * @design.width }

// ## Moves
// Each names the line that it's for, counting from 1. Otherwise one from a screen that's out of
// date could count for a line that its player has never seen.

pub fn Round.sing(edit self, line_number: Int, line: Line) {
  claim succeeds
    == (old @is_under_way()
      and old @all_have_answered()
      and line_number == old @song.size + 1
      and @design.size.dyes().has(line.dye))
  claim if fails { self == old self } else { @song == old @song + [line] }

  // No knotter is ever passed over, and the caller never gets an extra line.
  claim if succeeds {
    every loom in @looms { loom.answers.size == old @song.size }
  }

  claim @song.size <= @design.max_lines

  @check_under_way()
  if line_number != @song.size + 1 {
    fail calls.invalid("The song has moved on since you chose that line. Look at the looms again.")
  }

  if not @all_have_answered() {
    fail calls.invalid("Wait until all three looms have answered.")
  }

  if not @design.size.dyes().has(line.dye) {
    fail calls.invalid("There's no {line.dye.name} in this rug.")
  }

  @song.push(line)
}

pub fn Round.answer(edit self, loom: LoomIndex, line_number: Int, answer: Answer) {
  claim succeeds
    == (old @is_under_way() and line_number == @song.size and not old @has_answered(loom))
  claim if fails {
    self == old self
  } else {
    @looms[loom].answers == old @looms[loom].answers + [answer]
  }

  @check_under_way()
  if not (1 <= line_number <= @song.size) { fail calls.invalid("That line hasn't been sung.") }
  if line_number <= @looms[loom].answers.size {
    fail calls.invalid("You've already answered that line, and an answer can't be taken back.")
  }

  @looms[loom].answers.push(answer)
}

// ## When someone can't go on, or comes late

pub fn Round.hand_to_apprentice(edit self, place: Place, names: MemberNames) {
  // The proofs of the saved rules are too slow without these claims, and those of `set_seat`.
  claim succeeds == old @is_under_way()
  claim @number == old @number and @is_called_off == old @is_called_off
  claim identical(@design, old @design) and identical(@song, old @song)
  claim @caller == if succeeds and place is :caller { :apprentice } else { old @caller }
  claim every i in 0..loom_count {
    identical(@looms[i].answers, old @looms[i].answers)
      and @looms[i].knotter
        == if succeeds and place == :loom(i) { :apprentice } else { old @looms[i].knotter }
  }

  claim if succeeds and old @seat(place).holder is not :apprentice {
    is_counted(old @pass_counts, @pass_counts, place)
  } else {
    identical(@pass_counts, old @pass_counts)
  }

  @check_under_way()
  Seat { holder: :person(user_id), lines_played, taken_after, .. } = @seat(place) else return
  name = member_names.of_member(names, user_id)
  passed = HandOver { place, user_id, name, lines_played, taken_after }
  record(edit @hand_overs, passed)
  @set_seat(place, :apprentice, none)
}

// One that says nothing new is left out, or someone could make a round as large as they liked, by
// sitting down and getting up.
fn record(edit hand_overs: List<HandOver>, take passed: HandOver) {
  spec was = old hand_overs
  claim was.size <= hand_overs.size and identical(hand_overs[..was.size], was[..])
  claim hand_overs.any(it => it.place == old passed.place and it.user_id == old passed.user_id)

  has_moved = passed.taken_after != passed.lines_played
  is_known = hand_overs.any(it => it.place == passed.place and it.user_id == passed.user_id)
  if has_moved or not is_known { hand_overs.push(passed) }
}

pub fn Round.take_seat(edit self, place: Place, user_id: Str) {
  require @place_of(user_id) is none

  @check_under_way()
  if @seat(place).holder is not :apprentice { fail calls.invalid("Someone else has that seat.") }
  @set_seat(place, :person(user_id), @seat(place).lines_played)
}

fn Round.set_seat(edit self, place: Place, holder: Holder, taken_after: Size?) {
  claim @number == old @number and @is_called_off == old @is_called_off
  claim identical(@design, old @design) and identical(@song, old @song)
  claim identical(@hand_overs, old @hand_overs)
  claim @caller == if place is :caller { holder } else { old @caller }
  claim @caller_taken_after == if place is :caller { taken_after } else { old @caller_taken_after }
  claim every i in 0..loom_count {
    identical(@looms[i].answers, old @looms[i].answers)
      and @looms[i].knotter == if place == :loom(i) { holder } else { old @looms[i].knotter }
  }

  claim is_counted(old @pass_counts, @pass_counts, place)

  match place {
    :caller => (@caller, @caller_taken_after) = (holder, taken_after)
    :loom(index) => (@looms[index].knotter, @looms[index].taken_after) = (holder, taken_after)
  }

  @pass_counts[position(place)] += 1
}

spec fn is_counted(was: [Int; loom_count + 1], now: [Int; loom_count + 1], place: Place) -> Bool {
  every i in 0..=loom_count {
    now[i] == was[i] + (if i == position(place) { 1 } else { 0 })
  }
}

pub fn Round.call_off(edit self) {
  @check_under_way()
  @is_called_off = true
}

fn Round.check_under_way(self) {
  if @is_called_off { fail calls.invalid("The host has called that round off.") }
  if @is_finished() { fail calls.invalid("That round is finished.") }
}
