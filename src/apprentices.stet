// Apprentices play the seats that no person has. They choose from what that seat may know, and with
// no luck, so that people can learn their ways.
import ../share/board_shape { OwnLoom, WatchedLoom }
import ../share/knots { Answer, Dye, Line, max_count, stretches }
import ../share/limits { loom_count }
import ./apprentice_sight { moved_by_sight }
import ./round { Holder, Round }
import ./sight

// Makes the apprentices' moves, until the round is waiting for a person or is finished. It never
// fails, since the player whose move came before would be sent the refusal.
pub fn play(edit round: Round) fails nothing {
  claim only_apprentices_moved(old round, round)
  claim moved_by_sight(old round, round)

  // Nobody is left waiting for an apprentice.
  claim apprentices_have_answered(round)
  claim not (round.caller is :apprentice and round.is_under_way() and round.all_have_answered())

  answer_line(edit round)
  while round.seat(:caller).holder is :apprentice
      and round.is_under_way()
      and round.all_have_answered() {
    invariant only_apprentices_moved(old round, round) and moved_by_sight(old round, round)
    invariant apprentices_have_answered(round)

    line = choose_line(sight.watched_looms(round))
    round.sing(round.song.size + 1, line) catch _ { panic("a fair pattern is in the rug's colors") }
    answer_line(edit round)
  }
}

fn answer_line(edit round: Round) {
  claim only_apprentices_moved(old round, round) and moved_by_sight(old round, round)
  claim round.song == old round.song and apprentices_have_answered(round)

  for loom in 0..loom_count {
    invariant only_apprentices_moved(old round, round) and moved_by_sight(old round, round)
    invariant round.song == old round.song
    invariant every i in 0..loom {
      round.looms[i].knotter is not :apprentice or round.has_answered(i)
    }

    if round.seat(:loom(loom)).holder is :apprentice and not round.has_answered(loom) {
      answer = choose_answer(sight.own_loom(round, loom), round.song)
      round.answer(loom, round.song.size, answer) catch _ { panic("the line is waiting for it") }
    }
  }
}

spec fn apprentices_have_answered(round: Round) -> Bool {
  every loom in round.looms {
    loom.knotter is not :apprentice or loom.answers.size == round.song.size
  }
}

pub spec fn only_apprentices_moved(was: Round, now: Round) -> Bool {
  now.number == was.number
    and identical(now.design, was.design)
    and now.is_called_off == was.is_called_off
    and identical(now.hand_overs, was.hand_overs)
    and identical(now.pass_counts, was.pass_counts)
    and now.caller == was.caller
    and only_apprentice_added(was.caller, was.song, now.song)
    and every i in 0..loom_count {
      now.looms[i].knotter == was.looms[i].knotter
        and only_apprentice_added(was.looms[i].knotter, was.looms[i].answers, now.looms[i].answers)
    }
}

spec fn only_apprentice_added<T: Equal>(holder: Holder, was: [T], now: [T]) -> Bool {
  was.size <= now.size
    and now[..was.size] == was
    and (holder is :apprentice or now.size == was.size)
}

// ## Knotting

pub fn choose_answer(loom: OwnLoom, song: [Line]) -> Answer {
  line = song.last() else return :sit_out
  ahead = loom.hints[loom.knots.size..]
  reached = ahead[..min(line.count, ahead.size)].filter_map(hint => hint)
  if ahead.is_empty() or reached.any(dye => dye != line.dye) { return :sit_out }
  if not reached.is_empty() { return :tie }

  // No hint says whether this line is theirs. A caller who repeats one must mean someone to tie it.
  is_repeated = song.size >= 2 and song[song.size - 2] == line and loom.answers.last() == :sit_out
  is_new_color = loom.knots.last() != line.dye
  has_no_hint_near = ahead[..min(max_count, ahead.size)].all(hint => hint is none)
  if is_repeated or (is_new_color and has_no_hint_near) { :tie } else { :sit_out }
}

// ## Calling

// Sings whichever loom's next stretch leaves the shortest song to finish all three.
pub fn choose_line(looms: [WatchedLoom]) -> Line {
  left = looms.map(loom => stretches(loom.pattern[loom.knots.size..]))
  wanted = left.filter_map(lines => lines.first())
  wanted.min_by(line => lines_to_finish(after_line(left, line)))
    else panic("a round is finished once every row is full")
}

fn after_line(left: [List<Line>], line: Line) -> List<List<Line>> {
  left.map(lines => if lines.first() == line { copy lines[1..] } else { copy lines })
}

// The length of the shortest song that has each loom's lines in order. A loom has only a few
// lines left, so there are at most a few hundred ways for the three to stand.
fn lines_to_finish(left: List<List<Line>>) -> Int {
  var reached = Set.of([left]), length = 0
  while not reached.any(state => state.all(lines => lines.is_empty())) {
    var next = Set<List<List<Line>>>()
    for state in reached {
      for line in state.filter_map(lines => lines.first()) { next.add(after_line(state, line)) }
    }

    reached = next
    length += 1
  }

  length
}
