// Proofs that nobody is sent what their seat may not know. Each takes any two rounds that differ
// only in what's meant to be hidden from someone, and shows that they're sent the same board for
// both.
import ../share/limits { loom_count }
import ./board
import ./member_names { MemberNames }
import ./round { Round }

// What every member may know: the rug's size, the seats and who has had them, the song and who has
// answered it.
pub spec fn sound_alike(a: Round, b: Round) -> Bool {
  a.number == b.number
    and a.design.size == b.design.size
    and a.design.width == b.design.width
    and a.design.max_lines == b.design.max_lines
    and a.caller == b.caller
    and a.caller_taken_after == b.caller_taken_after
    and identical(a.pass_counts, b.pass_counts)
    and identical(a.hand_overs, b.hand_overs)
    and identical(a.song, b.song)
    and every i in 0..loom_count {
      a.looms[i].knotter == b.looms[i].knotter
        and a.looms[i].answers.size == b.looms[i].answers.size
    }
}

// The patterns can differ, and so can the hints and answers of every loom but the person's own.
// That covers someone with no seat too.
pub proof fn knotter_sees_only_their_own_loom(
  a: Round,
  b: Round,
  names: MemberNames,
  user_id: Str,
) {
  require sound_alike(a, b) and a.caller != :person(user_id)
  require every i in 0..loom_count {
    if a.looms[i].knotter == :person(user_id) {
      identical(a.design.rows[i].hints, b.design.rows[i].hints)
        and identical(a.looms[i].answers, b.looms[i].answers)
    }
  }

  claim board.for_person(a, names, user_id) == board.for_person(b, names, user_id)
}

// The hints can differ, and so can the answers to a line that some loom has yet to answer.
pub proof fn caller_sees_no_hint_or_early_answer(
  a: Round,
  b: Round,
  names: MemberNames,
  user_id: Str,
) {
  spec is_waiting = any loom in a.looms { loom.answers.size < a.song.size }
  spec shown = if is_waiting { a.song.size - 1 } else { a.song.size }

  require sound_alike(a, b) and a.caller == :person(user_id)
  require every i in 0..loom_count {
    identical(a.design.rows[i].pattern, b.design.rows[i].pattern)
      and identical(a.looms[i].answers[..shown], b.looms[i].answers[..shown])
  }

  claim board.for_person(a, names, user_id) == board.for_person(b, names, user_id)
}

// Either of the above, as it applies to this person.
pub spec fn look_alike(a: Round, b: Round, user_id: Str) -> Bool {
  is_waiting = any loom in a.looms { loom.answers.size < a.song.size }
  shown = if is_waiting { a.song.size - 1 } else { a.song.size }

  sound_alike(a, b) and every i in 0..loom_count {
    (if a.caller == :person(user_id) {
      identical(a.design.rows[i].pattern, b.design.rows[i].pattern)
        and identical(a.looms[i].answers[..shown], b.looms[i].answers[..shown])
    })
      and if a.looms[i].knotter == :person(user_id) {
        identical(a.design.rows[i].hints, b.design.rows[i].hints)
          and identical(a.looms[i].answers, b.looms[i].answers)
      }
  }
}

pub proof fn boards_are_alike(a: Round, b: Round, names: MemberNames, user_id: Str) {
  require look_alike(a, b, user_id)
  claim board.for_person(a, names, user_id) == board.for_person(b, names, user_id)

  if a.caller == :person(user_id) {
    caller_sees_no_hint_or_early_answer(a, b, names, user_id)
  } else {
    knotter_sees_only_their_own_loom(a, b, names, user_id)
  }
}
