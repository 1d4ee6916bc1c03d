// What the server saves, and the rules that every change has to follow. Rows are held in memory,
// and each change is synced to a log on disk before the reply is sent.
import server/members
import server/private_rows { Private }
import server/saved_state
import server/store
import ./commission { Commission, CommissionIndexes }
import ./commission_rules { Change, has_ended }
import ./member_names { MemberNames }
import ./round { Round }
import ./round_rules
import ./workshop { Workshop, WorkshopIndexes }
import ./workshop_rules

pub type UserName = Text
  where not it.is_blank() and it.char_count() <= 30, "Enter a name of up to 30 characters."

// By user id. Others are shown `Workshop.member_names`, which are made from these.
pub type Names = store.Table<Text, UserName>

// Every member may see all of a rug, so a round with secrets left in it can't be one. `names`
// are the members' as it was finished, or none if that was before twins were numbered.
pub data Rug { round: Round, finished_at: Moment, names: MemberNames? = none }
  where round.is_finished()

pub type State {
  pub names: Names = store.Table(),
  pub workshops: store.Table<Text, Workshop, store.InMemory, WorkshopIndexes> = store.Table(),

  // Each workshop's latest round, under the workshop's id. All of the game's secrets are here.
  pub rounds: store.Table<Text, Private<Round>> = store.Table(),

  // By the workshop's id and the round's number.
  pub rugs: store.Table<(Text, Int), Rug> = store.Table(),

  // Each workshop's latest commission, open or ended, under the workshop's id.
  pub commissions: store.Table<Text, Commission> = store.Table(),

  // A copy of each that has ended, by the workshop's id and the commission's number.
  pub ended_commissions: store.Table<(Text, Int), Commission, store.InMemory, CommissionIndexes> =
    store.Table(),
}

pub State is store.Tables

pub const database = saved_state.Database<State>.new()

// Users are guests, or sign in with an email address that they've shown is theirs. Their session is
// in a cookie.
pub const store_options: saved_state.Options = saved_state.Options {
  members: members.Options { token_transport: :cookie, names: :confirmed_emails },
}

pub State is saved_state.Stored {
  keeps_members = true
  keeps_jobs = true

  // This runs after every change, and if a rule is broken, nothing is saved. Each is also proved
  // for every mutation, including any that's added later.
  fn rules(before: State, after: State, edit tx: saved_state.Tx) {
    State { names, workshops, rounds, rugs, commissions, ended_commissions } = after

    only_own_name = names.all_changes(before.names, (id, _, _) => id == tx.user_id)
    kept_names = tx.keeps_rule("nobody sets someone else's name", only_own_name)
    proved require kept_names

    // An account's name counts too, since older workshops and rugs are shown by those.
    names_are_fixed = names.all_changes(before.names, (_, was, _) => was is none)
      and workshops.all_changes(
        before.workshops,
        (_, was, now) => workshop_rules.keeps_names(was, now),
      )

    kept_spellings = tx.keeps_rule("nobody's name changes", names_are_fixed)
    proved require kept_spellings

    joins_freely = workshops.all_changes(before.workshops, (_, was, now) => {
      workshop_rules.adds_only(tx.user_id, was, now)
    })

    kept_joining = tx.keeps_rule("nobody is put in a workshop by someone else", joins_freely)
    proved require kept_joining

    stays_freely = workshops.all_changes(before.workshops, (_, was, now) => {
      workshop_rules.leaves_others_to_host(tx.user_id, was, now)
    })

    kept_leaving = tx.keeps_rule("only the host removes someone else", stays_freely)
    proved require kept_leaving

    in_order =
      workshops.all_changes(before.workshops, (_, was, now) => workshop_rules.keeps_order(was, now))
    kept_order = tx.keeps_rule("the members stay in the order that they joined", in_order)
    proved require kept_order

    host_invites = workshops.all_changes(before.workshops, (_, was, now) => {
      workshop_rules.leaves_invitation_to_host(tx.user_id, was, now)
    })

    kept_invitation = tx.keeps_rule("only the host changes the invitation", host_invites)
    proved require kept_invitation

    shuts_out = workshops.all_changes(before.workshops, (_, was, now) => {
      workshop_rules.shuts_out_the_removed(tx.user_id, was, now)
    })

    kept_out = tx.keeps_rule("removing someone changes the invitation", shuts_out)
    proved require kept_out

    host_stays = workshops.all_changes(before.workshops, (_, was, now) => {
      workshop_rules.keeps_host(tx.user_id, tx.now, was, now)
    })

    kept_host = tx.keeps_rule(
      "a host stays until they leave, agree or are silent for two minutes",
      host_stays,
    )
    proved require kept_host

    asks_truly = workshops.all_changes(before.workshops, (_, was, now) => {
      workshop_rules.dates_requests_truly(tx.user_id, tx.now, was, now)
    })

    kept_asking =
      tx.keeps_rule("a request to host is a member's own, and keeps its true time", asks_truly)
    proved require kept_asking

    requests_end = workshops.all_changes(before.workshops, (_, was, now) => {
      workshop_rules.ends_requests(tx.user_id, was, now)
    })

    kept_requests =
      tx.keeps_rule("a request stands until its asker or the host ends it, or goes", requests_end)
    proved require kept_requests

    starts_fairly = rounds.all_changes(before.rounds, (id, was, now) => {
      round_rules.starts_fairly(tx.user_id, before.workshops.get(id), opened(was), opened(now))
    })

    kept_starts = tx.keeps_rule(
      "only the host starts the next round, one at a time, with a fair design",
      starts_fairly,
    )
    proved require kept_starts

    keeps_past = within_rounds(before, after, (_, was, now) => round_rules.keeps_past(was, now))

    kept_past = tx.keeps_rule("a pattern, a line or an answer is never changed", keeps_past)
    proved require kept_past

    own_moves = rounds.all_changes(before.rounds, (_, was, now) => {
      round_rules.moves_only_for(tx.user_id, opened(was), opened(now))
    })

    kept_moves =
      tx.keeps_rule("only the caller sings, and only a loom's knotter answers for it", own_moves)
    proved require kept_moves

    keeps_seats = within_rounds(before, after, (id, was, now) => {
      round_rules.passes_seats_fairly(tx.user_id, before.workshops.get(id), was, now)
    })

    kept_seats = tx.keeps_rule(
      "a seat passes to an apprentice by its holder or the host, and from one by its taker",
      keeps_seats,
    )
    proved require kept_seats

    takes_quietly =
      within_rounds(before, after, (_, was, now) => round_rules.takes_without_moving(was, now))

    kept_quiet = tx.keeps_rule("taking a seat makes no move", takes_quietly)
    proved require kept_quiet

    one_seat_each =
      within_rounds(before, after, (_, was, now) => round_rules.keeps_to_one_seat(was, now))

    kept_apart = tx.keeps_rule("nobody goes from one seat to another in a round", one_seat_each)
    proved require kept_apart

    counts_passes =
      within_rounds(before, after, (_, was, now) => round_rules.counts_passes(was, now))

    kept_passes = tx.keeps_rule("a seat's count goes up just when it changes hands", counts_passes)
    proved require kept_passes

    host_ends = rounds.all_changes(before.rounds, (id, was, now) => {
      round_rules.leaves_ending_to_host(
        tx.user_id,
        before.workshops.get(id),
        opened(was),
        opened(now),
      )
    })

    kept_endings = tx.keeps_rule("only the host calls a round off", host_ends)
    proved require kept_endings

    rugs_are_kept = rugs.all_changes(before.rugs, ((id, _), was, now) => match now {
      some(rug) => was is none and opened(rounds.get(id)) == rug.round
      none => not workshops.has(id)
    })

    kept_rugs =
      tx.keeps_rule("a rug is the round that was played, and never changes", rugs_are_kept)
    proved require kept_rugs

    takes_fairly = keeps(before, after, tx.user_id, commission_rules.takes_fairly)
    kept_taking = tx.keeps_rule(
      "only the host takes a commission, between rounds and one at a time",
      takes_fairly,
    )
    proved require kept_taking

    keeps_terms = keeps(before, after, tx.user_id, commission_rules.keeps_terms)
    kept_terms = tx.keeps_rule(
      "a commission keeps its terms, and never changes once it has ended",
      keeps_terms,
    )
    proved require kept_terms

    has_one_chance = keeps(before, after, tx.user_id, commission_rules.has_one_second_chance)
    kept_chance = tx.keeps_rule("a commission has one second chance", has_one_chance)
    proved require kept_chance

    starts_next = keeps(before, after, tx.user_id, commission_rules.starts_next_place)
    kept_sizes = tx.keeps_rule("a commission's round is for its next place", starts_next)
    proved require kept_sizes

    counts_rounds = keeps(before, after, tx.user_id, commission_rules.counts_each_round)
    kept_count = tx.keeps_rule("a commission counts each of its rounds as it ends", counts_rounds)
    proved require kept_count

    host_decides = keeps(before, after, tx.user_id, commission_rules.leaves_decisions_to_host)
    kept_decisions = tx.keeps_rule(
      "only the host sets the latest rug aside or gives up, between rounds",
      host_decides,
    )
    proved require kept_decisions

    are_recorded = commissions.all_changes(before.commissions, (id, was, now) => {
      commission = now else return true
      is_ending = has_ended(commission) and commission.last_round is not none and was != now
      not is_ending or ended_commissions.get((id, commission.number)) == commission
    })
      and ended_commissions.all_changes(
        before.ended_commissions,
        ((id, number), was, now) => match now {
          some(ended) => was is none
            and commissions.get(id) == ended
            and ended.number == number
            and has_ended(ended)
            and ended.last_round is not none
          none => not workshops.has(id)
        },
      )

    kept_records =
      tx.keeps_rule("an ended commission that had a round is recorded for good", are_recorded)
    proved require kept_records
  }

  // These say how the tables agree with one another. They're proved too, and a new release tests
  // them on the rows that it starts with.
  fn invariants(before: State, after: State, edit checks: saved_state.Checks) {
    State { workshops, rounds, rugs, commissions, ended_commissions, .. } = after

    // This can be broken by seating a stranger, or by letting a member go who has a seat.
    seats_members = rounds.all_changes(before.rounds, (id, was, now) => {
      round_rules.seats_only_members(workshops.get(id), opened(was), opened(now))
    })
      and workshops.all_changes(before.workshops, (id, was, now) => {
        round_rules.unseats_leavers(was, now, opened(rounds.get(id)))
      })

    kept_members = checks.keeps_rule("whoever has a seat is a member", seats_members)
    proved require kept_members

    has_rug = rounds.all_changes(before.rounds, (id, _, now) => {
      round = opened(now) else return true
      not round.is_finished() or rugs.has((id, round.number))
    })

    kept_finishes = checks.keeps_rule("a finished round gets its rug", has_rug)
    proved require kept_finishes

    is_filed = rugs.all_changes(before.rugs, ((_, number), _, now) => {
      rug = now else return true
      rug.round.number == number and not rug.round.is_called_off
    })

    kept_numbers =
      checks.keeps_rule("a rug has its round's number, and wasn't called off", is_filed)
    proved require kept_numbers

    has_workshop = rounds.all_changes(before.rounds, (id, _, now) => match now {
      some(stored) => stored.owner == id and workshops.has(id)
      none => not workshops.has(id)
    })
      and rugs.all_changes(before.rugs, ((id, _), _, now) => now is none or workshops.has(id))
      and workshops.all_changes(before.workshops, (id, _, now) => {
        now is not none or (not rounds.has(id) and rugs.count_under(id) == 0)
      })

    kept_together =
      checks.keeps_rule("a round and its rugs last as long as their workshop", has_workshop)
    proved require kept_together

    belongs = commissions.all_changes(
      before.commissions,
      (id, _, now) => (now is not none) == workshops.has(id),
    )
      and ended_commissions.all_changes(
        before.ended_commissions,
        ((id, _), _, now) => now is none or workshops.has(id),
      )
      and workshops.all_changes(before.workshops, (id, _, now) => {
        now is not none or (not commissions.has(id) and ended_commissions.count_under(id) == 0)
      })

    kept_belonging = checks.keeps_rule("commissions last as long as their workshop", belongs)
    proved require kept_belonging
  }
}

// Whether a rule holds of each round that has changed, and wasn't just started or deleted.
inline fn within_rounds(before: State, after: State, rule: fn(Str, Round, Round) -> Bool) -> Bool {
  after.rounds.all_changes(before.rounds, (id, was, now) => {
    (some(earlier), some(round)) = (opened(was), opened(now)) else return true
    earlier.number != round.number or rule(id, earlier, round)
  })
}

// Whether a rule about commissions holds of each workshop whose commission or round has changed.
inline fn keeps(before: State, after: State, user_id: Str, rule: fn(Change) -> Bool) -> Bool {
  after.commissions.all_changes(
    before.commissions,
    (id, _, _) => rule(change_in(before, after, user_id, id)),
  )
    and after.rounds.all_changes(before.rounds, (id, _, _) => {
      not before.commissions.has(id) or rule(change_in(before, after, user_id, id))
    })
}

fn change_in(before: State, after: State, user_id: Str, id: Str) -> Change {
  Change {
    is_by_host: workshop_rules.is_host(before.workshops.get(id), user_id),
    was: before.commissions.get(id),
    now: after.commissions.get(id),
    round_was: opened(before.rounds.get(id)),
    round_now: opened(after.rounds.get(id)),
  }
}

fn opened(row: Private<Round>?) -> Round? {
  stored = try row
  stored.read(private_rows.read_as(stored.owner))
}
