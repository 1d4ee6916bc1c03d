// What the server saves, and the rules that every change has to follow. Rows are held in memory,
// and each change is synced to a log on disk before the reply is sent.
import server/members
import server/private_rows { Private }
import server/saved_state
import server/store
import ./commission { Commission, CommissionIndexes }
import ./commission_rules { Change }
import ./member_names { MemberNames }
import ./round { Round }
import ./round_rules
import ./workshop { Workshop, WorkshopIndexes }
import ./workshop_rules

pub type UserName = Text
  where not it.is_blank() and it.char_count() <= 30, "Enter a name of up to 30 characters."

// By user id. Others are shown `Workshop.member_names`, which are made from these.
pub type Names = store.Table<Text, UserName>

// Every member may see all of a rug, so a round with secrets left in it can't be one. `names`
// are the members' as it was finished, or none if that was before twins were numbered.
pub data Rug { round: Round, finished_at: Moment, names: MemberNames? = none }
  where round.is_finished()

pub type State {
  pub names: Names = store.Table(),
  pub workshops: store.Table<Text, Workshop, store.InMemory, WorkshopIndexes> = store.Table(),

  // Each workshop's latest round, under the workshop's id. All of the game's secrets are here.
  pub rounds: store.Table<Text, Private<Round>> = store.Table(),

  // By the workshop's id and the round's number.
  pub rugs: store.Table<(Text, Int), Rug> = store.Table(),

  // Each workshop's latest commission, open or ended, under the workshop's id.
  pub commissions: store.Table<Text, Commission> = store.Table(),

  // A copy of each that has ended, by the workshop's id and the commission's number.
  pub ended_commissions: store.Table<(Text, Int), Commission, store.InMemory, CommissionIndexes> =
    store.Table(),
}

pub State is store.Tables

pub const database = saved_state.Database<State>.new()

// Users are guests, or sign in with an email address that they've shown is theirs. Their session is
// in a cookie.
pub const store_options: saved_state.Options = saved_state.Options {
  members: members.Options { token_transport: :cookie, names: :confirmed_emails },
}

pub State is saved_state.Stored {
  keeps_members = true
  keeps_jobs = true

  // This runs after every change, and if a rule is broken, nothing is saved. Each `proved require`
  // has its rule proved for every mutation too, including any that's added later.
  fn rules(before: State, after: State, edit tx: saved_state.Tx) {
    State { names, workshops, rounds, rugs, commissions, ended_commissions } = after
    (user_id, time) = (tx.user_id, tx.now)

    // ## Names

    sets_own_name = tx.keeps_rule(
      "nobody sets someone else's name",
      names.all_changes(before.names, (id, _, _) => id == user_id),
    )
    proved require sets_own_name

    // An account's name counts too, since older workshops and rugs are shown by those.
    keeps_names = tx.keeps_rule(
      "nobody's name changes",
      names.all_changes(before.names, (_, was, _) => was is none)
        and of_workshops(before, after, workshop_rules.keeps_names),
    )
    proved require keeps_names

    // ## Members and the invitation

    adds_only = tx.keeps_rule(
      "nobody is put in a workshop by someone else",
      of_workshops(before, after, (was, now) => workshop_rules.adds_only(user_id, was, now)),
    )
    proved require adds_only

    leaves_others_to_host = tx.keeps_rule(
      "only the host removes someone else",
      of_workshops(before, after, (was, now) => {
        workshop_rules.leaves_others_to_host(user_id, was, now)
      }),
    )
    proved require leaves_others_to_host

    keeps_order = tx.keeps_rule(
      "the members stay in the order that they joined",
      of_workshops(before, after, workshop_rules.keeps_order),
    )
    proved require keeps_order

    leaves_invitation_to_host = tx.keeps_rule(
      "only the host changes the invitation",
      of_workshops(before, after, (was, now) => {
        workshop_rules.leaves_invitation_to_host(user_id, was, now)
      }),
    )
    proved require leaves_invitation_to_host

    shuts_out_the_removed = tx.keeps_rule(
      "removing someone changes the invitation",
      of_workshops(before, after, (was, now) => {
        workshop_rules.shuts_out_the_removed(user_id, was, now)
      }),
    )
    proved require shuts_out_the_removed

    // ## Hosting

    keeps_host = tx.keeps_rule(
      "a host stays until they leave, agree or are silent for two minutes",
      of_workshops(before, after, (was, now) => workshop_rules.keeps_host(user_id, time, was, now)),
    )
    proved require keeps_host

    dates_requests_truly = tx.keeps_rule(
      "a request to host is a member's own, and keeps its true time",
      of_workshops(before, after, (was, now) => {
        workshop_rules.dates_requests_truly(user_id, time, was, now)
      }),
    )
    proved require dates_requests_truly

    ends_requests = tx.keeps_rule(
      "a request stands until its asker or the host ends it, or goes",
      of_workshops(before, after, (was, now) => workshop_rules.ends_requests(user_id, was, now)),
    )
    proved require ends_requests

    // ## Rounds

    starts_fairly = tx.keeps_rule(
      "only the host starts the next round, one at a time, with a fair design",
      of_rounds(before, after, (id, was, now) => {
        round_rules.starts_fairly(user_id, before.workshops.get(id), was, now)
      }),
    )
    proved require starts_fairly

    keeps_past = tx.keeps_rule(
      "a pattern, a line or an answer is never changed",
      within_rounds(before, after, (_, was, now) => round_rules.keeps_past(was, now)),
    )
    proved require keeps_past

    moves_only_for = tx.keeps_rule(
      "only the caller sings, and only a loom's knotter answers for it",
      of_rounds(before, after, (_, was, now) => round_rules.moves_only_for(user_id, was, now)),
    )
    proved require moves_only_for

    leaves_ending_to_host = tx.keeps_rule(
      "only the host calls a round off",
      of_rounds(before, after, (id, was, now) => {
        round_rules.leaves_ending_to_host(user_id, before.workshops.get(id), was, now)
      }),
    )
    proved require leaves_ending_to_host

    // ## Seats

    passes_seats_fairly = tx.keeps_rule(
      "a seat passes to an apprentice by its holder or the host, and from one by its taker",
      within_rounds(before, after, (id, was, now) => {
        round_rules.passes_seats_fairly(user_id, before.workshops.get(id), was, now)
      }),
    )
    proved require passes_seats_fairly

    takes_without_moving = tx.keeps_rule(
      "taking a seat makes no move",
      within_rounds(before, after, (_, was, now) => round_rules.takes_without_moving(was, now)),
    )
    proved require takes_without_moving

    keeps_to_one_seat = tx.keeps_rule(
      "nobody goes from one seat to another in a round",
      within_rounds(before, after, (_, was, now) => round_rules.keeps_to_one_seat(was, now)),
    )
    proved require keeps_to_one_seat

    counts_passes = tx.keeps_rule(
      "a seat's count goes up just when it changes hands",
      within_rounds(before, after, (_, was, now) => round_rules.counts_passes(was, now)),
    )
    proved require counts_passes

    // ## Rugs

    keeps_rug = tx.keeps_rule(
      "a rug is the round that was played, and never changes",
      rugs.all_changes(before.rugs, ((id, _), was, now) => {
        round_rules.keeps_rug(workshops.has(id), opened(rounds.get(id)), was, now)
      }),
    )
    proved require keeps_rug

    // ## Commissions

    takes_fairly = tx.keeps_rule(
      "only the host takes a commission, between rounds and one at a time",
      of_commissions(before, after, user_id, commission_rules.takes_fairly),
    )
    proved require takes_fairly

    keeps_terms = tx.keeps_rule(
      "a commission keeps its terms, and never changes once it has ended",
      of_commissions(before, after, user_id, commission_rules.keeps_terms),
    )
    proved require keeps_terms

    has_one_second_chance = tx.keeps_rule(
      "a commission has one second chance",
      of_commissions(before, after, user_id, commission_rules.has_one_second_chance),
    )
    proved require has_one_second_chance

    starts_next_place = tx.keeps_rule(
      "a commission's round is for its next place",
      of_commissions(before, after, user_id, commission_rules.starts_next_place),
    )
    proved require starts_next_place

    counts_each_round = tx.keeps_rule(
      "a commission counts each of its rounds as it ends",
      of_commissions(before, after, user_id, commission_rules.counts_each_round),
    )
    proved require counts_each_round

    leaves_decisions_to_host = tx.keeps_rule(
      "only the host sets the latest rug aside or gives up, between rounds",
      of_commissions(before, after, user_id, commission_rules.leaves_decisions_to_host),
    )
    proved require leaves_decisions_to_host

    records_endings = tx.keeps_rule(
      "an ended commission that had a round is recorded for good",
      commissions.all_changes(before.commissions, (id, was, now) => {
        commission = now else return true
        record = ended_commissions.get((id, commission.number))
        commission_rules.records_ending(record, was, commission)
      })
        and ended_commissions.all_changes(before.ended_commissions, ((id, number), was, now) => {
          commission_rules.keeps_record(workshops.has(id), commissions.get(id), number, was, now)
        }),
    )
    proved require records_endings
  }

  // These say how the tables agree with one another. They're proved too, and a new release tests
  // them on the rows that it starts with.
  fn invariants(before: State, after: State, edit checks: saved_state.Checks) {
    State { workshops, rounds, rugs, commissions, ended_commissions, .. } = after

    // This can be broken by seating a stranger, or by letting a member go who has a seat.
    seats_only_members = checks.keeps_rule(
      "whoever has a seat is a member",
      of_rounds(before, after, (id, was, now) => {
        round_rules.seats_only_members(workshops.get(id), was, now)
      })
        and workshops.all_changes(before.workshops, (id, was, now) => {
          round_rules.unseats_leavers(was, now, opened(rounds.get(id)))
        }),
    )
    proved require seats_only_members

    gets_its_rug = checks.keeps_rule(
      "a finished round gets its rug",
      rounds.all_changes(before.rounds, (id, _, now) => {
        round = opened(now) else return true
        not round.is_finished() or rugs.has((id, round.number))
      }),
    )
    proved require gets_its_rug

    files_rugs_by_number = checks.keeps_rule(
      "a rug has its round's number, and wasn't called off",
      rugs.all_changes(before.rugs, ((_, number), _, now) => {
        rug = now else return true
        rug.round.number == number and not rug.round.is_called_off
      }),
    )
    proved require files_rugs_by_number

    rounds_have_workshops = checks.keeps_rule(
      "a round and its rugs last as long as their workshop",
      rounds.all_changes(before.rounds, (id, _, now) => match now {
        some(stored) => stored.owner == id and workshops.has(id)
        none => not workshops.has(id)
      })
        and rugs.all_changes(before.rugs, ((id, _), _, now) => now is none or workshops.has(id))
        and workshops.all_changes(before.workshops, (id, _, now) => {
          now is not none or (not rounds.has(id) and rugs.count_under(id) == 0)
        }),
    )
    proved require rounds_have_workshops

    commissions_have_workshops = checks.keeps_rule(
      "commissions last as long as their workshop",
      commissions.all_changes(before.commissions, (id, _, now) => {
        (now is not none) == workshops.has(id)
      })
        and ended_commissions.all_changes(before.ended_commissions, ((id, _), _, now) => {
          now is none or workshops.has(id)
        })
        and workshops.all_changes(before.workshops, (id, _, now) => {
          now is not none or (not commissions.has(id) and ended_commissions.count_under(id) == 0)
        }),
    )
    proved require commissions_have_workshops
  }
}

// ## Asking a rule about the rows that changed

inline fn of_workshops(
  before: State,
  after: State,
  rule: fn(Workshop?, Workshop?) -> Bool,
) -> Bool {
  after.workshops.all_changes(before.workshops, (_, was, now) => rule(was, now))
}

// The rule is given the workshop's id too.
inline fn of_rounds(before: State, after: State, rule: fn(Str, Round?, Round?) -> Bool) -> Bool {
  after.rounds.all_changes(before.rounds, (id, was, now) => rule(id, opened(was), opened(now)))
}

// The same, but only where it's the same round before and after.
inline fn within_rounds(before: State, after: State, rule: fn(Str, Round, Round) -> Bool) -> Bool {
  of_rounds(before, after, (id, was, now) => {
    (some(earlier), some(round)) = (was, now) else return true
    earlier.number != round.number or rule(id, earlier, round)
  })
}

// A commission follows its rounds, so this asks wherever either has changed.
inline fn of_commissions(
  before: State,
  after: State,
  user_id: Str,
  rule: fn(Change) -> Bool,
) -> Bool {
  after.commissions.all_changes(
    before.commissions,
    (id, _, _) => rule(commission_change(before, after, user_id, id)),
  )
    and after.rounds.all_changes(before.rounds, (id, _, _) => {
      not before.commissions.has(id) or rule(commission_change(before, after, user_id, id))
    })
}

fn commission_change(before: State, after: State, user_id: Str, id: Str) -> Change {
  Change {
    is_by_host: workshop_rules.is_host(before.workshops.get(id), user_id),
    was: before.commissions.get(id),
    now: after.commissions.get(id),
    round_was: opened(before.rounds.get(id)),
    round_now: opened(after.rounds.get(id)),
  }
}

fn opened(row: Private<Round>?) -> Round? {
  stored = try row
  stored.read(private_rows.read_as(stored.owner))
}
