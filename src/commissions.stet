// Taking a commission, counting its rounds, and showing how it stands.
import calls
import server/backend { Tx, User }
import ../share/commission_kinds { CommissionKind }
import ../share/rug_sizes { RugSize }
import ./access
import ./commission { Commission, Outcome, Woven }
import ./round { Round }
import ./rugs { Summary }
import ./state { State }

// Which commission a screen shows, and how far it has got. None ever stands the same way twice.
pub data Stamp { number: Int, filled: Int, has_second_chance: Bool }

fn stamp(commission: Commission) -> Stamp {
  Stamp {
    number: commission.number,
    filled: commission.places.size,
    has_second_chance: commission.has_second_chance(),
  }
}

const out_of_date = calls.invalid("The commission has changed since you looked. Look again.")

// ## What members see

pub data Scored { round_number: Int, size: RugSize, score: Int }

// `places` are those that are filled, with none for a round that was called off.
pub data Tally {
  kind: CommissionKind,
  goal: Int,
  total: Int,
  places: List<Scored?>,
  set_aside: Scored?,
}

pub data Open {
  stamp: Stamp,
  tally: Tally,
  rugs: List<Summary>,
  next_size: RugSize?,
  next_caller_id: Text,
  is_within_reach: Bool,
  rug_to_set_aside: Scored?,
}

pub data Ending { outcome: Outcome, tally: Tally, rugs: List<Summary>, last_round: Int }

// The latest commission is either open or has an ending, unless it left no record.
pub data Latest { next_number: Int, open: Open? = none, ending: Ending? = none }

export query latest(user: User, db: State, id: Text) -> Latest {
  commission = access.latest_commission(db, user.id, id) else return Latest { next_number: 1 }
  next_number = commission.number + 1
  rugs = commission.rugs().map(it => rugs.summarize(access.rug(db, user.id, id, it.round_number)))
  if commission.outcome() is some(outcome) {
    last_round = commission.last_round else return Latest { next_number }
    return Latest {
      next_number,
      ending: Ending { outcome, tally: tally(commission), rugs, last_round },
    }
  }

  open = Open {
    stamp: stamp(commission),
    tally: tally(commission),
    rugs,
    next_size: commission.next_size(),
    next_caller_id: commission.next_caller(access.as_member(db, user.id, id).member_ids),
    is_within_reach: commission.is_within_reach(),
    rug_to_set_aside: commission.rug_to_set_aside().map(scored),
  }

  Latest { next_number, open }
}

pub data Ended { key number: Int, outcome: Outcome, tally: Tally }

pub data Choice { kind: CommissionKind, best_total: Int? }

// `next` is what to pass as `before` for older ones, if there are any.
pub data History { ended: List<Ended>, next: Text?, choices: List<Choice> }

const page_size = 6

export query history(user: User, db: State, id: Text, before: Text?) -> History {
  page = access.ended_commissions(db, user.id, id, before else "", page_size)
  ended = page.items.map(commission => Ended {
    number: commission.number,
    outcome: commission.outcome() else panic("only those that have ended are kept"),
    tally: tally(commission),
  })

  choices = CommissionKind.all.map(kind => Choice {
    kind,
    best_total: access.best_delivered(db, user.id, id, kind).map(best => best.total()),
  })

  History { ended, next: page.next, choices }
}

pub fn tally(commission: Commission) -> Tally {
  Tally {
    kind: commission.kind,
    goal: commission.goal,
    total: commission.total(),
    places: commission.places.map(place => place.map(scored)),
    set_aside: if commission.second_chance is :set_aside(rug) { scored(rug) } else { none },
  }
}

fn scored(rug: Woven) -> Scored {
  Scored { round_number: rug.round_number, size: rug.size, score: rug.score }
}

// ## The host's decisions

// `number` is the `next_number` that the host's screen was sent.
export mutation take_on(edit db: State, edit tx: Tx, id: Text, number: Int, kind: CommissionKind) {
  check_host_between_rounds(db, edit tx, id)
  if open_commission(db, id) is not none { fail calls.invalid("A commission is already open.") }
  if number != (db.commissions.get(id)?.number else 0) + 1 { fail out_of_date }
  db.commissions.put(id, Commission(number, kind))
}

export mutation set_aside(edit db: State, edit tx: Tx, id: Text, seen: Stamp) {
  check_host_between_rounds(db, edit tx, id)
  var commission = as_seen(db, id, seen) else fail out_of_date
  commission.set_aside()
  save(edit db, id, commission)
}

export mutation give_up(edit db: State, edit tx: Tx, id: Text, seen: Stamp) {
  check_host_between_rounds(db, edit tx, id)
  var commission = as_seen(db, id, seen) else fail out_of_date
  commission.give_up()
  save(edit db, id, commission)
}

fn check_host_between_rounds(db: State, edit tx: Tx, id: Str) {
  _ = access.as_host(db, tx.user_id, id)
  if access.round_to_change(db, edit tx, id) is some(round) and round.is_under_way() {
    fail calls.invalid("That has to wait until the round is over.")
  }
}

// ## Its rounds
// A commission is only taken or given up between rounds, so any round that ends while it's open is
// one of its own.

pub fn check_next_round(db: State, id: Str, seen: Stamp?, size: RugSize) {
  commission = as_seen(db, id, seen) else return
  wanted = commission.next_size()
    else fail calls.invalid("All four places are filled. Use the second chance, or give up.")
  if size != wanted {
    fail calls.invalid("The commission's next rug is a {wanted.title.lower_ascii()}.")
  }
}

pub fn count_rug(edit db: State, id: Str, finished: Round) {
  var commission = open_commission(db, id) else return
  commission.fill(Woven {
    round_number: finished.number,
    size: finished.design.size,
    score: finished.score(),
    caller: finished.picked_caller(),
  })

  save(edit db, id, commission)
}

pub fn count_call_off(edit db: State, id: Str, seen: Stamp?, round_number: Int) {
  var commission = as_seen(db, id, seen) else return
  commission.call_off(round_number)
  save(edit db, id, commission)
}

// ## Rows

fn open_commission(db: State, id: Str) -> Commission? {
  commission = try db.commissions.get(id)
  if commission.is_open() { commission } else { none }
}

// The open commission, if there is one. It refuses a screen that shows anything else.
fn as_seen(db: State, id: Str, seen: Stamp?) -> Commission? {
  commission = open_commission(db, id)
  if commission.map(stamp) != seen { fail out_of_date }
  commission
}

// One that's given up before it has had a round leaves no record.
fn save(edit db: State, id: Str, take commission: Commission) {
  if not commission.is_open() and commission.last_round is not none {
    db.ended_commissions.insert((id, commission.number), commission)
  }

  db.commissions.put(id, commission)
}
