// A supervisor's answer to a request for time off.
import calls
import time { Date }
import server/backend { Tx, User }
import ../share/words
import ./access
import ./compensation
import ./guarantees
import ./request_rows
import ./roster_mail
import ./state { Decision, Request, State }

pub type Reason = state.Reason

// The time is taken at once, and nothing is published.
export mutation grant(
  user: User,
  edit db: State,
  edit tx: Tx,
  officer_id: Text,
  day: Date,
  number: Int,
  moves: Int,
  reason: Reason,
) {
  claim if succeeds {
    answers_as_shown(old db, db, (officer_id, day), number, moves)
  }

  access.permit_for(tx, :decide_time_off, officer_id)
  key = (copy officer_id, day)
  request = as_shown(db, user, key, number, moves, tx.now)
  totals = compensation.account_of(db, user, officer_id)
  if request.time_off.minutes > totals.left {
    fail calls.invalid("{totals.name} has only {words.minutes(totals.left)} left to take.")
  }

  decision = Decision { decider_id: tx.user_id, reason }
  granted = Request { ..request, status: :granted, decision, grants: request.grants + 1 }
  request_rows.save(edit db, key, granted)
  roster_mail.queue_answer(edit tx, officer_id)
}

export mutation decline(
  user: User,
  edit db: State,
  edit tx: Tx,
  officer_id: Text,
  day: Date,
  number: Int,
  moves: Int,
  reason: Reason,
) {
  claim if succeeds {
    answers_as_shown(old db, db, (officer_id, day), number, moves)
  }

  access.permit_for(tx, :decide_time_off, officer_id)
  key = (copy officer_id, day)
  request = as_shown(db, user, key, number, moves, tx.now)
  decision = Decision { decider_id: tx.user_id, reason }
  request_rows.save(edit db, key, Request { ..request, status: :declined, decision })
  roster_mail.queue_answer(edit tx, officer_id)
}

// A request's hours only change when it moves, so its number and its moves say what someone saw.
fn as_shown(
  db: State,
  user: User,
  key: (Text, Date),
  number: Int,
  moves: Int,
  now: Moment,
) -> Request {
  request = request_rows.waiting(db, user, key, number, now)
  if request.moves != moves {
    fail calls.invalid("That duty's hours have changed since you looked. Look again.")
  }

  request
}

// Whether just that request was answered, for the hours that it had after that many moves.
spec fn answers_as_shown(
  before: State,
  after: State,
  key: (Text, Date),
  number: Int,
  moves: Int,
) -> Bool {
  after.requests.differs_only_at(before.requests, key)
    and guarantees.request_at(before, key) is some(shown)
    and (shown.number, shown.moves) == (number, moves)
    and guarantees.request_at(after, key)?.time_off == shown.time_off
}

// For granted time off that was worked after all. It earns nothing, so it can't end any that's
// ahead.
export mutation strike_out(
  user: User,
  edit db: State,
  edit tx: Tx,
  officer_id: Text,
  day: Date,
  number: Int,
) {
  access.permit_for(tx, :record_time_off, officer_id)
  key = (copy officer_id, day)
  request = request_rows.granted(db, user, key, number)
  if not (db.duties.get(key) is some(duty) and request.time_off.ends(duty) <= tx.now) {
    fail calls.invalid("Granted time off can't be struck out until all of it has passed.")
  }

  request_rows.save(edit db, key, Request { ..request, status: :struck_out })
}
