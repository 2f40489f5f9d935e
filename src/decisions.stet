// A supervisor's answer to a request for time off.
import calls
import time { Date }
import server/backend { Tx, User }
import ../share/words
import ./access
import ./bookings
import ./compensation
import ./roster_mail
import ./state { Decision, Request, State }

pub type Reason = state.Reason

// The time is taken at once, and nothing is published.
export mutation grant(
  user: User,
  edit db: State,
  edit tx: Tx,
  officer_id: Text,
  day: Date,
  number: Int,
  reason: Reason,
) {
  access.permit_for(tx, :decide_time_off, officer_id)
  key = (copy officer_id, day)
  request = bookings.waiting(db, user, key, number, tx.now)
  totals = compensation.account_of(db, user, officer_id)
  if request.time_off.minutes > totals.left {
    fail calls.invalid("{totals.name} has only {words.minutes(totals.left)} left to take.")
  }

  decision = Decision { decider_id: tx.user_id, reason }
  granted = Request { ..request, status: :granted, decision, grants: request.grants + 1 }
  bookings.save(edit db, key, granted)
  roster_mail.queue_answer(edit tx, officer_id)
}

export mutation decline(
  user: User,
  edit db: State,
  edit tx: Tx,
  officer_id: Text,
  day: Date,
  number: Int,
  reason: Reason,
) {
  access.permit_for(tx, :decide_time_off, officer_id)
  key = (copy officer_id, day)
  request = bookings.waiting(db, user, key, number, tx.now)
  decision = Decision { decider_id: tx.user_id, reason }
  bookings.save(edit db, key, Request { ..request, status: :declined, decision })
  roster_mail.queue_answer(edit tx, officer_id)
}

// For granted time off that was worked after all. Until the duty starts, that takes a recall.
export mutation strike_out(
  user: User,
  edit db: State,
  edit tx: Tx,
  officer_id: Text,
  day: Date,
  number: Int,
) {
  access.permit_for(tx, :record_time_off, officer_id)
  key = (copy officer_id, day)
  request = bookings.granted(db, user, key, number)
  if not (db.duties.get(key) is some(duty) and duty.starts <= tx.now) {
    fail calls.invalid("Granted time off can't be struck out until its duty has started.")
  }

  bookings.save(edit db, key, Request { ..request, status: :struck_out })
}
