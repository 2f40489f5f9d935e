// A supervisor's answer to a request for time off.
import calls
import time { Date }
import server/backend { Tx, User }
import ../share/words
import ./access
import ./bookings
import ./compensation
import ./state { Decision, Request, State }

pub type Reason = state.Reason

// The time is taken at once, and nothing is published.
export mutation grant(
  user: User,
  edit db: State,
  edit tx: Tx,
  officer_id: Text,
  day: Date,
  number: Int,
  reason: Reason,
) {
  access.permit_for(tx, :decide_time_off, officer_id)
  key = (copy officer_id, day)
  request = bookings.waiting(db, user, key, number, tx.now)
  totals = compensation.account_of(db, user, officer_id)
  if request.time_off.minutes > totals.left {
    fail calls.invalid("{totals.name} has only {words.minutes(totals.left)} left to take.")
  }

  decision = Decision { decider_id: tx.user_id, reason }
  granted = Request { ..request, status: :granted, decision, grants: request.grants + 1 }
  bookings.save(edit db, key, granted)
}

export mutation decline(
  user: User,
  edit db: State,
  edit tx: Tx,
  officer_id: Text,
  day: Date,
  number: Int,
  reason: Reason,
) {
  access.permit_for(tx, :decide_time_off, officer_id)
  key = (copy officer_id, day)
  request = bookings.waiting(db, user, key, number, tx.now)
  decision = Decision { decider_id: tx.user_id, reason }
  bookings.save(edit db, key, Request { ..request, status: :declined, decision })
}
