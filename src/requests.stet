// Asking for time off from a duty of one's own, and what has become of each request.
import calls { Seen }
import time { Date }
import server/backend { Now, Tx, User }
import ../share/shift { Shift }
import ../share/words
import ./account
import ./calendar
import ./compensation
import ./duty { Duty }
import ./own_rows
import ./request_rows
import ./state { Request, State }
import ./time_off { ShownTimeOff, TimeOff }

pub type Status = state.Status

pub data Answer { decider: Text, reason: Text }

pub data ShownRequest {
  day: Date,
  number: Int,
  time_off: ShownTimeOff,
  status: Status,
  answer: Answer?,
  has_started: Bool,  // Whether its duty has.
  is_over: Bool,      // Whether all of the time off has passed.
}

// The latest day comes first.
export query list(user: User, db: State, now: Now, officer_id: Text) -> List<ShownRequest> {
  latest = request_rows.all_of(db, user, officer_id)
  past = request_rows.opened(user, own_rows.all(db.past_requests, officer_id))
  shown = (past + latest).map(request => ShownRequest {
    day: request.duty.day,
    number: request.number,
    time_off: request.time_off.shown(request.duty),
    status: request.status_at(now),
    answer: request.decision.map(it => Answer {
      decider: account.name_of(db, it.decider_id),
      reason: it.reason,
    }),
    has_started: request.duty.starts <= now,
    is_over: request.time_off.ends(request.duty) <= now,
  })

  shown.sorted_by(it => (it.day, it.number)).reversed()
}

pub data OwnDuty { day: Date, shift: Shift }

pub type Portion = all | first(minutes: Int) | last(minutes: Int)

export mutation ask(
  user: User,
  edit db: State,
  edit tx: Tx,
  seen: Seen<OwnDuty>,
  portion: Portion,
) {
  key = (copy tx.user_id, seen.value.day)
  request = checked(standing(db, user, key.0, key.1, tx.now), seen, portion, tx.now)
  request_rows.add(edit db, key, request)
}

// All that decides whether someone may ask for a day. `asked` is the minutes that are waiting.
pub data Standing {
  zone: Text,
  duty: Duty?,
  earlier: Request?,
  is_recorded: Bool,
  left: Int,
  asked: Int,
}

pub fn standing(db: State, user: User, id: Str, day: Date, now: Moment) -> Standing {
  key = (Text(id), day)
  Standing {
    zone: db.policy.zone,
    duty: db.duties.get(key),
    earlier: request_rows.latest(db, user, key),
    is_recorded: compensation.is_recorded(db, user, key),
    left: compensation.account_of(db, user, id).left,
    asked: request_rows.minutes_waiting(request_rows.all_of(db, user, id), now),
  }
}

// The request that they're making, unless it's refused.
fn checked(facts: Standing, seen: Seen<OwnDuty>, portion: Portion, now: Moment) -> Request {
  duty = facts.duty else fail calls.invalid("You have no published duty that day.")
  if duty.starts <= now { fail calls.invalid("That duty has already started.") }
  seen.check_unchanged(
    OwnDuty { day: duty.day, shift: duty.shift },
    "That duty has just been changed. Look again.",
  )

  minutes = match portion {
    :all => duty.minutes()
    :first(count) | :last(count) => count
  }

  if not (1 <= minutes <= duty.minutes()) {
    fail calls.invalid("Ask for from 1 min to {words.minutes(duty.minutes())}, which is all of it.")
  }

  if facts.earlier?.is_open() == true or facts.is_recorded {
    fail calls.invalid("You already have time off that day, or have asked for it.")
  }

  if minutes > facts.left - facts.asked { fail calls.invalid(too_much(facts.left, facts.asked)) }
  Request {
    number: (facts.earlier?.number else 0) + 1,
    duty,
    time_off: TimeOff(calendar.zone_named(facts.zone), duty, minutes, portion is not :last(_)),
    grants: facts.earlier?.grants else 0,
    moves: 0,
    before_moves: none,
  }
}

fn too_much(left: Int, asked: Int) -> Text {
  if asked == 0 { return "You have only {words.minutes(left)} left to take." }
  "You have {words.minutes(left)} left to take, and have already asked for {words.minutes(asked)}."
}

export mutation withdraw(user: User, edit db: State, edit tx: Tx, day: Date, number: Int) {
  key = (copy tx.user_id, day)
  request = request_rows.waiting(db, user, key, number, tx.now)
  request_rows.save(edit db, key, Request { ..request, status: :withdrawn })
}

export mutation give_back(user: User, edit db: State, edit tx: Tx, day: Date, number: Int) {
  key = (copy tx.user_id, day)
  request = request_rows.granted(db, user, key, number)
  if not request_rows.has_duty_to_come(db, key, tx.now) {
    fail calls.invalid("That duty has already started.")
  }

  request_rows.save(edit db, key, Request { ..request, status: :given_back })
}
