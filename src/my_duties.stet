// An officer's own published duties, and the changes that they haven't seen yet.
import calls
import time { Date }
import server/backend { Now, Tx, User }
import ../share/shift { Shift }
import ./bulletins { ShownBulletin }
import ./calendar
import ./compensation { Account }
import ./state { State }

pub data Day { key date: Date, shift: Shift? }

pub data NextDuty { date: Date, shift: Shift, has_started: Bool }

// `last_duty` is the day of their last published duty. The days after it may not be planned yet.
pub data Schedule { today: Date, days: List<Day>, next: NextDuty?, last_duty: Date? }

// Four weeks, from the one that `from` is in, or else from this one.
export query schedule(user: User, db: State, now: Now, from: Date?) -> Schedule {
  today = calendar.today(db.policy.zone, now)
  monday = (from else today).monday()
  days = monday.through(calendar.days_after(monday, 27))
    .map(date => Day { date, shift: db.duties.get((user.id, date))?.shift })

  // Last night's duty may still be going on.
  next = match first_unfinished(db, user.id, calendar.days_after(today, -1), now) {
    some(date) => db.duties.get((user.id, date))
      .map(duty => NextDuty { date, shift: duty.shift, has_started: duty.starts <= now })
    none => none
  }

  Schedule { today, days, next, last_duty: last_day(db, user.id) }
}

// The first day from `since` on whose duty hasn't ended.
fn first_unfinished(db: State, id: Str, since: Date, now: Moment) -> Date? {
  claim if result is some(day) { day >= since and is_unfinished(db, id, day, now) }
  claim every day: Date {
    if day >= since and is_unfinished(db, id, day, now) { result is some(first) and first <= day }
  }

  var found: Date? = none
  for row in db.duties.all().under(id).reversed() {
    invariant if found is some(day) { day >= since and is_unfinished(db, id, day, now) }
    invariant every day: Date {
      if _rest.rows_left().get((id, day)) is not none and found is some(first) { day < first }
    }

    invariant every day: Date {
      if is_unfinished(db, id, day, now) and _rest.rows_left().get((id, day)) is none {
        found is some(first) and first <= day
      }
    }

    if row.key().1 < since { break }
    if row.value().ends > now { found = row.key().1 }
  }

  found
}

spec fn is_unfinished(db: State, id: Str, day: Date, now: Moment) -> Bool {
  db.duties.row((id, day)) is some(duty) and duty.ends > now
}

fn last_day(db: State, id: Str) -> Date? {
  claim if result is some(day) { db.duties.row((id, day)) is not none }
  claim every day: Date {
    if db.duties.row((id, day)) is not none { result is some(last) and day <= last }
  }

  db.duties.all().under(id).reversed().limit(1).keys().first().map(key => key.1)
}

export query balance(user: User, db: State) -> Account {
  compensation.account_of(db, user, user.id)
}

export query unseen(user: User, db: State) -> List<ShownBulletin> {
  newest = db.bulletins.count_under(user.id)
  bulletins.between(db, user, user.id, bulletins.last_seen(db, user.id) + 1, newest)
}

// `number` is the newest bulletin on their screen, so one that has come since stays unseen.
export mutation mark_seen(edit db: State, edit tx: Tx, number: Int) {
  if not db.bulletins.has((tx.user_id, number)) { fail calls.not_found("There's no such change.") }
  db.seen.put(tx.user_id, max(number, bulletins.last_seen(db, tx.user_id)))
}
