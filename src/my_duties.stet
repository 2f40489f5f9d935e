// An officer's own published duties, and the changes that they haven't seen yet.
import calls
import time { Date }
import server/backend { Now, Tx, User }
import ../share/shift { Shift }
import ./bulletins { ShownBulletin }
import ./calendar
import ./compensation { Account }
import ./duty { Duty }
import ./request_rows
import ./state { Request, State }
import ./time_off { ShownTimeOff }

pub data Day {
  key date: Date,
  shift: Shift?,
  minutes: Int,             // How long its duty really lasts.
  time_off: ShownTimeOff?,  // What's been granted.
  is_asked_for: Bool,       // Whether a request is waiting.
  may_ask: Bool,
}

// `has_started` goes by the whole duty, and `is_off_now` means that this is the part they have off.
pub data NextDuty {
  date: Date,
  shift: Shift,
  has_started: Bool,
  time_off: ShownTimeOff? = none,
  is_off_now: Bool = false,
}

// `last_duty` is the day of their last published duty. The days after it may not be planned yet.
// `asked` is the minutes of all their waiting requests, on these days or any others.
pub data Schedule { today: Date, days: List<Day>, next: NextDuty?, last_duty: Date?, asked: Int }

// Four weeks, from the one that `from` is in, or else from this one.
export query schedule(user: User, db: State, now: Now, from: Date?) -> Schedule {
  today = calendar.today(db.policy.zone, now)
  monday = (from else today).monday()
  requests = request_rows.all_of(db, user, user.id)
  days = monday.through(calendar.days_after(monday, 27))
    .map(date => shown_day(date, db.duties.get((user.id, date)), requests, now))

  // Last night's duty may still be going on.
  since = calendar.days_after(today, -1)
  next = match first_unfinished(db, user.id, since, now, days_off(requests, since)) {
    some(date) => db.duties.get((user.id, date)).map(duty => shown_next(duty, requests, now))
    none => none
  }

  asked = request_rows.minutes_waiting(requests, now)
  Schedule { today, days, next, last_duty: last_day(db, user.id), asked }
}

fn request_on(date: Date, requests: [Request]) -> Request? {
  requests.last_where(request => request.duty.day == date)
}

fn shown_day(date: Date, duty: Duty?, requests: [Request], now: Moment) -> Day {
  request = request_on(date, requests)
  Day {
    date,
    shift: duty?.shift,
    minutes: duty?.minutes() else 0,
    time_off: request?.shown_grant(),
    is_asked_for: request?.status_at(now) is some(:waiting),
    may_ask: duty is some(it) and it.starts > now and request?.is_open() != true,
  }
}

fn shown_next(duty: Duty, requests: [Request], now: Moment) -> NextDuty {
  next = NextDuty { date: duty.day, shift: duty.shift, has_started: duty.starts <= now }
  time_off = request_on(duty.day, requests)?.shown_grant() else return next
  is_working = duty.less(time_off.minutes, time_off.is_at_start) is some(left)
    and left.starts <= now < left.ends
  NextDuty { ..next, time_off, is_off_now: next.has_started and not is_working }
}

// The days from `since` on whose whole duty they have off.
fn days_off(requests: [Request], since: Date) -> List<Date> {
  requests
    .filter(it => it.duty.day >= since and it.granted()?.is_all_of(it.duty) == true)
    .map(it => it.duty.day)
}

// The first day from `since` on whose duty hasn't ended, apart from those in `off`.
fn first_unfinished(db: State, id: Str, since: Date, now: Moment, off: [Date]) -> Date? {
  claim if result is some(day) { day >= since and is_unfinished(db, id, day, now, off) }
  claim every day: Date {
    if day >= since and is_unfinished(db, id, day, now, off) {
      result is some(first) and first <= day
    }
  }

  var found: Date? = none
  for row in db.duties.all().under(id).reversed() {
    invariant if found is some(day) { day >= since and is_unfinished(db, id, day, now, off) }
    invariant every day: Date {
      if _rest.rows_left().get((id, day)) is not none and found is some(first) { day < first }
    }

    invariant every day: Date {
      if is_unfinished(db, id, day, now, off) and _rest.rows_left().get((id, day)) is none {
        found is some(first) and first <= day
      }
    }

    if row.key().1 < since { break }
    if row.value().ends > now and not off.has(row.key().1) { found = row.key().1 }
  }

  found
}

spec fn is_unfinished(db: State, id: Str, day: Date, now: Moment, off: [Date]) -> Bool {
  db.duties.row((id, day)) is some(duty) and duty.ends > now and not off.has(day)
}

fn last_day(db: State, id: Str) -> Date? {
  claim if result is some(day) { db.duties.row((id, day)) is not none }
  claim every day: Date {
    if db.duties.row((id, day)) is not none { result is some(last) and day <= last }
  }

  db.duties.all().under(id).reversed().limit(1).keys().first().map(key => key.1)
}

export query balance(user: User, db: State) -> Account {
  compensation.account_of(db, user, user.id)
}

export query unseen(user: User, db: State) -> List<ShownBulletin> {
  newest = db.bulletins.count_under(user.id)
  bulletins.between(db, user, user.id, bulletins.last_seen(db, user.id) + 1, newest)
}

// `number` is the newest bulletin on their screen, so one that has come since stays unseen.
export mutation mark_seen(edit db: State, edit tx: Tx, number: Int) {
  if not db.bulletins.has((tx.user_id, number)) { fail calls.not_found("There's no such change.") }
  db.seen.put(tx.user_id, max(number, bulletins.last_seen(db, tx.user_id)))
}
