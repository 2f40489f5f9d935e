// An officer's own published duties, and the changes that they haven't seen yet.
import calls
import time { Date }
import server/backend { Now, Tx, User }
import ../share/shift { Shift }
import ./bulletins { ShownBulletin }
import ./calendar
import ./compensation { Account }
import ./state { State }

pub data Day { key date: Date, shift: Shift? }

pub data NextDuty { date: Date, shift: Shift, has_started: Bool }

// `last_duty` is the day of their last published duty. The days after it may not be planned yet.
pub data Schedule { today: Date, days: List<Day>, next: NextDuty?, last_duty: Date? }

// Four weeks, from the one that `from` is in, or else from this one.
export query schedule(user: User, db: State, now: Now, from: Date?) -> Schedule {
  today = calendar.today(db.policy.zone, now)
  monday = (from else today).monday()
  days = monday.through(calendar.days_after(monday, 27))
    .map(date => Day { date, shift: db.duties.get((user.id, date))?.shift })
  last_duty = db.duties.all().under(user.id).reversed().limit(1).values().first()?.day
  Schedule { today, days, next: next_duty(db, user.id, today, now), last_duty }
}

// Last night's duty may still be going on.
fn next_duty(db: State, id: Str, today: Date, now: Moment) -> NextDuty? {
  for row in db.duties.all().under(id).from((id, calendar.days_after(today, -1))) {
    duty = row.value()
    if duty.ends > now {
      return NextDuty { date: duty.day, shift: duty.shift, has_started: duty.starts <= now }
    }
  }

  none
}

export query balance(user: User, db: State) -> Account {
  compensation.account_of(db, user, user.id)
}

export query unseen(user: User, db: State) -> List<ShownBulletin> {
  newest = db.bulletins.count_under(user.id)
  bulletins.between(db, user, user.id, bulletins.last_seen(db, user.id) + 1, newest)
}

// `number` is the newest bulletin on their screen, so one that has come since stays unseen.
export mutation mark_seen(edit db: State, edit tx: Tx, number: Int) {
  if not db.bulletins.has((tx.user_id, number)) { fail calls.not_found("There's no such change.") }
  db.seen.put(tx.user_id, max(number, bulletins.last_seen(db, tx.user_id)))
}
