// What some changes would mean for an officer, if they were published now.
import time
import ../share/shift { Shift }
import ./calendar
import ./duty { Change, Duty, Price }
import ./rest { ShortRest }
import ./state { State }

// A change and its price, for the page. Its lengths of time are in whole minutes.
pub data ShownChange {
  day: time.Date,
  was: Shift?,
  now: Shift?,
  notice: Int,
  disturbed: Int,
  percent: Int,
  minutes: Int,
}

pub fn shown(change: Change, price: Price) -> ShownChange {
  ShownChange {
    day: change.day,
    was: change.was?.shift,
    now: change.now?.shift,
    notice: max(0, price.notice / 1m),
    disturbed: price.disturbed / 1m,
    percent: price.percent,
    minutes: price.minutes,
  }
}

// `minutes` is negative if the duties overlap.
pub data ShownRest {
  earlier_day: time.Date,
  earlier: Shift,
  later_day: time.Date,
  later: Shift,
  minutes: Int,
}

pub fn ShownRest.touches(self, day: time.Date) -> Bool { @earlier_day == day or @later_day == day }

pub fn short_rests(db: State, officer_id: Str, changes: [Change], now: Moment) -> List<ShownRest> {
  duties = with_changes(current_duties(db, officer_id, now), changes)
  rest.short_rests(duties, db.policy.minimum_rest(), now).map(shown_rest)
}

fn shown_rest(short: ShortRest) -> ShownRest {
  ShownRest {
    earlier_day: short.earlier.day,
    earlier: short.earlier.shift,
    later_day: short.later.day,
    later: short.later.shift,
    minutes: short.length() / 1m,
  }
}

// The published duties that could be too close to one that hasn't started. A duty, the rest after
// it and a zone's distance from UTC are each a day at most, and one more allows for a clock change.
fn current_duties(db: State, officer_id: Str, now: Moment) -> List<Duty> {
  since = calendar.days_after(time.date(now), -4)
  db.duties.all().under(officer_id).from((officer_id, since)).values()
}

fn with_changes(published: [Duty], changes: [Change]) -> List<Duty> {
  changed_days = Set.of(changes.map(change => change.day))
  kept = published.filter(duty => not changed_days.has(duty.day))
  (kept + changes.filter_map(change => change.now)).sorted_by(duty => duty.starts)
}
