// What some changes would mean for an officer, if they were published now.
import time { Date }
import ../share/shift { Shift }
import ./duty { Change, Duty, Price }
import ./guarantees
import ./rest { ShortRest }
import ./state { State }
import ./time_off { ShownTimeOff }

// A change and its price, for the page. Its lengths of time are in whole minutes.
pub data ShownChange {
  day: time.Date,
  was: Shift?,
  now: Shift?,
  time_off: ShownTimeOff?,  // What it ends and returns.
  notice: Int,
  disturbed: Int,
  percent: Int,
  minutes: Int,
}

pub spec fn ShownChange.shows(self, change: Change, price: Price) -> Bool {
  @day == change.day
    and @was == change.was?.shift
    and @now == change.now?.shift
    and @time_off == shown_time_off(change)
    and @minutes == price.minutes
}

pub fn shown(change: Change, price: Price) -> ShownChange {
  ShownChange {
    day: change.day,
    was: change.was?.shift,
    now: change.now?.shift,
    time_off: shown_time_off(change),
    notice: max(0, price.notice / 1m),
    disturbed: price.disturbed / 1m,
    percent: price.percent,
    minutes: price.minutes,
  }
}

fn shown_time_off(change: Change) -> ShownTimeOff? { (try change.time_off).shown(try change.was) }

// `minutes` is negative if the duties overlap.
pub data ShownRest {
  earlier_day: time.Date,
  earlier: Shift,
  later_day: time.Date,
  later: Shift,
  minutes: Int,
}

pub fn ShownRest.touches(self, day: time.Date) -> Bool { @earlier_day == day or @later_day == day }

pub fn short_rests(db: State, officer_id: Str, changes: [Change], now: Moment) -> List<ShownRest> {
  // If none is found, then no two of the officer's duties would be too close, however old one is.
  claim if result.is_empty() and guarantees.has_valid_roster(db) {
    every earlier: Duty, later: Duty {
      if earlier != later
          and would_have(db, officer_id, changes, earlier)
          and would_have(db, officer_id, changes, later) {
        guarantees.leaves_rest(earlier, later, db.policy.rest_hours, now)
      }
    }
  }

  duties = with_changes(current_duties(db, officer_id, now), changes)
  rest.short_rests(duties, db.policy.minimum_rest(), now).map(shown_rest)
}

// Whether the officer would have this duty after the changes.
pub spec fn would_have(db: State, officer_id: Str, changes: [Change], duty: Duty) -> Bool {
  (any change in changes { change.now == duty })
    or (db.duties.row((officer_id, duty.day)) == duty
      and every change in changes { change.day != duty.day })
}

fn shown_rest(short: ShortRest) -> ShownRest {
  ShownRest {
    earlier_day: short.earlier.day,
    earlier: short.earlier.shift,
    later_day: short.later.day,
    later: short.later.shift,
    minutes: short.length() / 1m,
  }
}

// The published duties that could be too close to one that hasn't started. A duty, the rest after
// it and a zone's distance from UTC are each a day at most, and one more allows for a clock change.
fn current_duties(db: State, officer_id: Str, now: Moment) -> List<Duty> {
  claim every day: Date {
    if db.duties.row((officer_id, day)) is some(duty) and duty.is_on(day) {
      result.has(duty) or duty.ends <= now - 24h
    }
  }

  since = time.date(now - 96h)
  prove every day: Date { day >= since or day.start_of_day() + 72h <= now - 24h } by {
    time.epoch_day_is_monotonic(day, since)
  }

  // A proof can follow this walk, but not one that starts `from` a date.
  var found = List<Duty>()
  for row in db.duties.all().under(officer_id).reversed() {
    invariant every day: Date {
      if db.duties.row((officer_id, day)) is some(duty) {
        found.has(duty) or _rest.rows_left().get((officer_id, day)) is not none
      }
    }

    if row.key().1 < since { break }
    found.push(row.value())
  }

  found
}

fn with_changes(published: [Duty], changes: [Change]) -> List<Duty> {
  claim every change in changes {
    if change.now is some(duty) { result.has(duty) }
  }

  claim every duty in published {
    result.has(duty) or any change in changes { change.day == duty.day }
  }

  claim every i in 0..result.size, j in i..result.size { result[i].starts <= result[j].starts }

  changed_days = Set.of(changes.map(change => change.day))
  kept = published.filter(duty => not changed_days.has(duty.day))
  (kept + changes.filter_map(change => change.now)).sorted_by(duty => duty.starts)
}
