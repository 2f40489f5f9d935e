// What's proved of the saved data, whichever mutation changes it. Nothing here runs, and it's
// written from NOTES.md and not from the code that it judges.
import time { Date }
import server/private_rows { Private }
import ./duty { Change, Duty }
import ./own_rows { Dated, Numbered }
import ./state { Bulletin, Leave, Policy, Request, RestHours, State }
import ./time_off { TimeOff }

// ## What the other proofs rest on

pub spec fn is_valid(db: State) -> Bool { has_valid_roster(db) and has_valid_draft(db) }

// Each duty is saved under its own day, and belongs to someone.
pub spec fn has_valid_roster(db: State) -> Bool {
  every key: (Text, Date) {
    if db.duties.row(key) is some(duty) { duty.is_on(key.1) and db.people.row(key.0) is not none }
  }
}

pub spec fn has_valid_draft(db: State) -> Bool {
  every key: (Text, Date) {
    if db.draft.row(key) is some(stored) and inside(stored)?.duty is some(duty) {
      duty.is_on(key.1)
    }
  }
}

pub proof fn a_new_unit_is_valid() { claim is_valid(State {}) }

// ## Rule 1: the minimum rest

// Each duty that hasn't started is at least the minimum rest after all its officer's earlier ones.
pub spec fn is_rested(db: State, now: Moment) -> Bool {
  every id: Text { officer_is_rested(db, id, now) }
}

pub spec fn officer_is_rested(db: State, id: Text, now: Moment) -> Bool {
  every one: Date, other: Date {
    if one != other
        and db.duties.row((id, one)) is some(earlier)
        and db.duties.row((id, other)) is some(later) {
      leaves_rest(earlier, later, db.policy.rest_hours, now)
    }
  }
}

pub spec fn leaves_rest(earlier: Duty, later: Duty, hours: RestHours, now: Moment) -> Bool {
  if earlier.starts <= later.starts and now < later.starts {
    later.starts - earlier.ends >= 1h * hours
  }
}

pub proof fn a_new_unit_is_rested(now: Moment) { claim is_rested(State {}, now) }

pub proof fn waiting_keeps_a_unit_rested(db: State, now: Moment, later: Moment) {
  claim if is_rested(db, now) and now <= later { is_rested(db, later) }
}

// ## Rule 10: nobody is overdrawn

pub spec fn is_in_credit(db: State) -> Bool {
  every id: Text {
    recorded(db.leave, id) + granted(db.requests, id) <= earned(db.bulletins, id)
  }
}

pub spec fn earned(bulletins: Numbered<Private<Bulletin>>, id: Str) -> Int {
  bulletins.entries().sum(row => if row.0.0 == id { minutes_earned(row.1) } else { 0 })
}

pub spec fn minutes_earned(stored: Private<Bulletin>) -> Int {
  claim result >= 0

  if inside(stored) is some(bulletin) {
    bulletin.changes.sum(priced => priced.price.minutes)
  } else {
    0
  }
}

pub spec fn recorded(leave: Numbered<Private<Leave>>, id: Str) -> Int {
  leave.entries().sum(row => if row.0.0 == id { minutes_recorded(row.1) } else { 0 })
}

pub spec fn minutes_recorded(stored: Private<Leave>) -> Int {
  if inside(stored) is some(leave) and not leave.is_struck_out { leave.minutes } else { 0 }
}

pub spec fn granted(requests: Dated<Private<Request>>, id: Str) -> Int {
  requests.entries().sum(row => if row.0.0 == id { minutes_granted(row.1) } else { 0 })
}

pub spec fn minutes_granted(stored: Private<Request>) -> Int {
  if inside(stored) is some(request) and request.status is :granted {
    request.time_off.minutes
  } else {
    0
  }
}

pub proof fn one_row_moves_one_total(
  before: Numbered<Private<Leave>>,
  after: Numbered<Private<Leave>>,
  key: (Text, Int),
) {
  require after.differs_only_at(before, key) and after.row(key) is not none
  claim every id: Text { id == key.0 or recorded(after, id) == recorded(before, id) }
  claim if after.row(key) is some(new) {
    recorded(after, key.0)
      == recorded(before, key.0)
        + minutes_recorded(new)
        - if before.row(key) is some(was) { minutes_recorded(was) } else { 0 }
  }
}

pub proof fn one_request_moves_one_total(
  before: Dated<Private<Request>>,
  after: Dated<Private<Request>>,
  key: (Text, Date),
) {
  require after.differs_only_at(before, key) and after.row(key) is not none
  claim every id: Text { id == key.0 or granted(after, id) == granted(before, id) }
  claim if after.row(key) is some(new) {
    granted(after, key.0)
      == granted(before, key.0)
        + minutes_granted(new)
        - if before.row(key) is some(was) { minutes_granted(was) } else { 0 }
  }
}

pub proof fn a_new_unit_is_in_credit() { claim is_in_credit(State {}) }

// What a private row holds, which is never none.
pub spec fn inside<T>(stored: Private<T>) -> T? { stored.read(private_rows.read_as(stored.owner)) }

// ## Rule 12: warning of a new scale

// For the next 168 hours, the scale is the one that's in force now, or the one that was already due
// by then.
pub spec fn is_no_surprise(before: Policy, after: Policy, now: Moment) -> Bool {
  every then: Moment {
    if now <= then < now + 168h {
      after.scale_at(then) == before.scale_at(now) or after.scale_at(then) == before.scale_at(then)
    }
  }
}

// ## Rules 14 to 18: time off that's been asked for

pub spec fn request_at(db: State, key: (Text, Date)) -> Request? {
  inside(try db.requests.row(key))
}

pub spec fn granted_at(db: State, key: (Text, Date)) -> TimeOff? {
  request = try request_at(db, key)
  if request.status is :granted { request.time_off } else { none }
}

// The time off that had been granted for that day, if it no longer is.
pub spec fn ended_at(before: State, after: State, key: (Text, Date)) -> TimeOff? {
  if granted_at(after, key) is none { granted_at(before, key) } else { none }
}

// Whether this is just what has happened to that officer's day.
pub spec fn describes(change: Change, before: State, after: State, id: Text) -> Bool {
  change.was == before.duties.row((id, change.day))
    and change.now == after.duties.row((id, change.day))
    and change.time_off == ended_at(before, after, (id, change.day))
}

// Whether it's the same request, for the same end of this duty. It's for all of the duty if it was
// made for all of one, and otherwise for as many of the minutes that were asked for as will fit.
pub spec fn has_moved_to(duty: Duty, was: Request, moved: Request) -> Bool {
  (asked, off, length) = (was.before_moves else was.time_off, moved.time_off, duty.minutes())
  moved == Request { ..was, duty, time_off: off, moves: moved.moves, before_moves: asked }
    and moved.moves == was.moves + 1
    and off.is_at_start == asked.is_at_start
    and if asked.was_made_for_all() or asked.minutes >= length {
      off.was_made_for_all() and off.minutes == length
    } else {
      not off.was_made_for_all() and off.minutes == asked.minutes
    }
}

// Each request that's waiting or granted is for the hours that are published, and is no longer.
pub spec fn requests_fit(db: State) -> Bool {
  every key: (Text, Date) {
    if request_at(db, key) is some(request) and request.status is :waiting | :granted {
      db.duties.row(key) is some(duty)
        and (duty.starts, duty.ends) == (request.duty.starts, request.duty.ends)
        and 1m * request.time_off.minutes <= duty.ends - duty.starts
    }
  }
}

pub proof fn a_new_unit_has_no_request_that_misfits() { claim requests_fit(State {}) }
