// The longer tests in `State.rules`. Each compares the data before a change with the data after it,
// and doesn't rely on the code that made the change.
import time { Date }
import server/private_rows { Private }
import ./duty { Change, Duty, PricedChange, have_same_hours }
import ./guarantees
import ./state { Amendment, Leave, Policy, Request, State, Status }
import ./time_off { TimeOff }

// The scale in force stays, and a waiting one is as it was or has all of its wait ahead of it.
pub fn gives_warning(before: Policy, after: Policy, now: Moment) -> Bool {
  if after.scale_at(now) != before.scale_at(now) { return false }
  waiting = after.waiting_at(now) else return true
  waiting == before.waiting_at(now) or waiting.applies_at == now + 168h
}

pub inline fn lists_each_amendment(before: State, after: State, user_id: Str, now: Moment) -> Bool {
  (is_amended, next) = (after.policy != before.policy, before.amendments.size() + 1)
  due = Amendment {
    saved_at: now,
    admin_id: user_id,
    admin_name: before.people.get(user_id)?.name else "",
    was: before.policy,
    now: after.policy,
  }

  (not is_amended or after.amendments.get(next) == due)
    and after.amendments.all_changes(before.amendments, (key, _, _) => is_amended and key == next)
}

// A new duty has to be clear of the one before it and the one after. A new minimum has to suit
// every duty that hasn't started.
pub fn keeps_rest(before: State, after: State, now: Moment) -> Bool {
  if after.policy.rest_hours != before.policy.rest_hours {
    for row in after.duties.all() {
      if row.value().starts > now and not is_rested(after, row.key(), row.value()) { return false }
    }
  }

  after.duties.all_changes(before.duties, (key, _, changed) => {
    is_rested(after, key, changed else return true)
  })
}

fn is_rested(db: State, key: (Text, Date), duty: Duty) -> Bool {
  minimum = db.policy.minimum_rest()
  previous = db.duties.all().under(key.0).before(key).reversed().limit(1).values()
  next = db.duties.all().under(key.0).after(key).limit(1).values()
  previous.all(other => other.ends + minimum <= duty.starts)
    and next.all(other => duty.ends + minimum <= other.starts)
}

pub inline fn tells_each_change(before: State, after: State) -> Bool {
  after.duties.all_changes(before.duties, (key, _, _) => is_told(before, after, key))
}

// `prices_each_change` then checks what's said of that day.
inline fn is_told(before: State, after: State, key: (Text, Date)) -> Bool {
  stored = after.bulletins.get(next_key(before, key.0)) else return false
  is_listed_once(opened(stored).changes, key.1)
}

// The time off that had been granted for that day, if it no longer is.
fn ended(before: State, after: State, key: (Text, Date)) -> TimeOff? {
  claim result == guarantees.ended_at(before, after, key)

  if after.requests.get(key) is some(stored) and opened(stored).status is :granted { return none }
  opened(try before.requests.get(key)).granted()
}

pub inline fn tells_each_ending(before: State, after: State, user_id: Str, now: Moment) -> Bool {
  after.requests.all_changes(before.requests, (key, _, _) => {
    time_off = ended(before, after, key) else return true
    is_over(before, key, time_off, now) or key.0 == user_id or is_told(before, after, key)
  })
}

fn is_over(db: State, key: (Text, Date), time_off: TimeOff, now: Moment) -> Bool {
  duty = db.duties.get(key) else return false
  duty.ends <= now or (time_off.is_at_start and now - duty.starts >= 1m * time_off.minutes)
}

fn is_listed_once(changes: [PricedChange], day: Date) -> Bool {
  claim if result {
    any priced in changes { priced.change.day == day }
  }

  claim if changes.all_distinct(priced => priced.change.day) {
    result == any priced in changes { priced.change.day == day }
  }

  changes.count(priced => priced.change.day == day) == 1
}

fn describes(change: Change, before: State, after: State, id: Text) -> Bool {
  claim result == guarantees.describes(change, before, after, id)

  key = (id, change.day)
  change.was == before.duties.get(key)
    and change.now == after.duties.get(key)
    and change.time_off == ended(before, after, key)
}

pub inline fn prices_each_change(before: State, after: State, now: Moment) -> Bool {
  after.bulletins.all_changes(before.bulletins, (key, _, added) => {
    stored = added else return true
    (officer_id, bulletin) = (key.0, opened(stored))
    key == next_key(before, officer_id)
      and stored.owner == officer_id
      and bulletin.published_at == now
      and bulletin.changes.all(priced => {
        describes(priced.change, before, after, officer_id)
          and priced.price == priced.change.price(before.policy.scale_at(now), now)
      })
  })
}

// A new row takes its officer's next number, which says nothing of anyone else's time off.
pub inline fn keeps_leave(before: State, after: State) -> Bool {
  after.leave.all_changes(before.leave, (key, was, new) => {
    stored = new else return false
    stored.owner == key.0
      and if was is some(earlier) {
        opened(stored) == Leave { ..opened(earlier), is_struck_out: true }
      } else {
        key.1 == before.leave.count_under(key.0) + 1
      }
  })
}

// A row that an earlier release saved may have no duty, and can still be struck out.
pub inline fn records_within_a_duty(before: State, after: State, now: Moment) -> Bool {
  after.leave.all_changes(before.leave, (key, was, added) => {
    if was is not none { return true }
    leave = opened(added else return true)
    after.duties.get((key.0, leave.day)) is some(duty)
      and duty.starts <= now
      and 1m * leave.minutes <= duty.ends - duty.starts
  })
}

pub fn covers_leave(before: State, after: State) -> Bool {
  after.leave.all_changes(before.leave, (key, _, _) => is_in_credit(after, key.0))
    and after.requests.all_changes(before.requests, (key, _, new) => {
      opened(new else return true).status is not :granted or is_in_credit(after, key.0)
    })
}

fn is_in_credit(db: State, id: Str) -> Bool {
  earned = db.bulletins.all().under(id).values().sum(stored => opened(stored).minutes())
  recorded = db.leave.all().under(id).values().sum(stored => opened(stored).minutes_recorded())
  granted = db.requests.all().under(id).values().sum(stored => opened(stored).minutes_granted())
  recorded + granted <= earned
}

pub inline fn has_the_say(before: State, after: State, user_id: Str, is_supervisor: Bool) -> Bool {
  after.requests.all_changes(before.requests, (key, was, new) => {
    status = opened(new else return true).status
    if status is :waiting | :withdrawn | :given_back and not is_move(was, new) {
      key.0 == user_id
    } else {
      is_supervisor and key.0 != user_id
    }
  })
}

// Whether the same request goes on waiting. `keeps_requests` only allows that for new hours.
fn is_move(was: Private<Request>?, new: Private<Request>?) -> Bool {
  earlier = opened(was else return false)
  request = opened(new else return false)
  earlier.status is :waiting and request.status is :waiting and request.number == earlier.number
}

table may_become(was: Status, new: Status) -> Bool {
  :waiting | :withdrawn or :lapsed or :declined or :granted => true
  :granted | :given_back or :ended or :recalled or :struck_out => true
  _        | _ => false
}

// A new request takes the place of a closed one, which is kept. After that it keeps what it asked
// for, and its hours only change with its duty's, while it waits. It's only struck out once its
// duty has started, and all else happens before that.
pub inline fn keeps_requests(before: State, after: State, now: Moment) -> Bool {
  after.requests.all_changes(before.requests, (key, was, changed) => {
    stored = changed else return false
    request = opened(stored)
    if stored.owner != key.0 or has_started(before, key, now) != (request.status is :struck_out) {
      return false
    }

    earlier = opened(was else return request.status is :waiting)
    if is_move(was, changed) {
      not have_same_hours(before.duties.get(key), after.duties.get(key))
        and asks_the_same(earlier, request)
    } else if request.status is :waiting {
      next = (key.0, before.past_requests.count_under(key.0) + 1)
      not earlier.is_open()
        and request.number > earlier.number
        and after.past_requests.get(next) == was
    } else {
      may_become(earlier.status, request.status)
        and (request.number, request.moves, request.duty, request.time_off)
          == (earlier.number, earlier.moves, earlier.duty, earlier.time_off)
    }
  })
}

fn asks_the_same(earlier: Request, moved: Request) -> Bool {
  (asked, length) = (earlier.as_asked(), moved.duty.minutes())
  moved.moves > earlier.moves
    and moved.as_asked() == asked
    and moved.time_off.is_at_start == asked.is_at_start
    and moved.time_off.minutes
      == if asked.was_made_for_all() { length } else { min(asked.minutes, length) }
}

pub fn fits_each_request(before: State, after: State) -> Bool {
  after.requests.all_changes(before.requests, (key, _, _) => fits_its_duty(after, key))
    and after.duties.all_changes(before.duties, (key, _, _) => fits_its_duty(after, key))
}

fn fits_its_duty(db: State, key: (Text, Date)) -> Bool {
  request = opened(db.requests.get(key) else return true)
  not request.is_open()
    or (have_same_hours(db.duties.get(key), request.duty)
      and 1m * request.time_off.minutes <= request.duty.length())
}

pub fn is_by_publication(was: Private<Request>?, new: Private<Request>?) -> Bool {
  is_move(was, new) or opened(new else return false).status is :lapsed | :ended | :recalled
}

pub fn has_valid_rows(db: State) -> Bool {
  claim if result { guarantees.is_valid(db) }

  for key in db.duties.all().keys() {
    if db.duties.get(key) is some(duty) and not (duty.is_on(key.1) and db.people.has(key.0)) {
      return false
    }
  }

  for key in db.draft.all().keys() {
    if db.draft.get(key) is some(stored)
        and opened(stored).duty is some(duty)
        and not duty.is_on(key.1) {
      return false
    }
  }

  true
}

fn has_started(db: State, key: (Text, Date), now: Moment) -> Bool {
  db.duties.get(key) is some(duty) and duty.starts <= now
}

fn next_key(before: State, officer_id: Str) -> (Text, Int) {
  (officer_id, before.bulletins.count_under(officer_id) + 1)
}

fn opened<T>(stored: Private<T>) -> read T {
  from stored

  stored.read(private_rows.read_as(stored.owner)) else panic("an owner can read their row")
}
