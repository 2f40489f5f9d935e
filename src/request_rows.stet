// Reads and saves the request for time off that each duty has, if it has one.
import calls
import time { Date }
import server/backend { User }
import server/private_rows { Private }
import ./access
import ./calendar
import ./duty { Duty, have_same_hours }
import ./guarantees
import ./own_rows
import ./state { Request, State, Status }
import ./time_off { TimeOff }

pub fn latest(db: State, user: User, key: (Text, Date)) -> Request? {
  claim if succeeds { identical(result, guarantees.request_at(db, key)) }

  stored = try db.requests.get(key)
  copy access.compensation(user, stored)
}

// The latest request for each of an officer's days.
pub fn all_of(db: State, user: User, id: Str) -> List<Request> {
  access.permit_to_see(user, id)
  opened(user, own_rows.by_day(db.requests, id))
}

pub fn opened<K>(user: User, rows: [(K, Private<Request>)]) -> List<Request> {
  rows.map(((_, stored)) => copy access.compensation(user, stored))
}

pub fn minutes_waiting(requests: [Request], now: Moment) -> Int {
  requests.sum(it => if it.status_at(now) is :waiting { it.time_off.minutes } else { 0 })
}

// A day's requests never share a number, so this is the one that someone saw.
fn numbered(db: State, user: User, key: (Text, Date), number: Int) -> Request {
  request = latest(db, user, key) else fail calls.not_found("There's no such request.")
  if request.number != number {
    fail calls.invalid("A newer request for that day has taken its place. Look again.")
  }

  request
}

// The same, if it's still waiting.
pub fn waiting(db: State, user: User, key: (Text, Date), number: Int, now: Moment) -> Request {
  request = numbered(db, user, key, number)
  if request.status is not :waiting { fail calls.invalid("That request is no longer waiting.") }
  if not has_duty_to_come(db, key, now) {
    fail calls.invalid("That request lapsed when its duty started.")
  }

  request
}

// The same, if it has been granted and hasn't ended.
pub fn granted(db: State, user: User, key: (Text, Date), number: Int) -> Request {
  request = numbered(db, user, key, number)
  if request.status is not :granted { fail calls.invalid("That time off is no longer granted.") }
  request
}

pub fn has_duty_to_come(db: State, key: (Text, Date), now: Moment) -> Bool {
  db.duties.get(key) is some(duty) and duty.starts > now
}

// For a duty that's being given the hours of `new_duty`, or cancelled.
pub fn follow(user: User, edit db: State, key: (Text, Date), new_duty: Duty?) {
  claim identical(db, State { ..old db, requests: db.requests })
  claim db.requests.differs_only_at((old db).requests, key)
  claim if succeeds { has_followed(old db, db, key, new_duty) }
  claim grants_no_more(old db, db)

  // No request is a reason to refuse a publication.
  claim if access.may(user.role, :publish) { succeeds }

  request = latest(db, user, key) else return
  match (request.status, new_duty) {
    (:waiting, some(duty)) => save(edit db, key, moved(request, duty, db.policy.zone))
    (:waiting, none) => save(edit db, key, Request { ..request, status: :lapsed })
    (:granted, _) => save(edit db, key, Request { ..request, status: :ended })
    else => {}
  }
}

fn moved(request: Request, duty: Duty, zone: Str) -> Request {
  claim guarantees.has_moved_to(duty, request, result)

  // No time off is longer than its duty (rule 16), so a part that doesn't fit is all of it for now.
  asked = request.as_asked()
  minutes = if asked.was_made_for_all() {
    duty.minutes()
  } else {
    min(asked.minutes, duty.minutes())
  }

  time_off = TimeOff(calendar.zone_named(zone), duty, minutes, asked.is_at_start)
  Request { ..request, duty, time_off, moves: request.moves + 1, before_moves: asked }
}

// Whether a waiting request has moved to the new hours or lapsed with a cancellation, granted time
// off has ended, and any other is as it was.
pub spec fn has_followed(before: State, after: State, key: (Text, Date), new_duty: Duty?) -> Bool {
  if guarantees.request_at(before, key) is some(request) and request.is_open() {
    status: Status = if request.status is :waiting { :lapsed } else { :ended }
    after.requests.row(key)?.owner == key.0
      and guarantees.request_at(after, key) is some(changed)
      and if request.status is :waiting and new_duty is some(duty) {
        guarantees.has_moved_to(duty, request, changed)
      } else {
        changed == Request { ..request, status }
      }
  } else {
    identical(after.requests.row(key), before.requests.row(key))
  }
}

pub spec fn grants_no_more(before: State, after: State) -> Bool {
  every id: Text {
    guarantees.granted(after.requests, id) <= guarantees.granted(before.requests, id)
  }
}

// Saves a new request, and keeps the one whose place it takes.
pub fn add(edit db: State, key: (Text, Date), request: Request) {
  if db.requests.get(key) is some(stored) {
    db.past_requests.insert((key.0, db.past_requests.count_under(key.0) + 1), stored)
  }

  save(edit db, key, request)
}

pub fn save(edit db: State, key: (Text, Date), request: Request) {
  claim identical(db, State { ..old db, requests: db.requests })
  claim db.requests.differs_only_at((old db).requests, key)
  claim identical(db.requests.row(key), some(sealed(key.0, request)))
  claim db.requests.row(key)?.owner == key.0
    and identical(guarantees.request_at(db, key), some(request))
  claim every id: Text {
    id == key.0 or guarantees.granted(db.requests, id) == guarantees.granted((old db).requests, id)
  }

  claim guarantees.granted(db.requests, key.0)
    == guarantees.granted((old db).requests, key.0)
      + request.minutes_granted()
      - (guarantees.granted_at(old db, key)?.minutes else 0)

  db.requests.put(key, sealed(key.0, request))
  proof guarantees.one_request_moves_one_total((old db).requests, db.requests, key)
}

// This is `Private(…)`, with what the proofs need to know of its contents.
fn sealed(officer_id: Str, request: Request) -> Private<Request> {
  claim result.owner == officer_id and identical(guarantees.inside(result), some(request))
  claim guarantees.minutes_granted(result) == request.minutes_granted()

  Private(officer_id, request)
}
