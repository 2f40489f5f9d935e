// Reads and saves the request for time off that each duty has, if it has one.
import calls
import time { Date }
import server/backend { User }
import server/private_rows { Private }
import ./access
import ./guarantees
import ./duty { Duty, TimeOff, have_same_hours }
import ./own_rows
import ./state { Request, State }

pub fn latest(db: State, user: User, key: (Text, Date)) -> Request? {
  stored = try db.requests.get(key)
  copy access.compensation(user, stored)
}

// The time off that would end if that day's duty went from `was` to `now`.
pub fn ended_by(db: State, user: User, key: (Text, Date), was: Duty?, now: Duty?) -> TimeOff? {
  if have_same_hours(was, now) { none } else { (try latest(db, user, key)).granted() }
}

// The latest request for each of an officer's days.
pub fn all_of(db: State, user: User, id: Str) -> List<Request> {
  access.permit_to_see(user, id)
  opened(user, own_rows.by_day(db.requests, id))
}

pub fn opened<K>(user: User, rows: [(K, Private<Request>)]) -> List<Request> {
  rows.map(((_, stored)) => copy access.compensation(user, stored))
}

// What a request asks for never changes, so its day and number say exactly what someone saw.
fn numbered(db: State, user: User, key: (Text, Date), number: Int) -> Request {
  request = latest(db, user, key) else fail calls.not_found("There's no such request.")
  if request.number != number {
    fail calls.invalid("A newer request for that day has taken its place. Look again.")
  }

  request
}

// The same, if it's still waiting.
pub fn waiting(db: State, user: User, key: (Text, Date), number: Int, now: Moment) -> Request {
  request = numbered(db, user, key, number)
  if request.status is not :waiting { fail calls.invalid("That request is no longer waiting.") }
  if not is_to_come(db, key, now) {
    fail calls.invalid("That request lapsed when its duty started.")
  }

  request
}

// The same, if it has been granted and hasn't ended.
pub fn granted(db: State, user: User, key: (Text, Date), number: Int) -> Request {
  request = numbered(db, user, key, number)
  if request.status is not :granted { fail calls.invalid("That time off is no longer granted.") }
  request
}

pub fn is_to_come(db: State, key: (Text, Date), now: Moment) -> Bool {
  db.duties.get(key) is some(duty) and duty.starts > now
}

// For a duty whose hours are being changed, or that's being cancelled.
pub fn close(user: User, edit db: State, key: (Text, Date)) {
  request = latest(db, user, key) else return
  if request.status is :waiting { save(edit db, key, Request { ..request, status: :lapsed }) }
  if request.status is :granted { save(edit db, key, Request { ..request, status: :ended }) }
}

pub fn save(edit db: State, key: (Text, Date), request: Request) {
  db.requests.put(key, Private(key.0, request))
}
