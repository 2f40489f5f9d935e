// The requests for time off that have no answer yet, with what a supervisor needs to decide on
// them.
import fields
import time { Date }
import server/backend { Now, User }
import ./access
import ./board
import ./calendar
import ./compensation
import ./request_rows
import ./state { Request, State }

// An answer sends back `number` and `moves`. `left` is the officer's time left to take.
pub data Row {
  officer_id: Text,
  name: Text,
  day: Date,
  number: Int,
  moves: Int,
  hours: Text,
  minutes: Int,
  left: Int,
}

pub Row is fields.Fields

// Who the roster has on duty that day. Any of the `others`, who are no longer rostered, may be one
// of `board.leavers`, and then isn't counted.
pub data Headcount { day: Date, rostered: Int, others: List<Text> }

pub data Queue { rows: List<Row>, headcounts: List<Headcount> }

// The soonest duty comes first.
export query list(user: User, db: State, now: Now) -> Queue {
  access.permit(user.role, :plan)
  var found = List<(Moment, Row)>()
  since = earliest_day(db, now)
  for officer_id in db.people.all().keys() {
    requests = waiting_for(db, user, officer_id, since, now)
    if requests.is_empty() { continue }
    totals = compensation.account_of(db, user, officer_id)
    for request in requests {
      found.push(
        (
          request.duty.starts,
          Row {
            officer_id,
            name: totals.name,
            day: request.duty.day,
            number: request.number,
            moves: request.moves,
            hours: request.time_off.shown(request.duty).hours,
            minutes: request.time_off.minutes,
            left: totals.left,
          },
        )
      )
    }
  }

  found.sort_by(((starts, row)) => (starts, row.name[..]))
  var headcounts = List<Headcount>()
  for day in Set.of(found.map(it => it.1.day)) { headcounts.push(headcount(db, user, day)) }
  Queue { rows: found.map(it => it.1), headcounts }
}

// For the navigation bar.
export query count(user: User, db: State, now: Now) -> Int {
  access.permit(user.role, :plan)
  since = earliest_day(db, now)
  db.people.all().keys().sum(id => waiting_for(db, user, id, since, now).size)
}

// A day to spare, for a zone whose clocks go back at midnight.
fn earliest_day(db: State, now: Moment) -> Date {
  calendar.days_after(calendar.today(db.policy.zone, now), -1)
}

fn waiting_for(db: State, user: User, id: Str, since: Date, now: Moment) -> List<Request> {
  rows = db.requests.all().under(id).from((id, since)).to_list()
  request_rows.opened(user, rows).filter(request => request.status_at(now) is :waiting)
}

fn headcount(db: State, user: User, day: Date) -> Headcount {
  var counted = Headcount { day, rostered: 0, others: [] }
  for row in db.people.all() {
    if not board.is_on_duty(db, user, (row.key(), day)) { continue }
    if row.value().is_rostered { counted.rostered += 1 } else { counted.others.push(row.key()) }
  }

  counted
}
