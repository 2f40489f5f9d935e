// Leave is the time off that a supervisor records, for a duty that has started. Time off that's
// asked for in advance is a request.
import calls
import time { Date }
import server/backend { Tx, User }
import server/private_rows { Private }
import ../share/words
import ./access
import ./account
import ./compensation
import ./guarantees
import ./request_rows
import ./state { Leave, State }

pub data ShownLeave {
  key number: Int,
  day: Date,
  minutes: Int,
  recorder: Text,
  is_struck_out: Bool,
}

// The latest day comes first.
export query list(user: User, db: State, officer_id: Text) -> List<ShownLeave> {
  recorded = compensation.leave_of(db, user, officer_id).map(((number, leave)) => ShownLeave {
    number,
    day: leave.day,
    minutes: leave.minutes,
    recorder: account.name_of(db, leave.recorder_id),
    is_struck_out: leave.is_struck_out,
  })

  recorded.sorted_by(it => it.day).reversed()
}

pub type Hours = Int where 0 <= it <= 23, "Enter from 0 to 23 hours."
pub type Minutes = Int where 0 <= it <= 59, "Enter from 0 to 59 minutes."

// Each day is recorded once, so that two supervisors can't both charge for the same afternoon.
export mutation record(
  user: User,
  edit db: State,
  edit tx: Tx,
  officer_id: Text,
  day: Date,
  hours: Hours,
  minutes: Minutes,
) {
  access.permit_for(tx, :record_time_off, officer_id)
  (length, totals) = (hours * 60 + minutes, compensation.account_of(db, user, officer_id))
  if length == 0 {
    fail calls.invalid("Say how long they took.", field: "hours")
  }

  duty = db.duties.get((officer_id, day))
    else fail calls.invalid("{totals.name} has no published duty that day.", field: "day")
  if duty.starts > tx.now {
    fail calls.invalid("That duty hasn't started, so they have to ask for it.", field: "day")
  }

  if length > duty.minutes() {
    fail calls.invalid("That duty is only {words.minutes(duty.minutes())} long.", field: "hours")
  }

  if compensation.is_recorded(db, user, (officer_id, day)) {
    fail calls.invalid("Time off is already recorded for that day.", field: "day")
  }

  if request_rows.latest(db, user, (officer_id, day))?.granted() is not none {
    fail calls.invalid("Time off has already been granted for that day.", field: "day")
  }

  if length > totals.left {
    fail calls.invalid("{totals.name} has only {words.minutes(totals.left)} left to take.")
  }

  leave = Leave { day, minutes: length, recorder_id: tx.user_id }
  key = (officer_id, db.leave.count_under(officer_id) + 1)
  db.leave.insert(key, sealed(officer_id, leave))
  proof guarantees.one_row_moves_one_total((old db).leave, db.leave, key)
}

// A row's day and length never change, so its number says exactly what the supervisor saw.
export mutation strike_out(user: User, edit db: State, edit tx: Tx, officer_id: Text, number: Int) {
  access.permit_for(tx, :record_time_off, officer_id)
  stored = db.leave.get((officer_id, number)) else fail calls.not_found("There's no such time off.")
  leave = Leave { ..access.compensation(user, stored), is_struck_out: true }
  db.leave.put((officer_id, number), sealed(officer_id, leave))
  proof guarantees.one_row_moves_one_total((old db).leave, db.leave, (officer_id, number))
}

// This is `Private(…)`, with what the proofs need to know of its contents.
fn sealed(officer_id: Str, leave: Leave) -> Private<Leave> {
  claim result.owner == officer_id and guarantees.inside(result) == leave
  claim guarantees.minutes_recorded(result) == if leave.is_struck_out { 0 } else { leave.minutes }

  Private(officer_id, leave)
}
