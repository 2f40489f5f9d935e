// What's proved of the saved data, whichever mutation changes it. Nothing here runs, and it's
// written from NOTES.md and not from the code that it judges.
import time { Date }
import server/private_rows { Private }
import ./duty { Duty }
import ./state { RestHours, State }

// ## What the other proofs rest on

pub spec fn is_valid(db: State) -> Bool { has_valid_roster(db) and has_valid_draft(db) }

// Each duty is saved under its own day, and belongs to someone.
pub spec fn has_valid_roster(db: State) -> Bool {
  every key: (Text, Date) {
    if db.duties.row(key) is some(duty) { duty.is_on(key.1) and db.people.row(key.0) is not none }
  }
}

pub spec fn has_valid_draft(db: State) -> Bool {
  every key: (Text, Date) {
    if db.draft.row(key) is some(stored) and inside(stored)?.duty is some(duty) {
      duty.is_on(key.1)
    }
  }
}

pub proof fn a_new_unit_is_valid() { claim is_valid(State {}) }

// ## Rule 1: the minimum rest

// Each duty that hasn't started is at least the minimum rest after all its officer's earlier ones.
pub spec fn is_rested(db: State, now: Moment) -> Bool {
  every id: Text { officer_is_rested(db, id, now) }
}

pub spec fn officer_is_rested(db: State, id: Text, now: Moment) -> Bool {
  every one: Date, other: Date {
    if one != other
        and db.duties.row((id, one)) is some(earlier)
        and db.duties.row((id, other)) is some(later) {
      leaves_rest(earlier, later, db.policy.rest_hours, now)
    }
  }
}

pub spec fn leaves_rest(earlier: Duty, later: Duty, hours: RestHours, now: Moment) -> Bool {
  if earlier.starts <= later.starts and now < later.starts {
    later.starts - earlier.ends >= 1h * hours
  }
}

pub proof fn a_new_unit_is_rested(now: Moment) { claim is_rested(State {}, now) }

pub proof fn waiting_keeps_a_unit_rested(db: State, now: Moment, later: Moment) {
  claim if is_rested(db, now) and now <= later { is_rested(db, later) }
}

pub spec fn inside<T>(stored: Private<T>) -> T? { stored.read(private_rows.read_as(stored.owner)) }
