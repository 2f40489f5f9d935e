// What's proved of the saved data, whichever mutation changes it. Nothing here runs, and it's
// written from NOTES.md and not from the code that it judges.
import time { Date }
import server/private_rows { Private }
import ./state { State }

// ## What the other proofs rest on

pub spec fn is_valid(db: State) -> Bool { has_valid_roster(db) and has_valid_draft(db) }

// Each duty is saved under its own day, and belongs to someone.
pub spec fn has_valid_roster(db: State) -> Bool {
  every key: (Text, Date) {
    if db.duties.row(key) is some(duty) { duty.is_on(key.1) and db.people.row(key.0) is not none }
  }
}

pub spec fn has_valid_draft(db: State) -> Bool {
  every key: (Text, Date) {
    if db.draft.row(key) is some(stored) and inside(stored)?.duty is some(duty) {
      duty.is_on(key.1)
    }
  }
}

pub proof fn a_new_unit_is_valid() { claim is_valid(State {}) }

pub spec fn inside<T>(stored: Private<T>) -> T? { stored.read(private_rows.read_as(stored.owner)) }
