// A planner's edits. They go to the draft, which no officer sees.
import calls { Edit, Seen }
import server/backend { Tx, User }
import ../share/shift { Patterns, Shift }
import ./access
import ./draft { Slot }
import ./state { State }

// A `shift` of none is a day off.
export mutation set(user: User, edit db: State, edit tx: Tx, seen: Seen<Slot>, shift: Shift?) {
  access.permit(tx.role, :plan)
  slot = unchanged(db, user, seen)
  draft.plan(edit db, user, slot.officer_id, slot.day, shift, tx.now)
}

// Gives each of two officers the other's duty, or day off.
export mutation swap(user: User, edit db: State, edit tx: Tx, one: Seen<Slot>, other: Seen<Slot>) {
  access.permit(tx.role, :plan)
  (first, second) = (unchanged(db, user, one), unchanged(db, user, other))
  draft.plan(edit db, user, first.officer_id, first.day, second.planned, tx.now)
  draft.plan(edit db, user, second.officer_id, second.day, first.planned, tx.now)
}

// allow(mass-assignment): a planner sets all of a pattern.
export mutation set_patterns(edit db: State, edit tx: Tx, edited: Edit<Patterns>) -> Patterns {
  access.permit(tx.role, :plan)
  db.patterns = edited.over(db.patterns)
  db.patterns
}

fn unchanged(db: State, user: User, seen: Seen<Slot>) -> Slot {
  slot = draft.slot(db, user, seen.value.officer_id, seen.value.day)
  seen.check_unchanged(slot, "Someone else has just changed or published that day. Look again.")
  slot
}
