// A planner's edits. They go to the draft, which no officer sees.
import calls { Edit, Seen }
import time { Date }
import server/backend { Tx, User }
import ../share/shift { Patterns, Shift }
import ./access
import ./calendar
import ./draft { Slot }
import ./state { State }

// A `shift` of none is a day off.
export mutation set(user: User, edit db: State, edit tx: Tx, seen: Seen<Slot>, shift: Shift?) {
  access.permit(tx.role, :plan)
  slot = unchanged(db, user, seen)
  draft.plan(user, edit db, slot.officer_id, slot.day, shift, tx.now)
}

// Gives each of two officers the other's duty, or day off.
export mutation swap(user: User, edit db: State, edit tx: Tx, one: Seen<Slot>, other: Seen<Slot>) {
  access.permit(tx.role, :plan)
  (first, second) = (unchanged(db, user, one), unchanged(db, user, other))
  draft.plan(user, edit db, first.officer_id, first.day, second.planned, tx.now)
  draft.plan(user, edit db, second.officer_id, second.day, first.planned, tx.now)
}

pub type WeeksAgo = Int where 1 <= it <= 52

// Copies an earlier week to each officer who has nothing in this one, so it overwrites nobody's
// work. It passes over a duty that can't be planned, such as one whose start has passed.
export mutation repeat_week(
  user: User,
  edit db: State,
  edit tx: Tx,
  week: Date,
  weeks_ago: WeeksAgo,
) -> Copied {
  access.permit(tx.role, :plan)
  days = calendar.week_of(week)
  var copied = Copied {}
  for id, person in db.people.all().to_map() {
    if not person.is_rostered or days.any(day => draft.slot(db, user, id, day).has_duty()) {
      continue
    }

    for day in days {
      shift =
        draft.slot(db, user, id, calendar.days_after(day, -7 * weeks_ago)).planned else continue
      draft.plan(user, edit db, id, day, shift, tx.now) catch _ {
        copied.passed_over += 1
        continue
      }

      copied.duties += 1
    }
  }

  copied
}

pub data Copied { duties: Int = 0, passed_over: Int = 0 }

// allow(mass-assignment): a planner sets all of a pattern.
export mutation set_patterns(edit db: State, edit tx: Tx, edited: Edit<Patterns>) -> Patterns {
  access.permit(tx.role, :plan)
  db.patterns = edited.over(db.patterns)
  db.patterns
}

fn unchanged(db: State, user: User, seen: Seen<Slot>) -> Slot {
  slot = draft.slot(db, user, seen.value.officer_id, seen.value.day)
  seen.check_unchanged(slot, "Someone else has just changed or published that day. Look again.")
  slot
}
