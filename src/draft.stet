// The draft, which is saved as just the days on which it differs from the published roster.
import calls
import time { Date }
import unicode
import server/backend { User }
import server/private_rows { Private }
import ../share/shift { Shift }
import ./access
import ./calendar
import ./duty { Change, Duty, have_same_hours }
import ./guarantees
import ./request_rows
import ./state { DraftEntry, State }

// One officer's day, as a planner sees it. An edit sends this back, and is refused if someone else
// has changed or published the day since.
pub data Slot { officer_id: Text, day: Date, published: Shift?, planned: Shift? }

pub fn Slot.has_duty(self) -> Bool { @published is not none or @planned is not none }

pub fn slot(db: State, user: User, officer_id: Str, day: Date) -> Slot {
  access.permit(user.role, :plan)
  key = (Text(officer_id), day)
  Slot {
    officer_id,
    day,
    published: db.duties.get(key)?.shift,
    planned: planned(db, user, key)?.shift,
  }
}

pub fn planned(db: State, user: User, key: (Text, Date)) -> Duty? {
  stored = db.draft.get(key) else return db.duties.get(key)
  access.draft_entry(user, stored).duty
}

// What the draft would change for one officer, in order of days.
pub fn changes(db: State, user: User, officer_id: Str) -> List<Change> {
  claim if succeeds { result.all_distinct(change => change.day) }
  claim if succeeds {
    every change in result { is_drafted(db, officer_id, change) }
  }

  var found = List<Change>()
  for row in db.draft.all().under(officer_id) {
    invariant found.all_distinct(change => change.day)
    invariant every change in found {
      is_drafted(db, officer_id, change) and _rest.rows_left().get((officer_id, change.day)) is none
    }

    (was, new_duty) = (db.duties.get(row.key()), access.draft_entry(user, row.value()).duty)
    found.push(change_between(db, user, row.key(), was, new_duty))
  }

  found
}

// New hours or a cancellation end any time off that's been granted, and a new post doesn't.
fn change_between(
  db: State,
  user: User,
  key: (Text, Date),
  take was: Duty?,
  take new_duty: Duty?,
) -> Change {
  time_off = if have_same_hours(was, new_duty) {
    none
  } else {
    request_rows.latest(db, user, key)?.granted()
  }

  Change { day: key.1, was, now: new_duty, time_off }
}

// Whether the change leads from what's published to what's in the draft, and ends any time off
// unless it leaves the hours alone.
pub spec fn is_drafted(db: State, officer_id: Str, change: Change) -> Bool {
  change.was == db.duties.row((officer_id, change.day))
    and db.draft.row((officer_id, change.day)) is some(stored)
    and guarantees.inside(stored) is some(entry)
    and change.now == entry.duty
    and change.was != change.now
    and change.time_off
      == if have_same_hours(change.was, change.now) {
        none
      } else {
        guarantees.granted_at(db, (officer_id, change.day))
      }
}

// What it would change to plan `shift` for this day, or none if that's what is published.
pub fn change_to(db: State, user: User, officer_id: Str, day: Date, shift: Shift?) -> Change? {
  key = (Text(officer_id), day)
  was = db.duties.get(key)
  if reads_the_same(was?.shift, shift) { return none }
  local = calendar.zone_named(db.policy.zone)
  new_duty: Duty? = if shift is some(wanted) { calendar.place(local, day, wanted) } else { none }
  change_between(db, user, key, was, new_duty)
}

// A page doesn't show how a post is spaced, so an officer couldn't see a change to that.
fn reads_the_same(told: Shift?, wanted: Shift?) -> Bool {
  told?.start == wanted?.start
    and told?.end == wanted?.end
    and unicode.words(told?.post else "") == unicode.words(wanted?.post else "")
}

// Why this change can't be drafted or published now, or none if it can.
pub fn obstacle(db: State, officer_id: Str, change: Change, now: Moment) -> Str? {
  published = db.duties.get((officer_id, change.day))
  if published is some(duty) and duty.starts <= now { return "This duty has already started." }
  if change.now is some(duty) and duty.starts <= now { return "That start time has passed." }
  if change.now is not none and db.people.get(officer_id)?.is_rostered != true {
    return "Only a serving officer can be given a duty."
  }

  none
}

// Planning what's published takes the day out of the draft, so edits that cancel out cost nothing.
pub fn plan(user: User, edit db: State, officer_id: Str, day: Date, shift: Shift?, now: Moment) {
  claim identical(db, State { ..old db, draft: db.draft })
  claim if guarantees.has_valid_draft(old db) { guarantees.has_valid_draft(db) }

  change =
    change_to(db, user, officer_id, day, shift) else return db.draft.remove((officer_id, day))
  if obstacle(db, officer_id, change, now) is some(reason) { fail calls.invalid(reason) }
  db.draft.put((officer_id, day), Private(state.planners, DraftEntry { duty: change.now }))
}
