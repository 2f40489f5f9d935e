// The planners' view of one week: the draft, what it costs, and where it leaves too little rest.
import fields
import time { Date }
import server/backend { Now, User }
import ../share/shift { Patterns, Shift }
import ./access
import ./calendar
import ./draft { Slot }
import ./duty { Change, have_same_hours }
import ./outlook { ShownChange, ShownRest }
import ./request_rows
import ./state { database, State }
import ./time_off { ShownTimeOff }

pub data Cell {
  slot: Slot,
  minutes: Int,     // What this day's change would earn, if it were published now.
  obstacle: Text?,  // Why that change can't be published.
  short_rests: List<ShownRest>,
  is_locked: Bool,
  time_off: ShownTimeOff?,  // What's been granted from the published duty.
  ends_time_off: Bool,      // Whether publishing this day's change would end that.
  is_on_duty: Bool,
}

pub data Row { key id: Text, name: Text, is_rostered: Bool, cells: List<Cell> }

pub Row is fields.Fields

// `is_new` means that there are no duties at all, so the time zone can still be changed.
pub data Week {
  monday: Date,
  today: Date,
  zone: Text,
  is_new: Bool,
  patterns: Patterns,
  rows: List<Row>,
}

// The week that `day` is in, or else this one. Someone who is no longer rostered is only listed
// where they still have a duty.
export query week(user: User, db: State, now: Now, day: Date?) -> Week {
  access.permit(user.role, :plan)
  today = calendar.today(db.policy.zone, now)
  monday = (day else today).monday()
  days = calendar.week_of(monday)
  var rows = List<Row>()
  for id, person in db.people.all().to_map() {
    cells = cells_of(db, user, id, days, today, now)
    if person.is_rostered or cells.any(cell => cell.slot.has_duty()) {
      rows.push(Row { id, name: person.name, is_rostered: person.is_rostered, cells })
    }
  }

  rows.sort_by(row => row.name)
  Week {
    monday,
    today,
    zone: db.policy.zone,
    is_new: not db.has_duties(),
    patterns: db.patterns,
    rows,
  }
}

// The ids of everyone who is disabled. Only an account tells a leaver from a promoted officer, and
// a query that takes `db` can't read those.
export query leavers(user: User) -> List<Text> {
  access.permit(user.role, :plan)
  accounts = database.members()
  database.state().people.all().keys().filter(id => accounts.get(id)?.disabled == true)
}

fn cells_of(db: State, user: User, id: Str, days: [Date], today: Date, now: Moment) -> List<Cell> {
  changes = draft.changes(db, user, id)
  short_rests = outlook.short_rests(db, id, changes, now)
  days.map(day => {
    var cell = Cell {
      slot: draft.slot(db, user, id, day),
      minutes: 0,
      obstacle: none,
      short_rests: short_rests.filter(rest => rest.touches(day)),
      is_locked: day < today or (db.duties.get((id, day)) is some(duty) and duty.starts <= now),
      time_off: request_rows.latest(db, user, (id, day))?.shown_grant(),
      ends_time_off: false,
      is_on_duty: is_on_duty(db, user, (id, day)),
    }

    if changes.first_where(change => change.day == day) is some(change) {
      cell.ends_time_off = change.time_off is not none
      cell.obstacle = draft.obstacle(db, id, change, now).map(reason => Text(reason))
      if cell.obstacle is none {
        cell.minutes = change.price(db.policy.scale_at(now), now).minutes
      }
    }

    cell
  })
}

// Whether they'd work any of that day's duty, once the draft was published.
pub fn is_on_duty(db: State, user: User, key: (Text, Date)) -> Bool {
  planned = draft.planned(db, user, key) else return false
  time_off = request_rows.latest(db, user, key)?.granted() else return true
  not (have_same_hours(db.duties.get(key), planned) and time_off.is_all_of(planned))
}

pub type Preview = refused(Text) | allowed(AllowedEdit)

// `change` is none if the edit is to what's published.
pub data AllowedEdit { change: ShownChange?, short_rests: List<ShownRest> }

// What an edit would cost, before it's made.
export query preview(
  user: User,
  db: State,
  now: Now,
  officer_id: Text,
  day: Date,
  shift: Shift?,
) -> Preview {
  access.permit(user.role, :plan)
  proposed = draft.change_to(db, user, officer_id, day, shift) catch e {
    return :refused(e.message)
  }

  var changes = draft.changes(db, user, officer_id).filter(other => other.day != day)
  var shown: ShownChange? = none
  if proposed is some(change) {
    if draft.obstacle(db, officer_id, change, now) is some(reason) { return :refused(reason) }
    shown = outlook.shown(change, change.price(db.policy.scale_at(now), now))
    changes.push(change)
  }

  :allowed(AllowedEdit {
    change: shown,
    short_rests: outlook.short_rests(db, officer_id, changes, now)
      .filter(rest => rest.touches(day)),
  })
}
