// Reads what officers have been told, and what it earned them.
import server/backend { User }
import server/private_rows { Private }
import ./access
import ./calendar
import ./outlook { ShownChange }
import ./own_rows
import ./state { Bulletin, State }

pub data ShownBulletin {
  key number: Int,
  published: Text,
  reason: Text,
  changes: List<ShownChange>,
  minutes: Int,
  is_seen: Bool,
}

pub fn last_seen(db: State, officer_id: Str) -> Int { db.seen.get(officer_id) else 0 }

// An officer's bulletins with numbers from `first` to `last`, newest first.
pub fn between(
  db: State,
  user: User,
  officer_id: Str,
  first: Int,
  last: Int,
) -> List<ShownBulletin> {
  rows = own_rows.between(db.bulletins, officer_id, first, last)
  shown(user, rows, db.policy.zone, last_seen(db, officer_id))
}

// This isn't given the State, so it can't depend on any other rows.
fn shown(
  user: User,
  rows: [((Text, Int), Private<Bulletin>)],
  zone: Str,
  seen: Int,
) -> List<ShownBulletin> {
  local = calendar.zone_named(zone)
  var found = List<ShownBulletin>()
  for ((_, number), stored) in reverse rows {
    bulletin = access.compensation(user, stored)
    found.push(ShownBulletin {
      number,
      published: calendar.stamp(local, bulletin.published_at),
      reason: bulletin.reason,
      changes: bulletin.changes.map(priced => outlook.shown(priced.change, priced.price)),
      minutes: bulletin.minutes(),
      is_seen: number <= seen,
    })
  }

  found
}
