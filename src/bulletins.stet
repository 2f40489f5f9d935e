// Reads what officers have been told, and what it earned them.
import server/backend { User }
import ./access
import ./calendar
import ./outlook { ShownChange }
import ./state { State }

pub data ShownBulletin {
  key number: Int,
  published: Text,
  reason: Text,
  changes: List<ShownChange>,
  minutes: Int,
  is_seen: Bool,
}

pub fn last_seen(db: State, officer_id: Str) -> Int { db.seen.get(officer_id) else 0 }

// An officer's bulletins with numbers from `first` to `last`, newest first.
pub fn between(
  db: State,
  user: User,
  officer_id: Str,
  first: Int,
  last: Int,
) -> List<ShownBulletin> {
  local = calendar.zone_named(db.policy.zone)
  var found = List<ShownBulletin>()
  for row in db.bulletins.all().from((officer_id, first)).through((officer_id, last)).reversed() {
    (number, stored) = (row.key().1, row.value())
    bulletin = access.compensation(user, stored)
    found.push(ShownBulletin {
      number,
      published: calendar.stamp(local, bulletin.published_at),
      reason: bulletin.reason,
      changes: bulletin.changes.map(priced => outlook.shown(priced.change, priced.price)),
      minutes: bulletin.minutes(),
      is_seen: number <= last_seen(db, officer_id),
    })
  }

  found
}
