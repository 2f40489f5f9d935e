// The list of changes to the policy, which everyone may read.
import fields
import zone { Zone }
import server/backend { Tx, User }
import ../share/words
import ./account
import ./calendar
import ./paging
import ./state { Amendment, Policy, State }

// Replaces the policy, and lists that unless it changes nothing.
pub fn save(edit db: State, tx: Tx, policy: Policy) {
  if policy == db.policy { return }
  amendment = Amendment {
    saved_at: tx.now,
    admin_id: tx.user_id,
    admin_name: account.name_of(db, tx.user_id),
    was: db.policy,
    now: policy,
  }

  db.amendments.insert(db.amendments.size() + 1, amendment)
  db.policy = policy
}

// One thing that an amendment changed.
pub data Entry { number: Int, saved: Text, admin: Text, what: Text, was: Text, now: Text }

pub Entry is fields.Fields

// `older` is what to pass as `from` for the next page, if there is one.
pub data Listing { entries: List<Entry>, older: Int? }

const page_size = 20

// The amendments, going back from the number `from`, or else from the newest.
export query list(_: User, db: State, from: Int?) -> Listing {
  page = paging.page(db.amendments.size(), from, page_size)
  rows = db.amendments.all().from(page.oldest).through(page.newest).reversed().to_list()
  local = calendar.zone_named(db.policy.zone)
  Listing {
    entries: rows.flat_map(((number, amendment)) => entries(number, amendment, local)),
    older: page.older,
  }
}

fn entries(number: Int, amendment: Amendment, local: Zone) -> List<Entry> {
  (before, after) = (amendment.was, amendment.now)
  var changes = List<(Text, Text, Text)>()
  if before.latest_scale() != after.latest_scale() {
    what = scale_change(amendment, local)
    changes.push((what, words.scale(before.latest_scale()), words.scale(after.latest_scale())))
  }

  if before.rest_hours != after.rest_hours {
    changes.push(("Minimum rest", "{before.rest_hours} h", "{after.rest_hours} h"))
  }

  if before.zone != after.zone { changes.push(("Time zone", before.zone, after.zone)) }

  (saved, admin) = (calendar.stamp(local, amendment.saved_at), amendment.admin_name)
  changes.map(((what, was, new)) => Entry { number, saved, admin, what, was, now: new })
}

fn scale_change(amendment: Amendment, local: Zone) -> Text {
  was_waiting = amendment.was.waiting_at(amendment.saved_at) is not none
  match (was_waiting, amendment.now.next.map(next => calendar.stamp(local, next.applies_at))) {
    (false, none) => "Scale"
    (false, some(time)) => "Scale, to apply from {time}"
    (true, some(time)) => "Waiting scale replaced, to apply from {time}"
    (true, none) => "Waiting scale withdrawn"
  }
}
