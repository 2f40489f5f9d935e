// The scale, the minimum rest and the time zone. Everyone may read them, and an admin sets them.
import calls { Edit, Seen }
import tzdata
import server/backend { Now, Tx, User }
import ../share/scale { Scale, warning_hours }
import ../share/words
import ./access
import ./amendments
import ./calendar
import ./guarantees
import ./outlook
import ./state { NextScale, Policy, RestHours, State }

const max_bands = 20

// What an admin last saved, and edits next. So its scale is the one that's waiting, if any is.
pub data Terms { zone: Text, rest_hours: RestHours, scale: Scale }

fn shown(policy: Policy) -> Terms {
  Terms { zone: policy.zone, rest_hours: policy.rest_hours, scale: policy.latest_scale() }
}

// `applies` is `applies_at` as the unit's clocks will show it.
pub data Waiting { scale: Scale, applies_at: Moment, applies: Text }

fn waiting(policy: Policy, now: Moment) -> Waiting? {
  next = try policy.waiting_at(now)
  applies = calendar.stamp(calendar.zone_named(policy.zone), next.applies_at)
  Waiting { scale: next.scale, applies_at: next.applies_at, applies }
}

// Only an admin is told that a new scale `would_wait`, since it shows that someone has a duty.
pub data Current { terms: Terms, in_force: Scale, waiting: Waiting?, would_wait: Bool }

export query current(user: User, db: State, now: Now) -> Current {
  // Everyone is told which scale will price a publication at any time to come.
  claim succeeds and every then: Moment {
    if now <= then {
      db.policy.scale_at(then)
        == if result.waiting is some(next) and then >= next.applies_at {
          next.scale
        } else {
          result.in_force
        }
    }
  }

  Current {
    terms: shown(db.policy),
    in_force: db.policy.scale_at(now),
    waiting: waiting(db.policy, now),
    would_wait: access.may(user.role, :set_policy) and db.has_published(),
  }
}

export query zones(_: User) -> List<Text> { tzdata.names() }

export mutation change(edit db: State, edit tx: Tx, edited: Edit<Terms>) -> Terms {
  access.permit(tx.role, :set_policy)
  terms = edited.over(shown(db.policy))
  if tzdata.load(terms.zone) is none {
    fail calls.invalid("Choose a time zone from the list, such as Europe/London.")
  }

  if terms.zone != db.policy.zone and db.has_duties() {
    fail calls.invalid(
      "The time zone can't be changed once there's a duty, since that would move it."
    )
  }

  if terms.scale.size > max_bands and terms.scale != db.policy.scale_at(tx.now) {
    fail calls.invalid(
      "Keep the scale to {max_bands} bands, since more would make the draft slow to price."
    )
  }

  amendments.save(edit db, tx, amended(db.policy, terms, db.has_published(), tx.now))
  check_rest(db, tx.now)
  terms
}

fn amended(was: Policy, terms: Terms, has_published: Bool, now: Moment) -> Policy {
  policy = Policy { ..was, zone: terms.zone, rest_hours: terms.rest_hours }
  if terms.scale == was.latest_scale() { return policy }

  in_force = was.scale_at(now)
  if terms.scale == in_force or not has_published {
    return Policy { ..policy, scale: terms.scale, next: none }
  }

  next = NextScale { scale: terms.scale, applies_at: now + 1h * warning_hours }
  Policy { ..policy, scale: in_force, next }
}

export mutation withdraw_scale(edit db: State, edit tx: Tx, seen: Seen<Waiting>) {
  access.permit(tx.role, :set_policy)
  still_waiting = waiting(db.policy, tx.now)
    else fail calls.invalid("That scale is no longer waiting. It has applied, or been withdrawn.")
  seen.check_unchanged(still_waiting, "Another scale has replaced that one. Look again.")
  amendments.save(edit db, tx, Policy { ..db.policy, next: none })
}

// A higher minimum mustn't leave the published roster breaking it.
fn check_rest(db: State, now: Moment) {
  claim if succeeds and guarantees.has_valid_roster(db) { guarantees.is_rested(db, now) }

  for id, person in db.people.all().to_map() {
    if outlook.short_rests(db, id, [], now).first() is some(rest) {
      fail calls.invalid(
        "{person.name}'s published duty on {words.day(rest.later_day)} follows only {words.minutes(rest.minutes)} of rest. Publish a change to that first."
      )
    }
  }
}
