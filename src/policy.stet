// The scale, the minimum rest and the time zone. Everyone may read them, and an admin sets them.
import calls { Edit }
import tzdata
import server/backend { Tx, User }
import ../share/scale { Scale, warning_hours }
import ../share/words
import ./access
import ./guarantees
import ./outlook
import ./state { NextScale, Policy, RestHours, State }

// What an admin last saved, and edits next. So its scale is the one that's waiting, if any is.
pub data Terms { zone: Text, rest_hours: RestHours, scale: Scale }

fn shown(policy: Policy) -> Terms {
  Terms {
    zone: policy.zone,
    rest_hours: policy.rest_hours,
    scale: policy.next?.scale else policy.scale,
  }
}

export query current(_: User, db: State) -> Terms { shown(db.policy) }

export query zones(_: User) -> List<Text> { tzdata.names() }

export mutation change(edit db: State, edit tx: Tx, edited: Edit<Terms>) -> Terms {
  access.permit(tx.role, :set_policy)
  terms = edited.over(shown(db.policy))
  if tzdata.load(terms.zone) is none {
    fail calls.invalid("Choose a time zone from the list, such as Europe/London.")
  }

  if terms.zone != db.policy.zone and db.has_duties() {
    fail calls.invalid(
      "The time zone can't be changed once there's a duty, since that would move it."
    )
  }

  db.policy = amended(db.policy, terms, db.has_published(), tx.now)
  check_rest(db, tx.now)
  terms
}

fn amended(was: Policy, terms: Terms, has_published: Bool, now: Moment) -> Policy {
  policy = Policy { ..was, zone: terms.zone, rest_hours: terms.rest_hours }
  if terms.scale == shown(was).scale { return policy }

  in_force = was.scale_at(now)
  if terms.scale == in_force or not has_published {
    return Policy { ..policy, scale: terms.scale, next: none }
  }

  next = NextScale { scale: terms.scale, applies_at: now + 1h * warning_hours }
  Policy { ..policy, scale: in_force, next }
}

// A higher minimum mustn't leave the published roster breaking it.
fn check_rest(db: State, now: Moment) {
  claim if succeeds and guarantees.has_valid_roster(db) { guarantees.is_rested(db, now) }

  for id, person in db.people.all().to_map() {
    if outlook.short_rests(db, id, [], now).first() is some(rest) {
      fail calls.invalid(
        "{person.name}'s published duty on {words.day(rest.later_day)} follows only {words.minutes(rest.minutes)} of rest. Publish a change to that first."
      )
    }
  }
}
