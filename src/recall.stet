// Calling someone back to all of a duty from which they've been granted time off.
import calls { Seen }
import time { Date }
import server/backend { Now, Tx, User }
import ../share/shift { Shift }
import ./access
import ./duty { Change, PricedChange }
import ./outlook { ShownChange }
import ./publication
import ./request_rows
import ./state { State }

pub type Reason = state.Reason

// What a supervisor agrees to by recalling someone. `number` is that of the request.
pub data Terms { officer_id: Text, day: Date, number: Int, shift: Shift?, minutes: Int }

pub data Offer { terms: Terms, change: ShownChange }

export query offer(
  user: User,
  db: State,
  now: Now,
  officer_id: Text,
  day: Date,
  number: Int,
) -> Offer {
  access.permit(user.role, :publish)
  priced = priced_now(db, user, (officer_id, day), number, now)
  Offer {
    terms: terms(officer_id, number, priced),
    change: outlook.shown(priced.change, priced.price),
  }
}

export mutation publish(
  user: User,
  edit db: State,
  edit tx: Tx,
  seen: Seen<Terms>,
  reason: Reason,
) {
  // What goes out is for the officer, the day, the duty and the price that the supervisor sent
  // back.
  claim before publication.recall(id: id, priced: priced) {
    id == seen.value.officer_id
      and priced.change.day == seen.value.day
      and priced.change.now?.shift == seen.value.shift
      and priced.price.minutes == seen.value.minutes
  }

  Terms { officer_id, day, number, .. } = seen.value
  access.permit_for(tx, :publish, officer_id)
  priced = priced_now(db, user, (officer_id, day), number, tx.now)
  seen.check_unchanged(
    terms(officer_id, number, priced),
    "The duty or the price has changed since you looked. Check it again.",
  )
  publication.recall(user, edit db, edit tx, officer_id, priced, reason)
}

fn priced_now(db: State, user: User, key: (Text, Date), number: Int, now: Moment) -> PricedChange {
  request = request_rows.granted(db, user, key, number)
  if not request_rows.has_duty_to_come(db, key, now) {
    fail calls.invalid("That duty has already started.")
  }

  duty = db.duties.get(key)
  change = Change { day: key.1, was: duty, now: duty, time_off: request.time_off }
  PricedChange { change, price: change.price(db.policy.scale_at(now), now) }
}

fn terms(officer_id: Str, number: Int, priced: PricedChange) -> Terms {
  PricedChange { change, price } = priced
  Terms { officer_id, day: change.day, number, shift: change.now?.shift, minutes: price.minutes }
}
