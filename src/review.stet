// Reviewing the draft, and then publishing or discarding it.
import calls { Seen }
import time { Date }
import server/backend { Now, Tx, User }
import server/private_rows { Private }
import ./access
import ./account
import ./calendar
import ./draft
import ./duty { Duty, PricedChange }
import ./guarantees
import ./outlook { ShownChange, ShownRest }
import ./proposal { Part, Quote }
import ./roster_mail
import ./state { Bulletin, Revision, State }

pub type Reason = state.Reason

pub data Line { change: ShownChange, obstacle: Text? }

pub data OfficerReview { key id: Text, name: Text, lines: List<Line>, short_rests: List<ShownRest> }

fn OfficerReview.problems(self) -> Int {
  @short_rests.size + @lines.count(line => line.obstacle is not none)
}

// The draft will cost `minutes` if it isn't published by `deadline`.
pub data Rise { deadline: Text, minutes: Int }

// `left_over` counts the changes after the quote's last day, which would stay in the draft.
pub data Review {
  quote: Quote,
  officers: List<OfficerReview>,
  problems: Int,
  left_over: Int,
  rise: Rise?,
}

// How many days the draft changes, for the navigation bar.
export query size(user: User, db: State) -> Int {
  access.permit(user.role, :plan)
  db.draft.size()
}

export query current(user: User, db: State, now: Now, through: Date?) -> Review {
  parts = proposal.parts(db, user, through, now)
  quote = proposal.quote(parts, through)
  officers = parts.map(part => reviewed(db, part, now)).sorted_by(officer => officer.name)
  problems = officers.sum(officer => officer.problems())
  local = calendar.zone_named(db.policy.zone)
  rise = proposal.next_rise(parts, db.policy.scale, now)
    .map(((deadline, minutes)) => Rise { deadline: calendar.stamp(local, deadline), minutes })
  Review { quote, officers, problems, left_over: db.draft.size() - quote.changes, rise }
}

fn reviewed(db: State, part: Part, now: Moment) -> OfficerReview {
  id = part.officer_id
  OfficerReview {
    id,
    name: account.name_of(db, id),
    lines: part.changes.map(priced => Line {
      change: outlook.shown(priced.change, priced.price),
      obstacle: draft.obstacle(db, id, priced.change, now).map(reason => Text(reason)),
    }),
    short_rests: outlook.short_rests(db, id, part.changes.map(priced => priced.change), now),
  }
}

// Tells each officer of their changes, and credits them as of this moment.
export mutation publish(
  user: User,
  edit db: State,
  edit tx: Tx,
  seen: Seen<Quote>,
  reason: Reason,
) {
  access.permit(tx.role, :publish)
  parts = as_quoted(db, user, seen, tx.now)
  for part in parts { check_rest(db, part, tx.now) }
  move_to_roster(edit db, tx, parts)
  proof moving_keeps_rest(old db, db, parts, tx.now)

  var bulletins = List<(Text, Int)>()
  for part in parts { bulletins.push(tell(edit db, edit tx, part, reason)) }
  revision = Revision { published_at: tx.now, publisher_id: tx.user_id, reason, bulletins }
  db.revisions.insert(db.revisions.size() + 1, revision)
}

export mutation discard(user: User, edit db: State, edit tx: Tx, seen: Seen<Quote>) {
  access.permit(tx.role, :plan)
  for part in as_quoted(db, user, seen, tx.now) {
    for priced in part.changes { db.draft.remove((part.officer_id, priced.change.day)) }
  }
}

fn as_quoted(db: State, user: User, seen: Seen<Quote>, now: Moment) -> List<Part> {
  claim if succeeds { proposal.are_current(result, db, now) }

  parts = proposal.parts(db, user, seen.value.through, now)
  if parts.is_empty() {
    fail calls.invalid(
      "Those changes are no longer in the draft. Someone may have just published them."
    )
  }

  seen.check_unchanged(
    proposal.quote(parts, seen.value.through),
    "The draft or its price has changed since you looked. Check it again.",
  )
  parts
}

fn check_rest(db: State, part: Part, now: Moment) {
  claim if succeeds and guarantees.has_valid_roster(db) { would_be_rested(db, part, now) }

  changes = part.changes.map(priced => priced.change)
  if not outlook.short_rests(db, part.officer_id, changes, now).is_empty() {
    name = account.name_of(db, part.officer_id)
    fail calls.invalid("{name} would get less than {db.policy.rest_hours} hours of rest.")
  }
}

spec fn would_be_rested(db: State, part: Part, now: Moment) -> Bool {
  every earlier: Duty, later: Duty {
    if earlier != later and would_have(db, part, earlier) and would_have(db, part, later) {
      guarantees.leaves_rest(earlier, later, db.policy.rest_hours, now)
    }
  }
}

spec fn would_have(db: State, part: Part, duty: Duty) -> Bool {
  (any priced in part.changes { priced.change.now == duty })
    or (db.duties.row((part.officer_id, duty.day)) == duty and not has_day(part.changes, duty.day))
}

proof fn moving_keeps_rest(before: State, after: State, parts: [Part], now: Moment) {
  require proposal.are_current(parts, before, now) and has_moved(before, after, parts)
  require after.policy.rest_hours == before.policy.rest_hours
  claim if guarantees.is_valid(before)
      and guarantees.is_rested(before, now)
      and every part in parts { would_be_rested(before, part, now) } {
    guarantees.is_rested(after, now)
  }

  if guarantees.is_valid(before) {
    prove every part in parts {
      every day: Date {
        if after.duties.row((part.officer_id, day)) is some(duty) {
          duty.day == day and would_have(before, part, duty)
        }
      }
    }

    prove every part in parts {
      if would_be_rested(before, part, now) {
        guarantees.officer_is_rested(after, part.officer_id, now)
      }
    }
  }
}

fn move_to_roster(edit db: State, tx: Tx, parts: [Part]) {
  proved require parts.all_distinct(part => part.officer_id)
  proved require every part in parts { part.changes.all_distinct(priced => priced.change.day) }
  claim identical(db, State { ..old db, duties: db.duties, draft: db.draft })
  claim if succeeds { has_moved(old db, db, parts) }
  claim if succeeds {
    every key: (Text, Date) { may_move(old db, db, key, tx) }
  }

  for done, part in parts {
    invariant has_moved(old db, db, parts[..done])
    invariant every key: (Text, Date) { may_move(old db, db, key, tx) }

    move_part(edit db, tx, part)
  }
}

fn move_part(edit db: State, tx: Tx, part: Part) {
  proved require part.changes.all_distinct(priced => priced.change.day)
  claim identical(db, State { ..old db, duties: db.duties, draft: db.draft })
  claim if succeeds { has_made(db, part.officer_id, part.changes) }
  claim if succeeds {
    every key: (Text, Date) {
      is_untouched(old db, db, key) or (key.0 == part.officer_id and has_day(part.changes, key.1))
    }
  }

  claim if succeeds {
    every key: (Text, Date) { may_move(old db, db, key, tx) }
  }

  id = part.officer_id
  access.permit_for(tx, :publish, id)
  for done, priced in part.changes {
    invariant has_made(db, id, part.changes[..done])
    invariant every key: (Text, Date) {
      is_untouched(old db, db, key) or (key.0 == id and has_day(part.changes[..done], key.1))
    }

    invariant every key: (Text, Date) { may_move(old db, db, key, tx) }

    change = priced.change
    if draft.obstacle(db, id, change, tx.now) is some(reason) {
      fail calls.invalid("A change for {account.name_of(db, id)} can't be published. {reason}")
    }

    key = (id, change.day)
    db.draft.remove(key)
    if change.now is some(duty) { db.duties.put(key, duty) } else { db.duties.remove(key) }
  }
}

// Whether just these changes have gone from the draft to the roster.
spec fn has_moved(before: State, after: State, parts: [Part]) -> Bool {
  (every part in parts { has_made(after, part.officer_id, part.changes) })
    and every key: (Text, Date) {
      is_untouched(before, after, key)
        or any part in parts { key.0 == part.officer_id and has_day(part.changes, key.1) }
    }
}

spec fn has_made(db: State, id: Str, changes: [PricedChange]) -> Bool {
  every priced in changes {
    db.duties.row((id, priced.change.day)) == priced.change.now
      and db.draft.row((id, priced.change.day)) is none
  }
}

spec fn has_day(changes: [PricedChange], day: Date) -> Bool {
  any priced in changes { priced.change.day == day }
}

spec fn is_untouched(before: State, after: State, key: (Text, Date)) -> Bool {
  identical(after.duties.row(key), before.duties.row(key))
    and identical(after.draft.row(key), before.draft.row(key))
}

spec fn may_move(before: State, after: State, key: (Text, Date), tx: Tx) -> Bool {
  (was, now) = (before.duties.row(key), after.duties.row(key))
  now == was or (key.0 != tx.user_id and is_to_come(was, tx.now) and is_to_come(now, tx.now))
}

spec fn is_to_come(day: Duty?, now: Moment) -> Bool {
  if day is some(duty) { duty.starts > now }
}

// Returns the key of the officer's new bulletin.
fn tell(edit db: State, edit tx: Tx, part: Part, reason: Reason) -> (Text, Int) {
  id = part.officer_id
  access.permit_for(tx, :publish, id)
  key = (id, db.bulletins.count_under(id) + 1)
  bulletin = Bulletin { published_at: tx.now, reason, changes: part.changes }
  db.bulletins.insert(key, Private(id, bulletin))
  roster_mail.queue(edit tx, id)
  key
}
