// Reviewing the draft, and then publishing or discarding it.
import calls { Seen }
import time { Date }
import server/backend { Now, Tx, User }
import server/private_rows { Private }
import ./access
import ./account
import ./draft
import ./outlook { ShownChange, ShownRest }
import ./proposal { Part, Quote }
import ./state { Bulletin, Reason, Revision, State }

pub data Line { change: ShownChange, obstacle: Text? }

pub data OfficerReview { key id: Text, name: Text, lines: List<Line>, short_rests: List<ShownRest> }

pub fn OfficerReview.problems(self) -> Int {
  @short_rests.size + @lines.count(line => line.obstacle is not none)
}

// `left_over` counts the changes after the quote's last day, which would stay in the draft.
pub data Review { quote: Quote, officers: List<OfficerReview>, problems: Int, left_over: Int }

export query current(user: User, db: State, now: Now, through: Date?) -> Review {
  parts = proposal.parts(db, user, through, now)
  quote = proposal.quote(parts, through)
  officers = parts.map(part => reviewed(db, part, now)).sorted_by(officer => officer.name)
  problems = officers.sum(officer => officer.problems())
  Review { quote, officers, problems, left_over: db.draft.size() - quote.changes }
}

fn reviewed(db: State, part: Part, now: Moment) -> OfficerReview {
  id = part.officer_id
  OfficerReview {
    id,
    name: account.name_of(db, id),
    lines: part.changes.map(priced => Line {
      change: outlook.shown(priced.change, priced.price),
      obstacle: draft.obstacle(db, id, priced.change, now).map(reason => Text(reason)),
    }),
    short_rests: outlook.short_rests(db, id, part.changes.map(priced => priced.change), now),
  }
}

// Tells each officer of their changes, and credits them as of this moment.
export mutation publish(
  user: User,
  edit db: State,
  edit tx: Tx,
  seen: Seen<Quote>,
  reason: Reason,
) {
  access.permit(tx.role, :publish)
  parts = as_quoted(db, user, seen, tx.now)
  for part in parts { check_publishable(db, part, tx.now) }

  var bulletins = List<(Text, Int)>()
  for part in parts { bulletins.push(tell(edit db, tx, part, reason)) }
  revision = Revision { published_at: tx.now, publisher_id: tx.user_id, reason, bulletins }
  db.revisions.insert(db.revisions.size() + 1, revision)
}

export mutation discard(user: User, edit db: State, edit tx: Tx, seen: Seen<Quote>) {
  access.permit(tx.role, :plan)
  for part in as_quoted(db, user, seen, tx.now) {
    for priced in part.changes { db.draft.remove((part.officer_id, priced.change.day)) }
  }
}

fn as_quoted(db: State, user: User, seen: Seen<Quote>, now: Moment) -> List<Part> {
  parts = proposal.parts(db, user, seen.value.through, now)
  if parts.is_empty() {
    fail calls.invalid(
      "Those changes are no longer in the draft. Someone may have just published them."
    )
  }

  seen.check_unchanged(
    proposal.quote(parts, seen.value.through),
    "The draft or its price has changed since you looked. Check it again.",
  )
  parts
}

fn check_publishable(db: State, part: Part, now: Moment) {
  officer = reviewed(db, part, now)
  if not officer.short_rests.is_empty() {
    fail calls.invalid("{officer.name} would get less than {db.policy.rest_hours} hours of rest.")
  }

  if officer.lines.filter_map(line => line.obstacle).first() is some(reason) {
    fail calls.invalid("A change for {officer.name} can't be published. {reason}")
  }
}

// Moves an officer's changes from the draft to the roster, and returns their bulletin's key.
fn tell(edit db: State, tx: Tx, part: Part, reason: Reason) -> (Text, Int) {
  id = part.officer_id
  access.permit_for(tx, :publish, id)
  for priced in part.changes {
    day_key = (id, priced.change.day)
    db.draft.remove(day_key)
    if priced.change.now is some(duty) {
      db.duties.put(day_key, duty)
    } else {
      db.duties.remove(day_key)
    }
  }

  key = (id, db.bulletins.count_under(id) + 1)
  db.bulletins.insert(key, Private(id, Bulletin {
    published_at: tx.now,
    reason,
    changes: part.changes,
  }))

  key
}
