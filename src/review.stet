// Reviewing the draft, and then publishing or discarding it.
import calls { Seen }
import time { Date }
import server/backend { Now, Tx, User }
import ./access
import ./account
import ./calendar
import ./draft
import ./outlook { ShownChange, ShownRest }
import ./proposal { Part, Quote }
import ./publication
import ./rise
import ./state { Policy, State }

pub type Reason = state.Reason

pub data Line { change: ShownChange, obstacle: Text? }

pub data OfficerReview { key id: Text, name: Text, lines: List<Line>, short_rests: List<ShownRest> }

fn OfficerReview.problems(self) -> Int {
  @short_rests.size + @lines.count(line => line.obstacle is not none)
}

// The draft will cost `minutes` if it isn't published by `deadline`.
pub data Rise { deadline: Text, minutes: Int }

// `left_over` counts the changes after the quote's last day, which would stay in the draft.
pub data Review {
  quote: Quote,
  officers: List<OfficerReview>,
  problems: Int,
  left_over: Int,
  rise: Rise?,
}

// How many days the draft changes, for the navigation bar.
export query size(user: User, db: State) -> Int {
  access.permit(user.role, :plan)
  db.draft.size()
}

export query current(user: User, db: State, now: Now, through: Date?) -> Review {
  // The quote is for just the changes that are shown with it.
  claim if succeeds and proposal.parts(db, user, through, now) returns parts {
    result.quote == proposal.quote(parts, through)
      and result.officers.size == parts.size
      and every part in parts {
        any officer in result.officers { officer.shows(part) }
      }
  }

  access.permit(user.role, :plan)
  parts = proposal.parts(db, user, through, now)
  quote = proposal.quote(parts, through)
  officers = parts.map(part => reviewed(db, part, now)).sorted_by(officer => officer.name)
  problems = officers.sum(officer => officer.problems())
  left_over = db.draft.size() - quote.changes
  Review { quote, officers, problems, left_over, rise: next_rise(parts, db.policy, now) }
}

fn next_rise(parts: [Part], policy: Policy, now: Moment) -> Rise? {
  changes = parts.flat_map(part => part.changes.map(priced => priced.change))
  moment = try rise.next(changes, policy, now)
  Rise {
    deadline: calendar.stamp(calendar.zone_named(policy.zone), moment),
    minutes: rise.cost(changes, policy.scale_at(moment), moment),
  }
}

spec fn OfficerReview.shows(self, part: Part) -> Bool {
  @id == part.officer_id
    and @lines.size == part.changes.size
    and every i, priced in part.changes { @lines[i].change.shows(priced.change, priced.price) }
}

fn reviewed(db: State, part: Part, now: Moment) -> OfficerReview {
  claim result.shows(part)

  id = part.officer_id
  OfficerReview {
    id,
    name: account.name_of(db, id),
    lines: part.changes.map(priced => Line {
      change: outlook.shown(priced.change, priced.price),
      obstacle: draft.obstacle(db, id, priced.change, now).map(reason => Text(reason)),
    }),
    short_rests: outlook.short_rests(db, id, part.changes.map(priced => priced.change), now),
  }
}

// Tells each officer of their changes, and credits them as of this moment.
export mutation publish(
  user: User,
  edit db: State,
  edit tx: Tx,
  seen: Seen<Quote>,
  reason: Reason,
) {
  // What goes out is just the part of the draft that has the quote that the supervisor sent back.
  claim before publication.publish(parts: published) {
    last as_quoted(seen: quoted) returned published and quoted.value == seen.value
  }

  access.permit(tx.role, :publish)
  parts = as_quoted(db, user, seen, tx.now)
  publication.publish(user, edit db, edit tx, parts, reason)
}

export mutation discard(user: User, edit db: State, edit tx: Tx, seen: Seen<Quote>) {
  access.permit(tx.role, :plan)
  for part in as_quoted(db, user, seen, tx.now) {
    for priced in part.changes { db.draft.remove((part.officer_id, priced.change.day)) }
  }
}

fn as_quoted(db: State, user: User, seen: Seen<Quote>, now: Moment) -> List<Part> {
  claim if succeeds { proposal.are_current(result, db, now) }
  claim if succeeds { seen.value == proposal.quote(result, seen.value.through) }
  claim if succeeds and seen.value.through is some(last) {
    every part in result {
      every priced in part.changes { priced.change.day <= last }
    }
  }

  parts = proposal.parts(db, user, seen.value.through, now)
  if parts.is_empty() {
    fail calls.invalid(
      "Those changes are no longer in the draft. Someone may have just published them."
    )
  }

  seen.check_unchanged(
    proposal.quote(parts, seen.value.through),
    "The draft, its price or the time off that it affects has changed since you looked. Check it again.",
  )
  parts
}
