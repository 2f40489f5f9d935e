// The steps of a publication, as its proofs see them.
part of publication

// ## The publication as a whole

pub spec fn describe_their_days(before: State, after: State, parts: [Part]) -> Bool {
  every part in parts {
    every priced in part.changes {
      guarantees.describes(priced.change, before, after, part.officer_id)
    }
  }
}

pub spec fn earns_no_less(before: State, after: State) -> Bool {
  every id: Text {
    guarantees.earned(after.bulletins, id) >= guarantees.earned(before.bulletins, id)
  }
}

pub spec fn spares_everyone_else(before: State, after: State, parts: [Part]) -> Bool {
  every id: Text {
    if before.draft.count_in(:under(id)) == 0 {
      leave_out(id, parts)
        and after.bulletins.count_in(:under(id)) == before.bulletins.count_in(:under(id))
    }
  }
}

pub spec fn leave_out(id: Str, parts: [Part]) -> Bool {
  every part in parts { part.officer_id != id }
}

pub spec fn keeps_revisions(before: State, after: State) -> Bool {
  every number: Int {
    before.revisions.row(number) is none
      or identical(after.revisions.row(number), before.revisions.row(number))
  }
}

// ## Putting the changes on the roster

// Whether just these changes have gone from the draft to the roster.
pub spec fn are_on_roster(before: State, after: State, parts: [Part]) -> Bool {
  (every part in parts { has_made(after, part.officer_id, part.changes) })
    and every key: (Text, Date) {
      is_untouched(before, after, key)
        or any part in parts { key.0 == part.officer_id and has_day(part.changes, key.1) }
    }
}

spec fn has_made(db: State, id: Str, changes: [PricedChange]) -> Bool {
  every priced in changes {
    db.duties.row((id, priced.change.day)) == priced.change.now
      and db.draft.row((id, priced.change.day)) is none
  }
}

spec fn has_day(changes: [PricedChange], day: Date) -> Bool {
  any priced in changes { priced.change.day == day }
}

spec fn touches_only(before: State, after: State, id: Str, changes: [PricedChange]) -> Bool {
  every key: (Text, Date) {
    is_untouched(before, after, key) or (key.0 == id and has_day(changes, key.1))
  }
}

spec fn is_untouched(before: State, after: State, key: (Text, Date)) -> Bool {
  identical(after.duties.row(key), before.duties.row(key))
    and identical(after.draft.row(key), before.draft.row(key))
    and identical(after.requests.row(key), before.requests.row(key))
}

// What `State.rules` asks of the duties and requests, which holds after each change in turn. Nobody
// has changed their own duty or one that has started (rules 8 and 9), every request still fits its
// duty (16), and nobody has been granted more time off, so nobody is newly overdrawn (10).
pub spec fn is_fair(before: State, after: State, tx: Tx) -> Bool {
  (every key: (Text, Date) { may_change(before, after, key, tx) })
    and (every key: (Text, Date) { follows_its_duty(before, after, key) })
    and request_rows.grants_no_more(before, after)
}

spec fn may_change(before: State, after: State, key: (Text, Date), tx: Tx) -> Bool {
  (was, new) = (before.duties.row(key), after.duties.row(key))
  new == was
    or (key.0 != tx.user_id and not has_started(was, tx.now) and not has_started(new, tx.now))
}

// A request is moved or closed if its duty's hours have changed, and is otherwise left alone.
spec fn follows_its_duty(before: State, after: State, key: (Text, Date)) -> Bool {
  if have_same_hours(before.duties.row(key), after.duties.row(key)) {
    identical(after.requests.row(key), before.requests.row(key))
  } else {
    request_rows.has_followed(before, after, key, after.duties.row(key))
  }
}

spec fn has_started(day: Duty?, now: Moment) -> Bool { day is some(duty) and duty.starts <= now }

// ## Telling the officers

// Whether each of these officers has one more bulletin, with just their changes, and nobody else
// has.
pub spec fn has_told(
  before: State,
  after: State,
  parts: [Part],
  reason: Reason,
  now: Moment,
) -> Bool {
  (every part in parts { was_told(before, after, part, reason, now) })
    and (every key: (Text, Int) {
      identical(after.bulletins.row(key), before.bulletins.row(key)) or any part in parts {
        key.0 == part.officer_id and key.1 == before.bulletins.count_in(:under(key.0)) + 1
      }
    })
    and every id: Text {
      after.bulletins.count_in(:under(id)) == before.bulletins.count_in(:under(id))
        or any part in parts { id == part.officer_id }
    }
}

spec fn was_told(before: State, after: State, part: Part, reason: Reason, now: Moment) -> Bool {
  id = part.officer_id
  number = before.bulletins.count_in(:under(id)) + 1
  number <= Int.max_value()
    and after.bulletins.count_in(:under(id)) == number
    and before.bulletins.row((id, number)) is none
    and after.bulletins.row((id, number)) is some(stored)
    and stored.owner == id
    and guarantees.inside(stored) is some(bulletin)
    and bulletin.published_at == now
    and bulletin.reason == reason
    and identical(bulletin.changes, part.changes)
}

// ## The minimum rest

spec fn would_be_rested(db: State, part: Part, now: Moment) -> Bool {
  every earlier: Duty, later: Duty {
    if earlier != later and would_have(db, part, earlier) and would_have(db, part, later) {
      guarantees.leaves_rest(earlier, later, db.policy.rest_hours, now)
    }
  }
}

spec fn would_have(db: State, part: Part, duty: Duty) -> Bool {
  (any priced in part.changes { priced.change.now == duty })
    or (db.duties.row((part.officer_id, duty.day)) == duty and not has_day(part.changes, duty.day))
}

proof fn publishing_keeps_rest(before: State, after: State, parts: [Part], now: Moment) {
  require proposal.are_current(parts, before, now) and are_on_roster(before, after, parts)
  require after.policy.rest_hours == before.policy.rest_hours
  claim if guarantees.is_valid(before)
      and guarantees.is_rested(before, now)
      and every part in parts { would_be_rested(before, part, now) } {
    guarantees.is_rested(after, now)
  }

  if guarantees.is_valid(before) {
    prove every part in parts {
      every day: Date {
        if after.duties.row((part.officer_id, day)) is some(duty) {
          duty.day == day and would_have(before, part, duty)
        }
      }
    }

    prove every part in parts {
      if would_be_rested(before, part, now) {
        guarantees.officer_is_rested(after, part.officer_id, now)
      }
    }
  }
}
