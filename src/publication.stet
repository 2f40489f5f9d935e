// Publishing has four steps: check each officer's rest, put the changes on the roster, tell and
// credit each officer, and add the revision. The claims' terms are in proofs/publication.stet.
part proofs/publication

import calls
import time { Date }
import server/backend { Tx, User }
import server/private_rows { Private }
import ./access
import ./account
import ./draft
import ./duty { Duty, PricedChange, have_same_hours }
import ./guarantees
import ./outlook
import ./proposal { Part }
import ./request_rows
import ./roster_mail
import ./state { Bulletin, Reason, Request, Revision, State }

pub fn publish(user: User, edit db: State, edit tx: Tx, parts: [Part], reason: Reason) {
  proved require proposal.are_current(parts, db, tx.now)

  // Just these changes reach the roster, and each officer is told just theirs.
  claim if succeeds {
    are_on_roster(old db, db, parts) and has_told(old db, db, parts, reason, tx.now)
  }

  // Each change says just what happened to its day, with any time off that it ended.
  claim if succeeds { describe_their_days(old db, db, parts) }

  // Nobody loses what they've earned, and no duty or request is changed that mustn't be.
  claim earns_no_less(old db, db)
  claim if succeeds { is_fair(old db, db, tx) }

  // Someone who has nothing in the draft is left out, and is told nothing.
  claim if succeeds { spares_everyone_else(old db, db, parts) }

  // The proofs of `State.rules` need these too.
  claim identical(db, State {
    ..old db,
    duties: db.duties,
    draft: db.draft,
    requests: db.requests,
    bulletins: db.bulletins,
    revisions: db.revisions,
  })

  claim keeps_revisions(old db, db)
  claim if succeeds { leave_out(tx.user_id, parts) }
  claim if succeeds and guarantees.is_valid(old db) { guarantees.is_valid(db) }
  claim if succeeds and guarantees.is_valid(old db) and guarantees.is_rested(old db, tx.now) {
    guarantees.is_rested(db, tx.now)
  }

  prove every part in parts {
    db.draft.row((part.officer_id, part.changes[0].change.day)) is not none
  }

  for part in parts { check_rest(db, part, tx.now) }
  put_on_roster(user, edit db, tx, parts)
  proof publishing_keeps_rest(old db, db, parts, tx.now)

  bulletins = tell_each(edit db, edit tx, parts, reason)
  add_revision(edit db, tx, reason, bulletins)
}

// Publishes the end of someone's time off, and nothing else. Their duty and the draft stay.
pub fn recall(
  user: User,
  edit db: State,
  edit tx: Tx,
  id: Str,
  priced: PricedChange,
  reason: Reason,
) {
  key = (Text(id), priced.change.day)
  request = request_rows.latest(db, user, key) else panic("a recall is priced from its request")
  request_rows.save(edit db, key, Request { ..request, status: :recalled })
  part = Part { officer_id: id, changes: [priced], grants_and_ends: request.grants_and_ends() }
  bulletin = tell(edit db, edit tx, part, reason)
  add_revision(edit db, tx, reason, [bulletin])
}

// ## The steps

fn check_rest(db: State, part: Part, now: Moment) {
  claim if succeeds and guarantees.has_valid_roster(db) { would_be_rested(db, part, now) }

  changes = part.changes.map(priced => priced.change)
  if not outlook.short_rests(db, part.officer_id, changes, now).is_empty() {
    name = account.name_of(db, part.officer_id)
    fail calls.invalid("{name} would get less than {db.policy.rest_hours} hours of rest.")
  }
}

fn put_on_roster(user: User, edit db: State, tx: Tx, parts: [Part]) {
  proved require parts.all_distinct(part => part.officer_id)
  proved require every part in parts { part.changes.all_distinct(priced => priced.change.day) }
  claim identical(db, State { ..old db, duties: db.duties, draft: db.draft, requests: db.requests })
  claim if succeeds { are_on_roster(old db, db, parts) }
  claim if succeeds { is_fair(old db, db, tx) }

  for done, part in parts {
    invariant are_on_roster(old db, db, parts[..done])
    invariant is_fair(old db, db, tx)

    put_part(user, edit db, tx, part)
  }
}

fn put_part(user: User, edit db: State, tx: Tx, part: Part) {
  proved require part.changes.all_distinct(priced => priced.change.day)
  claim identical(db, State { ..old db, duties: db.duties, draft: db.draft, requests: db.requests })
  claim if succeeds { has_made(db, part.officer_id, part.changes) }
  claim if succeeds { touches_only(old db, db, part.officer_id, part.changes) }
  claim if succeeds { is_fair(old db, db, tx) }

  id = part.officer_id
  access.permit_for(tx, :publish, id)
  for done, priced in part.changes {
    invariant has_made(db, id, part.changes[..done])
    invariant touches_only(old db, db, id, part.changes[..done])
    invariant is_fair(old db, db, tx)

    change = priced.change
    if draft.obstacle(db, id, change, tx.now) is some(reason) {
      fail calls.invalid("A change for {account.name_of(db, id)} can't be published. {reason}")
    }

    key = (id, change.day)
    if not have_same_hours(db.duties.get(key), change.now) {
      request_rows.follow(user, edit db, key, change.now)
    }

    db.draft.remove(key)
    if change.now is some(duty) { db.duties.put(key, duty) } else { db.duties.remove(key) }
  }
}

fn tell_each(edit db: State, edit tx: Tx, parts: [Part], reason: Reason) -> List<(Text, Int)> {
  proved require parts.all_distinct(part => part.officer_id)
  claim identical(db, State { ..old db, bulletins: db.bulletins })
  claim earns_no_less(old db, db)
  claim if succeeds { has_told(old db, db, parts, reason, tx.now) }
  claim if succeeds { leave_out(tx.user_id, parts) }

  var keys = List<(Text, Int)>()
  for done, part in parts {
    invariant has_told(old db, db, parts[..done], reason, tx.now)
    invariant leave_out(tx.user_id, parts[..done])
    invariant earns_no_less(old db, db)

    prove leave_out(part.officer_id, parts[..done])
    prove db.bulletins.count_in(:under(part.officer_id))
      == (old db).bulletins.count_in(:under(part.officer_id))
    keys.push(tell(edit db, edit tx, part, reason))
  }

  keys
}

// Returns the key of the officer's new bulletin.
fn tell(edit db: State, edit tx: Tx, part: Part, reason: Reason) -> (Text, Int) {
  claim identical(db, State { ..old db, bulletins: db.bulletins })
  claim earns_no_less(old db, db)
  claim if succeeds {
    part.officer_id != tx.user_id
      and result == (part.officer_id, (old db).bulletins.count_in(:under(part.officer_id)) + 1)
      and db.bulletins.differs_only_at((old db).bulletins, result)
      and was_told(old db, db, part, reason, tx.now)
  }

  id = part.officer_id
  access.permit_for(tx, :publish, id)
  key = (id, db.bulletins.count_under(id) + 1)
  bulletin = Bulletin { published_at: tx.now, reason, changes: part.changes }
  db.bulletins.insert(key, Private(id, bulletin))
  roster_mail.queue_change(edit tx, id)
  key
}

fn add_revision(edit db: State, tx: Tx, reason: Reason, bulletins: [(Text, Int)]) {
  revision = Revision { published_at: tx.now, publisher_id: tx.user_id, reason, bulletins }
  db.revisions.insert(db.revisions.size() + 1, revision)
}
