// The part of the draft that's up for publication, priced as of one moment.
import codec
import json { Json }
import sha256
import time { Date }
import server/backend { User }
import ../share/shift { Shift }
import ./access
import ./draft
import ./duty { PricedChange }
import ./request_rows
import ./state { State }

// One officer's changes, of which there's at least one. `grants_and_ends` goes up whenever time off
// for one of their days is granted, or ends.
pub data Part { officer_id: Text, changes: List<PricedChange>, grants_and_ends: Int }

// The changes up to and including the day `through`, or else all of them.
pub fn parts(db: State, user: User, through: Date?, now: Moment) -> List<Part> {
  claim if succeeds { are_current(result, db, now) }
  claim if succeeds and through is some(last) {
    every part in result {
      every priced in part.changes { priced.change.day <= last }
    }
  }

  access.permit(user.role, :plan)
  var found = List<Part>()
  ids = db.people.all().keys()
  for done, officer_id in ids {
    invariant are_current(found, db, now)
    invariant every part in found { ids[..done].has(part.officer_id) }

    changes = draft.changes(db, user, officer_id)
      .filter(change => change.day <= (through else change.day))
      .map(change => PricedChange { change, price: change.price(db.policy.scale_at(now), now) })
    if not changes.is_empty() {
      grants_and_ends = count_grants_and_ends(db, user, officer_id, changes)
      found.push(Part { officer_id, changes, grants_and_ends })
    }
  }

  found
}

fn count_grants_and_ends(db: State, user: User, id: Str, changes: [PricedChange]) -> Int {
  changes.sum(
    priced => request_rows.latest(db, user, (id, priced.change.day))?.grants_and_ends() else 0
  )
}

// Nobody is listed twice, and nor is any of their days. Each change is the draft's, and is priced
// as of `now`.
pub spec fn are_current(parts: [Part], db: State, now: Moment) -> Bool {
  parts.all_distinct(part => part.officer_id) and every part in parts { part.is_current(db, now) }
}

pub spec fn Part.is_current(self, db: State, now: Moment) -> Bool {
  db.people.row(@officer_id) is not none
    and @changes.size > 0
    and @changes.all_distinct(priced => priced.change.day)
    and every priced in @changes {
      draft.is_drafted(db, @officer_id, priced.change)
        and priced.price == priced.change.price(db.policy.scale_at(now), now)
    }
}

// What a supervisor agrees to by publishing. The fingerprint stands for every change and its price,
// so it differs after any edit, once time has moved a change into a dearer band, and once time off
// for one has been granted or has ended.
pub data Quote { through: Date?, changes: Int, minutes: Int, fingerprint: Text }

data Term {
  officer_id: Text,
  day: Date,
  was: Shift?,
  now: Shift?,
  minutes: Int,
  returned: Int?,
  grants_and_ends: Int,
}

Term is Json

fn terms(parts: [Part]) -> List<Term> {
  parts.flat_map(part => part.changes.map(priced => Term {
    officer_id: part.officer_id,
    day: priced.change.day,
    was: priced.change.was?.shift,
    now: priced.change.now?.shift,
    minutes: priced.price.minutes,
    returned: priced.change.time_off?.minutes,
    grants_and_ends: part.grants_and_ends,
  }))
}

pub fn quote(parts: [Part], through: Date?) -> Quote {
  claim result.through == through
  claim result.changes == parts.sum(part => part.changes.size)
  claim result.minutes == parts.sum(part => part.changes.sum(priced => priced.price.minutes))
  claim result.fingerprint == codec.hex(sha256.sha256(json.encode(terms(parts))))

  Quote {
    through,
    changes: parts.sum(part => part.changes.size),
    minutes: parts.sum(part => part.changes.sum(priced => priced.price.minutes)),
    fingerprint: codec.hex(sha256.sha256(json.encode(terms(parts)))),
  }
}

// Short of a collision in SHA-256, a quote only fits changes that were shown with it: for the same
// officer and day, from and to the same shifts, at the same price and returning as much time off.
pub fn a_quote_fits_only_what_was_shown(shown: [Part], published: [Part]) -> ProofOnly<Bool> {
  claim result

  (agreed, proposed) = (terms(shown), terms(published))
  (agreed_text, proposed_text) = (json.encode(agreed), json.encode(proposed))
  if agreed_text != proposed_text { return proof_only(true) }
  if json.try_decode<List<Term>>(agreed_text) != agreed { return proof_only(false) }
  prove agreed == proposed
  proof_only(is_within(published, shown) and is_within(shown, published))
}

spec fn is_within(some_parts: [Part], all_parts: [Part]) -> Bool {
  every part in some_parts {
    every priced in part.changes {
      any other in all_parts {
        other.officer_id == part.officer_id and any it in other.changes { reads_as(it, priced) }
      }
    }
  }
}

spec fn reads_as(one: PricedChange, other: PricedChange) -> Bool {
  one.change.day == other.change.day
    and one.change.was?.shift == other.change.was?.shift
    and one.change.now?.shift == other.change.now?.shift
    and one.price.minutes == other.price.minutes
    and one.change.time_off?.minutes == other.change.time_off?.minutes
}
