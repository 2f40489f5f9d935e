// The rules that `State.rules` holds every change to, with their numbers in NOTES.md. Each compares
// the data before a change with the data after it, and doesn't rely on the code that made the
// change. A rule that's followed by `proved require` is also proved for every mutation.
import time { Date }
import server/private_rows { Private }
import server/saved_state { Tx }
import ../share/scale { Scale }
import ./duty { Change, Duty, PricedChange, have_same_hours }
import ./guarantees
import ./roles { Role }
import ./state { Amendment, Leave, Policy, Request, State, Status }
import ./time_off { TimeOff }

// ## Who may change what

pub fn of_roles(before: State, after: State, edit tx: Tx) {
  // The table of roles.
  tx.guard_rule(
    "only a supervisor adds or changes someone else",
    may_change_people(before, after, tx),
  )

  by_admin = tx.keeps_rule("only an admin changes the policy", may_change_policy(before, after, tx))
  proved require by_admin

  by_planner =
    tx.keeps_rule("only a planner edits the draft or the usual shifts", may_plan(before, after, tx))
  proved require by_planner

  // Rules 7 and 8.
  by_supervisor = tx.keeps_rule(
    "only a supervisor publishes, and not for themselves",
    may_publish(before, after, tx),
  )
  proved require by_supervisor

  // The table of roles.
  by_its_officer = tx.keeps_rule(
    "only its officer says that a change has been seen",
    may_mark_seen(before, after, tx),
  )
  proved require by_its_officer

  // Rule 8.
  by_another = tx.keeps_rule(
    "only a supervisor records time off, and not their own",
    may_record(before, after, tx),
  )
  proved require by_another

  // Rule 8.
  whose_say = tx.keeps_rule(
    "only its officer makes or takes back a request, and only another supervisor settles it",
    has_the_say(before, after, tx),
  )
  proved require whose_say
}

inline fn may_change_people(before: State, after: State, tx: Tx) -> Bool {
  after.people.all_changes(before.people, (id, _, _) => id == tx.user_id) or is_supervisor(tx)
}

inline fn may_change_policy(before: State, after: State, tx: Tx) -> Bool {
  after.policy == before.policy or tx.role >= Role.admin.rank()
}

inline fn may_plan(before: State, after: State, tx: Tx) -> Bool {
  tx.role >= Role.planner.rank()
    or (after.patterns == before.patterns
      and after.draft.all_changes(before.draft, (_, _, _) => false))
}

inline fn may_publish(before: State, after: State, tx: Tx) -> Bool {
  after.duties.all_changes(before.duties, (key, _, _) => supervises(tx, key.0))
    and after.bulletins.all_changes(before.bulletins, (key, _, _) => supervises(tx, key.0))
    and after.revisions.all_changes(before.revisions, (_, _, _) => is_supervisor(tx))
}

inline fn may_mark_seen(before: State, after: State, tx: Tx) -> Bool {
  after.seen.all_changes(before.seen, (id, _, _) => id == tx.user_id)
}

inline fn may_record(before: State, after: State, tx: Tx) -> Bool {
  after.leave.all_changes(before.leave, (key, _, _) => supervises(tx, key.0))
}

inline fn has_the_say(before: State, after: State, tx: Tx) -> Bool {
  after.requests.all_changes(before.requests, (key, was, new) => {
    status = opened(new else return true).status
    if status is :waiting | :withdrawn | :given_back and not is_move(was, new) {
      key.0 == tx.user_id
    } else {
      supervises(tx, key.0)
    }
  })
}

fn is_supervisor(tx: Tx) -> Bool { tx.role >= Role.supervisor.rank() }

fn supervises(tx: Tx, officer_id: Str) -> Bool { is_supervisor(tx) and officer_id != tx.user_id }

// ## Changes to the policy

pub fn of_the_policy(before: State, after: State, edit tx: Tx) {
  // Rule 12.
  warned = tx.keeps_rule(
    "after the first publication, a new scale waits 168 hours",
    not after.has_published() or gives_warning(before.policy, after.policy, tx.now),
  )
  proved require warned

  // One of the other rules, which have no numbers.
  small = tx.keeps_rule("a new scale has at most 20 bands", is_small(before.policy, after.policy))
  proved require small

  // Rule 13, in two halves.
  still_listed = tx.keeps_rule(
    "nothing on the list of changes to the policy is altered or removed",
    keeps_amendments(before, after),
  )
  proved require still_listed

  listed = tx.keeps_rule(
    "every change to the policy is listed, and nothing else is",
    lists_each_amendment(before, after, tx.user_id, tx.now),
  )
  proved require listed
}

// The scale in force stays, and a waiting one is as it was or has all of its wait ahead of it.
fn gives_warning(before: Policy, after: Policy, now: Moment) -> Bool {
  if after.scale_at(now) != before.scale_at(now) { return false }
  waiting = after.waiting_at(now) else return true
  waiting == before.waiting_at(now) or waiting.applies_at == now + 168h
}

// This isn't part of Scale's type, since a longer one that's already saved has to open.
fn is_small(before: Policy, after: Policy) -> Bool {
  scales(after).all(it => it.size <= 20 or scales(before).has(it))
}

fn scales(policy: Policy) -> [Scale; 2] { [policy.scale, policy.latest_scale()] }

inline fn keeps_amendments(before: State, after: State) -> Bool {
  after.amendments.all_old_rows(before.amendments, _ => false)
}

inline fn lists_each_amendment(before: State, after: State, user_id: Str, now: Moment) -> Bool {
  (is_amended, next) = (after.policy != before.policy, before.amendments.size() + 1)
  due = Amendment {
    saved_at: now,
    admin_id: user_id,
    admin_name: before.people.get(user_id)?.name else "",
    was: before.policy,
    now: after.policy,
  }

  (not is_amended or after.amendments.get(next) == due)
    and after.amendments.all_changes(before.amendments, (key, _, _) => is_amended and key == next)
}

// ## The roster and its cost

pub fn of_the_roster(before: State, after: State, edit tx: Tx) {
  // Rule 5.
  still_earned =
    tx.keeps_rule("what's been earned is never changed or erased", keeps_earnings(before, after))
  proved require still_earned

  // Rule 11.
  still_theirs =
    tx.keeps_rule("duties and time off stay under the same name", keeps_names(before, after))
  proved require still_theirs

  // Rule 9.
  past_spared = tx.keeps_rule(
    "a duty that has started is never changed",
    spares_the_past(before, after, tx.now),
  )
  proved require past_spared

  // One of the other rules, which have no numbers.
  same_zone = tx.keeps_rule("the time zone is fixed once there's a duty", keeps_zone(before, after))
  proved require same_zone

  // Rule 1, which `State.rules` proves.
  tx.guard_rule("no published roster breaks the minimum rest", keeps_rest(before, after, tx.now))

  // Rule 3.
  told =
    tx.keeps_rule("every published change is told to its officer", tells_each_change(before, after))
  proved require told

  // Rules 2 and 3, and the prices in 14 and 18.
  priced = tx.keeps_rule(
    "time off is only earned by a published change, at the notice that it really gives",
    prices_each_change(before, after, tx.now),
  )
  proved require priced
}

inline fn keeps_earnings(before: State, after: State) -> Bool {
  after.bulletins.all_old_rows(before.bulletins, _ => false)
    and after.revisions.all_old_rows(before.revisions, _ => false)
    and after.people.all_changes(
      before.people,
      (id, _, _) => after.people.has(id) or after.bulletins.count_under(id) == 0,
    )
}

// Staff know an officer's rows only by the name that's shown with them.
inline fn keeps_names(before: State, after: State) -> Bool {
  after.people.all_changes(before.people, (id, was, new) => {
    was is none or new?.name == was?.name or not before.is_on_record(id)
  })
}

inline fn spares_the_past(before: State, after: State, now: Moment) -> Bool {
  after.duties.all_old_rows(before.duties, duty => duty.starts > now)
    and after.duties.all_new_values(before.duties, duty => duty.starts, starts => starts > now)
}

// A duty's instants are worked out once, so another zone would leave them at odds with its hours.
inline fn keeps_zone(before: State, after: State) -> Bool {
  after.policy.zone == before.policy.zone or not before.has_duties()
}

// A new duty has to be clear of the one before it and the one after. A new minimum has to suit
// every duty that hasn't started.
fn keeps_rest(before: State, after: State, now: Moment) -> Bool {
  if after.policy.rest_hours != before.policy.rest_hours {
    for row in after.duties.all() {
      if row.value().starts > now and not is_rested(after, row.key(), row.value()) { return false }
    }
  }

  after.duties.all_changes(before.duties, (key, _, changed) => {
    is_rested(after, key, changed else return true)
  })
}

fn is_rested(db: State, key: (Text, Date), duty: Duty) -> Bool {
  minimum = db.policy.minimum_rest()
  previous = db.duties.all().under(key.0).before(key).reversed().limit(1).values()
  next = db.duties.all().under(key.0).after(key).limit(1).values()
  previous.all(other => other.ends + minimum <= duty.starts)
    and next.all(other => duty.ends + minimum <= other.starts)
}

inline fn tells_each_change(before: State, after: State) -> Bool {
  after.duties.all_changes(before.duties, (key, _, _) => is_told(before, after, key))
}

// `prices_each_change` then checks what's said of that day.
inline fn is_told(before: State, after: State, key: (Text, Date)) -> Bool {
  stored = after.bulletins.get(next_key(before, key.0)) else return false
  is_listed_once(opened(stored).changes, key.1)
}

fn is_listed_once(changes: [PricedChange], day: Date) -> Bool {
  claim if result {
    any priced in changes { priced.change.day == day }
  }

  claim if changes.all_distinct(priced => priced.change.day) {
    result == any priced in changes { priced.change.day == day }
  }

  changes.count(priced => priced.change.day == day) == 1
}

inline fn prices_each_change(before: State, after: State, now: Moment) -> Bool {
  after.bulletins.all_changes(before.bulletins, (key, _, added) => {
    stored = added else return true
    (officer_id, bulletin) = (key.0, opened(stored))
    key == next_key(before, officer_id)
      and stored.owner == officer_id
      and bulletin.published_at == now
      and bulletin.changes.all(priced => {
        describes(priced.change, before, after, officer_id)
          and priced.price == priced.change.price(before.policy.scale_at(now), now)
      })
  })
}

fn describes(change: Change, before: State, after: State, id: Text) -> Bool {
  claim result == guarantees.describes(change, before, after, id)

  key = (id, change.day)
  change.was == before.duties.get(key)
    and change.now == after.duties.get(key)
    and change.time_off == ended(before, after, key)
}

fn next_key(before: State, officer_id: Str) -> (Text, Int) {
  (officer_id, before.bulletins.count_under(officer_id) + 1)
}

// ## Time off

pub fn of_time_off(before: State, after: State, edit tx: Tx) {
  // One of the other rules, which have no numbers.
  still_recorded = tx.keeps_rule(
    "time off stays on its officer's record, and can only be struck out",
    keeps_leave(before, after),
  )
  proved require still_recorded

  // Rule 16 for time off that's recorded.
  within = tx.keeps_rule(
    "time off is only recorded for a duty that has started, and is no longer than it",
    records_within_a_duty(before, after, tx.now),
  )
  proved require within

  // Rule 10, which `State.rules` proves.
  tx.guard_rule("nobody takes more time off than they've earned", keeps_in_credit(before, after))

  // Rule 17 rests on this, since it counts each change to a request's hours.
  on_record = tx.keeps_rule(
    "a request stays on its officer's record, and only moves forward",
    keeps_past_requests(before, after) and keeps_requests(before, after, tx.now),
  )
  proved require on_record

  // Rule 16 for time off that's asked for, which `State.rules` proves.
  tx.guard_rule(
    "a request is no longer than its published duty, and doesn't outlast its hours",
    fits_each_request(before, after),
  )

  // Rule 14.
  still_granted = tx.keeps_rule(
    "until it's over, granted time off is only ended by its officer or a publication",
    tells_each_ending(before, after, tx.user_id, tx.now),
  )
  proved require still_granted

  // Rule 15.
  unpaid = tx.keeps_rule(
    "asking, granting and giving back earn nothing",
    pays_for_no_request(before, after),
  )
  proved require unpaid
}

// A new row takes its officer's next number, which says nothing of anyone else's time off.
inline fn keeps_leave(before: State, after: State) -> Bool {
  after.leave.all_changes(before.leave, (key, was, new) => {
    stored = new else return false
    stored.owner == key.0
      and if was is some(earlier) {
        opened(stored) == Leave { ..opened(earlier), is_struck_out: true }
      } else {
        key.1 == before.leave.count_under(key.0) + 1
      }
  })
}

// A row that an earlier release saved may have no duty, and can still be struck out.
inline fn records_within_a_duty(before: State, after: State, now: Moment) -> Bool {
  after.leave.all_changes(before.leave, (key, was, added) => {
    if was is not none { return true }
    leave = opened(added else return true)
    after.duties.get((key.0, leave.day)) is some(duty)
      and duty.starts <= now
      and 1m * leave.minutes <= duty.ends - duty.starts
  })
}

fn keeps_in_credit(before: State, after: State) -> Bool {
  after.leave.all_changes(before.leave, (key, _, _) => is_in_credit(after, key.0))
    and after.requests.all_changes(before.requests, (key, _, new) => {
      opened(new else return true).status is not :granted or is_in_credit(after, key.0)
    })
}

fn is_in_credit(db: State, id: Str) -> Bool {
  earned = db.bulletins.all().under(id).values().sum(stored => opened(stored).minutes())
  recorded = db.leave.all().under(id).values().sum(stored => opened(stored).minutes_recorded())
  granted = db.requests.all().under(id).values().sum(stored => opened(stored).minutes_granted())
  recorded + granted <= earned
}

inline fn keeps_past_requests(before: State, after: State) -> Bool {
  after.past_requests.all_old_rows(before.past_requests, _ => false)
}

// A new request takes the place of a closed one, which is kept. After that it keeps what it asked
// for, and its hours only change with its duty's, while it waits. Once its duty has started, all
// that can happen is a striking out, which `tells_each_ending` holds back until the time off is
// over.
inline fn keeps_requests(before: State, after: State, now: Moment) -> Bool {
  after.requests.all_changes(before.requests, (key, was, changed) => {
    stored = changed else return false
    request = opened(stored)
    if stored.owner != key.0 or has_started(before, key, now) != (request.status is :struck_out) {
      return false
    }

    earlier = opened(was else return request.status is :waiting)
    if is_move(was, changed) {
      not have_same_hours(before.duties.get(key), after.duties.get(key))
        and asks_the_same(earlier, request)
    } else if request.status is :waiting {
      next = (key.0, before.past_requests.count_under(key.0) + 1)
      not earlier.is_open()
        and request.number > earlier.number
        and after.past_requests.get(next) == was
    } else {
      may_become(earlier.status, request.status)
        and (request.number, request.moves, request.duty, request.time_off)
          == (earlier.number, earlier.moves, earlier.duty, earlier.time_off)
    }
  })
}

fn has_started(db: State, key: (Text, Date), now: Moment) -> Bool {
  db.duties.get(key) is some(duty) and duty.starts <= now
}

// Whether the same request goes on waiting. `keeps_requests` only allows that for new hours.
fn is_move(was: Private<Request>?, new: Private<Request>?) -> Bool {
  earlier = opened(was else return false)
  request = opened(new else return false)
  earlier.status is :waiting and request.status is :waiting and request.number == earlier.number
}

fn asks_the_same(earlier: Request, moved: Request) -> Bool {
  (asked, length) = (earlier.as_asked(), moved.duty.minutes())
  moved.moves > earlier.moves
    and moved.as_asked() == asked
    and moved.time_off.is_at_start == asked.is_at_start
    and moved.time_off.minutes
      == if asked.was_made_for_all() { length } else { min(asked.minutes, length) }
}

table may_become(was: Status, new: Status) -> Bool {
  :waiting | :withdrawn or :lapsed or :declined or :granted => true
  :granted | :given_back or :ended or :recalled or :struck_out => true
  _        | _ => false
}

fn fits_each_request(before: State, after: State) -> Bool {
  after.requests.all_changes(before.requests, (key, _, _) => fits_its_duty(after, key))
    and after.duties.all_changes(before.duties, (key, _, _) => fits_its_duty(after, key))
}

fn fits_its_duty(db: State, key: (Text, Date)) -> Bool {
  request = opened(db.requests.get(key) else return true)
  not request.is_open()
    or (have_same_hours(db.duties.get(key), request.duty)
      and 1m * request.time_off.minutes <= request.duty.length())
}

inline fn tells_each_ending(before: State, after: State, user_id: Str, now: Moment) -> Bool {
  after.requests.all_changes(before.requests, (key, _, _) => {
    time_off = ended(before, after, key) else return true
    is_over(before, key, time_off, now) or key.0 == user_id or is_told(before, after, key)
  })
}

// The time off that had been granted for that day, if it no longer is.
fn ended(before: State, after: State, key: (Text, Date)) -> TimeOff? {
  claim result == guarantees.ended_at(before, after, key)

  if after.requests.get(key) is some(stored) and opened(stored).status is :granted { return none }
  opened(try before.requests.get(key)).granted()
}

fn is_over(db: State, key: (Text, Date), time_off: TimeOff, now: Moment) -> Bool {
  duty = db.duties.get(key) else return false
  duty.ends <= now or (time_off.is_at_start and now - duty.starts >= 1m * time_off.minutes)
}

inline fn pays_for_no_request(before: State, after: State) -> Bool {
  after.bulletins.all_changes(before.bulletins, (_, _, _) => false)
    or after.requests.all_changes(before.requests, (_, was, new) => is_by_publication(was, new))
}

fn is_by_publication(was: Private<Request>?, new: Private<Request>?) -> Bool {
  is_move(was, new) or opened(new else return false).status is :lapsed | :ended | :recalled
}

// ## The rows that a release finds

pub fn has_valid_rows(db: State) -> Bool {
  claim if result { guarantees.is_valid(db) }

  for key in db.duties.all().keys() {
    if db.duties.get(key) is some(duty) and not (duty.is_on(key.1) and db.people.has(key.0)) {
      return false
    }
  }

  for key in db.draft.all().keys() {
    if db.draft.get(key) is some(stored)
        and opened(stored).duty is some(duty)
        and not duty.is_on(key.1) {
      return false
    }
  }

  true
}

fn opened<T>(stored: Private<T>) -> read T {
  from stored

  stored.read(private_rows.read_as(stored.owner)) else panic("an owner can read their row")
}
