// These tests break each rule in `State.rules` on purpose. The mutations never do, so nothing else
// would notice if a rule were weakened or removed.
import ../share/shift { o_clock }
import ./duty { Change }
import ./helpers { duty_on, march, off }
import ./time_off { TimeOff }

fn the_time() -> Moment { march(2).at(o_clock(12)) }

// Returns the name of the rule that this edit breaks, if Sam makes it in this role.
fn broken_by_just(role: Role, before: State, make_edit: fn(edit State)) -> Text? {
  var after = copy before, tx = saved_state.fake_tx("sam", the_time(), role.rank())
  make_edit(edit after)
  saved_state.run_rules(before, after, edit tx)
  tx.broken_rule.map(rule => Text(rule.text()))
}

// The same, but it lists any change to the policy, as the server would.
fn broken_by(role: Role, before: State, make_edit: fn(edit State)) -> Text? {
  broken_by_just(role, before, db => {
    make_edit(edit db)
    if db.policy != before.policy {
      db.amendments.insert(db.amendments.size() + 1, by_sam(before.policy, db.policy))
    }
  })
}

fn by_sam(was: Policy, new: Policy) -> Amendment {
  Amendment { saved_at: the_time(), admin_id: "sam", admin_name: "", was, now: new }
}

test "only a supervisor adds or changes someone else" {
  ann = Person { name: "Ann", is_rostered: true }
  expect broken_by(:supervisor, State {}, db => db.people.put("ann", ann)) is none
  expect broken_by(:planner, State {}, db => db.people.put("ann", ann))
    == "only a supervisor adds or changes someone else"
}

test "only an admin changes the policy" {
  expect broken_by(:admin, State {}, db => db.policy.rest_hours = 8) is none
  expect broken_by(:supervisor, State {}, db => db.policy.rest_hours = 8)
    == "only an admin changes the policy"
}

test "only a planner edits the draft or the usual shifts" {
  rule = "only a planner edits the draft or the usual shifts"
  entry = Private(planners, DraftEntry { duty: duty_on(3, 6, 14) })
  expect broken_by(:planner, State {}, db => db.draft.put(("ann", march(3)), entry)) is none
  expect broken_by(:officer, State {}, db => db.draft.put(("sam", march(3)), entry)) == rule
  expect broken_by(:officer, State {}, db => db.patterns = []) == rule
}

// Publishes one change as the server would, or as if that were done at another time.
fn publish(
  edit db: State,
  id: Str,
  day: Int,
  new_duty: Duty?,
  at: Moment = the_time(),
  time_off: TimeOff? = none,
) {
  change = Change { day: march(day), was: db.duties.get((id, march(day))), now: new_duty, time_off }
  priced = PricedChange { change, price: change.price(db.policy.scale, at) }
  bulletin = Bulletin { published_at: at, reason: "", changes: [priced] }
  db.bulletins.insert((id, db.bulletins.count_under(id) + 1), Private(id, bulletin))
  if new_duty is some(duty) {
    db.duties.put((id, duty.day), duty)
  } else {
    db.duties.remove((id, march(day)))
  }
}

// Ann is on duty now, and has a late on the 4th and an early on the 6th.
fn roster() -> State {
  var db = State {}
  db.people.put("ann", Person { name: "Ann", is_rostered: true })
  for it in [duty_on(2, 6, 14), duty_on(4, 14, 22), duty_on(6, 6, 14)] {
    publish(edit db, "ann", it.day.day, it)
  }

  db
}

fn broken(make_edit: fn(edit State)) -> Text? { broken_by(:admin, roster(), make_edit) }

test "only a supervisor publishes, and not for themselves" {
  rule = "only a supervisor publishes, and not for themselves"
  expect broken_by(:supervisor, roster(), db => publish(edit db, "ann", 4, none)) is none
  expect broken_by(:planner, roster(), db => publish(edit db, "ann", 4, none)) == rule
  expect broken(db => publish(edit db, "sam", 4, duty_on(4, 6, 14))) == rule
}

test "after the first publication, a new scale waits 168 hours" {
  rule = "after the first publication, a new scale waits 168 hours"
  expect broken_by(:admin, State {}, db => db.policy.scale = cut_in(0s).scale) is none
  expect broken(db => db.policy.scale = cut_in(0s).scale) == rule
  expect broken(db => db.policy.next = cut_in(168h)) is none
  expect broken(db => db.policy.next = cut_in(each(-1h, 0s, 168h - 1ms, 168h + 1ms))) == rule

  var waiting = roster()
  waiting.policy.next = cut_in(5h)
  swapped = NextScale { ..cut_in(5h), scale: [Band { under_hours: 2, percent: 1 }] }
  expect broken_by(:admin, waiting, db => db.policy.rest_hours = 8) is none
  expect broken_by(:admin, waiting, db => db.policy.next = none) is none
  expect broken_by(:admin, waiting, db => db.policy.next = cut_in(4h)) == rule
  expect broken_by(:admin, waiting, db => db.policy.next = swapped) == rule

  // Once it applies, withdrawing it would bring the old one back unannounced.
  waiting.policy.next = cut_in(0s)
  expect broken_by(:admin, waiting, db => db.policy.next = none) == rule
}

test "a new scale has at most 20 bands" {
  rule = "a new scale has at most 20 bands"
  long: Scale = List.filled_by(21, i => Band { under_hours: i + 1, percent: 100 - i })
  expect broken_by(:admin, State {}, db => db.policy.scale = long) == rule
  expect broken(db => db.policy.next = NextScale { ..cut_in(168h), scale: long }) == rule

  var before = roster()
  before.policy.scale = long
  expect broken_by(:admin, before, db => db.policy.next = cut_in(168h)) is none
}

fn cut_in(time: Duration) -> NextScale {
  NextScale { scale: [Band { under_hours: 1, percent: 1 }], applies_at: the_time() + time }
}

test "every change to the policy is listed, and nothing else is" {
  rule = "every change to the policy is listed, and nothing else is"
  shorter = Policy { ..first_policy, rest_hours: 8 }
  right = by_sam(first_policy, shorter)
  expect broken_by_just(:admin, State {}, db => db.policy = shorter) == rule
  expect broken(db => db.amendments.insert(1, by_sam(first_policy, first_policy))) == rule

  (number, wrong) = each(
    (2, copy right),
    (1, Amendment { ..right, saved_at: the_time() - 1m }),
    (1, Amendment { ..right, admin_id: "kim" }),
    (1, Amendment { ..right, admin_name: "Kim" }),
    (1, Amendment { ..right, was: shorter }),
    (1, Amendment { ..right, now: first_policy }),
  )
  expect broken_by_just(:admin, State {}, db => {
    db.policy = shorter
    db.amendments.insert(number, wrong)
  }) == rule
}

test "nothing on the list of changes to the policy is altered or removed" {
  rule = "nothing on the list of changes to the policy is altered or removed"
  listed = by_sam(Policy { ..first_policy, rest_hours: 8 }, first_policy)
  var before = State {}
  before.amendments.insert(1, listed)
  disowned = Amendment { ..listed, admin_name: "Kim" }
  expect broken_by(:admin, before, db => db.amendments.remove(1)) == rule
  expect broken_by(:admin, before, db => db.amendments.put(1, disowned)) == rule
}

test "what's been earned is never changed or erased" {
  rule = "what's been earned is never changed or erased"
  emptied = Private("ann", Bulletin { published_at: the_time(), reason: "", changes: [] })
  expect broken(db => db.bulletins.remove(("ann", 2))) == rule
  expect broken(db => db.bulletins.put(("ann", 2), emptied)) == rule
  expect broken(db => db.people.remove("ann")) == rule
}

test "duties and time off stay under the same name" {
  rule = "duties and time off stay under the same name"
  bo = Person { name: "Bo", is_rostered: true }
  expect broken(db => db.people.put("ann", bo)) == rule
  expect broken(db => db.people.put("ann", Person { name: "Ann", is_rostered: false })) is none

  var before = State {}
  before.people.put("ann", Person { name: "Ann", is_rostered: true })
  expect broken_by(:admin, before, db => db.people.put("ann", bo)) is none
  before.draft.put(("ann", march(3)), Private(planners, DraftEntry { duty: duty_on(3, 6, 14) }))
  expect broken_by(:admin, before, db => db.people.put("ann", bo)) == rule
  expect broken_by(:admin, before, db => db.people.remove("ann")) == rule
}

test "a duty that has started is never changed" {
  rule = "a duty that has started is never changed"
  expect broken(db => publish(edit db, "ann", 2, each(none, some(duty_on(2, 14, 22))))) == rule
  expect broken(db => publish(edit db, "bo", 2, duty_on(2, 12, 20))) == rule
}

test "the time zone is fixed once there's a duty" {
  rule = "the time zone is fixed once there's a duty"
  var drafted = State {}
  expect broken_by(:admin, drafted, db => db.policy.zone = "Europe/Oslo") is none
  drafted.draft.put(("ann", march(3)), Private(planners, DraftEntry { duty: duty_on(3, 6, 14) }))
  expect broken_by(:admin, drafted, db => db.policy.zone = "Europe/Oslo") == rule
  expect broken(db => db.policy.zone = "Europe/Oslo") == rule
}

test "no published roster breaks the minimum rest" {
  rule = "no published roster breaks the minimum rest"
  expect broken(db => publish(edit db, "ann", 5, duty_on(5, 9, 19))) is none
  expect broken(db => publish(edit db, "ann", 5, duty_on(5, 8, 19))) == rule
  expect broken(db => publish(edit db, "ann", 5, duty_on(5, 9, 20))) == rule
  expect broken(db => publish(edit db, each("al", "bo"), 5, duty_on(5, 1, 23))) is none

  var tight = roster()
  publish(edit tight, "ann", 5, duty_on(5, 9, 17))
  expect broken_by(:admin, tight, db => db.policy.rest_hours = 12) == rule
}

test "every published change is told to its officer" {
  rule = "every published change is told to its officer"
  expect broken(db => db.duties.remove(("ann", march(4)))) == rule
  expect broken(db => {
    publish(edit db, "ann", 6, none)
    db.duties.remove(("ann", march(4)))
  }) == rule
}

test "a change isn't paid twice by listing it twice" {
  change = Change { day: march(4), was: duty_on(4, 14, 22), now: none }
  priced = PricedChange { change, price: change.price(first_policy.scale, the_time()) }
  bulletin = Bulletin { published_at: the_time(), reason: "", changes: [priced, priced] }
  expect broken(db => {
    db.duties.remove(("ann", march(4)))
    db.bulletins.insert(("ann", 4), Private("ann", bulletin))
  }) == "every published change is told to its officer"
}

test "time off is only earned by a published change, at the notice that it really gives" {
  rule = "time off is only earned by a published change, at the notice that it really gives"
  expect broken(db => publish(edit db, "ann", 4, none, at: the_time() - 240h)) == rule
  expect broken(db => {
    publish(edit db, "ann", 4, none)
    db.duties.put(("ann", march(4)), duty_on(4, 14, 22))
  }) == rule

  expect broken(db => {
    scale = copy db.policy.scale
    db.policy.scale = [Band { under_hours: 1, percent: 1 }]
    publish(edit db, "ann", 4, none)
    db.policy.scale = scale
  }) == rule
}

test "only its officer says that a change has been seen" {
  expect broken(db => db.seen.put("sam", 1)) is none
  expect broken(db => db.seen.put("ann", 1)) == "only its officer says that a change has been seen"
}

fn record_leave(edit db: State, id: Str, minutes: Int, day: Int = 2) {
  leave = Leave { day: march(day), minutes, recorder_id: "sam" }
  db.leave.insert((id, db.leave.count_under(id) + 1), Private(id, leave))
}

test "only a supervisor records time off, and not their own" {
  rule = "only a supervisor records time off, and not their own"
  expect broken_by(:supervisor, roster(), db => record_leave(edit db, "ann", 60)) is none
  expect broken_by(:planner, roster(), db => record_leave(edit db, "ann", 60)) == rule
  expect broken(db => record_leave(edit db, "sam", 60)) == rule
}

test "time off stays on its officer's record, and can only be struck out" {
  rule = "time off stays on its officer's record, and can only be struck out"
  var before = roster()
  record_leave(edit before, "ann", 60)
  key: (Text, Int) = ("ann", 1)
  recorded = Leave { day: march(2), minutes: 60, recorder_id: "sam" }
  struck_out = Leave { ..recorded, is_struck_out: true }
  expect broken_by(:admin, before, db => db.leave.put(key, Private("ann", struck_out))) is none
  expect broken_by(:admin, before, db => db.leave.remove(key)) == rule
  expect broken_by(:admin, before, db => db.leave.put(key, Private("bo", struck_out))) == rule
  expect broken_by(:admin, before, db => db.leave.put(("ann", 3), Private("ann", recorded))) == rule
  shortened = Private("ann", Leave { ..recorded, minutes: 30 })
  expect broken_by(:admin, before, db => db.leave.put(key, shortened)) == rule
}

test "time off is only recorded for a duty that has started, and is no longer than it" {
  rule = "time off is only recorded for a duty that has started, and is no longer than it"
  expect broken(db => record_leave(edit db, "ann", 480)) is none
  expect broken(db => record_leave(edit db, "ann", 481)) == rule
  expect broken(db => record_leave(edit db, "ann", 60, day: each(1, 4))) == rule

  var before = roster()
  record_leave(edit before, "ann", 480, day: 9)
  struck_out = Leave { day: march(9), minutes: 480, recorder_id: "sam", is_struck_out: true }
  expect broken_by(:admin, before, db => db.leave.put(("ann", 1), Private("ann", struck_out)))
    is none
}

test "nobody takes more time off than they've earned" {
  // Ann's three duties have earned 8, 4 and 2 hours.
  var before = roster()
  record_leave(edit before, "ann", 800)
  expect broken_by(:admin, before, db => record_leave(edit db, "ann", 40)) is none
  expect broken_by(:admin, before, db => record_leave(edit db, "ann", 41))
    == "nobody takes more time off than they've earned"
}

// ## Requests for time off

// Gives the request for that day's duty a status, or makes one for its last hour.
fn put_request(
  edit db: State,
  id: Str,
  day: Int,
  status: Status,
  minutes: Int = 60,
  number: Int = 1,
) {
  asked = db.duties.get((id, march(day))) else duty_on(day, 6, 14)
  request = Request { number, duty: asked, time_off: off(asked, minutes, false), grants: 0, status }

  db.requests.put((id, march(day)), Private(id, request))
}

// Sam has the duties that Ann has, and each has a request with that status on the 2nd and the 4th.
fn roster_with(status: Status) -> State {
  var db = roster()
  for it in [duty_on(2, 6, 14), duty_on(4, 14, 22), duty_on(6, 6, 14)] {
    publish(edit db, "sam", it.day.day, it)
  }

  for id in ["ann", "sam"] {
    for day in [2, 4] { put_request(edit db, id, day, status) }
  }

  db
}

test "only its officer makes or takes back a request, and only another supervisor settles it" {
  rule = "only its officer makes or takes back a request, and only another supervisor settles it"
  before = roster_with(:waiting)
  for (day, status) in [(6, Status.waiting), (4, :withdrawn)] {
    expect broken_by(:officer, before, db => put_request(edit db, "sam", day, status)) is none
    expect broken_by(:admin, before, db => put_request(edit db, "ann", day, status)) == rule
  }

  for status in [Status.lapsed, :declined, :granted] {
    expect broken_by(:supervisor, before, db => put_request(edit db, "ann", 4, status)) is none
    expect broken_by(:planner, before, db => put_request(edit db, "ann", 4, status)) == rule
    expect broken_by(:admin, before, db => put_request(edit db, "sam", 4, status)) == rule
  }
}

test "a request stays on its officer's record, and only moves forward" {
  rule = "a request stays on its officer's record, and only moves forward"
  (waiting, closed) = (roster_with(:waiting), roster_with(:withdrawn))
  expect broken_by(:admin, waiting, db => db.requests.remove(("sam", march(4)))) == rule
  expect broken_by(:admin, waiting, db => put_request(edit db, "sam", 2, :withdrawn)) == rule
  expect broken_by(:admin, waiting, db => put_request(edit db, "sam", 4, :withdrawn, minutes: 5))
    == rule
  expect broken_by(:admin, closed, db => put_request(edit db, "ann", 4, :lapsed)) == rule
  expect broken_by(:admin, closed, db => put_request(edit db, "sam", 4, :waiting, number: 2))
    == rule

  outcomes: List<(State, Int, Text?)> = [
    (copy closed, 2, none),
    (closed, 1, rule),
    (waiting, 2, rule),
  ]
  for (before, number, expected) in outcomes {
    expect broken_by(:admin, before, db => {
      db.past_requests.insert(("sam", 1), db.requests.get(("sam", march(4))) else panic("he asked"))
      put_request(edit db, "sam", 4, :waiting, minutes: 5, number)
    }) == expected
  }
}

test "a request is no longer than its published duty, and doesn't outlast its hours" {
  rule = "a request is no longer than its published duty, and doesn't outlast its hours"
  before = roster_with(:waiting)
  expect broken_by(:admin, before, db => put_request(edit db, "sam", 5, :waiting)) == rule
  expect broken_by(:admin, before, db => put_request(edit db, "sam", 6, :waiting, minutes: 480))
    is none
  expect broken_by(:admin, before, db => put_request(edit db, "sam", 6, :waiting, minutes: 481))
    == rule
  expect broken_by(:admin, before, db => publish(edit db, "ann", 4, duty_on(4, 14, 22, "Court")))
    is none
  expect broken_by(
    :admin,
    before,
    db => publish(edit db, "ann", 4, each(none, some(duty_on(4, 14, 23)))),
  ) == rule
}

test "a waiting request only moves with its duty, and still asks for the same" {
  rule = "a request stays on its officer's record, and only moves forward"
  key: (Text, Date) = ("ann", march(4))
  (later, last_hour) = (duty_on(4, 15, 23), off(duty_on(4, 14, 22), 60, false))
  right = Request {
    number: 1,
    duty: later,
    time_off: off(later, 60, false),
    grants: 0,
    moves: 1,
    before_moves: last_hour,
  }

  before = roster_with(:waiting)
  expect broken_by(:supervisor, before, db => db.requests.put(key, Private("ann", right))) == rule

  outcomes: List<(Request, Text?)> = [
    (right, none),
    (
      Request { ..right, number: 2 },
      "only its officer makes or takes back a request, and only another supervisor settles it",
    ),
    (Request { ..right, moves: 0 }, rule),
    (Request { ..right, before_moves: none }, rule),
    (Request { ..right, time_off: off(later, 61, false) }, rule),
    (Request { ..right, time_off: off(later, 60, true) }, rule),
    (Request { ..right, status: :granted }, rule),
    (
      Request { ..right, duty: duty_on(4, 16, 23) },
      "a request is no longer than its published duty, and doesn't outlast its hours",
    ),
  ]
  for (request, expected) in outcomes {
    expect broken_by(:supervisor, before, db => {
      publish(edit db, "ann", 4, later)
      db.requests.put(key, Private("ann", request))
    }) == expected
  }
}

test "granted time off doesn't outlast its duty's hours" {
  expect broken_by(
    :admin,
    roster_with(:granted),
    db => publish(edit db, "ann", 4, duty_on(4, 14, 23)),
  ) == "a request is no longer than its published duty, and doesn't outlast its hours"
}

test "until it's over, granted time off is only ended by its officer or a publication" {
  (before, last_hour) = (roster_with(:granted), off(duty_on(4, 14, 22), 60, false))
  expect broken_by(:admin, before, db => put_request(edit db, "ann", 4, :ended))
    == "until it's over, granted time off is only ended by its officer or a publication"
  expect broken_by(:admin, before, db => {
    put_request(edit db, "ann", 4, :ended)
    publish(edit db, "ann", 4, none, time_off: last_hour)
  }) is none

  expect broken_by(:officer, before, db => put_request(edit db, "sam", 4, :given_back)) is none
  expect broken_by(:admin, before, db => put_request(edit db, "ann", 4, :given_back))
    == "only its officer makes or takes back a request, and only another supervisor settles it"
  for (id, day, status) in [("ann", 4, Status.struck_out), ("sam", 2, :given_back)] {
    expect broken_by(:admin, before, db => put_request(edit db, id, day, status))
      == "a request stays on its officer's record, and only moves forward"
  }

  // It's priced against the whole duty, or against time off that isn't ended.
  expect broken_by(:admin, before, db => {
    put_request(edit db, "ann", 4, :ended)
    publish(edit db, "ann", 4, none)
  }) == "time off is only earned by a published change, at the notice that it really gives"

  expect broken_by(:admin, before, db => {
    publish(edit db, "ann", 4, duty_on(4, 14, 22), time_off: last_hour)
  }) == "time off is only earned by a published change, at the notice that it really gives"
}

// It's 12:00, and Ann's duty is from 06:00 to 14:00, or was from 04:00 to 12:00.
test "granted time off is only struck out once its last minute has passed" {
  rule = "until it's over, granted time off is only ended by its officer or a publication"
  (start, minutes, is_at_start, has_passed) = each(
    (6, 360, true, true),
    (6, 361, true, false),
    (6, 60, false, false),
    (6, 480, true, false),
    (4, 60, false, true),
    (4, 480, true, true),
  )
  key: (Text, Date) = ("ann", march(2))
  today = duty_on(2, start, start + 8)
  time_off = off(today, minutes, is_at_start)
  granted = Request { number: 1, duty: today, time_off, grants: 1, status: :granted }
  var before = roster()
  before.duties.put(key, today)
  before.requests.put(key, Private("ann", granted))
  expect broken_by(:admin, before, db => {
    db.requests.put(key, Private("ann", Request { ..granted, status: :struck_out }))
  }) == if has_passed { none } else { some(Text(rule)) }
}

test "granted time off counts against what's been earned" {
  var before = roster()
  record_leave(edit before, "ann", 780)
  minutes = each(60, 61)
  put_request(edit before, "ann", 4, :waiting, minutes)
  expect broken_by(:admin, before, db => put_request(edit db, "ann", 4, :granted, minutes))
    == if minutes > 60 { some("nobody takes more time off than they've earned") } else { none }
}

test "asking, granting and giving back earn nothing" {
  expect broken_by(:admin, roster_with(:waiting), db => {
    put_request(edit db, "sam", 6, :waiting)
    publish(edit db, "ann", 6, none)
  }) == "asking, granting and giving back earn nothing"
}

test "a release doesn't start on a duty that's misfiled, or is nobody's" {
  expect rules.has_valid_rows(roster())

  var db = roster()
  endless = Duty { ..duty_on(8, 6, 14), ends: march(12).start_of_day() }
  match each("another day", "too long", "drafted", "nobody's") {
    "another day" => db.duties.put(("ann", march(9)), duty_on(8, 6, 14))
    "too long" => db.duties.put(("ann", march(8)), endless)
    "drafted" => db.draft.put(("ann", march(8)), Private(planners, DraftEntry { duty: endless }))
    else => db.duties.put(("bo", march(8)), duty_on(8, 6, 14))
  }

  expect not rules.has_valid_rows(db)
}
