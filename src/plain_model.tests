// The roster as NOTES.md describes it, slowly, and with none of the server's code. An instant is a
// count of minutes from the start of 1 March 2027 in UTC, and day 1 is that Monday.

// Each zone is `before` minutes ahead of UTC until the instant `switch`, and then `after`. That's
// on the `sunday`, which is any Sunday if its clocks stay as they are.
pub table Place | zone: Str             | sunday: Int | switch: Int | before: Int | after: Int {
  utc           | "UTC"                 | 21          | 0           | 0           | 0
  london        | "Europe/London"       | 28          | 38_940      | 0           | 60
  new_york      | "America/New_York"    | 14          | 19_140      | -300        | -240
  sydney        | "Australia/Sydney"    | 35          | 48_480      | 660         | 600
  lord_howe     | "Australia/Lord_Howe" | 35          | 48_420      | 660         | 630
  pago_pago     | "Pacific/Pago_Pago"   | 21          | 0           | -660        | -660
  kathmandu     | "Asia/Kathmandu"      | 21          | 0           | 345         | 345
}

// The first instant at which the clocks show this minute of this day, if they ever do.
fn Place.instant(self, day: Int, minute: Int) -> Int? {
  shown = (day - 1) * 1_440 + minute
  if shown - @before < @switch { return shown - @before }
  if shown - @after >= @switch { return shown - @after }
  none
}

// The day and the time that the clocks show at this instant.
fn Place.clock(self, instant: Int) -> (Int, Text) {
  shown = instant + if instant < @switch { @before } else { @after }
  (day, minute) = (shown.floor_div(1_440) + 1, shown.floor_mod(1_440))
  repeat = if @instant(day, minute) == instant { "" } else { " (the second)" }
  (day, "{(minute / 60).zero_pad(2)}:{(minute % 60).zero_pad(2)}{repeat}")
}

// How the minutes from `from` up to `to` read, under the day of their duty.
pub fn Place.hours(self, duty_day: Int, from: Int, to: Int) -> Text {
  ((day, start), (_, end)) = (@clock(from), @clock(to))
  weekday = ["Sun", "Mon", "Tue", "Wed", "Thu", "Fri", "Sat"][day.floor_mod(7)]
  if day == duty_day { "{start}–{end}" } else { "{weekday} {start}–{end}" }
}

// `start` and `end` are minutes after midnight, by the clock.
pub data Hours { start: Int, end: Int, post: Text }

// What an officer can read of a duty, which isn't how its post is spaced.
fn Hours.as_read(self) -> (Int, Int, List<Text>) {
  parts = @post.replace("\u{a0}", " ").split(' ').list()
  (@start, @end, parts.filter(part => part != "").map(part => Text(part)))
}

data Work { hours: Hours, from: Int, to: Int }

fn minutes_outside(work: Work?, other: Work?) -> Int {
  it = work else return 0
  var count = 0
  for minute in it.from..it.to {
    if not (other is some(its) and its.from <= minute < its.to) { count += 1 }
  }

  count
}

pub data TimeOff { officer: Int, day: Int, minutes: Int, is_struck_out: Bool = false }

pub type Fate =
  | waiting
  | withdrawn
  | lapsed
  | declined
  | granted
  | given_back
  | ended
  | recalled
  | struck_out

type Wish = whole | first(Int) | last(Int)

// The minutes that it's for, in this duty.
fn Wish.within(self, work: Work) -> (Int, Int) {
  match self {
    :whole => (work.from, work.to)
    :first(count) => (work.from, min(work.from + count, work.to))
    :last(count) => (max(work.to - count, work.from), work.to)
  }
}

// A request for the minutes from `from` up to `to`. Each day's are numbered from 1.
pub data Asked {
  officer: Int,
  day: Int,
  number: Int,
  wish: Wish,
  from: Int,
  to: Int,
  fate: Fate = :waiting,
  moves: Int = 0,
}

// Each roster is by officer and day. The minute `now` has always started.
pub data Model {
  place: Place,
  now: Int,
  rest_hours: Int = 11,
  scale: List<(Int, Int)> = [(24, 100), (72, 50), (168, 25), (336, 10)],
  waiting: (List<(Int, Int)>, Int)? = none,  // A scale, and the minute from which it applies.
  has_published: Bool = false,
  is_serving: List<Bool> = [true, true],
  told: Map<(Int, Int), Work> = Map(),
  draft: Map<(Int, Int), Work> = Map(),
  earned: List<Int> = [0, 0],
  time_off: List<TimeOff> = [],
  asked: List<Asked> = [],
}

pub fn Model.published(self, officer: Int, day: Int) -> Hours? { @told.get((officer, day))?.hours }
pub fn Model.planned(self, officer: Int, day: Int) -> Hours? { @draft.get((officer, day))?.hours }

// When their published duty starts, and how many minutes it lasts.
pub fn Model.timing(self, officer: Int, day: Int) -> (Int, Int)? {
  @told.get((officer, day)).map(work => (work.from, work.to - work.from))
}

fn set(edit roster: Map<(Int, Int), Work>, key: (Int, Int), work: Work?) {
  if work is some(it) { roster[key] = it } else { _ = roster.swap_remove(key) }
}

fn Model.may_change(self, key: (Int, Int), work: Work?) -> Bool {
  if @told.get(key) is some(was) and was.from <= @now { return false }
  if work is some(it) { it.from > @now and @is_serving[key.0] } else { true }
}

// ## Each of these returns false, and changes nothing, if the server should refuse

pub fn Model.plan(edit self, officer: Int, day: Int, hours: Hours?) -> Bool {
  var work: Work? = none
  if hours is some(it) {
    from = @place.instant(day, it.start) else return false
    to = @place.instant(if it.end < it.start { day + 1 } else { day }, it.end) else return false
    work = Work { hours: it, from, to }
  }

  key = (officer, day)
  if work?.hours.as_read() == @told.get(key)?.hours.as_read() { work = @told.get(key) }
  if work != @told.get(key) and not @may_change(key, work) { return false }
  set(edit @draft, key, work)
  true
}

pub fn Model.swap(edit self, anns_day: Int, bos_day: Int) -> Bool {
  var after = copy self
  is_allowed =
    after.plan(0, anns_day, @planned(1, bos_day)) and after.plan(1, bos_day, @planned(0, anns_day))
  if is_allowed { self = after }
  is_allowed
}

pub fn Model.discard(edit self, through: Int?) -> Bool {
  changed = @changed(through)
  for key in changed { set(edit @draft, key, @told.get(key)) }
  not changed.is_empty()
}

pub fn Model.publish(edit self, through: Int?) -> Bool {
  changed = @changed(through)
  var after = copy self
  for key in changed {
    if not @may_change(key, @draft.get(key)) { return false }
    set(edit after.told, key, @draft.get(key))
    after.earned[key.0] += @price(key, @draft.get(key))
    for edit it in after.asked {
      if (it.officer, it.day) != key or not @moves_hours(key, @draft.get(key)) { continue }
      if it.fate is :granted { it.fate = :ended }
      if it.fate is not :waiting { continue }
      if @draft.get(key) is some(work) {
        (it.from, it.to) = it.wish.within(work)
        it.moves += 1
      } else {
        it.fate = :lapsed
      }
    }
  }

  if changed.is_empty() or not after.is_rested(@rest_hours) { return false }
  self = Model { ..after, has_published: true }
  true
}

pub fn Model.set_rest(edit self, hours: Int) -> Bool {
  if not @is_rested(hours) { return false }
  @rest_hours = hours
  true
}

pub fn Model.record(edit self, officer: Int, day: Int, minutes: Int) -> Bool {
  work = @told.get((officer, day)) else return false
  if work.from > @now or minutes > work.to - work.from { return false }
  if @has_time_off(officer, day) or minutes == 0 or minutes > @left(officer) { return false }
  @time_off.push(TimeOff { officer, day, minutes })
  true
}

// `minutes` of none is all of the duty.
pub fn Model.ask(edit self, officer: Int, day: Int, minutes: Int?, is_first: Bool) -> Bool {
  work = copy (@told.get((officer, day)) else return false)
  count = minutes else (work.to - work.from)
  if work.from <= @now or count < 1 or count > work.to - work.from { return false }
  if @has_time_off(officer, day) or count > @left(officer) - @minutes_that_are(:waiting, officer) {
    return false
  }

  wish: Wish = if count == work.to - work.from {
    :whole
  } else if is_first {
    :first(count)
  } else {
    :last(count)
  }

  (from, to) = wish.within(work)
  number = @asked.count(it => it.officer == officer and it.day == day) + 1
  @asked.push(Asked { officer, day, number, wish, from, to })
  true
}

// Withdraws, declines, grants, gives back, recalls or strikes out the request at that place.
pub fn Model.settle(edit self, at: Int, fate: Fate) -> Bool {
  it = copy @asked[at]
  key = (it.officer, it.day)
  has_started = (@told.get(key) else return false).from <= @now
  is_allowed = match fate {
    :withdrawn | :declined => it.fate is :waiting
    :granted => it.fate is :waiting and it.to - it.from <= @left(it.officer)
    :given_back | :recalled => it.fate is :granted and not has_started
    else => it.fate is :granted and it.to <= @now
  }

  if not is_allowed { return false }
  if fate is :recalled { @earned[it.officer] += @recall_price(key) }
  @asked[at].fate = fate
  true
}

// ## What follows from that

pub fn Model.set_scale(edit self, scale: [(Int, Int)]) {
  if not @has_published {
    @scale = scale
  } else if scale == @scale {
    @waiting = none
  } else if @waiting?.0 != scale {
    @waiting = (scale, @now + 168 * 60)
  }
}

// The model as it will be in that minute, if nobody does anything.
pub fn Model.at(self, now: Int) -> Model {
  var later = Model { ..self, now }
  for edit it in later.asked {
    if it.fate is :waiting and @told.get((it.officer, it.day)) is some(work) and work.from <= now {
      it.fate = :lapsed
    }
  }

  if @waiting is some((scale, from)) and now >= from {
    return Model { ..later, scale, waiting: none }
  }

  later
}

// Returns how many duties were copied, and how many were passed over.
pub fn Model.repeat_week(edit self, monday: Int, weeks_ago: Int) -> (Int, Int) {
  var copied = 0, passed_over = 0
  week = List.filled_by(7, i => monday + i)
  for officer in 0..2 {
    is_busy = week.any(day => @told.has((officer, day)) or @draft.has((officer, day)))
    if is_busy or not @is_serving[officer] { continue }
    for day in week {
      hours = copy (@planned(officer, day - 7 * weeks_ago) else continue)
      if @plan(officer, day, hours) { copied += 1 } else { passed_over += 1 }
    }
  }

  (copied, passed_over)
}

pub fn Model.changed(self, through: Int?) -> List<(Int, Int)> {
  keys = @told.keys() + @draft.keys().filter(key => not @told.has(key))
  keys.filter(key => key.1 <= (through else key.1) and @told.get(key) != @draft.get(key))
}

fn Model.moves_hours(self, key: (Int, Int), work: Work?) -> Bool {
  (@told.get(key)?.from, @told.get(key)?.to) != (work?.from, work?.to)
}

// What's left of their published duty, once any time off that's been granted is taken out.
fn Model.to_work(self, key: (Int, Int)) -> Work? {
  work = try @told.get(key)
  off = @asked.first_where(it => (it.officer, it.day) == key and it.fate is :granted)
    else return work
  if off.from > work.from { return Work { ..work, to: off.from } }
  if off.to < work.to { return Work { ..work, from: off.to } }
  none
}

// How the time off that's been granted for that day reads, and any hours that it leaves to work.
pub fn Model.granted_hours(self, officer: Int, day: Int) -> (Text, Text?)? {
  off = try @asked.first_where(
    it => it.officer == officer and it.day == day and it.fate is :granted
  )
  left = @to_work((officer, day)).map(work => @place.hours(day, work.from, work.to))
  (@place.hours(day, off.from, off.to), left)
}

fn begins(was: Work?, work: Work?) -> Int {
  min(was?.from else 1_000_000, work?.from else 1_000_000)
}

fn Model.price(self, key: (Int, Int), work: Work?) -> Int {
  if @moves_hours(key, work) { @price_between(@to_work(key), work) } else { 0 }
}

pub fn Model.recall_price(self, key: (Int, Int)) -> Int {
  @price_between(@to_work(key), @told.get(key))
}

fn Model.price_between(self, was: Work?, work: Work?) -> Int {
  percent = @scale.first_where(band => begins(was, work) - @now <= band.0 * 60)?.1 else 0
  (max(minutes_outside(was, work), minutes_outside(work, was)) * percent + 99) / 100
}

pub fn Model.cost(self) -> Int { @changed(none).sum(key => @price(key, @draft.get(key))) }

// How many of the draft's changes would end time off.
pub fn Model.endings(self) -> Int {
  @changed(none)
    .count(key => @moves_hours(key, @draft.get(key)) and @to_work(key) != @told.get(key))
}

pub fn Model.is_on_duty(self, officer: Int, day: Int) -> Bool {
  key = (officer, day)
  @draft.has(key) and (@moves_hours(key, @draft.get(key)) or @to_work(key) is not none)
}

// The day of their first duty that hasn't ended, and that they don't have all of off.
pub fn Model.next_duty(self, officer: Int) -> Int? {
  days = @told.keys().filter(key => key.0 == officer and @to_work(key) is not none)
  days.filter(key => @told.get(key) is some(work) and work.to > @now).map(key => key.1).min()
}

// The model as it will be in the first minute in which the draft costs more.
pub fn Model.at_next_rise(self) -> Model? {
  (next_scale, switch) = @waiting else (@scale, @now)
  bands = @scale + next_scale
  limits = @changed(none).flat_map(key => {
    bands.map(band => begins(@to_work(key), @draft.get(key)) - band.0 * 60)
  }) + [switch]

  to_come = limits.filter(minute => minute > @now).sorted()

  // A scale is saved some seconds into a minute, so the old one lasts into the minute of the
  // switch.
  for minute in to_come {
    on_the_minute = Model { ..@at(minute - 1), now: minute }
    if on_the_minute.cost() > @cost() { return on_the_minute }
    if @at(minute).cost() > @cost() { return @at(minute) }
  }

  none
}

pub fn Model.taken(self, officer: Int) -> Int {
  @time_off.filter(it => it.officer == officer and not it.is_struck_out).sum(it => it.minutes)
    + @minutes_that_are(:granted, officer)
}

pub fn Model.left(self, officer: Int) -> Int { @earned[officer] - @taken(officer) }

pub fn Model.minutes_that_are(self, fate: Fate, officer: Int) -> Int {
  @asked.filter(it => it.officer == officer and it.fate == fate).sum(it => it.to - it.from)
}

fn Model.has_time_off(self, officer: Int, day: Int) -> Bool {
  @time_off.any(it => it.officer == officer and it.day == day and not it.is_struck_out)
    or @asked.any(it => it.officer == officer and it.day == day and it.fate is :waiting | :granted)
}

fn Model.is_rested(self, hours: Int) -> Bool {
  @told.all((one, earlier) => @told.all((other, later) => {
    is_pair = one.0 == other.0 and one.1 < other.1
    not is_pair or later.from <= @now or later.from - earlier.to >= hours * 60
  }))
}
