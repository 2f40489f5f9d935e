// The roster as NOTES.md describes it, slowly, and with none of the server's code. An instant is a
// count of minutes from the start of 1 March 2027 in UTC, and day 1 is that Monday.

// Each zone is `before` minutes ahead of UTC until the instant `switch`, and then `after`. That's
// on the `sunday`, which is any Sunday if its clocks stay as they are.
pub table Place | zone: Str             | sunday: Int | switch: Int | before: Int | after: Int {
  utc           | "UTC"                 | 21          | 0           | 0           | 0
  london        | "Europe/London"       | 28          | 38_940      | 0           | 60
  new_york      | "America/New_York"    | 14          | 19_140      | -300        | -240
  sydney        | "Australia/Sydney"    | 35          | 48_480      | 660         | 600
  lord_howe     | "Australia/Lord_Howe" | 35          | 48_420      | 660         | 630
  pago_pago     | "Pacific/Pago_Pago"   | 21          | 0           | -660        | -660
  kathmandu     | "Asia/Kathmandu"      | 21          | 0           | 345         | 345
}

// The first instant at which the clocks show this minute of this day, if they ever do.
fn Place.instant(self, day: Int, minute: Int) -> Int? {
  shown = (day - 1) * 1_440 + minute
  if shown - @before < @switch { return shown - @before }
  if shown - @after >= @switch { return shown - @after }
  none
}

// `start` and `end` are minutes after midnight, by the clock.
pub data Hours { start: Int, end: Int, post: Text }

// What an officer can read of a duty, which isn't how its post is spaced.
fn Hours.as_read(self) -> (Int, Int, List<Text>) {
  parts = @post.replace("\u{a0}", " ").split(' ').list()
  (@start, @end, parts.filter(part => part != "").map(part => Text(part)))
}

data Work { hours: Hours, from: Int, to: Int }

fn minutes_outside(work: Work?, other: Work?) -> Int {
  it = work else return 0
  var count = 0
  for minute in it.from..it.to {
    if not (other is some(its) and its.from <= minute < its.to) { count += 1 }
  }

  count
}

pub data TimeOff { officer: Int, day: Int, minutes: Int, is_struck_out: Bool = false }

// Each roster is by officer and day. The minute `now` has always started.
pub data Model {
  place: Place,
  now: Int,
  rest_hours: Int = 11,
  scale: List<(Int, Int)> = [(24, 100), (72, 50), (168, 25), (336, 10)],
  waiting: (List<(Int, Int)>, Int)? = none,  // A scale, and the minute from which it applies.
  has_published: Bool = false,
  is_serving: List<Bool> = [true, true],
  told: Map<(Int, Int), Work> = Map(),
  draft: Map<(Int, Int), Work> = Map(),
  earned: List<Int> = [0, 0],
  time_off: List<TimeOff> = [],
}

pub fn Model.published(self, officer: Int, day: Int) -> Hours? { @told.get((officer, day))?.hours }
pub fn Model.planned(self, officer: Int, day: Int) -> Hours? { @draft.get((officer, day))?.hours }

// When their published duty starts, and how many minutes it lasts.
pub fn Model.timing(self, officer: Int, day: Int) -> (Int, Int)? {
  @told.get((officer, day)).map(work => (work.from, work.to - work.from))
}

fn set(edit roster: Map<(Int, Int), Work>, key: (Int, Int), work: Work?) {
  if work is some(it) { roster[key] = it } else { _ = roster.swap_remove(key) }
}

fn Model.may_change(self, key: (Int, Int), work: Work?) -> Bool {
  if @told.get(key) is some(was) and was.from <= @now { return false }
  if work is some(it) { it.from > @now and @is_serving[key.0] } else { true }
}

// ## Each of these returns false, and changes nothing, if the server should refuse

pub fn Model.plan(edit self, officer: Int, day: Int, hours: Hours?) -> Bool {
  var work: Work? = none
  if hours is some(it) {
    from = @place.instant(day, it.start) else return false
    to = @place.instant(if it.end < it.start { day + 1 } else { day }, it.end) else return false
    work = Work { hours: it, from, to }
  }

  key = (officer, day)
  if work?.hours.as_read() == @told.get(key)?.hours.as_read() { work = @told.get(key) }
  if work != @told.get(key) and not @may_change(key, work) { return false }
  set(edit @draft, key, work)
  true
}

pub fn Model.swap(edit self, anns_day: Int, bos_day: Int) -> Bool {
  var after = copy self
  is_allowed =
    after.plan(0, anns_day, @planned(1, bos_day)) and after.plan(1, bos_day, @planned(0, anns_day))
  if is_allowed { self = after }
  is_allowed
}

pub fn Model.discard(edit self, through: Int?) -> Bool {
  changed = @changed(through)
  for key in changed { set(edit @draft, key, @told.get(key)) }
  not changed.is_empty()
}

pub fn Model.publish(edit self, through: Int?) -> Bool {
  changed = @changed(through)
  var after = copy self
  for key in changed {
    if not @may_change(key, @draft.get(key)) { return false }
    set(edit after.told, key, @draft.get(key))
    after.earned[key.0] += @price(key)
  }

  if changed.is_empty() or not after.is_rested(@rest_hours) { return false }
  self = Model { ..after, has_published: true }
  true
}

pub fn Model.set_rest(edit self, hours: Int) -> Bool {
  if not @is_rested(hours) { return false }
  @rest_hours = hours
  true
}

pub fn Model.record(edit self, officer: Int, day: Int, minutes: Int) -> Bool {
  work = @told.get((officer, day)) else return false
  if work.from > @now or minutes > work.to - work.from { return false }
  is_repeat = @time_off.any(it => it.officer == officer and it.day == day and not it.is_struck_out)
  if is_repeat or minutes == 0 or @taken(officer) + minutes > @earned[officer] { return false }
  @time_off.push(TimeOff { officer, day, minutes })
  true
}

// ## What follows from that

pub fn Model.set_scale(edit self, scale: [(Int, Int)]) {
  if not @has_published {
    @scale = scale
  } else if scale == @scale {
    @waiting = none
  } else if @waiting?.0 != scale {
    @waiting = (scale, @now + 168 * 60)
  }
}

// The model as it will be in that minute, if nobody does anything.
pub fn Model.at(self, now: Int) -> Model {
  if @waiting is some((scale, from)) and now >= from {
    return Model { ..self, now, scale, waiting: none }
  }

  Model { ..self, now }
}

// Returns how many duties were copied, and how many were passed over.
pub fn Model.repeat_week(edit self, monday: Int, weeks_ago: Int) -> (Int, Int) {
  var copied = 0, passed_over = 0
  week = List.filled_by(7, i => monday + i)
  for officer in 0..2 {
    is_busy = week.any(day => @told.has((officer, day)) or @draft.has((officer, day)))
    if is_busy or not @is_serving[officer] { continue }
    for day in week {
      hours = copy (@planned(officer, day - 7 * weeks_ago) else continue)
      if @plan(officer, day, hours) { copied += 1 } else { passed_over += 1 }
    }
  }

  (copied, passed_over)
}

pub fn Model.changed(self, through: Int?) -> List<(Int, Int)> {
  keys = @told.keys() + @draft.keys().filter(key => not @told.has(key))
  keys.filter(key => key.1 <= (through else key.1) and @told.get(key) != @draft.get(key))
}

fn Model.begins(self, key: (Int, Int)) -> Int {
  min(@told.get(key)?.from else Int.max_value(), @draft.get(key)?.from else Int.max_value())
}

fn Model.price(self, key: (Int, Int)) -> Int {
  (was, work) = (@told.get(key), @draft.get(key))
  percent = @scale.first_where(band => @begins(key) - @now <= band.0 * 60)?.1 else 0
  (max(minutes_outside(was, work), minutes_outside(work, was)) * percent + 99) / 100
}

pub fn Model.cost(self) -> Int { @changed(none).sum(key => @price(key)) }

// The model as it will be in the first minute in which the draft costs more.
pub fn Model.at_next_rise(self) -> Model? {
  (next_scale, switch) = @waiting else (@scale, @now)
  bands = @scale + next_scale
  limits = @changed(none).flat_map(key => bands.map(band => @begins(key) - band.0 * 60)) + [switch]
  to_come = limits.filter(minute => minute > @now).sorted()
  to_come.map(minute => @at(minute)).first_where(later => later.cost() > @cost())
}

pub fn Model.taken(self, officer: Int) -> Int {
  @time_off.filter(it => it.officer == officer and not it.is_struck_out).sum(it => it.minutes)
}

fn Model.is_rested(self, hours: Int) -> Bool {
  @told.all((one, earlier) => @told.all((other, later) => {
    is_pair = one.0 == other.0 and one.1 < other.1
    not is_pair or later.from <= @now or later.from - earlier.to >= hours * 60
  }))
}
