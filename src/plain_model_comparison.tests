// Plays random steps against the real server and plain_model.tests. They're on the days around a
// change of the clocks and a week later, so that they often meet.
import calls { CallError, Seen }
import time { Date, TimeOfDay }
import server/scenarios { TestClient, checkpoint, move_clock }
import ../share/scale { Band }
import ../share/shift { Shift }
import ./decisions
import ./draft { Slot }
import ./helpers {
  account_for, cell_of, edit_policy, hours, invited, march, plan, play, publish_draft, quote_of,
  signed_in,
}
import ./leave
import ./my_duties
import ./people
import ./plain_model { Fate, Hours, Model, Place }
import ./planning { Copied }
import ./recall
import ./requests { OwnDuty, Portion }
import ./review
import ./time_off { ShownTimeOff }
import ./waiting

type Officer = Int where 0 <= it <= 1
type Hour = Int where 0 <= it <= 23
type RestHours = Int where 1 <= it <= 24
type WeeksAgo = Int where 1 <= it <= 2
type DaysAhead = Int where 0 <= it <= 12

table Day     | after_sunday: Int {
  saturday    | -1
  sunday      | 0
  monday      | 1
  next_sunday | 7
  next_monday | 8
}

table Minute  | past: Int {
  sharp       | 0
  just_after  | 1
  half        | 30
  just_before | 59
}

table Rates | bands: List<(Int, Int)> {
  first     | [(24, 100), (72, 50), (168, 25), (336, 10)]
  flat      | [(8_784, 7)]
  steep     | [(1, 1_000), (30, 333), (200, 1)]
  doubled   | [(24, 200), (72, 100), (168, 50), (336, 20)]
}

table Gap  | text: Str {
  nothing  | ""
  space    | " "
  no_break | "\u{a0}"
}

data Clock { hour: Hour, minute: Minute }

fn Clock.minutes(self) -> Int { @hour * 60 + @minute.past }

type Edit =
  | work(Officer, Day, start: Clock, length: Clock)
  | slide(Officer, Day, Minute)
  | change_post(Officer, Day)
  | space_post(Officer, Day, before: Gap, between: Gap, after: Gap)
  | day_off(Officer, Day)
  | undo(Officer, Day)
  | swap(Day, Day)
  | repeat_week(Day, WeeksAgo)

type Event =
  | discard(Day?)
  | set_rest(RestHours)
  | set_scale(Rates)
  | set_serving(Officer, Bool)
  | wait_for_rise(stops_short: Bool)
  | wait_for_scale(stops_short: Bool)

type Share = a_third | all_that_is_left | a_minute_too_much | the_whole_duty | a_minute_too_long

type Leave =
  | record_off(Officer, Day, Share)
  | strike_out_latest
  | wait_for_start(Officer, Day, stops_short: Bool)
  | strike_out_at_end(stops_short: Bool)

table Verdict | fate: Fate {
  withdraw    | :withdrawn
  decline     | :declined
  grant       | :granted
  give_back   | :given_back
  recall      | :recalled
  strike_out  | :struck_out
}

type Extent = all | first(Share) | last(Share)
type Back = Int where 0 <= it <= 3

// It's for one of the round's new duties, and may be granted at once. The verdict is on one of the
// latest requests.
data Asking { extent: Extent, is_granted: Bool, verdict: Verdict, back: Back }

// Every round has new duties and a publication, so that the other steps have something to act on.
data Round {
  duties: [(Officer, Day, Clock, Clock); 2],
  edits: [Edit; 2],
  new_scale: Rates?,
  event: Event,
  passing: Clock,
  through: Day?,
  leave: [Leave; 2],
  askings: [Asking; 2],
}

data Unit { admin: TestClient, officers: List<(TestClient, Text)>, model: Model, second: Int = 1 }

test "officers are told and paid just what a plain model says" (
  place: Place,
  ahead: DaysAhead,
  rounds: [Round; 6],
) with scenarios {
  set_time_limit(5m)
  play(() => {
    model = Model { place, now: (place.sunday - 2 - ahead) * 1_440 + 10 * 60 }
    set_clock(model.now, 1)
    var unit = Unit { admin: signed_in("admin"), officers: [invited("ann"), invited("bo")], model }
    edit_policy(unit.admin, terms => terms.zone = place.zone)
    for round in rounds {
      for (officer, day, start, length) in round.duties {
        unit.edit(:work(officer, day, start, length))
      }

      for it in round.edits { unit.edit(it) }
      if round.new_scale is some(rates) { unit.act(:set_scale(rates)) }
      unit.wait_until(unit.model.now + round.passing.minutes() + 1)
      unit.act(round.event)
      unit.compare_draft()
      unit.publish(round.through)
      for i, (officer, day, _, _) in round.duties { unit.ask(officer, day, round.askings[i]) }
      for it in round.leave { unit.record(it) }
      for it in round.askings { unit.settle(unit.model.asked.size - 1 - it.back, it.verdict) }
      unit.compare_officers()
    }
  })
}

fn set_clock(minute: Int, second: Int) {
  move_clock(march(1).start_of_day() + 1m * minute + 1s * second - Moment.from_ms(checkpoint().at))
}

// Each wait ends a second further into its minute, so that a scale that's due then has applied.
fn Unit.wait_until(edit self, minute: Int) {
  is_new_week = minute / 10_080 != @model.now / 10_080
  @model = @model.at(minute)
  @second += 1
  set_clock(minute, @second)

  // A session lasts 30 days, and a run may be longer.
  if is_new_week {
    (@admin, @officers[0].0, @officers[1].0) =
      (signed_in("admin"), signed_in("ann"), signed_in("bo"))
  }
}

fn shift_of(hours: Hours?) -> Shift? {
  it = try hours
  (start, end) = (it.start * 60_000, it.end * 60_000)
  Shift {
    start: TimeOfDay.from_ms_since_midnight(start),
    end: TimeOfDay.from_ms_since_midnight(end),
    post: it.post,
  }
}

// A call that breaks one of `State.rules` gets another kind of error, which fails the test.
fn is_accepted(call: fn() fails CallError) -> Bool {
  call() catch e {
    expect e.kind is :invalid
    return false
  }

  true
}

fn day_number(date: Date) -> Int { (date.start_of_day() - march(0).start_of_day()) / 24h }

fn hours_of(time_off: ShownTimeOff?) -> (Text, Text?)? {
  time_off.map(it => (it.hours, it.hours_left))
}

fn Unit.day(self, day: Day) -> Int { @model.place.sunday + day.after_sunday }
fn Unit.id(self, officer: Int) -> Text { copy @officers[officer].1 }

// The server refuses an edit unless it has the day as the model does.
fn Unit.slot(self, officer: Int, day: Day) -> Seen<Slot> {
  Seen.of(Slot {
    officer_id: @id(officer),
    day: march(@day(day)),
    published: shift_of(@model.published(officer, @day(day))),
    planned: shift_of(@model.planned(officer, @day(day))),
  })
}

fn Unit.plan(edit self, officer: Int, day: Day, hours: Hours?) {
  setting = Server.planning.set(@slot(officer, day), shift_of(hours))
  expect @model.plan(officer, @day(day), hours) == is_accepted(() => @admin.send(setting))
}

fn Unit.edit(edit self, it: Edit) {
  match it {
    :work(officer, day, start, length) => {
      end = (start.minutes() + max(1, length.minutes())) % 1_440
      @plan(officer, day, Hours { start: start.minutes(), end, post: "" })
    }
    :slide(officer, day, by) => {
      was = @model.planned(officer, @day(day)) else return
      (start, end) = ((was.start + by.past) % 1_440, (was.end + by.past) % 1_440)
      @plan(officer, day, Hours { start, end, post: was.post })
    }
    :change_post(officer, day) => {
      was = @model.planned(officer, @day(day)) else return
      @plan(officer, day, Hours { ..was, post: "{was.post}!" })
    }
    :space_post(officer, day, before, between, after) => {
      was = @model.planned(officer, @day(day)) else return
      post = List.filled(was.post.bytes.count(byte => byte == '!'), "!").join(between.text)
      @plan(officer, day, Hours { ..was, post: "{before.text}{post}{after.text}" })
    }
    :day_off(officer, day) => @plan(officer, day, none)
    :undo(officer, day) => @plan(officer, day, @model.published(officer, @day(day)))
    :swap(anns, bos) => {
      swapping = Server.planning.swap(@slot(0, anns), @slot(1, bos))
      expect @model.swap(@day(anns), @day(bos)) == is_accepted(() => @admin.send(swapping))
    }
    :repeat_week(day, weeks_ago) => {
      next_week = @day(day) + 7
      (duties, passed_over) = @model.repeat_week(next_week - (next_week - 1) % 7, weeks_ago)
      expect @admin.send(Server.planning.repeat_week(march(next_week), weeks_ago))
        == Copied { duties, passed_over }
    }
  }
}

fn Unit.act(edit self, event: Event) {
  match event {
    :discard(last) => {
      through = last.map(day => @day(day))
      seen = Seen.of(quote_of(@admin, through.map(march)))
      expect @model.discard(through) == is_accepted(() => @admin.send(Server.review.discard(seen)))
    }
    :set_rest(hours) => {
      expect @model.set_rest(hours)
        == is_accepted(() => edit_policy(@admin, terms => terms.rest_hours = hours))
    }
    :set_scale(rates) => {
      @model.set_scale(rates.bands)
      scale = rates.bands.map(((under_hours, percent)) => Band { under_hours, percent })
      edit_policy(@admin, terms => terms.scale = scale)
    }
    :set_serving(officer, is_serving) => {
      @model.is_serving[officer] = is_serving
      @admin.send(
        Server.people.set_role(@id(officer), if is_serving { :officer } else { :planner })
      )
    }
    :wait_for_rise(stops_short) => {
      @wait_until((@model.at_next_rise()?.now else return) - Int(stops_short))
    }
    :wait_for_scale(stops_short) => @wait_until((@model.waiting?.1 else return) - Int(stops_short))
  }
}

fn Unit.minutes(self, officer: Int, day: Day, share: Share, is_asking: Bool = false) -> Int {
  left = @model.left(officer)
    - if is_asking { @model.minutes_that_are(:waiting, officer) } else { 0 }
  length = @model.timing(officer, @day(day))?.1 else 60
  match share {
    :a_third => min(left, length) / 3
    :all_that_is_left => left
    :a_minute_too_much => left + 1
    :the_whole_duty => length
    :a_minute_too_long => length + 1
  }
}

fn Unit.ask(edit self, officer: Int, day: Day, it: Asking) {
  (portion, minutes): (Portion, Int?) = match it.extent {
    :all => (:all, none)
    :first(share) | :last(share) => {
      count = @minutes(officer, day, share, is_asking: true)
      (if it.extent is :first(_) { :first(count) } else { :last(count) }, count)
    }
  }

  shift = shift_of(@model.published(officer, @day(day))) else hours(6, 14)
  asking = Server.requests.ask(Seen.of(OwnDuty { day: march(@day(day)), shift }), portion)
  is_asked = @model.ask(officer, @day(day), minutes, it.extent is :first(_))
  expect is_asked == is_accepted(() => @officers[officer].0.send(asking))
  if is_asked and it.is_granted { @settle(@model.asked.size - 1, :grant) }
}

fn Unit.settle(edit self, at: Int, verdict: Verdict) {
  it = copy (@model.asked.get(at) else return)
  (officer, id, day, number) =
    (copy @officers[it.officer].0, @id(it.officer), march(it.day), it.number)
  price = @model.recall_price((it.officer, it.day))
  granted = @model.granted_hours(it.officer, it.day)
  expect @model.settle(at, verdict.fate) == is_accepted(() => {
    match verdict {
      :withdraw => officer.send(Server.requests.withdraw(day, number))
      :give_back => officer.send(Server.requests.give_back(day, number))
      :decline => @admin.send(Server.decisions.decline(id, day, number, it.moves, ""))
      :grant => @admin.send(Server.decisions.grant(id, day, number, it.moves, ""))
      :strike_out => @admin.send(Server.decisions.strike_out(id, day, number))
      :recall => {
        offer = @admin.send(Server.recall.offer(id, day, number))
        expect offer.terms.minutes == price and hours_of(offer.change.time_off) == granted
        @admin.send(Server.recall.publish(Seen.of(offer.terms), ""))
        expect hours_of(officer.send(Server.my_duties.unseen())[0].changes[0].time_off) == granted
      }
    }
  })
}

fn Unit.record(edit self, it: Leave) {
  match it {
    :record_off(officer, day, share) => {
      minutes = min(1_439, @minutes(officer, day, share))
      recording = Server.leave.record(@id(officer), march(@day(day)), minutes / 60, minutes % 60)
      expect @model.record(officer, @day(day), minutes) == is_accepted(() => @admin.send(recording))
    }
    :strike_out_latest => {
      officer = @model.time_off.last()?.officer else return
      number = @model.time_off.count(row => row.officer == officer)
      @model.time_off[@model.time_off.size - 1].is_struck_out = true
      @admin.send(Server.leave.strike_out(@id(officer), number))
    }
    :wait_for_start(officer, day, stops_short) => {
      start = @model.timing(officer, @day(day))?.0 else return
      @wait_until(max(@model.now, start - Int(stops_short)))
    }
    :strike_out_at_end(stops_short) => {
      at = @model.asked.find_last_where(asked => asked.fate is :granted) else return
      @wait_until(max(@model.now, @model.asked[at].to - Int(stops_short)))
      @settle(at, :strike_out)
    }
  }
}

// If that's refused, this discards the draft, or one short rest would stop every later round.
fn Unit.publish(edit self, last: Day?) {
  through = last.map(day => @day(day))
  review = @admin.send(Server.review.current(through.map(march)))
  is_published = @model.publish(through)
  expect is_published == (review.problems == 0 and review.quote.changes > 0)
  expect is_published
    == is_accepted(() => { _ = publish_draft(@admin, through: through.map(march)) })
  if not is_published { @act(:discard(last)) }
}

fn Unit.compare_draft(self) {
  review = @admin.send(Server.review.current(none))
  expect review.quote.changes == @model.changed(none).size and review.quote.minutes == @model.cost()
  expect review.rise?.minutes == @model.at_next_rise()?.cost()
  expect review.officers.sum(it => it.lines.count(line => line.change.time_off is not none))
    == @model.endings()

  queue = @admin.send(Server.waiting.list())
  expect queue.rows.size == @model.asked.count(it => it.fate is :waiting)
  expect queue.rows.map(row => row.hours).sorted()
    == @model.asked
      .filter(it => it.fate is :waiting)
      .map(it => @model.place.hours(it.day, it.from, it.to))
      .sorted()
  for count in queue.headcounts {
    day = day_number(count.day)
    expect count.rostered + count.others.size
      == [0, 1].count(officer => @model.is_on_duty(officer, day))
  }
}

fn Unit.compare_officers(self) {
  first = @model.place.sunday - 6
  for number, (officer, id) in @officers {
    account = account_for(officer, id)
    expect account.earned == @model.earned[number] and account.taken == @model.taken(number)
    asked = @model.asked.filter(it => it.officer == number).sorted_by(it => (-it.day, -it.number))
    listed = officer.send(Server.requests.list(id))
    expect listed.map(it => (it.day, it.time_off.minutes, Text(it.status.name)))
      == asked.map(it => (march(it.day), it.to - it.from, Text(it.fate.name)))
    expect listed.map(it => it.is_over) == asked.map(it => it.to <= @model.now)
    expect listed.map(it => it.time_off.hours)
      == asked.map(it => @model.place.hours(it.day, it.from, it.to))

    schedule = officer.send(Server.my_duties.schedule(march(first)))
    expect schedule.asked == @model.minutes_that_are(:waiting, number)
    expect schedule.next?.date == @model.next_duty(number).map(march)
    if schedule.next is some(next) {
      expect hours_of(next.time_off) == @model.granted_hours(number, day_number(next.date))
    }

    for i, day in schedule.days {
      granted = @model.granted_hours(number, first + i)
      expect day.shift == shift_of(@model.published(number, first + i))
      expect hours_of(day.time_off) == granted
      if granted is not none {
        expect hours_of(cell_of(@admin, id, first + i).time_off) == granted
      }
    }
  }
}
