// A duty is a shift on a particular day, a change replaces one day's duty, and `Change.price` says
// what that earns. Nothing here knows about the store or the clock.
import time { Date }
import ../share/scale { Band, minutes_off, percent_for }
import ../share/shift { Shift }
import ./time_off { TimeOff }

// `shift` is what the officer is told, and `starts` and `ends` are the instants that it stands for.
pub data Duty { day: Date, shift: Shift, starts: Moment, ends: Moment } where starts < ends

pub fn Duty.length(self) -> Duration { @ends - @starts }

pub fn Duty.minutes(self) -> Int { @length() / 1m }

// Whether this can be that day's duty. It ends by the next day, in a zone less than a day from UTC.
pub fn Duty.is_on(self, day: Date) -> Bool { @day == day and @ends <= day.start_of_day() + 72h }

// A stretch of time to be worked.
pub data Period { starts: Moment, ends: Moment } where starts < ends

pub fn Period.length(self) -> Duration { @ends - @starts }

pub fn period_of(day: Duty?) -> Period? {
  duty = try day
  Period { starts: duty.starts, ends: duty.ends }
}

pub fn have_same_hours(one: Duty?, other: Duty?) -> Bool {
  one?.starts == other?.starts and one?.ends == other?.ends
}

// What's left to work with that many minutes off.
pub fn Duty.less(self, minutes: Int, is_at_start: Bool) -> Period? {
  require minutes > 0
  claim (result is none) == (minutes >= @minutes())
  claim if result is some(left) {
    if is_at_start {
      left.starts - @starts == 1m * minutes and left.ends == @ends
    } else {
      left.starts == @starts and @ends - left.ends == 1m * minutes
    }
  }

  if minutes >= @minutes() { return none }
  if is_at_start {
    return Period { starts: @starts + 1m * minutes, ends: @ends }
  }

  Period { starts: @starts, ends: @ends - 1m * minutes }
}

// ## A change and its price

// `was` is the duty that the officer was last told of, `now` takes its place, and none is a day
// off. `time_off` had been granted from `was`, and the change ends that. A recall does nothing
// else.
pub data Change { day: Date, was: Duty?, now: Duty?, time_off: TimeOff? = none }
  where was != now or (was is not none and time_off is not none)

// The hours that the officer was going to work, which are what the change is priced against.
pub fn Change.expected(self) -> Period? {
  claim if @time_off is none or @was is none {
    result?.starts == @was?.starts and result?.ends == @was?.ends
  }

  claim if @was is some(duty) and @time_off is some(off) {
    result == duty.less(off.minutes, off.is_at_start)
  }

  time_off = @time_off else return period_of(@was)
  (try @was).less(time_off.minutes, time_off.is_at_start)
}

// `minutes` of time off is `percent` of the time that's disturbed.
pub data Price { notice: Duration, disturbed: Duration, percent: Int, minutes: Size }

pub data PricedChange { change: Change, price: Price }

// When the change first touches the officer's life. Cancelling a duty that they had all of off
// never does, so that's given the duty's start.
pub fn Change.begins(self) -> Moment {
  claim if @expected() is some(work) { result <= work.starts }
  claim if @now is some(duty) { result <= duty.starts }
  claim @expected()?.starts == result
    or @now?.starts == result
    or (@expected() is none and @now is none and @was?.starts == result)

  match (@expected(), @now) {
    (some(was), some(new)) => min(was.starts, new.starts)
    (some(was), none) => was.starts
    (none, some(new)) => new.starts
    (none, none) => @was?.starts else panic("a change has a duty on one side")
  }
}

// The longer of the old hours to work and the new, less the time that they share. So a duty that's
// moved by an hour disturbs an hour, and so does one that's made an hour longer.
pub fn Change.disturbed(self) -> Duration {
  claim result >= 0s
  claim (result == 0s) == (@expected() == period_of(@now))
  claim if @expected() is none and @now is some(added) { result == added.ends - added.starts }
  claim if @now is none and @expected() is some(cancelled) {
    result == cancelled.ends - cancelled.starts
  }

  // It's the free time that the officer loses or the duty that they're spared, whichever is more.
  claim if @expected() is some(was) and period_of(@now) is some(new) {
    result == max(time_outside(new, was), time_outside(was, new))
  }

  match (@expected(), period_of(@now)) {
    (some(was), some(new)) => {
      shared = max(0s, min(was.ends, new.ends) - max(was.starts, new.starts))
      max(was.length(), new.length()) - shared
    }
    (some(work), none) | (none, some(work)) => work.length()
    (none, none) => 0s
  }
}

// How much of `duty` is before `other` starts or after it ends.
spec fn time_outside(duty: Period, other: Period) -> Duration {
  max(0s, min(duty.ends, other.starts) - duty.starts)
    + max(0s, duty.ends - max(duty.starts, other.ends))
}

pub fn Change.price(self, scale: [Band], published_at: Moment) -> Price {
  // Notice runs from publication to the old start or the new one, whichever is earlier.
  claim if @expected() is some(work) { result.notice <= work.starts - published_at }
  claim if @now is some(duty) { result.notice <= duty.starts - published_at }
  claim (@expected() is some(was) and result.notice == was.starts - published_at)
    or (@now is some(new) and result.notice == new.starts - published_at)
    or (@expected() is none and @now is none and result.minutes == 0)

  // The rate is that of the best band that the notice is under, or nothing if there's none.
  claim every band in scale {
    if result.notice < 1h * band.under_hours { result.percent >= band.percent }
  }

  claim result.percent == 0 or any band in scale {
    result.notice < 1h * band.under_hours and result.percent == band.percent
  }

  // The time off is that share of the time that's disturbed, rounded up to a whole minute.
  claim result.disturbed == @disturbed()
  claim (result.minutes - 1) * 6_000
    < result.disturbed.seconds() * result.percent
    <= result.minutes * 6_000

  // A change that's made with enough notice costs the unit nothing.
  claim if scale.all(band => @begins() - published_at >= 1h * band.under_hours) {
    result.minutes == 0
  }

  notice = @begins() - published_at
  percent = percent_for(scale, notice)
  Price { notice, disturbed: @disturbed(), percent, minutes: minutes_off(@disturbed(), percent) }
}

// ## What follows from that

// The unit never saves anything by sitting on a change.
pub proof fn publishing_later_never_pays_less(
  change: Change,
  scale: [Band],
  early: Moment,
  late: Moment,
) {
  claim if early <= late {
    change.price(scale, early).minutes <= change.price(scale, late).minutes
  }
}

// An officer whose hours are changed by even a minute, at notice that the scale covers, is paid.
pub proof fn short_notice_is_never_free(change: Change, scale: [Band], published_at: Moment) {
  claim every band in scale {
    if band.covers(change.begins() - published_at) and change.disturbed() >= 1m {
      change.price(scale, published_at).minutes >= 1
    }
  }
}

// Sliding a duty disturbs as much as it's moved by, up to its whole length.
pub proof fn a_moved_duty_disturbs_its_distance(change: Change) {
  claim if change.expected() is some(was)
      and change.now is some(new)
      and was.length() == new.length() {
    change.disturbed() == min((new.starts - was.starts).abs(), was.ends - was.starts)
  }
}

// Changing the hours to work back is no refund. It earns the officer at least as much again.
pub proof fn changing_back_earns_as_much_again(
  there: Change,
  back: Change,
  scale: [Band],
  first: Moment,
  second: Moment,
) {
  claim if back.expected() == period_of(there.now)
      and period_of(back.now) == there.expected()
      and first <= second {
    back.price(scale, second).minutes >= there.price(scale, first).minutes
  }
}

// Someone who's recalled has just their time off disturbed, and no more or less.
pub proof fn a_recall_disturbs_the_time_off(change: Change) {
  claim if change.was is some(duty) and change.now == duty and change.time_off is some(time_off) {
    change.disturbed()
      == if time_off.minutes < duty.minutes() { 1m * time_off.minutes } else { duty.length() }
  }
}
