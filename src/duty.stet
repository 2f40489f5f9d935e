// A duty is a shift on a particular day, and a change replaces one day's duty. Nothing here knows
// about the store or the clock.
import time { Date }
import ../share/scale { Band, minutes_off, percent_for }
import ../share/shift { Shift }

// `shift` is what the officer is told, and `starts` and `ends` are the instants that it stands for.
pub data Duty { day: Date, shift: Shift, starts: Moment, ends: Moment } where starts < ends

pub fn Duty.length(self) -> Duration { @ends - @starts }

pub fn Duty.minutes(self) -> Int { @length() / 1m }

// Whether this can be that day's duty. It ends by the next day, in a zone less than a day from UTC.
pub fn Duty.is_on(self, day: Date) -> Bool { @day == day and @ends <= day.start_of_day() + 72h }

// `was` is what the officer was last told about the day. None is a day off.
pub data Change { day: Date, was: Duty?, now: Duty? } where was != now

// `minutes` of time off is `percent` of the time that's disturbed.
pub data Price { notice: Duration, disturbed: Duration, percent: Int, minutes: Size }

pub data PricedChange { change: Change, price: Price }

// When the change first touches the officer's life.
pub fn Change.begins(self) -> Moment {
  claim if @was is some(duty) { result <= duty.starts }
  claim if @now is some(duty) { result <= duty.starts }
  claim @was?.starts == result or @now?.starts == result

  match (@was, @now) {
    (some(was), some(now)) => min(was.starts, now.starts)
    (some(duty), none) | (none, some(duty)) => duty.starts
    (none, none) => panic("a change has a duty on one side")
  }
}

// The longer of the two duties, less the time that they share. So a duty that's moved by an hour
// disturbs an hour, and so does one that's made an hour longer.
pub fn Change.disturbed(self) -> Duration {
  claim result >= 0s
  claim (result == 0s) == (@was?.starts == @now?.starts and @was?.ends == @now?.ends)
  claim if @was is none and @now is some(added) { result == added.ends - added.starts }
  claim if @now is none and @was is some(cancelled) { result == cancelled.ends - cancelled.starts }

  // It's the free time that the officer loses or the duty that they're spared, whichever is more.
  claim if @was is some(was) and @now is some(now) {
    result == max(time_outside(now, was), time_outside(was, now))
  }

  match (@was, @now) {
    (some(was), some(now)) => {
      shared = max(0s, min(was.ends, now.ends) - max(was.starts, now.starts))
      max(was.length(), now.length()) - shared
    }
    (some(duty), none) | (none, some(duty)) => duty.length()
    (none, none) => panic("a change has a duty on one side")
  }
}

// How much of `duty` is before `other` starts or after it ends.
spec fn time_outside(duty: Duty, other: Duty) -> Duration {
  max(0s, min(duty.ends, other.starts) - duty.starts)
    + max(0s, duty.ends - max(duty.starts, other.ends))
}

pub fn Change.price(self, scale: [Band], published_at: Moment) -> Price {
  // Notice runs from publication to the old start or the new one, whichever is earlier.
  claim if @was is some(duty) { result.notice <= duty.starts - published_at }
  claim if @now is some(duty) { result.notice <= duty.starts - published_at }
  claim (@was is some(was) and result.notice == was.starts - published_at)
    or (@now is some(now) and result.notice == now.starts - published_at)

  // The rate is that of the best band that the notice is under, or nothing if there's none.
  claim every band in scale {
    if result.notice < 1h * band.under_hours { result.percent >= band.percent }
  }

  claim result.percent == 0 or any band in scale {
    result.notice < 1h * band.under_hours and result.percent == band.percent
  }

  // The time off is that share of the time that's disturbed, rounded up to a whole minute.
  claim result.disturbed == @disturbed()
  claim (result.minutes - 1) * 6_000
    < result.disturbed.seconds() * result.percent
    <= result.minutes * 6_000

  // A change that's made with enough notice costs the unit nothing.
  claim if scale.all(band => @begins() - published_at >= 1h * band.under_hours) {
    result.minutes == 0
  }

  notice = @begins() - published_at
  percent = percent_for(scale, notice)
  Price { notice, disturbed: @disturbed(), percent, minutes: minutes_off(@disturbed(), percent) }
}

// The unit never saves anything by sitting on a change.
pub proof fn publishing_later_never_pays_less(
  change: Change,
  scale: [Band],
  early: Moment,
  late: Moment,
) {
  claim if early <= late {
    change.price(scale, early).minutes <= change.price(scale, late).minutes
  }
}

// An officer whose hours are changed by even a minute, at notice that the scale covers, is paid.
pub proof fn short_notice_is_never_free(change: Change, scale: [Band], published_at: Moment) {
  claim every band in scale {
    if band.covers(change.begins() - published_at) and change.disturbed() >= 1m {
      change.price(scale, published_at).minutes >= 1
    }
  }
}

// Sliding a duty disturbs as much as it's moved by, up to its whole length.
pub proof fn a_moved_duty_disturbs_its_distance(change: Change) {
  claim if change.was is some(was) and change.now is some(now) and was.length() == now.length() {
    change.disturbed() == min((now.starts - was.starts).abs(), was.ends - was.starts)
  }
}

// Changing a duty back is no refund. It earns the officer at least as much again.
pub proof fn changing_back_earns_as_much_again(
  there: Change,
  back: Change,
  scale: [Band],
  first: Moment,
  second: Moment,
) {
  claim if back.was == there.now and back.now == there.was and first <= second {
    back.price(scale, second).minutes >= there.price(scale, first).minutes
  }
}
