// Turns the unit's dates and clock times into instants.
import calls
import time { Date, TimeOfDay }
import tzdata
import zone { LocalTime, Zone }
import ../share/shift { Shift }
import ../share/words
import ./duty { Duty, TimeOff }

pub fn zone_named(name: Str) -> Zone {
  tzdata.load(name) else panic("the policy's zone was found when it was saved")
}

// At either end of the calendar, this is `day` itself.
pub fn days_after(day: Date, count: Int) -> Date { day.plus_days(count) else day }

pub fn week_of(day: Date) -> List<Date> { day.monday().through(days_after(day.monday(), 6)) }

pub fn today(zone_name: Str, now: Moment) -> Date { zone_named(zone_name).to_local(now).date }

pub fn stamp(local: Zone, moment: Moment) -> Text { local.format("%a %-d %b %Y, %H:%M", moment) }

pub fn place(local: Zone, day: Date, shift: Shift) -> Duty {
  claim if succeeds { result.is_on(day) and result.shift == shift }

  last_day = if shift.is_overnight() { day.plus_days(1) } else { day }
  starts = instant(local, day, shift.start)
  ends = instant(local, last_day else fail calls.invalid("The calendar ends that day."), shift.end)
  duty = Duty { day, shift, starts, ends }
  if not duty.is_on(day) { panic("no zone is a day from UTC") }
  duty
}

pub fn time_off(local: Zone, duty: Duty, minutes: Int, is_at_start: Bool) -> TimeOff {
  require minutes > 0
  claim result.minutes == minutes and result.is_at_start == is_at_start
  claim result.is_all() == (minutes >= duty.minutes())

  left = duty.less(minutes, is_at_start)
    else return TimeOff(minutes, is_at_start, words.hours(duty.shift), none)
  (from, to) = if is_at_start { (duty.starts, left.starts) } else { (left.ends, duty.ends) }
  hours = "{clock_at(local, from)}–{clock_at(local, to)}"
  hours_left = "{clock_at(local, left.starts)}–{clock_at(local, left.ends)}"
  TimeOff(minutes, is_at_start, hours, hours_left)
}

// A time that the clocks repeat means the first, unless it says otherwise.
fn clock_at(local: Zone, moment: Moment) -> Text {
  shown = local.to_local(moment)
  is_second = local.to_moment(shown) is :ambiguous(first, _) and first != moment
  if is_second { "{words.clock(shown.time)} (the second)" } else { words.clock(shown.time) }
}

fn instant(local: Zone, day: Date, clock: TimeOfDay) -> Moment {
  match local.to_moment(LocalTime { date: day, time: clock }) {
    :unique(moment) | :ambiguous(moment, _) => moment
    :skipped(_, _) => {
      fail calls.invalid(
        "The clocks skip {words.clock(clock)} on {words.day(day)}. Choose another time."
      )
    }
  }
}
