// Turns the unit's dates and clock times into instants.
import calls
import time { Date, TimeOfDay }
import tzdata
import zone { LocalTime, Zone }
import ../share/shift { Shift }
import ../share/words
import ./duty { Duty }

pub fn zone_named(name: Str) -> Zone {
  tzdata.load(name) else panic("the policy's zone was found when it was saved")
}

// At either end of the calendar, this is `day` itself.
pub fn days_after(day: Date, count: Int) -> Date { day.plus_days(count) else day }

pub fn week_of(day: Date) -> List<Date> { day.monday().through(days_after(day.monday(), 6)) }

pub fn today(zone_name: Str, now: Moment) -> Date { zone_named(zone_name).to_local(now).date }

pub fn stamp(local: Zone, moment: Moment) -> Text { local.format("%a %-d %b %Y, %H:%M", moment) }

pub fn place(local: Zone, day: Date, shift: Shift) -> Duty {
  claim if succeeds { result.is_on(day) and result.shift == shift }

  last_day = if shift.is_overnight() { day.plus_days(1) } else { day }
  starts = instant(local, day, shift.start)
  ends = instant(local, last_day else fail calls.invalid("The calendar ends that day."), shift.end)
  duty = Duty { day, shift, starts, ends }
  if not duty.is_on(day) { panic("no zone is a day from UTC") }
  duty
}

fn instant(local: Zone, day: Date, clock: TimeOfDay) -> Moment {
  match local.to_moment(LocalTime { date: day, time: clock }) {
    :unique(moment) | :ambiguous(moment, _) => moment
    :skipped(_, _) => {
      fail calls.invalid(
        "The clocks skip {words.clock(clock)} on {words.day(day)}. Choose another time."
      )
    }
  }
}
