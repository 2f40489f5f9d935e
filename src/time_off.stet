// Time off from one end of a duty, and how its hours read.
import time { TimeOfDay }
import zone { Zone }
import server/store
import ../share/words
import ./duty { Duty }

// So many minutes off one end of a duty. `hours` and `hours_left` are the clock times of that part
// and of the rest, if there's any. They don't say which day they're on, so only `shown` gives them
// out.
pub type TimeOff { pub minutes: Int, pub is_at_start: Bool, hours: Text, hours_left: Text? }
  where minutes > 0

pub TimeOff is store.Row

pub fn TimeOff.new(local: Zone, duty: Duty, minutes: Int, is_at_start: Bool) -> TimeOff {
  require minutes > 0
  claim result.minutes == minutes and result.is_at_start == is_at_start
  claim result.was_made_for_all() == (minutes >= duty.minutes())

  left = duty.less(minutes, is_at_start)
    else return TimeOff { minutes, is_at_start, hours: words.hours(duty.shift), hours_left: none }
  (from, to) = if is_at_start { (duty.starts, left.starts) } else { (left.ends, duty.ends) }
  hours_left = written(local, left.starts, left.ends)
  TimeOff { minutes, is_at_start, hours: written(local, from, to), hours_left }
}

// Wherever a method takes a `duty`, that's the one that the time is off.
pub fn TimeOff.is_all_of(self, duty: Duty) -> Bool { @minutes >= duty.minutes() }

// The same, for the duty that it was made for. A request that has moved no longer has that duty, so
// all that's saved of this is that no hours were left to work.
pub fn TimeOff.was_made_for_all(self) -> Bool { @hours_left is none }

// When the last of it has passed.
pub fn TimeOff.ends(self, duty: Duty) -> Moment {
  if @is_at_start { duty.starts + 1m * @minutes } else { duty.ends }
}

// ## How its hours read

// Time off as people are told of it. Hours that begin on the day after their duty's have a weekday.
pub data ShownTimeOff { minutes: Int, is_at_start: Bool, hours: Text, hours_left: Text? }

pub fn TimeOff.shown(self, duty: Duty) -> ShownTimeOff {
  claim result.minutes == @minutes and result.is_at_start == @is_at_start
  claim (result.hours_left is none) == @was_made_for_all()

  (off_after, work_after) = if @is_at_start {
    (0, @minutes)
  } else {
    (duty.minutes() - @minutes, 0)
  }

  ShownTimeOff {
    minutes: @minutes,
    is_at_start: @is_at_start,
    hours: with_weekday(@hours, duty, off_after),
    hours_left: @hours_left.map(hours => with_weekday(hours, duty, work_after)),
  }
}

// Hours as they're saved, such as "22:00–01:30 (the second)".
fn written(local: Zone, from: Moment, to: Moment) -> Text {
  "{clock_at(local, from)}–{clock_at(local, to)}"
}

// The time that such hours begin with.
fn start_of(hours: Str) -> TimeOfDay {
  TimeOfDay.parse(hours.first_bytes("00:00".size)) else panic("hours begin with a time")
}

// A time that the clocks repeat means the first, unless it says otherwise.
fn clock_at(local: Zone, moment: Moment) -> Text {
  shown = local.to_local(moment)
  is_second = local.to_moment(shown) is :ambiguous(first, _) and first != moment
  if is_second { "{words.clock(shown.time)} (the second)" } else { words.clock(shown.time) }
}

// For hours that begin that many minutes into the duty. This goes by the time that was saved, and
// not by the unit's time zone, which may have been changed since the duty was cancelled.
fn with_weekday(hours: Str, duty: Duty, after: Int) -> Text {
  if not has_passed_midnight(duty.shift.start, start_of(hours), 1m * after) { return hours }
  next_day = duty.day.plus_days(1) else panic("a duty ends within the calendar")
  "{words.weekday(next_day)} {hours}"
}

// Whether a clock that went from `start` to `end` in that time passed midnight on the way.
//
// Count on from the start without going back to 00:00, so that 3 h after 22:00 is 25:00. The clock
// agrees with that count until midnight, and is 24 h behind it afterwards. A change of the clocks
// alters either gap by an hour or two, so half a day tells them apart. `end < start` wouldn't,
// since that's also true when the clocks have just gone back.
fn has_passed_midnight(start: TimeOfDay, end: TimeOfDay, elapsed: Duration) -> Bool {
  counted = since_midnight(start) + elapsed
  counted - since_midnight(end) >= 12h
}

fn since_midnight(clock: TimeOfDay) -> Duration { Duration.from_ms(clock.ms_since_midnight()) }
