// A shift as a planner writes it: hours on the clock, and a post.
import json { Json }
import time { TimeOfDay }

pub type ClockTime = TimeOfDay where it.second == 0 and it.ms == 0, "Enter a time in whole minutes."
pub type Post = Text where it.char_count() <= 40, "Keep the post to 40 characters."

// A shift whose end is before its start runs past midnight.
pub data Shift { start: ClockTime, end: ClockTime, post: Post = "" }
  where start != end, "A shift can't start and end at the same time."

pub Shift is Json

pub fn Shift.is_overnight(self) -> Bool { @end < @start }

pub type PatternName = Text
  where not it.is_blank() and it.char_count() <= 16, "Enter a name of up to 16 characters."

// One of the unit's usual shifts, such as an early. It only saves typing, so changing it moves no
// duty.
pub data Pattern { name: PatternName, shift: Shift }

pub Pattern is Json

pub type Patterns = List<Pattern> where it.size <= 12, "Keep to 12 usual shifts."

// A pattern with no post leaves the officer at the one that they have.
pub fn Pattern.over(self, planned: Shift?) -> Shift {
  if @shift.post.is_blank() { Shift { ..@shift, post: planned?.post else "" } } else { @shift }
}

pub fn first_patterns() -> Patterns {
  [usual("Early", 6, 14), usual("Day", 9, 17), usual("Late", 14, 22), usual("Night", 22, 6)]
}

fn usual(name: Str, start: Int, end: Int) -> Pattern {
  Pattern { name, shift: Shift { start: o_clock(start), end: o_clock(end) } }
}

pub fn o_clock(hour: Int) -> TimeOfDay { TimeOfDay.from_ms_since_midnight(hour * 3_600_000) }
