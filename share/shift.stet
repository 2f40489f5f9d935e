// A shift as a planner writes it: hours on the clock, and a post.
import json { Json }
import time { TimeOfDay }

pub type ClockTime = TimeOfDay where it.second == 0 and it.ms == 0, "Enter a time in whole minutes."
pub type Post = Text where it.char_count() <= 40, "Keep the post to 40 characters."

// A shift whose end is before its start runs past midnight.
pub data Shift { start: ClockTime, end: ClockTime, post: Post = "" }
  where start != end, "A shift can't start and end at the same time."

pub Shift is Json

pub fn Shift.is_overnight(self) -> Bool { @end < @start }
