// How shifts, prices and short rests read, on every screen.
import icons { Icon }
import ../../share/shift { Shift }
import ../../share/words
import ../../src/outlook { ShownChange, ShownRest }
import ../../src/time_off { ShownTimeOff }

// The class that gives a shift its color.
pub fn tone(shift: Shift?) -> Literal {
  match shift?.start.hour {
    none => "off"
    some(4..=7) => "morning"
    some(8..=11) => "daytime"
    some(12..=17) => "evening"
    else => "night"
  }
}

pub fn describe(planned: Shift?) -> Text {
  shift = planned else return "Off"
  with_post(words.hours(shift), shift)
}

// The same, for just the hours that are left to work.
pub fn describe_work(planned: Shift?, granted: ShownTimeOff?) -> Text {
  (some(shift), some(time_off)) = (planned, granted) else return describe(planned)
  with_post(time_off.hours_left else return "Time off", shift)
}

fn with_post(hours: Str, shift: Shift) -> Text {
  if shift.post.is_blank() { Text(hours) } else { "{hours}, {shift.post}" }
}

// The hours to work, and then any that have been granted off.
pub view Hours(shift: Shift, granted: ShownTimeOff?) {
  if granted is some(time_off) {
    <strong class="to-work">{time_off.hours_left else "Time off"}</strong>
    <small class="time-off">"Off {time_off.hours}"</small>
  } else {
    <strong class="to-work hours">{words.hours(shift)}</strong>
  }
}

// The class for a day's tile, which has no color if there's nothing left to work.
pub fn day_tone(shift: Shift?, granted: ShownTimeOff?) -> Literal {
  if granted is some(time_off) and time_off.hours_left is none { "booked" } else { tone(shift) }
}

view Chip(shift: Shift?, ...span) {
  <span class="shift-chip has-post {tone(shift)}" ...>{describe(shift)}</span>
}

// What an officer had been told about a day, and what takes its place.
pub view BeforeAndAfter(change: ShownChange) {
  <span class="before-and-after">
    <Chip shift={change.was} class="was"/>
    <span role="img" aria-label="becomes"><Icon name={icons.arrow_right}/></span>
    <Chip shift={change.now}/>
    if change.time_off is some(time_off) { <small class="ends">{ending(time_off)}</small> }
  </span>
}

pub fn ending(time_off: ShownTimeOff) -> Text {
  against = time_off.hours_left else "a day off"
  "Ends time off, and returns {words.minutes(time_off.minutes)}. Priced against {against}."
}

// The sum behind a price.
pub fn working(change: ShownChange) -> Text {
  if change.disturbed == 0 and change.time_off is none { return "Same hours" }
  if change.disturbed == 0 or change.percent == 0 { return "Nothing due" }
  "{change.percent}% of {words.minutes(change.disturbed)}"
}

pub fn notice_and_working(change: ShownChange) -> Text {
  "{words.length(1m * change.notice)} of notice · {working(change)}"
}

pub fn rest_warning(rest: ShownRest) -> Text {
  earlier = "{words.day(rest.earlier_day)} {words.hours(rest.earlier)}"
  later = "{words.day(rest.later_day)} {words.hours(rest.later)}"
  if rest.minutes < 0 { return "{earlier} overlaps {later}." }
  "Only {words.minutes(rest.minutes)} of rest between {earlier} and {later}."
}
