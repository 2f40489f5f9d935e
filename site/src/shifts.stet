// How shifts, prices and short rests read, on every screen.
import icons { Icon }
import ../../share/shift { Shift }
import ../../share/words
import ../../src/outlook { ShownChange, ShownRest }

// The class that gives a shift its color.
pub fn tone(shift: Shift?) -> Literal {
  match shift?.start.hour {
    none => "off"
    some(4..=7) => "morning"
    some(8..=11) => "daytime"
    some(12..=17) => "evening"
    else => "night"
  }
}

pub fn describe(planned: Shift?) -> Text {
  shift = planned else return "Off"
  if shift.post.is_blank() { words.hours(shift) } else { "{words.hours(shift)}, {shift.post}" }
}

view Chip(shift: Shift?, ...span) {
  <span class="shift-chip has-post {tone(shift)}" ...>{describe(shift)}</span>
}

// What an officer had been told about a day, and what takes its place.
pub view BeforeAndAfter(change: ShownChange) {
  <span class="before-and-after">
    <Chip shift={change.was} class="was"/>
    <span role="img" aria-label="becomes"><Icon name={icons.arrow_right}/></span>
    <Chip shift={change.now}/>
  </span>
}

// The sum behind a price.
pub fn working(change: ShownChange) -> Text {
  if change.disturbed == 0 { return "Same hours" }
  if change.percent == 0 { return "Nothing due" }
  "{change.percent}% of {words.minutes(change.disturbed)}"
}

pub fn notice_and_working(change: ShownChange) -> Text {
  "{words.length(1m * change.notice)} of notice · {working(change)}"
}

pub fn rest_warning(rest: ShownRest) -> Text {
  earlier = "{words.day(rest.earlier_day)} {words.hours(rest.earlier)}"
  later = "{words.day(rest.later_day)} {words.hours(rest.later)}"
  if rest.minutes < 0 { return "{earlier} overlaps {later}." }
  "Only {words.minutes(rest.minutes)} of rest between {earlier} and {later}."
}
