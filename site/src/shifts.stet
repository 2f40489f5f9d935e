// How shifts, prices and short rests read, on every screen.
import ../../share/shift { Shift }
import ../../share/words
import ../../src/outlook { ShownChange, ShownRest }

// The class that gives a shift its color.
pub fn tone(shift: Shift?) -> Literal {
  match shift?.start.hour {
    none => "off"
    some(4..=7) => "morning"
    some(8..=11) => "daytime"
    some(12..=17) => "evening"
    else => "night"
  }
}

pub fn describe(planned: Shift?) -> Text {
  shift = planned else return "Off"
  if shift.post.is_blank() { words.hours(shift) } else { "{words.hours(shift)}, {shift.post}" }
}

// The sum behind a price.
pub fn working(change: ShownChange) -> Text {
  notice = "{words.length(1m * change.notice)} of notice"
  if change.disturbed == 0 { return "{notice}: same hours" }
  if change.percent == 0 { return "{notice}: enough warning" }
  "{notice}: {change.percent}% of {words.minutes(change.disturbed)}"
}

pub fn rest_warning(rest: ShownRest) -> Text {
  earlier = "{words.day(rest.earlier_day)} {words.hours(rest.earlier)}"
  later = "{words.day(rest.later_day)} {words.hours(rest.later)}"
  if rest.minutes < 0 { return "{earlier} overlaps {later}." }
  "Only {words.minutes(rest.minutes)} of rest between {earlier} and {later}."
}
