// How dates and lengths of time are written, on the page and in the server's refusals alike. A
// roster uses the 24-hour clock, whatever the reader's device prefers.
import time { Date, TimeOfDay }
import ./scale { Band }
import ./shift { Shift }

const weekdays: [Str; 7] = ["Mon", "Tue", "Wed", "Thu", "Fri", "Sat", "Sun"]

pub fn weekday(date: Date) -> Str { weekdays[date.weekday() - 1] }

pub fn day_and_month(date: Date) -> Text {
  "{date.day} {time.month_names[date.month - 1].first_bytes(3)}"
}

pub fn day(date: Date) -> Text { "{weekday(date)} {day_and_month(date)}" }

pub fn period(first: Date, last: Date) -> Text {
  "{day_and_month(first)} – {day_and_month(last)} {last.year}"
}

pub fn clock(of_day: TimeOfDay) -> Text { "{of_day.hour.zero_pad(2)}:{of_day.minute.zero_pad(2)}" }

pub fn hours(shift: Shift) -> Text { "{clock(shift.start)}–{clock(shift.end)}" }

pub fn minutes(count: Int) -> Text {
  match (count / 60, count % 60) {
    (0, rest) => "{rest} min"
    (whole, 0) => "{whole} h"
    (whole, rest) => "{whole} h {rest} min"
  }
}

// This rounds down, so that notice that's just under a band's limit never reads as the limit.
pub fn length(duration: Duration) -> Text {
  if duration < 48h { return minutes(duration / 1m) }
  (days, rest) = (duration / 24h, duration / 1h % 24)
  if rest == 0 { "{days} days" } else { "{days} days {rest} h" }
}

pub fn scale(bands: [Band]) -> Text {
  bands.map(band => "{band.percent}% under {length(1h * band.under_hours)}").join(", ")
}

expect [0, 45, 60, 135].map(minutes) == ["0 min", "45 min", "1 h", "2 h 15 min"]
expect [24h - 1s, 48h, 72h - 1s].map(length) == ["23 h 59 min", "2 days", "2 days 23 h"]
