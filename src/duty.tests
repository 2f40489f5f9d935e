import tzdata
import zone { Zone }
import ../share/shift { o_clock }
import ./calendar
import ./helpers { duty_on, hours, march, off }

fn on_the_third(was: Duty?, now: Duty?) -> Change { Change { day: march(3), was, now } }

test "a change disturbs the time that isn't as it was" {
  early = duty_on(3, 6, 14)
  expect on_the_third(none, early).disturbed() == 8h
  expect on_the_third(early, none).disturbed() == 8h
  expect on_the_third(early, duty_on(3, 7, 15)).disturbed() == 1h
  expect on_the_third(early, duty_on(3, 6, 16)).disturbed() == 2h
  expect on_the_third(early, duty_on(3, 8, 11)).disturbed() == 5h
  expect on_the_third(early, duty_on(3, 22, 8)).disturbed() == 10h
  expect on_the_third(early, duty_on(3, 6, 14, "Custody")).disturbed() == 0s
}

test "notice runs to the earlier of the two starts" {
  scale = [Band { under_hours: 24, percent: 100 }, Band { under_hours: 72, percent: 50 }]
  (early, late, told) = (duty_on(3, 6, 14), duty_on(3, 14, 22), march(2).at(o_clock(10)))
  expected = Price { notice: 20h, disturbed: 8h, percent: 100, minutes: 480 }
  expect on_the_third(early, late).price(scale, told) == expected
  expect on_the_third(late, early).price(scale, told) == expected
  expect on_the_third(late, none).price(scale, told).minutes == 240
}

// The notice and the time that's disturbed, if an early on the 3rd is changed at midnight.
fn ending(minutes: Int, is_at_start: Bool, now: Duty?) -> (Duration, Duration) {
  early = duty_on(3, 6, 14)
  change = Change { day: march(3), was: early, now, time_off: off(early, minutes, is_at_start) }
  price = change.price([], march(3).start_of_day())
  (price.notice, price.disturbed)
}

test "a change that ends time off is priced against the hours that were left to work" {
  expect ending(120, true, duty_on(3, 8, 16)) == (8h, 2h)
  expect ending(120, true, duty_on(3, 8, 14)) == (8h, 0s)
  expect ending(120, true, none) == (8h, 6h)
  expect ending(180, false, none) == (6h, 5h)
  expect ending(180, each(true, false), duty_on(3, 6, 14)) == (6h, 3h)
  expect ending(480, true, duty_on(3, 9, 17)) == (9h, 8h)
  expect ending(480, true, none).1 == 0s
}

test "time off is told by the clock, and says which of a repeated time it means" {
  london = tzdata.load("Europe/London") else panic("that's a zone")
  autumn = Date.of(2027, 10, 30) else panic("that's a date")
  (day, minutes, is_at_start, expected) = each(
    (march(27), 240, true, ["22:00–03:00", "Sun 03:00–06:00"]),
    (march(27), 420, true, ["22:00–06:00", ""]),
    (march(27), 241, false, ["Sun 00:59–06:00", "22:00–00:59"]),
    (autumn, 210, true, ["22:00–01:30", "Sun 01:30–06:00"]),
    (autumn, 270, true, ["22:00–01:30 (the second)", "Sun 01:30 (the second)–06:00"]),
  )
  night = calendar.place(london, day, hours(22, 6))
  time_off = calendar.time_off(london, night, minutes, is_at_start).shown(night)
  expect [time_off.hours[..], time_off.hours_left else ""] == expected
}

// Santiago's and Havana's clocks change at midnight, Lord Howe's by 30 minutes and Troll's by 2 h.
test "hours have a weekday just when they begin on the next day, however the clocks change" {
  (name, month, day) = each(
    ("Europe/London", 3, 28),
    ("Europe/London", 10, 31),
    ("America/Santiago", 4, 4),
    ("America/Santiago", 9, 5),
    ("America/Havana", 11, 7),
    ("Australia/Lord_Howe", 4, 4),
    ("Antarctica/Troll", 10, 31),
  )
  (local, sunday) = (calendar.zone_named(name), Date.of(2027, month, day) else panic("a date"))
  for date in [calendar.days_after(sunday, -1), sunday] {
    for hour in 0..24 {
      start = o_clock(hour).plus(30m)
      long = calendar.place(local, date, Shift { start, end: o_clock(hour).plus(29m) }) catch _ {
        continue  // The clocks skip one of its times.
      }

      for first in 15..long.minutes() by 15 {
        begins = local.to_local(long.starts + 1m * first)
        weekday = if begins.date == date { "" } else { "{words.weekday(begins.date)} " }
        first_off = calendar.time_off(local, long, first, true).shown(long)
        rest_off = calendar.time_off(local, long, long.minutes() - first, false).shown(long)
        expect first_off.hours.starts_with(words.clock(start))
        expect rest_off.hours.starts_with("{weekday}{words.clock(begins.time)}")
        expect first_off.hours_left == rest_off.hours and rest_off.hours_left == first_off.hours
      }
    }
  }
}

test "a duty lasts the time that really passes when the clocks change" {
  london = tzdata.load("Europe/London") else panic("that's a zone")
  autumn = Date.of(2027, 10, 30) else panic("that's a date")
  expect calendar.place(london, march(27), hours(22, 6)).length() == 7h
  expect calendar.place(london, autumn, hours(22, 6)).length() == 9h
  expect calendar.place(london, autumn, hours(22, 1)).length() == 3h
  expect calendar.place(london, march(27), hours(22, 1)) fails e
    and e.message == "The clocks skip 01:00 on Sun 28 Mar. Choose another time."
}

test "a night can't run off the end of the calendar" {
  last_day = Date.of(9999, 12, 31) else panic("that's a date")
  expect calendar.place(Zone.new_utc(), last_day, hours(22, 6)) fails _
}

test "the longest and latest duty is still that day's, in every time zone" {
  shift = Shift { start: o_clock(23), end: o_clock(22) }
  for name in tzdata.names() {
    expect calendar.place(calendar.zone_named(name), march(2), shift).is_on(march(2))
  }
}
