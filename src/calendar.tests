import ../share/shift { o_clock }
import ./helpers { hours, march }

test "a duty lasts the time that really passes when the clocks change" {
  london = tzdata.load("Europe/London") else panic("that's a zone")
  autumn = Date.of(2027, 10, 30) else panic("that's a date")
  expect place(london, march(27), hours(22, 6)).length() == 7h
  expect place(london, autumn, hours(22, 6)).length() == 9h
  expect place(london, autumn, hours(22, 1)).length() == 3h
  expect place(london, march(27), hours(22, 1)) fails e
    and e.message == "The clocks skip 01:00 on Sun 28 Mar. Choose another time."
}

test "a night can't run off the end of the calendar" {
  last_day = Date.of(9999, 12, 31) else panic("that's a date")
  expect place(Zone.new_utc(), last_day, hours(22, 6)) fails _
}

test "the longest and latest duty is still that day's, in every time zone" {
  shift = Shift { start: o_clock(23), end: o_clock(22) }
  for name in tzdata.names() {
    expect place(zone_named(name), march(2), shift).is_on(march(2))
  }
}
