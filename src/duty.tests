import ../share/shift { o_clock }
import ./helpers { duty_on, march, off }

fn on_the_third(was: Duty?, new_duty: Duty?) -> Change {
  Change { day: march(3), was, now: new_duty }
}

test "a change disturbs the time that isn't as it was" {
  early = duty_on(3, 6, 14)
  expect on_the_third(none, early).disturbed() == 8h
  expect on_the_third(early, none).disturbed() == 8h
  expect on_the_third(early, duty_on(3, 7, 15)).disturbed() == 1h
  expect on_the_third(early, duty_on(3, 6, 16)).disturbed() == 2h
  expect on_the_third(early, duty_on(3, 8, 11)).disturbed() == 5h
  expect on_the_third(early, duty_on(3, 22, 8)).disturbed() == 10h
  expect on_the_third(early, duty_on(3, 6, 14, "Custody")).disturbed() == 0s
}

test "notice runs to the earlier of the two starts" {
  scale = [Band { under_hours: 24, percent: 100 }, Band { under_hours: 72, percent: 50 }]
  (early, late, told) = (duty_on(3, 6, 14), duty_on(3, 14, 22), march(2).at(o_clock(10)))
  expected = Price { notice: 20h, disturbed: 8h, percent: 100, minutes: 480 }
  expect on_the_third(early, late).price(scale, told) == expected
  expect on_the_third(late, early).price(scale, told) == expected
  expect on_the_third(late, none).price(scale, told).minutes == 240
}

// The notice and the time that's disturbed, if an early on the 3rd is changed at midnight.
fn ending(minutes: Int, is_at_start: Bool, new_duty: Duty?) -> (Duration, Duration) {
  early = duty_on(3, 6, 14)
  change = Change {
    day: march(3),
    was: early,
    now: new_duty,
    time_off: off(early, minutes, is_at_start),
  }

  price = change.price([], march(3).start_of_day())
  (price.notice, price.disturbed)
}

test "a change that ends time off is priced against the hours that were left to work" {
  expect ending(120, true, duty_on(3, 8, 16)) == (8h, 2h)
  expect ending(120, true, duty_on(3, 8, 14)) == (8h, 0s)
  expect ending(120, true, none) == (8h, 6h)
  expect ending(180, false, none) == (6h, 5h)
  expect ending(180, each(true, false), duty_on(3, 6, 14)) == (6h, 3h)
  expect ending(480, true, duty_on(3, 9, 17)) == (9h, 8h)
  expect ending(480, true, none).1 == 0s
}
