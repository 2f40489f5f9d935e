fn band(under_hours: NoticeHours, percent: Percent) -> Band { Band { under_hours, percent } }

test "a band ends exactly at its hours" {
  scale = [band(24, 100), band(72, 50)]
  expect percent_for(scale, 1ms) == 100
  expect percent_for(scale, 24h - 1ms) == 100
  expect percent_for(scale, 24h) == 50
  expect percent_for(scale, 72h - 1ms) == 50
  expect percent_for(scale, 72h) == 0
}

test "a price is rounded up to a whole minute" {
  expect minutes_off(8h, 25) == 120
  expect minutes_off(15m, 10) == 2
  expect minutes_off(1m, 1) == 1
  expect minutes_off(0s, 100) == 0
}

test "a scale has to pay more for shorter notice" {
  expect is_graded([band(24, 100), band(72, 50)])
  expect not is_graded([])
  expect not is_graded([band(24, 50), band(72, each(50, 100))])
  expect not is_graded([band(each(72, 96), 100), band(72, 50)])
}
