import ../share/shift { o_clock }
import ./helpers { duty_on, march }

fn rests(duties: [Duty], now: Moment = Moment.epoch()) -> List<Duration> {
  short_rests(duties, 11h, now).map(rest => rest.length())
}

test "exactly the minimum is enough" {
  expect rests([duty_on(2, 14, 22), duty_on(3, 9, 17)]).is_empty()
  expect rests([duty_on(2, 14, 22), duty_on(3, 8, 16)]) == [10h]
  expect rests([]).is_empty() and rests([duty_on(2, 14, 22)]).is_empty()
}

test "a night runs into the next day" {
  expect rests([duty_on(2, 22, 6), duty_on(3, 14, 22), duty_on(4, 6, 14)]) == [8h, 8h]
  expect rests([duty_on(2, 22, 7), duty_on(3, 6, 14)]) == [-1h]
}

test "a long night is too close to a duty two days later" {
  expect rests([duty_on(2, 22, 20), duty_on(4, 6, 14)]) == [10h]
}

test "a rest that's over is left alone" {
  duties = [duty_on(2, 14, 22), duty_on(3, 6, 14)]
  expect rests(duties, now: march(3).at(o_clock(5))) == [8h]
  expect rests(duties, now: march(3).at(o_clock(6))).is_empty()
}
