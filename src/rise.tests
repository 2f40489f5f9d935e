import ../share/scale { Scale }
import ./helpers { duty_on, march }
import ./state { NextScale }

fn hour(number: Int) -> Moment { march(1).start_of_day() + 1h * number }

fn added(day: Int, start: Int) -> Change {
  Change { day: march(day), was: none, now: duty_on(day, start, (start + 8) % 24) }
}

table Rates | bands: List<(Int, Int)> {
  first     | [(24, 100), (72, 50), (168, 25), (336, 10)]
  cut       | [(1, 1)]
  halved    | [(24, 50), (72, 25), (168, 12), (336, 5)]
  narrow    | [(24, 200)]
  flat      | [(8_784, 25)]
}

fn Rates.scale(self) -> Scale {
  @bands.map(((under_hours, percent)) => Band { under_hours, percent })
}

fn switching(from: Rates, to: Rates, applies_at: Moment) -> Policy {
  waiting = NextScale { scale: to.scale(), applies_at }
  Policy { zone: "UTC", rest_hours: 11, scale: from.scale(), next: waiting }
}

// That duty starts at hour 240. Its rate is 25% from hour 72, and would be 50% after hour 168.
test "a cost that falls has only risen once it's past what it is now" {
  changes = [added(11, 0)]
  expect next(changes, switching(:first, :halved, hour(168)), hour(100))?.micros()
    == hour(216).micros() + 1
  expect next(changes, switching(:first, :cut, hour(168)), hour(100)) is none
  expect next(changes, switching(:first, :cut, hour(169)), hour(100))?.micros()
    == hour(168).micros() + 1
}

test "an empty draft never costs more" {
  expect next([], switching(:cut, :first, hour(168)), hour(0)) is none
}

type Day = Int where 1 <= it <= 20
type Start = Int where 0 <= it <= 23
type Hour = Int where 0 <= it <= 300

test "the next rise is the first that's found by trying every hour" (
  duties: [(Day, Start); 3],
  from: Rates,
  to: Rates,
  applies: Hour,
  now: Hour,
) {
  changes = duties.map(((day, start)) => added(day, start))
  var costs = List<(Int, Int)>()
  for number in now..=500 {
    scale = (if number < applies { from } else { to }).scale()
    for moment in [hour(number), hour(number) + 1ms] {
      costs.push((number, changes.sum(change => change.price(scale, moment).minutes)))
    }
  }

  expect next(changes, switching(from, to, hour(applies)), hour(now))?.round_down(1ms)
    == costs.first_where(it => it.1 > costs[0].1).map(it => hour(it.0))
}
