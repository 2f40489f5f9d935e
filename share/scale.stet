// The scale, which turns a disturbance and its notice into minutes of time off.

pub type NoticeHours = Int where 1 <= it <= 8_784, "Enter from 1 to 8,784 hours, which is a year."
pub type Percent = Int where 1 <= it <= 1_000, "Enter from 1 to 1,000 percent."

// A change with less than `under_hours` of notice earns `percent` of the time that it disturbs.
pub data Band { under_hours: NoticeHours, percent: Percent }

pub type Scale = List<Band>
  where is_graded(it),
    "List at least one band. Each needs more hours and a lower percentage than the one above it."

// How long a new scale waits, once anything has been published.
pub const warning_hours = 168

pub fn is_graded(bands: [Band]) -> Bool {
  for i in 1..bands.size {
    (shorter, longer) = (bands[i - 1], bands[i])
    if shorter.under_hours >= longer.under_hours or shorter.percent <= longer.percent {
      return false
    }
  }

  not bands.is_empty()
}

pub fn Band.covers(self, notice: Duration) -> Bool { notice < 1h * @under_hours }

// The best rate of any band that covers the notice, or 0 if none does.
pub fn percent_for(scale: [Band], notice: Duration) -> Int {
  claim 0 <= result <= 1_000
  claim every band in scale {
    if notice < 1h * band.under_hours { result >= band.percent }
  }

  claim result == 0
    or any band in scale { notice < 1h * band.under_hours and result == band.percent }

  var best = 0
  for band in scale {
    if band.covers(notice) { best = max(best, band.percent) }
  }

  best
}

// That percentage of the time, rounded up to a whole minute.
pub fn minutes_off(disturbed: Duration, percent: Int) -> Size {
  require 0s <= disturbed and 0 <= percent <= 1_000
  claim (result - 1) * 6_000 < disturbed.seconds() * percent <= result * 6_000

  (disturbed.seconds() * percent).ceil_div(6_000)
}

pub proof fn shorter_notice_never_has_a_lower_rate(scale: [Band], short: Duration, long: Duration) {
  claim if short <= long { percent_for(scale, short) >= percent_for(scale, long) }
}
