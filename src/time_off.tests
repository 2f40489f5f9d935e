// How time off's hours read, above all when they begin on the day after their duty's (rule 19).
import test_tabs { css }
import time { Date }
import tzdata
import server/scenarios { wait }
import ../share/shift { Shift, o_clock }
import ./calendar
import ./helpers {
  Week, ask_for, change_hours, day_on, edit_policy, grant_to, hours, march, play, requests_on,
  signed_in, totals, week_of_earlies,
}
import ./requests { Portion }

with scenarios, test_tabs

test "a clock that shows an earlier time has passed midnight, unless it has just gone back" {
  expect has_passed_midnight(o_clock(22), o_clock(0), 2h)
  expect has_passed_midnight(o_clock(23), o_clock(22), each(21h, 23h, 25h))
  expect not has_passed_midnight(o_clock(0), o_clock(23), each(21h, 23h, 25h))
  expect not has_passed_midnight(o_clock(2), o_clock(1), 1h)
}

test "time off is told by the clock, and says which of a repeated time it means" {
  london = tzdata.load("Europe/London") else panic("that's a zone")
  autumn = Date.of(2027, 10, 30) else panic("that's a date")
  (day, minutes, is_at_start, expected) = each(
    (march(27), 240, true, ["22:00–03:00", "Sun 03:00–06:00"]),
    (march(27), 420, true, ["22:00–06:00", ""]),
    (march(27), 241, false, ["Sun 00:59–06:00", "22:00–00:59"]),
    (autumn, 210, true, ["22:00–01:30", "Sun 01:30–06:00"]),
    (autumn, 270, true, ["22:00–01:30 (the second)", "Sun 01:30 (the second)–06:00"]),
  )
  night = calendar.place(london, day, hours(22, 6))
  time_off = TimeOff(london, night, minutes, is_at_start).shown(night)
  expect [time_off.hours[..], time_off.hours_left else ""] == expected
}

// Santiago's and Havana's clocks change at midnight, Lord Howe's by 30 minutes and Troll's by 2 h.
test "hours have a weekday just when they begin on the next day, however the clocks change" {
  (name, month, day) = each(
    ("Europe/London", 3, 28),
    ("Europe/London", 10, 31),
    ("America/Santiago", 4, 4),
    ("America/Santiago", 9, 5),
    ("America/Havana", 11, 7),
    ("Australia/Lord_Howe", 4, 4),
    ("Antarctica/Troll", 10, 31),
  )
  (local, sunday) = (calendar.zone_named(name), Date.of(2027, month, day) else panic("a date"))
  for date in [calendar.days_after(sunday, -1), sunday] {
    for hour in 0..24 {
      start = o_clock(hour).plus(30m)
      long = calendar.place(local, date, Shift { start, end: o_clock(hour).plus(29m) }) catch _ {
        continue  // The clocks skip one of its times.
      }

      for first in 15..long.minutes() by 15 {
        begins = local.to_local(long.starts + 1m * first)
        weekday = if begins.date == date { "" } else { "{words.weekday(begins.date)} " }
        first_off = TimeOff(local, long, first, true).shown(long)
        rest_off = TimeOff(local, long, long.minutes() - first, false).shown(long)
        expect first_off.hours.starts_with(words.clock(start))
        expect rest_off.hours.starts_with("{weekday}{words.clock(begins.time)}")
        expect first_off.hours_left == rest_off.hours and rest_off.hours_left == first_off.hours
      }
    }
  }
}

// ## Through the page

// The week of earlies, once Ann has been moved to Saturday night and has asked for that much of it.
fn saturday_night(portion: Portion) -> Week {
  week = week_of_earlies()
  expect change_hours(week.sam, week.ann_id, 6, hours(22, 6)) == 2 * 60
  ask_for(week.ann, 6, portion, shift: hours(22, 6))
  week
}

test "hours to work that begin after midnight have their weekday, under their duty's day" {
  play(() => {
    Week { sam, ann, ann_id, .. } = saturday_night(:first(180))
    grant_to(sam, ann_id, 6)
    expect totals(ann, ann_id) == [22, 3, 19]
    wait(103h)

    hers = ann.open_tab("/duties")
    expect hers.texts(css(".next > *"))
      == ["Next duty", "Sat 6 Mar", "Sun 01:00–06:00", "Off 22:00–01:00"]
    expect hers.texts(css(".calendar .night :is(time, strong, small)"))
      == ["Sat 6 Mar", "Sun 01:00–06:00", "Off 22:00–01:00"]
    hers.resize(320, 800)
    expect not hers.overflows_horizontally(css("html, .next, .next > *, .calendar li"))

    his = sam.open_tab("/roster")
    expect day_on(his, "Ann, Sat 6 Mar") == ["Sun 01:00–06:00", "Off 22:00–01:00"]
    his.resize(1_024, 768)
    expect not his.overflows_horizontally(css(".day-button"))
  })
}

test "time off that begins at midnight or later has its weekday, wherever it's shown" {
  (length, shown) = each((3, "Sun 03:00–06:00"), (6, "Sun 00:00–06:00"), (7, "23:00–06:00"))
  play(() => {
    Week { sam, ann, ann_id, bo, .. } = saturday_night(:last(length * 60))
    ask_for(bo, 6, :last(180))
    expect requests_on(ann.open_tab("/time-off/{ann_id}"))[0] == "Sat 6 Mar 2027, {shown}"

    tab = sam.open_tab("/time-off")
    expect tab.texts(css(".waiting td:nth-child(3)"))
      == ["11:00–14:00 (3 h)", "{shown} ({length} h)"]
    tab.click("Grant Ann, Sat 6 Mar")
    expect tab.is_visible("Asks for {shown} off, which is {length} h.")
    tab.click("Grant it")
    tab.visit("/roster")
    expect day_on(tab, "Ann, Sat 6 Mar")[1] == "Off {shown}"
    tab.click("Ann, Sat 6 Mar")
    expect tab.has_text(css("dialog"), "Has {shown} off.")
  })
}

test "a recall says which day's hours it's priced against" {
  play(() => {
    Week { sam, ann, ann_id, .. } = saturday_night(:first(180))
    grant_to(sam, ann_id, 6)
    ending: Text = "Ends time off, and returns 3 h. Priced against Sun 01:00–06:00."
    tab = sam.open_tab("/time-off/{ann_id}")
    tab.click("Recall for Sat 6 Mar 2027")
    expect tab.is_visible("Costs 45 min") and tab.is_visible(ending)
    tab.click("Recall now")
    expect ann.open_tab("/duties").texts(css(".ends")) == [ending]
    tab.visit("/published/3")
    expect tab.texts(css(".ends")) == [ending]
  })
}

test "hours that were told in one time zone read the same once the unit has another" {
  play(() => {
    Week { sam, ann, ann_id, bo_id, .. } = saturday_night(:last(300))
    for day in 2..=6 {
      for id in [copy ann_id, copy bo_id] { _ = change_hours(sam, id, day, none) }
    }

    edit_policy(signed_in("admin"), terms => terms.zone = "America/New_York")
    expect requests_on(ann.open_tab("/time-off/{ann_id}"))[0] == "Sat 6 Mar 2027, Sun 01:00–06:00"
  })
}
