// Hours that begin on the day after their duty's day.
import test_tabs { css }
import server/scenarios { wait }
import ./helpers {
  Week, ask_for, change_hours, day_on, edit_policy, grant_to, hours, play, requests_on, signed_in,
  totals, week_of_earlies,
}
import ./requests { Portion }

with scenarios, test_tabs

// The week of earlies, once Ann has been moved to Saturday night and has asked for that much of it.
fn saturday_night(portion: Portion) -> Week {
  week = week_of_earlies()
  expect change_hours(week.sam, week.ann_id, 6, hours(22, 6)) == 2 * 60
  ask_for(week.ann, 6, portion, shift: hours(22, 6))
  week
}

test "hours to work that begin after midnight have their weekday, under their duty's day" {
  play(() => {
    Week { sam, ann, ann_id, .. } = saturday_night(:first(180))
    grant_to(sam, ann_id, 6)
    expect totals(ann, ann_id) == [22, 3, 19]
    wait(103h)

    hers = ann.open_tab("/duties")
    expect hers.texts(css(".next > *"))
      == ["Next duty", "Sat 6 Mar", "Sun 01:00–06:00", "Off 22:00–01:00"]
    expect hers.texts(css(".calendar .night :is(time, strong, small)"))
      == ["Sat 6 Mar", "Sun 01:00–06:00", "Off 22:00–01:00"]
    hers.resize(320, 800)
    expect not hers.overflows_horizontally(css("html, .next, .next > *, .calendar li"))

    his = sam.open_tab("/roster")
    expect day_on(his, "Ann, Sat 6 Mar") == ["Sun 01:00–06:00", "Off 22:00–01:00"]
    his.resize(1_024, 768)
    expect not his.overflows_horizontally(css(".day-button"))
  })
}

test "time off that begins at midnight or later has its weekday, wherever it's shown" {
  (length, shown) = each((3, "Sun 03:00–06:00"), (6, "Sun 00:00–06:00"), (7, "23:00–06:00"))
  play(() => {
    Week { sam, ann, ann_id, bo, .. } = saturday_night(:last(length * 60))
    ask_for(bo, 6, :last(180))
    expect requests_on(ann.open_tab("/time-off/{ann_id}"))[0] == "Sat 6 Mar 2027, {shown}"

    tab = sam.open_tab("/time-off")
    expect tab.texts(css(".waiting td:nth-child(3)"))
      == ["11:00–14:00 (3 h)", "{shown} ({length} h)"]
    tab.click("Grant Ann, Sat 6 Mar")
    expect tab.is_visible("Asks for {shown} off, which is {length} h.")
    tab.click("Grant it")
    tab.visit("/roster")
    expect day_on(tab, "Ann, Sat 6 Mar")[1] == "Off {shown}"
    tab.click("Ann, Sat 6 Mar")
    expect tab.has_text(css("dialog"), "Has {shown} off.")
  })
}

test "a recall says which day's hours it's priced against" {
  play(() => {
    Week { sam, ann, ann_id, .. } = saturday_night(:first(180))
    grant_to(sam, ann_id, 6)
    ending: Text = "Ends time off, and returns 3 h. Priced against Sun 01:00–06:00."
    tab = sam.open_tab("/time-off/{ann_id}")
    tab.click("Recall for Sat 6 Mar 2027")
    expect tab.is_visible("Costs 45 min") and tab.is_visible(ending)
    tab.click("Recall now")
    expect ann.open_tab("/duties").texts(css(".ends")) == [ending]
    tab.visit("/published/3")
    expect tab.texts(css(".ends")) == [ending]
  })
}

test "hours that were told in one time zone read the same once the unit has another" {
  play(() => {
    Week { sam, ann, ann_id, bo_id, .. } = saturday_night(:last(300))
    for day in 2..=6 {
      for id in [copy ann_id, copy bo_id] { _ = change_hours(sam, id, day, none) }
    }

    edit_policy(signed_in("admin"), terms => terms.zone = "America/New_York")
    expect requests_on(ann.open_tab("/time-off/{ann_id}"))[0] == "Sat 6 Mar 2027, Sun 01:00–06:00"
  })
}
