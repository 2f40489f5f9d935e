import test_tabs { BrowserTab, css }
import server/scenarios { becomes_true, wait }
import ./helpers {
  Week, account_for, ask_for, change_hours, grant_to, hours, invited, march, plan, play,
  publish_draft, requests_on, signed_in, totals, week_of_earlies,
}
import ./people
import ./requests

with scenarios, test_tabs

fn badge(tab: BrowserTab) -> List<Text> { tab.texts(css("nav a[href='/time-off'] .badge")) }

test "a planner sees a request, and a supervisor's link counts it until it's answered" {
  (verb, outcome, taken) = each(("Grant", "Granted", 8), ("Decline", "Declined", 0))
  play(() => {
    Week { sam, ann, ann_id, .. } = week_of_earlies()
    tab = sam.open_tab("/time-off")
    expect tab.is_visible("No requests are waiting.") and badge(tab).is_empty()
    ask_for(ann, 4)
    expect becomes_true(5s, () => badge(tab) == ["1"])

    planners = invited("Pat", :planner).0.open_tab("/time-off")
    expect planners.texts(css(".waiting td"))
      == ["Ann", "Thu 4 Mar", "06:00–14:00 (8 h)", "20 h", "2 on duty"]
    expect badge(planners).is_empty() and planners.count(css(".waiting td button")) == 0

    tab.click("{verb} Ann, Thu 4 Mar")
    tab.type("Reason, if any, which they will see", "é".repeat(301))
    tab.click("{verb} it")
    expect tab.is_visible("Keep the reason to 300 characters.")
    tab.type("Reason, if any, which they will see", "Match day")
    tab.click("{verb} it")
    expect tab.is_visible("No requests are waiting.") and badge(tab).is_empty()
    expect totals(ann, ann_id)[1] == taken
    expect requests_on(ann.open_tab("/time-off/{ann_id}"))[1] == "{outcome} by Sam: Match day"
  })
}

test "the soonest duty comes first, with its officer's time left and the roster's own count" {
  play(() => {
    Week { sam, ann, ann_id, bo, bo_id } = week_of_earlies()
    (admin, cy, di) = (signed_in("admin"), invited("Cy").1, invited("Di").1)
    plan(sam, bo_id, 5, hours(5, 13))
    for id in [copy cy, copy di] { plan(sam, id, 3, hours(6, 14)) }
    _ = publish_draft(sam)
    for day in [5, 3, 2] { ask_for(ann, day, :last(60)) }
    ask_for(bo, 5, shift: hours(5, 13))
    ask_for(bo, 3)
    grant_to(sam, bo_id, 3)

    // On Wednesday Bo is off, Cy has left and Di is promoted. Ann's Friday is cancelled in the
    // draft.
    admin.send(Server.people.set_disabled(cy, true))
    admin.send(Server.people.set_role(di, :planner))
    plan(sam, ann_id, 5, none)
    wait(21h)
    tab = sam.open_tab("/time-off")
    expect tab.texts(css(".waiting td:not(:last-child)")).chunks(5).list() == [
      ["Ann", "Wed 3 Mar", "13:00–14:00 (1 h)", "20 h", "2 on duty"],
      ["Bo", "Fri 5 Mar", "05:00–13:00 (8 h)", "12 h 15 min", "1 on duty"],
      ["Ann", "Fri 5 Mar", "13:00–14:00 (1 h)", "20 h", "1 on duty"],
    ]
    expect badge(tab) == ["3"]
    tab.visit("/roster")
    expect tab.texts(css("th small"))[2..5] == ["2 on duty", "2 on duty", "1 on duty"]
  })
}

test "a supervisor isn't offered their own request, and can't grant one that's been replaced" {
  play(() => {
    Week { ann, ann_id, bo, bo_id, .. } = week_of_earlies()
    ask_for(bo, 4, :last(60))
    signed_in("admin").send(Server.people.set_role(ann_id, :supervisor))
    ask_for(ann, 4)
    tab = ann.open_tab("/time-off")
    expect tab.is_visible("Your own") and not tab.is_visible("Grant Ann, Thu 4 Mar")

    tab.click("Grant Bo, Thu 4 Mar")
    bo.send(Server.requests.withdraw(march(4), 1))
    ask_for(bo, 4)
    wait(5s)
    tab.click("Grant it")
    expect tab.has_text(css("dialog"), "A newer request") and totals(bo, bo_id)[1] == 0
  })
}

test "a supervisor whose request moves as they answer is refused, and looks again" {
  play(() => {
    Week { sam, ann, ann_id, .. } = week_of_earlies()
    ask_for(ann, 5, :last(180))
    (tab, verb) = (sam.open_tab("/time-off"), each("Grant", "Decline"))
    tab.click("{verb} Ann, Fri 5 Mar")
    _ = change_hours(signed_in("admin"), ann_id, 5, hours(7, 15))
    wait(5s)
    expect tab.is_visible("Asks for 11:00–14:00 off, which is 3 h.")
    tab.click("{verb} it")
    expect tab.is_visible("That duty's hours have changed since you looked. Look again.")
    expect account_for(ann, ann_id).taken == 0 and badge(tab) == ["1"]

    tab.click("Cancel")
    expect tab.is_visible("12:00–15:00 (3 h)")
    tab.click("Grant Ann, Fri 5 Mar")
    expect tab.is_visible("Asks for 12:00–15:00 off, which is 3 h.")
    tab.click("Grant it")
    expect account_for(ann, ann_id).taken == 180
  })
}

test "Grant and Decline are outlined buttons, which stand apart and fit any screen" {
  width = each(320, 800, 1_280)
  play(() => {
    Week { sam, ann, .. } = week_of_earlies()
    ask_for(ann, 4)
    tab = sam.open_tab("/time-off")
    tab.resize(width, 800)
    [grant, decline] = tab.bounding_boxes(css(".waiting .outlined")) else panic("there are two")
    expect grant.x + grant.width < decline.x and decline.x + decline.width <= F64(width)
    expect not tab.overflows_horizontally(css("html, .waiting td:last-child"))
  })
}
