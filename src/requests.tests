import tasks
import test_tabs { BrowserTab, css }
import server/scenarios { TestClient, wait }
import ./decisions
import ./helpers {
  Week, account_for, ask_for, change_hours, fates, friday_off, grant_to, hours, march, own_duty,
  plan, play, publish_draft, requests_on, week_of_earlies,
}

with scenarios

test "an officer can't ask for more than is left after their waiting requests" {
  play(() => {
    Week { ann, ann_id, .. } = week_of_earlies()
    for day in [3, 4] { ask_for(ann, day) }
    expect ask_for(ann, 5, :last(241)) fails e
      and e.message == "You have 20 h left to take, and have already asked for 16 h."
    ask_for(ann, 5, :last(240))
    expect account_for(ann, ann_id).left == 20 * 60

    // A request that has lapsed holds nothing back.
    expect ask_for(ann, 6, :first(1)) fails _
    wait(45h)
    ask_for(ann, 6)
  })
}

test "a request is for one minute up to all of a duty that hasn't started, as it was shown" {
  play(() => {
    Week { ann, ann_id, .. } = week_of_earlies()
    for count in [Int.min_value(), 0, 481, Int.max_value()] {
      for portion in [Portion.first(count), :last(count)] {
        expect ask_for(ann, 4, portion) fails e
          and e.message == "Ask for from 1 min to 8 h, which is all of it."
      }
    }

    expect ask_for(ann, 4, shift: hours(7, 15)) fails e
      and e.message == "That duty has just been changed. Look again."
    ask_for(ann, 4, :first(1))
    ask_for(ann, 5, :last(480))
    expect ann.send(Server.requests.list(ann_id)).map(it => it.time_off.hours_left)
      == [none, "06:01–14:00"]
    wait(21h)
    expect ask_for(ann, 2) fails e and e.message == "That duty has already started."
  })
}

test "a day with no published duty is refused in the same words, whatever is drafted" {
  play(() => {
    Week { sam, ann, ann_id, .. } = week_of_earlies()
    if each(false, true) { plan(sam, ann_id, 7, hours(6, 14)) }
    expect ask_for(ann, 7) fails e and e.message == "You have no published duty that day."
  })
}

test "a day has one request at a time, and a withdrawn one stays on the list" {
  play(() => {
    Week { ann, ann_id, bo, .. } = week_of_earlies()
    ask_for(ann, 4)
    expect ask_for(ann, 4, :last(60)) fails e and e.message.starts_with("You already have")
    expect bo.send(Server.requests.withdraw(march(4), 1)) fails e and e.kind is :not_found
    expect bo.send(Server.requests.list(ann_id)) fails e and e.kind is :not_found
    ann.send(Server.requests.withdraw(march(4), 1))
    ask_for(ann, 4, :last(60))
    expect ann.send(Server.requests.withdraw(march(4), 1)) fails e
      and e.message.starts_with("A newer request")
    expect fates(ann, ann_id) == [(4, :waiting), (4, :withdrawn)]
  })
}

test "a request lapses for good when its duty starts or is cancelled, and not when it changes" {
  play(() => {
    Week { sam, ann, ann_id, .. } = week_of_earlies()
    for day in 2..=5 { ask_for(ann, day, :first(60)) }
    plan(sam, ann_id, 3, hours(6, 14, "Custody"))
    plan(sam, ann_id, 4, none)
    plan(sam, ann_id, 5, hours(7, 15))
    expect fates(ann, ann_id).all(it => it.1 is :waiting)
    _ = publish_draft(sam)
    for day in [4, 5] { plan(sam, ann_id, day, hours(6, 14)) }
    _ = publish_draft(sam)
    wait(20h + 59m)
    expect fates(ann, ann_id) == [(5, :waiting), (4, :lapsed), (3, :waiting), (2, :waiting)]
    wait(1m)
    expect fates(ann, ann_id).last() == (2, Status.lapsed)
    expect ann.send(Server.requests.withdraw(march(2), 1)) fails e and e.message.contains("lapsed")
    ask_for(ann, 4)
  })
}

test "requests that are sent at once can't share a day, or be for more than is left" {
  play(() => {
    Week { ann, ann_id, .. } = week_of_earlies()
    (days, accepted) = each(([3, 3, 3], 1), ([3, 4, 5], 2))
    _ = tasks.map(days, day => ann.post_call(Server.requests.ask(own_duty(day), :all)))
    expect fates(ann, ann_id).size == accepted
  })
}

// ## Through the page

test "an officer asks from My duties, and withdraws from My time off" with test_tabs {
  play(() => {
    Week { sam, ann, ann_id, .. } = week_of_earlies()
    wait(22h)
    tab = ann.open_tab("/duties")
    expect tab.count(css(".ask")) == 4
    for day in ["Wed 3", "Thu 4"] {
      tab.click("Ask for time off on {day} Mar")
      expect tab.has_text(css("dialog"), "All of it (8 h)")
      tab.click("Ask")
    }

    tab.click("Ask for time off on Fri 5 Mar")
    tab.type("How much", "The last part")
    tab.type("Hours", "4")
    tab.type("Minutes", "1")
    tab.click("Ask")
    expect tab.is_visible("You have 20 h left to take, and have already asked for 16 h.")
    tab.type("Minutes", "0")
    tab.click("Ask")
    expect tab.count(css(".asked")) == 3 and tab.count(css(".ask")) == 1

    sam.send(Server.decisions.decline(ann_id, march(3), 1, 0, "Match day"))
    tab.click("My time off")
    tab.click("Withdraw Thu 4 Mar 2027")
    expect tab.texts(css(".stats dd")) == ["20 h", "20 h", "0 min"]
    expect requests_on(tab) == [
      "Fri 5 Mar 2027, 10:00–14:00", "Withdraw", "Waiting", "4 h",
      "Thu 4 Mar 2027, 06:00–14:00", "Withdrawn", "8 h",
      "Wed 3 Mar 2027, 06:00–14:00", "Declined by Sam: Match day", "Declined", "8 h",
    ]
  })
}

// What the form for Friday says that they have.
fn allowance_of(officer: TestClient) -> Text {
  tab = officer.open_tab("/duties")
  tab.click("Ask for time off on Fri 5 Mar")
  said = tab.texts(css("dialog form p")).join("")
  tab.close()
  said.replace(" It's taken once it's granted.", "")
}

test "while anything is waiting, the form says how much more they can ask for" with test_tabs {
  play(() => {
    Week { sam, ann, ann_id, .. } = week_of_earlies()
    expect allowance_of(ann) == "You have 20 h left."
    for day in [3, 4] { ask_for(ann, day) }
    expect allowance_of(ann)
      == "You have 20 h left, and can ask for 4 h more, since 16 h is waiting."

    // A day beyond the four weeks that are shown counts too, and may outgrow what's left.
    _ = change_hours(sam, ann_id, 40, hours(6, 10))
    ask_for(ann, 40, shift: hours(6, 10))
    expect allowance_of(ann) == "You have 20 h left, but can't ask for more, since 20 h is waiting."
    _ = change_hours(sam, ann_id, 40, hours(6, 11))
    expect allowance_of(ann) == "You have 20 h left, but can't ask for more, since 21 h is waiting."

    // One that has lapsed or been granted isn't waiting.
    wait(45h)
    grant_to(sam, ann_id, 4)
    expect allowance_of(ann)
      == "You have 12 h left, and can ask for 7 h more, since 5 h is waiting."
  })
}

test "an officer gives time off back, or once it's over a supervisor strikes it out"
    with test_tabs {
  play(() => {
    Week { sam, ann, ann_id, .. } = friday_off(:first(120))
    (passing, has_started, is_over) =
      each((0h, false, false), (93h, true, false), (95h, true, true))
    wait(passing)
    (hers, his) = (ann.open_tab("/time-off/{ann_id}"), sam.open_tab("/time-off/{ann_id}"))
    expect hers.texts(css(".stats dd")) == ["18 h", "20 h", "2 h"]
    expect hers.is_visible("Give back Fri 5 Mar 2027") == not has_started
    expect his.is_visible("Strike out Fri 5 Mar 2027") == is_over
    if has_started and not is_over { return }

    (tab, verb, confirmation, outcome) = if is_over {
      (his, "Strike out", "Strike it out", "Struck out")
    } else {
      (hers, "Give back", "Give it back", "Given back")
    }

    tab.click("{verb} Fri 5 Mar 2027")
    tab.click(confirmation)
    expect requests_on(tab) == ["Fri 5 Mar 2027, 06:00–08:00", "Granted by Sam", outcome, "2 h"]
    expect tab.texts(css(".stats dd")) == ["20 h", "20 h", "0 min"]
  })
}

test "the longest reason can all be read on a phone" with test_tabs {
  play(() => {
    Week { sam, ann, ann_id, .. } = week_of_earlies()
    ask_for(ann, 4)
    sam.send(Server.decisions.decline(ann_id, march(4), 1, 0, "W".repeat(300)))
    tab = ann.open_tab("/time-off/{ann_id}")
    tab.resize(320, 800)
    expect not tab.overflows_horizontally(css("html, .requests, .requests :is(div, span, small)"))
  })
}
