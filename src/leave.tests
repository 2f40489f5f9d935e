import tasks
import test_tabs { css }
import server/scenarios { TestClient, wait }
import ./helpers {
  Week, account_for, ask_for, fates, hours, invited, march, plan, play, publish_draft, signed_in,
  totals, week_of_earlies,
}
import ./people

with scenarios

// A supervisor, and Ann, who has earned 8 hours by duties on the 5th, 6th and 7th that have all
// started. The first is 12 hours long.
fn owed_a_day() -> (TestClient, TestClient, Text) {
  (sam, (ann, id)) = (invited("Sam", :supervisor).0, invited("Ann"))
  for (day, end) in [(5, 18), (6, 14), (7, 18)] { plan(sam, id, day, hours(6, end)) }
  _ = publish_draft(sam)
  wait(144h)
  (sam, ann, id)
}

test "a supervisor records time off and strikes it out, and the officer sees both" with test_tabs {
  play(() => {
    (sam, ann, id) = owed_a_day()
    tab = sam.open_tab("/time-off/{id}")
    tab.click("Record time off")
    tab.type("Day", "2027-03-05")
    tab.type("Hours", "8")
    tab.type("Minutes", "15")
    tab.click("Record")
    expect tab.is_visible("Ann has only 8 h left to take.")
    tab.type("Hours", "2")
    tab.click("Record")
    expect tab.texts(css(".stats dd")) == ["5 h 45 min", "8 h", "2 h 15 min"]

    hers = ann.open_tab("/time-off/{id}")
    expect hers.texts(css(".leave :is(span, small, strong)"))
      == ["Fri 5 Mar 2027", "Recorded by Sam", "2 h 15 min"]
    expect hers.count(css("main button")) == 0

    tab.click("Strike out Fri 5 Mar 2027")
    tab.click("Strike it out")
    hers.reload()
    expect hers.texts(css(".stats dd")) == ["8 h", "8 h", "0 min"] and hers.is_visible("Struck out")
    sam.send(Server.leave.record(id, march(5), 8, 0))
  })
}

test "two supervisors at once can't charge for one day twice, or overdraw a balance" {
  play(() => {
    (sam, ann, id) = owed_a_day()
    both = [sam, signed_in("admin")]
    (days_apart, length) = each((0, 1), (1, 5))
    _ = tasks.map(
      [0, 1],
      i => both[i].post_call(Server.leave.record(id, march(5 + i * days_apart), length, 0)),
    )
    expect account_for(ann, id).taken == length * 60
  })
}

test "no time at all is refused, and so is a supervisor's own" {
  play(() => {
    (sam, ann, id) = owed_a_day()
    expect sam.send(Server.leave.record(id, march(5), 0, 0)) fails e and e.field == "hours"
    sam.send(Server.leave.record(id, march(5), 1, 0))
    signed_in("admin").send(Server.people.set_role(id, :supervisor))
    expect ann.send(Server.leave.strike_out(id, 1)) fails e
      and e.message.contains("your own time off")
  })
}

test "time off is only recorded for a duty that has started, up to its length" {
  play(() => {
    Week { sam, ann, ann_id, .. } = week_of_earlies()
    wait(27h)
    expect sam.send(Server.leave.record(ann_id, march(2), 8, 1)) fails e
      and e.message == "That duty is only 8 h long."
    expect sam.send(Server.leave.record(ann_id, march(1), 1, 0)) fails e
      and e.message == "Ann has no published duty that day."
    expect sam.send(Server.leave.record(ann_id, march(3), 1, 0)) fails e
      and e.message == "That duty hasn't started, so they have to ask for it."
    sam.send(Server.leave.record(ann_id, march(2), 2, 0))
    expect account_for(ann, ann_id).left == 18 * 60
  })
}

test "a day whose request has lapsed can have time off recorded, once" {
  play(() => {
    Week { sam, ann, ann_id, .. } = week_of_earlies()
    ask_for(ann, 2)
    wait(21h + 1m)
    sam.send(Server.leave.record(ann_id, march(2), 2, 0))
    expect fates(ann, ann_id) == [(2, :lapsed)] and totals(ann, ann_id) == [20, 2, 18]
    expect sam.send(Server.leave.record(ann_id, march(2), 1, 0)) fails e
      and e.message == "Time off is already recorded for that day."
  })
}
