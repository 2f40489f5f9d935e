import test_tabs { css }
import server/scenarios { becomes_true, wait }
import ./helpers {
  Week, ask_for, edit_policy, friday_off, grant_to, hours, invited, march, plan, play,
  publish_draft, signed_in, week_of_earlies,
}
import ./people
import ./requests
import ./roles { Role }

with scenarios

test "an officer sees nothing until publication, and then just their own changes" with test_tabs {
  play(() => {
    (admin, (ann, id), bo) = (signed_in("admin"), invited("Ann"), invited("Bo").1)
    plan(admin, id, 3, hours(6, 14, "Custody"))
    plan(admin, id, 28, hours(22, 6))
    plan(admin, bo, 2, hours(14, 22))
    tab = ann.open_tab("/")
    expect tab.address() == "/duties" and tab.is_visible("None published")
    expect tab.count(css(".calendar strong")) == 0

    _ = publish_draft(admin, "March roster")
    expect becomes_true(5s, () => tab.is_visible("Your roster has changed"))
    expect tab.texts(css(".next > *")) == ["Next duty", "Wed 3 Mar", "06:00–14:00, Custody"]
    expect tab.texts(css(".balance dd"))[0] == "4 h"
    expect tab.texts(css(".bulletin :is(h3, small, .badge, .price)")) == [
      "March roster",
      "Published Mon 1 Mar 2027, 09:00",
      "Earned 4 h",
      "44 h 59 min of notice · 50% of 8 h",
      "4 h",
      "27 days 12 h of notice · Nothing due",
      "0 min",
    ]
    expect tab.texts(css(".calendar li:not(.off) > :not(button)"))
      == ["Wed 3 Mar", "06:00–14:00", "Custody", "Changed", "Sun 28 Mar", "22:00–06:00", "Changed"]

    wait(1s)
    tab.click("I've seen this")
    expect tab.count(css(".bulletin, .badge")) == 0
    expect tab.count(css(".calendar .muted", text: "Off")) == 26
    tab.click("Later")
    expect tab.count(css(".calendar .muted", text: "No duty yet")) == 28
    expect tab.is_visible("29 Mar – 25 Apr 2027")
  })
}

test "a long bulletin is folded" with test_tabs {
  play(() => {
    (admin, (ann, id)) = (signed_in("admin"), invited("Ann"))
    for day in 20..26 { plan(admin, id, day, hours(6, 14)) }
    _ = publish_draft(admin)
    tab = ann.open_tab("/duties")
    expect tab.count(css(".bulletin li")) == 4
    tab.click("Show all 6 changes")
    expect tab.count(css(".bulletin li")) == 6
  })
}

test "a change that comes after the screen was drawn stays unseen" {
  play(() => {
    (admin, (ann, id)) = (signed_in("admin"), invited("Ann"))
    for day in [3, 4] {
      plan(admin, id, day, hours(6, 14))
      _ = publish_draft(admin)
    }

    ann.send(Server.my_duties.mark_seen(1))
    expect ann.send(Server.my_duties.unseen()).map(it => it.number) == [2]
    expect ann.send(Server.my_duties.mark_seen(3)) fails e and e.kind is :not_found
    ann.send(Server.my_duties.mark_seen(2))
    ann.send(Server.my_duties.mark_seen(1))
    expect ann.send(Server.my_duties.unseen()).is_empty()
  })
}

test "the next duty is the first that hasn't ended, and the last is the latest" {
  play(() => {
    (admin, (ann, id), bo) = (signed_in("admin"), invited("Ann"), invited("Bo").1)
    for day in [1, 4, 9] { plan(admin, id, day, hours(10, 18)) }
    for day in [3, 12] { plan(admin, bo, day, hours(10, 18)) }
    _ = publish_draft(admin)
    plan(admin, id, 2, hours(10, 18))
    wait(9h)
    schedule = ann.send(Server.my_duties.schedule(none))
    expect schedule.next == NextDuty { date: march(4), shift: hours(10, 18), has_started: false }
    expect schedule.last_duty == march(9)
  })
}

test "a night's duty is the current one until it ends" {
  play(() => {
    (admin, (ann, id)) = (signed_in("admin"), invited("Ann"))
    plan(admin, id, 1, hours(22, 6))
    _ = publish_draft(admin)
    wait(18h)
    expect ann.send(Server.my_duties.schedule(none)).next?.has_started == true
    wait(3h)
    expect ann.send(Server.my_duties.schedule(none)).next is none
  })
}

// ## Time off

test "a duty that's all off isn't the next one, and a colleague is shown nothing" with test_tabs {
  play(() => {
    Week { sam, ann, ann_id, bo, .. } = week_of_earlies()
    ask_for(ann, 4)
    wait(54h)
    his = bo.open_tab("/duties").screen()
    expect ann.send(Server.my_duties.schedule(none)).next?.date == march(4)
    grant_to(sam, ann_id, 4)
    tab = ann.open_tab("/duties")
    expect tab.texts(css(".next > *")) == ["Next duty", "Fri 5 Mar", "06:00–14:00"]
    expect tab.texts(css(".booked :is(time, strong, small)"))
      == ["Thu 4 Mar", "Time off", "Off 06:00–14:00"]
    expect bo.open_tab("/duties").screen() == his
  })
}

test "a duty that's partly off has the hours left to work, and says when they're off"
    with test_tabs {
  play(() => {
    Week { ann, .. } = friday_off(:last(180))
    for (passing, heading) in [(92h, "Next duty"), (1h, "On duty now"), (5h, "On time off now")] {
      wait(passing)
      expect ann.open_tab("/duties").texts(css(".next > *"))
        == [heading, "Fri 5 Mar", "06:00–11:00", "Off 11:00–14:00"]
    }
  })
}

test "time off costs what really passes when the clocks change, and stays under its duty's day" {
  play(() => {
    edit_policy(signed_in("admin"), terms => terms.zone = "Europe/London")
    Week { sam, ann, ann_id, .. } = week_of_earlies()
    plan(sam, ann_id, 27, hours(22, 6))
    _ = publish_draft(sam)
    (portion, cost, left) =
      each<(requests.Portion, Int, Text?)>((:all, 7, none), (:first(240), 4, "Sun 03:00–06:00"))
    ask_for(ann, 27, portion, shift: hours(22, 6))
    grant_to(sam, ann_id, 27)
    expect ann.send(Server.my_duties.balance()).taken == cost * 60
    days = copy ann.send(Server.my_duties.schedule(none)).days
    expect days[26].time_off is some(off) and off.hours_left == left and days[27].time_off is none
  })
}

test "an officer is told that a cancellation has returned their time off, though it earns nothing"
    with test_tabs {
  play(() => {
    Week { sam, ann, ann_id, .. } = friday_off(:all)
    ann.send(Server.my_duties.mark_seen(1))
    wait(48h)
    plan(sam, ann_id, 5, none)
    _ = publish_draft(sam)
    expect ann.open_tab("/duties").texts(css(".bulletin li :is(.shift-chip, small, .price)")) == [
      "06:00–14:00",
      "Off",
      "Ends time off, and returns 8 h. Priced against a day off.",
      "44 h 59 min of notice · Nothing due",
      "0 min",
    ]
  })
}

// ## The link to them

test "an officer who's made a planner can still find their duties" with test_tabs {
  play(() => {
    (admin, (cy, id), (pat, _)) = (signed_in("admin"), invited("Cy"), invited("Pat", :planner))
    plan(admin, id, 4, hours(6, 14))
    _ = publish_draft(admin)
    admin.send(Server.people.set_role(id, :planner))

    tab = cy.open_tab("/")
    tab.click("My duties")
    expect tab.texts(css(".next > *")) == ["Next duty", "Thu 4 Mar", "06:00–14:00"]
    expect not pat.open_tab("/").is_visible("My duties")
  })
}

test "every officer has the link, and so has anyone else who was ever told of a duty"
    with test_tabs {
  set_time_limit(2m)
  stage = each("none", "drafted", "published", "cancelled", "worked")
  play(() => {
    (admin, (cy, id)) = (signed_in("admin"), invited("Cy"))
    was_told = stage != "none" and stage != "drafted"
    if stage != "none" { plan(admin, id, 2, hours(6, 14)) }
    if was_told { _ = publish_draft(admin) }
    if stage == "worked" { wait(240h) }
    if stage == "cancelled" {
      plan(admin, id, 2, none)
      _ = publish_draft(admin)
    }

    for role in Role.all {
      admin.send(Server.people.set_role(id, role))
      tab = cy.open_tab("/account")
      expect tab.count(css("nav a", text: "My duties")) == Int(was_told or role is :officer)
      tab.close()
    }
  })
}

test "the most links that anyone can have are all on the screen, however wide it is"
    with test_tabs {
  set_time_limit(2m)
  play(() => {
    (admin, (cy, id)) = (signed_in("admin"), invited("Cynthia Featherstone"))
    for day in 2..26 { plan(admin, id, day, hours(6, 14)) }
    _ = publish_draft(admin, through: march(13))
    for day in 2..14 { ask_for(cy, day, :last(1)) }
    admin.send(Server.people.set_role(id, :admin))

    tab = cy.open_tab("/duties")
    for width in [320, 390, 416, 767, 768, 769, 860, 896, 960, 1_024, 1_088, 1_120, 1_216, 1_280] {
      tab.resize(width, 800)
      expect tab.texts(css("header nav a")).size == 7
        and tab.texts(css("nav .badge")) == ["12", "12"]

      // A badge hangs over its link's corner on purpose.
      expect not tab.overflows_horizontally(css("html, header nav, header nav a:not(:has(.badge))"))
    }
  })
}
