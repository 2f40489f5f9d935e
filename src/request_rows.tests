// What becomes of a waiting request when new hours are published for its duty.
import calls { Seen }
import test_tabs { css }
import server/scenarios { TestClient, checkpoint, kill, start, wait }
import ../share/shift { Shift }
import ./helpers {
  Week, account_for, ask_for, cell_of, change_hours, edit_policy, fates, friday_off, grant_to,
  hours, march, plan, play, publish_draft, requests_on, signed_in, totals, week_of_earlies,
}
import ./leave
import ./planning
import ./requests { Portion }

with scenarios

// The hours and the minutes of each of their requests that's waiting.
fn waiting_for(reader: TestClient, id: Str) -> List<(Text, Int)> {
  reader.send(Server.requests.list(id))
    .filter(it => it.status is :waiting)
    .map(it => (it.time_off.hours, it.time_off.minutes))
}

test "a request for the whole duty, however it was entered, becomes all of the new one" {
  play(() => {
    Week { sam, ann, ann_id, .. } = week_of_earlies()
    ask_for(ann, 4, each(Portion.all, :first(480), :last(480)))
    expect change_hours(sam, ann_id, 4, hours(6, 16)) == 60
    expect waiting_for(ann, ann_id) == [("06:00–16:00", 600)]
    grant_to(sam, ann_id, 4, moves: 1)
    expect totals(ann, ann_id) == [21, 10, 11]
  })
}

test "a part is all of a duty that's no longer than it, and is that part again once it fits" {
  play(() => {
    Week { sam, ann, ann_id, .. } = week_of_earlies()
    (portion, part) = each((Portion.last(180), "13:00–16:00"), (:first(180), "06:00–09:00"))
    ask_for(ann, 5, portion)
    end = each(8, 9)
    _ = change_hours(sam, ann_id, 5, hours(6, end))
    expect waiting_for(ann, ann_id) == [("06:00–0{end}:00", (end - 6) * 60)]
    _ = change_hours(sam, ann_id, 5, hours(6, 16))
    expect waiting_for(ann, ann_id) == [(part, 180)]
  })
}

test "a request stays with its officer in a swap, and costs the time that really passes" {
  play(() => {
    edit_policy(signed_in("admin"), terms => terms.zone = "Europe/London")
    Week { sam, ann, ann_id, bo, bo_id } = week_of_earlies()
    plan(sam, ann_id, 27, hours(14, 22))
    _ = change_hours(sam, bo_id, 27, hours(22, 6))
    ask_for(ann, 27, shift: hours(14, 22))
    (anns, bos) = (cell_of(sam, ann_id, 27).slot, cell_of(sam, bo_id, 27).slot)
    sam.send(Server.planning.swap(Seen.of(anns), Seen.of(bos)))
    _ = publish_draft(sam)
    expect waiting_for(ann, ann_id) == [("22:00–06:00", 7 * 60)] and fates(bo, bo_id).is_empty()
  })
}

test "a request that grows beyond what's left stops no publication, but can't be granted" {
  play(() => {
    Week { sam, ann, ann_id, .. } = week_of_earlies()
    for day in [3, 4] {
      ask_for(ann, day)
      grant_to(sam, ann_id, day)
    }

    _ = change_hours(sam, ann_id, 6, hours(6, 10))
    ask_for(ann, 6, shift: hours(6, 10))
    expect change_hours(sam, ann_id, 6, hours(6, 14)) == 60
    expect waiting_for(ann, ann_id) == [("06:00–14:00", 480)]
    expect grant_to(sam, ann_id, 6, moves: 1) fails e
      and e.message == "Ann has only 6 h left to take."
  })
}

test "a waiting request alters no price, and brings no more mail" {
  (shift, price) = each<(Shift?, Int)>((hours(7, 15), 15), (hours(6, 7), 105), (none, 120))
  play(() => {
    Week { sam, ann, ann_id, .. } = week_of_earlies()
    if each<Portion?>(none, :all, :first(180)) is some(portion) { ask_for(ann, 5, portion) }
    wait(1m)
    since = checkpoint()
    expect change_hours(sam, ann_id, 5, shift) == price
    expect account_for(ann, ann_id).left == 20 * 60 + price
    wait(1m)
    expect since.outgoing_calls("MAIL").size == 1
  })
}

test "new hours still end granted time off, and a cancellation lapses a request for good" {
  play(() => {
    Week { sam, ann, ann_id, .. } = week_of_earlies()
    for day in [4, 3] { ask_for(ann, day) }
    grant_to(sam, ann_id, 4)
    plan(sam, ann_id, 3, none)
    _ = change_hours(sam, ann_id, 4, hours(7, 15))
    expect fates(ann, ann_id) == [(4, :ended), (3, :lapsed)] and totals(ann, ann_id)[2] == 28
    _ = change_hours(sam, ann_id, 3, each(hours(6, 14), hours(7, 15)))
    expect fates(ann, ann_id) == [(4, :ended), (3, :lapsed)]
  })
}

// ## Through the page

test "a request follows its duty once that's published, and outlasts a restart" with test_tabs {
  play(() => {
    Week { sam, ann, ann_id, .. } = week_of_earlies()
    ask_for(ann, 5, :last(180))
    plan(sam, ann_id, 5, hours(7, 15))
    expect waiting_for(ann, ann_id) == [("11:00–14:00", 180)]
    expect publish_draft(sam) == 15
    kill()
    start([])

    (hers, his) = (ann.open_tab("/time-off/{ann_id}"), sam.open_tab("/time-off"))
    expect requests_on(hers) == ["Fri 5 Mar 2027, 12:00–15:00", "Withdraw", "Waiting", "3 h"]
    expect his.texts(css("nav a[href='/time-off'] .badge")) == ["1"]
    his.click("Grant Ann, Fri 5 Mar")
    his.click("Grant it")
    hers.visit("/duties")
    expect hers.has_text(css(".calendar li:nth-child(5)"), "07:00–12:00")
    expect hers.is_visible("17 h 15 min")
  })
}

test "a request follows its duty there and back, and is then granted like any other"
    with test_tabs {
  play(() => {
    Week { sam, ann, ann_id, .. } = week_of_earlies()
    ask_for(ann, 6, :first(120))
    _ = change_hours(sam, ann_id, 6, hours(22, 6))
    expect waiting_for(ann, ann_id) == [("22:00–00:00", 120)]
    _ = change_hours(sam, ann_id, 6, hours(6, 14))
    expect waiting_for(ann, ann_id) == [("06:00–08:00", 120)]
    grant_to(sam, ann_id, 6, moves: 2)
    expect totals(ann, ann_id) == [24, 2, 22]
    expect sam.open_tab("/roster").texts(css("th small"))[5] == "2 on duty"

    wait(123h)
    expect sam.send(Server.leave.record(ann_id, march(6), 1, 0)) fails e
      and e.message == "Time off has already been granted for that day."
  })
}

test "a request is sorted, and lapses, by its duty's new start" with test_tabs {
  play(() => {
    Week { sam, ann, ann_id, bo, bo_id } = week_of_earlies()
    ask_for(ann, 2)
    ask_for(bo, 2, :first(60))
    _ = change_hours(sam, ann_id, 2, hours(9, 17))
    expect sam.open_tab("/time-off").texts(css(".waiting td:is(:nth-child(1), :nth-child(3))"))
      == ["Bo", "06:00–07:00 (1 h)", "Ann", "09:00–17:00 (8 h)"]

    wait(23h)
    expect fates(bo, bo_id) == [(2, :lapsed)] and fates(ann, ann_id) == [(2, :waiting)]
    if each(true, false) { return grant_to(sam, ann_id, 2, moves: 1) }
    wait(59m)
    expect fates(ann, ann_id) == [(2, :waiting)]
    wait(1m)
    expect fates(ann, ann_id) == [(2, :lapsed)]
    expect grant_to(sam, ann_id, 2, moves: 1) fails e and e.message.contains("lapsed")
  })
}

test "one publication changes a post, lapses a request and returns time off" with test_tabs {
  play(() => {
    Week { sam, ann, ann_id, .. } = friday_off(:last(180))
    ask_for(ann, 4)
    plan(sam, ann_id, 3, hours(6, 14, "Custody"))
    plan(sam, ann_id, 4, none)
    plan(sam, ann_id, 5, hours(7, 15))
    expect publish_draft(sam) == 5 * 60

    tab = ann.open_tab("/time-off/{ann_id}")
    expect tab.texts(css(".bulletin li > :is(strong, small, .price)"))[..9] == [
      "Wed 3 Mar", "44 h 59 min of notice · Same hours", "0 min",
      "Thu 4 Mar", "2 days 20 h of notice · 50% of 8 h", "4 h",
      "Fri 5 Mar", "3 days 20 h of notice · 25% of 4 h", "1 h",
    ]
    expect requests_on(tab) == [
      "Fri 5 Mar 2027, 11:00–14:00", "Granted by Sam", "Returned by a change", "3 h",
      "Thu 4 Mar 2027, 06:00–14:00", "Lapsed", "8 h",
    ]
    expect tab.texts(css(".stats dd")) == ["25 h", "25 h", "0 min"]
  })
}
