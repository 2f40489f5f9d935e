import calls { Seen }
import tasks
import test_tabs { css }
import server/scenarios { TestClient, kill, start, wait }
import ../share/shift { Shift }
import ./helpers {
  Week, account_for, ask_for, cell_of, change_hours, edit_policy, fates, friday_off, grant_to,
  hours, invited, march, plan, play, publish_draft, quote_of, signed_in, terms_of, totals,
  week_of_earlies,
}
import ./history
import ./leave
import ./my_duties
import ./people
import ./planning
import ./requests { Portion }
import ./review
import ./state { Status }

with scenarios

test "a supervisor's grant is taken at once, outlasts a restart and publishes nothing" {
  play(() => {
    Week { sam, ann, ann_id, bo, bo_id } = week_of_earlies()
    ask_for(ann, 4)
    expect grant_to(invited("Pat", :planner).0, ann_id, 4) fails e and e.kind is :forbidden
    grant_to(sam, ann_id, 4)
    kill()
    start([])
    expect totals(ann, ann_id) == [20, 8, 12] and totals(bo, bo_id) == [20, 0, 20]
    expect sam.send(Server.history.list(none)).revisions.size == 1
    expect ask_for(ann, 4, :first(1)) fails e and e.message.starts_with("You already have")
    expect ann.send(Server.requests.withdraw(march(4), 1)) fails e
      and e.message == "That request is no longer waiting."

    wait(72h)
    expect sam.send(Server.leave.record(ann_id, march(4), 1, 0)) fails e
      and e.message == "Time off has already been granted for that day."
  })
}

test "a declined day can be asked for again, and nobody decides on their own" {
  play(() => {
    Week { sam, ann, ann_id, .. } = week_of_earlies()
    for day in [3, 4] { ask_for(ann, day) }
    ask_for(ann, 5, :last(240))
    sam.send(Server.decisions.decline(ann_id, march(3), 1, 0, "Match day"))
    expect ann.send(Server.requests.list(ann_id)).last()?.answer
      == requests.Answer { decider: "Sam", reason: "Match day" }
    ask_for(ann, 3)
    expect grant_to(sam, ann_id, 3, number: 1) fails e and e.message.starts_with("A newer request")

    signed_in("admin").send(Server.people.set_role(ann_id, :supervisor))
    expect grant_to(ann, ann_id, 3, number: 2) fails e and e.message.contains("your own time off")
    expect ann.send(Server.decisions.decline(ann_id, march(3), 2, 0, "")) fails e
      and e.message.contains("your own time off")
    grant_to(sam, ann_id, 3, number: 2)
  })
}

test "a grant checks the time left again" {
  play(() => {
    Week { sam, ann, ann_id, .. } = week_of_earlies()
    for day in [4, 5] { ask_for(ann, day) }
    wait(27h)
    sam.send(Server.leave.record(ann_id, march(2), 4, 1))
    grant_to(sam, ann_id, 4)
    expect grant_to(sam, ann_id, 5) fails e and e.message == "Ann has only 7 h 59 min left to take."
  })
}

test "of a grant, a second grant, a refusal and a withdrawal at once, just one counts" {
  play(() => {
    Week { sam, ann, ann_id, .. } = week_of_earlies()
    admin = signed_in("admin")
    ask_for(ann, 4)
    all = [
      sam.new_call(Server.decisions.grant(ann_id, march(4), 1, 0, "")),
      admin.new_call(Server.decisions.grant(ann_id, march(4), 1, 0, "")),
      admin.new_call(Server.decisions.decline(ann_id, march(4), 1, 0, "")),
      ann.new_call(Server.requests.withdraw(march(4), 1)),
    ]
    first = each(0..4)
    replies = tasks.map([0, 1, 2, 3], i => all[(first + i) % 4].send())
    expect replies.count(reply => reply.status() < 300) == 1
    expect totals(ann, ann_id)[1] == if fates(ann, ann_id) == [(4, :granted)] { 8 } else { 0 }
  })
}

test "an answer is refused after any new hours that it wasn't shown, but not after a new post" {
  play(() => {
    Week { sam, ann, ann_id, .. } = week_of_earlies()
    ask_for(ann, 5, :last(180))
    _ = change_hours(sam, ann_id, 5, hours(6, 14, "Custody"))

    // Each of these leaves the request at 11:00–14:00.
    shifts = each<List<Shift>>([], [hours(7, 14)], [hours(7, 15), hours(6, 14)])
    for moves, shift in shifts {
      _ = change_hours(sam, ann_id, 5, shift)
      expect grant_to(sam, ann_id, 5, moves: moves) fails e
        and e.message.contains("hours have changed")
      expect sam.send(Server.decisions.decline(ann_id, march(5), 1, moves, "")) fails e
        and e.message.contains("hours have changed")
    }

    grant_to(sam, ann_id, 5, moves: shifts.size)
    expect account_for(ann, ann_id).taken == 180
  })
}

test "of a grant and a publication of new hours at once, just one counts" {
  play(() => {
    Week { sam, ann, ann_id, .. } = week_of_earlies()
    admin = signed_in("admin")
    ask_for(ann, 4)
    plan(sam, ann_id, 4, hours(6, 18))
    both = [
      sam.new_call(Server.decisions.grant(ann_id, march(4), 1, 0, "")),
      admin.new_call(Server.review.publish(Seen.of(quote_of(admin)), "")),
    ]
    first = each(0, 1)
    replies = tasks.map([0, 1], i => both[(first + i) % 2].send())
    expect replies.count(reply => reply.status() < 300) == 1
    expect totals(ann, ann_id)
      == if fates(ann, ann_id) == [(4, :granted)] { [20, 8, 12] } else { [22, 0, 22] }
  })
}

test "time off is given back until its duty starts, and only struck out once it's over" {
  play(() => {
    Week { sam, ann, ann_id, .. } = friday_off(:last(180))
    giving_back = Server.requests.give_back(march(5), 1)
    striking_out = Server.decisions.strike_out(ann_id, march(5), 1)
    has_started = each(false, true)
    wait(if has_started { 93h } else { 93h - 1m })
    expect sam.send(striking_out) fails e and e.message.contains("until all of it has passed")
    if has_started {
      expect ann.send(giving_back) fails e and e.message == "That duty has already started."
      wait(8h)
      sam.send(striking_out)
    } else {
      ann.send(giving_back)
    }

    expect totals(ann, ann_id) == [20, 0, 20]
    expect fates(ann, ann_id) == [(5, if has_started { :struck_out } else { :given_back })]
    expect ann.send(giving_back) fails e and e.message == "That time off is no longer granted."
  })
}

test "granted time off that's still ahead can't be struck out, though its duty has started"
    with test_tabs {
  play(() => {
    Week { sam, ann, ann_id, .. } = week_of_earlies()
    ask_for(ann, 2, :last(240))
    grant_to(sam, ann_id, 2)
    wait(20h + 59m)
    expect terms_of(sam, ann_id, 2).value.minutes == 4 * 60

    // That's until 06:01, and then until 13:59.
    for passing in [2m, 7h + 58m] {
      wait(passing)
      expect sam.open_tab("/time-off/{ann_id}").count(css(".requests button")) == 0
      expect sam.send(Server.decisions.strike_out(ann_id, march(2), 1)) fails e
        and e.message == "Granted time off can't be struck out until all of it has passed."
      expect ann.open_tab("/duties").texts(css(".next > *"))[2] == "06:00–10:00"
      expect totals(ann, ann_id) == [20, 4, 16]
    }

    wait(1m)
    tab = sam.open_tab("/time-off/{ann_id}")
    tab.click("Strike out Tue 2 Mar 2027")
    tab.click("Strike it out")
    expect totals(ann, ann_id) == [20, 0, 20]
  })
}

test "time off has passed when the unit's clocks reach its end, even if they go forward" {
  play(() => {
    edit_policy(signed_in("admin"), terms => terms.zone = "Europe/London")
    Week { sam, ann, ann_id, .. } = week_of_earlies()
    _ = change_hours(sam, ann_id, 27, hours(22, 6))
    ask_for(ann, 27, :first(240), shift: hours(22, 6))
    grant_to(sam, ann_id, 27)
    granted = copy ann.send(Server.requests.list(ann_id))[0].time_off
    expect granted.hours == "22:00–03:00" and granted.hours_left == "Sun 03:00–06:00"

    // That's until 01:59 in UTC on Sunday the 28th, which is 02:59 there.
    wait(24h * 26 + 16h + 59m)
    striking_out = Server.decisions.strike_out(ann_id, march(27), 1)
    expect sam.send(striking_out) fails e and e.message.contains("until all of it has passed")
    wait(1m)
    sam.send(striking_out)
    expect fates(ann, ann_id) == [(27, :struck_out)]
  })
}

// ## Publishing over it

test "new hours or a cancellation return all of a day off, and a new post leaves it" {
  (shift, price, left, fate) = each<(Shift?, Int, Int, Status)>(
    (hours(9, 17), 4, 24, :ended),
    (none, 0, 20, :ended),
    (hours(6, 14, "Custody"), 0, 12, :granted),
  )
  play(() => {
    Week { sam, ann, ann_id, .. } = friday_off(:all)
    wait(48h)
    plan(sam, ann_id, 5, shift)
    expect totals(ann, ann_id) == [20, 8, 12]
    expect publish_draft(sam) == price * 60
    expect totals(ann, ann_id)[2] == left and fates(ann, ann_id) == [(5, fate)]
    told = copy ann.send(Server.my_duties.unseen())[0].changes[0]
    expect told.now == shift and (told.time_off?.minutes == 480) == (fate is :ended)
  })
}

test "rest goes by the whole duty, and a change's notice by the hours left to work" {
  play(() => {
    Week { sam, ann, ann_id, .. } = friday_off(:first(120))
    plan(sam, ann_id, 4, hours(13, 21))
    expect cell_of(sam, ann_id, 5).short_rests.map(rest => rest.minutes) == [9 * 60]
    expect publish_draft(sam) fails e and e.message.contains("hours of rest")
    plan(sam, ann_id, 4, hours(6, 14))

    wait(70h)
    plan(sam, ann_id, 5, hours(8, 16))
    expect publish_draft(sam) == 60
    expect totals(ann, ann_id) == [21, 0, 21]
  })
}

test "a grant since the review stops a publication, which otherwise leaves the request waiting" {
  play(() => {
    Week { sam, ann, ann_id, .. } = week_of_earlies()
    for day in [2, 5] { ask_for(ann, day) }
    plan(sam, ann_id, 5, hours(7, 15))
    publishing = Server.review.publish(Seen.of(quote_of(sam)), "")
    if each(true, false) {
      grant_to(signed_in("admin"), ann_id, 5)
      expect sam.send(publishing) fails e and e.message.contains("has changed since you looked")
      return
    }

    sam.send(publishing)
    expect account_for(ann, ann_id).earned == 20 * 60 + 15
    expect fates(ann, ann_id) == [(5, :waiting), (2, :waiting)]
    wait(21h)
    expect grant_to(sam, ann_id, 2) fails e
      and e.message == "That request lapsed when its duty started."
  })
}

// A new post costs nothing with or without time off, so its price gives nothing away.
test "a publication is refused if time off has come or gone since the review, even to no effect" {
  play(() => {
    Week { sam, ann, ann_id, .. } = friday_off(:all)
    giving_back = Server.requests.give_back(march(5), 1)
    (was_granted, is_granted) = (each(true, false), each(true, false))
    if not was_granted { ann.send(giving_back) }
    plan(sam, ann_id, 5, each(hours(6, 14, "Custody"), hours(7, 15)))
    publishing = Server.review.publish(Seen.of(quote_of(sam)), "")

    if was_granted { ann.send(giving_back) }
    if is_granted or not was_granted {
      ask_for(ann, 5)
      grant_to(sam, ann_id, 5, number: 2)
      if not is_granted { ann.send(Server.requests.give_back(march(5), 2)) }
    }

    expect sam.send(publishing) fails e and e.message.contains("has changed since you looked")
  })
}

test "a publication isn't stopped by a new request, a refusal or another day's grant" {
  play(() => {
    Week { sam, ann, ann_id, .. } = friday_off(:all)
    ann.send(Server.requests.give_back(march(5), 1))
    plan(sam, ann_id, 5, hours(7, 15))
    publishing = Server.review.publish(Seen.of(quote_of(sam)), "")
    for day in [4, 5] { ask_for(ann, day) }
    grant_to(sam, ann_id, 4)
    if each(true, false) {
      sam.send(Server.decisions.decline(ann_id, march(5), 2, 0, ""))
    }

    sam.send(publishing)
    expect account_for(ann, ann_id).taken == 8 * 60
  })
}

test "a swap and a repeated week copy the whole duty, and never its time off" {
  play(() => {
    Week { sam, ann_id, bo_id, .. } = friday_off(:last(180))
    _ = sam.send(Server.planning.repeat_week(march(8), 1))
    expect cell_of(sam, ann_id, 12).slot.planned == hours(6, 14)
    (anns, bos) = (cell_of(sam, ann_id, 5).slot, cell_of(sam, bo_id, 7).slot)
    sam.send(Server.planning.swap(Seen.of(anns), Seen.of(bos)))
    expect cell_of(sam, bo_id, 7).slot.planned == hours(6, 14)
    _ = publish_draft(sam)
    expect fates(sam, ann_id) == [(5, :ended)] and fates(sam, bo_id).is_empty()
  })
}
