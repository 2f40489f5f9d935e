import tasks
import test_tabs { css }
import server/scenarios { TestClient, checkpoint, wait }
import ./helpers {
  Week, ask_for, cell_of, fates, friday_off, grant_to, hours, invited, march, plan, play, quote_of,
  requests_on, signed_in, terms_of, totals,
}
import ./history
import ./people
import ./requests
import ./review

with scenarios

test "a recall is a publication of its own, which returns the time off and leaves the draft" {
  play(() => {
    Week { sam, ann, ann_id, bo_id, .. } = friday_off(:last(180))
    wait(72h)
    plan(sam, ann_id, 5, hours(6, 15))
    plan(sam, bo_id, 6, none)
    (seen, since) = (terms_of(sam, ann_id, 5), checkpoint())
    expect seen.value.minutes == 180 and quote_of(sam).minutes == 240 + 240
    sam.send(Server.recall.publish(seen, "Match day"))

    expect totals(ann, ann_id) == [23, 0, 23] and fates(ann, ann_id) == [(5, :recalled)]
    expect sam.send(Server.history.list(none)).revisions
        .map(it => (it.reason, it.changes, it.minutes))
      == [("Match day", 1, 180), ("", 10, 2_400)]
    slot = cell_of(sam, ann_id, 5).slot
    expect slot.published == hours(6, 14) and slot.planned == hours(6, 15)
    expect quote_of(sam).changes == 2 and quote_of(sam).minutes == 60 + 240
    wait(1m)
    expect since.outgoing_calls("MAIL ann@").size == 1 and since.outgoing_calls("MAIL").size == 1
  })
}

test "a recall is refused once its price has risen, its duty has started or it's another request" {
  play(() => {
    Week { sam, ann, ann_id, .. } = friday_off(:all)
    recalling = Server.recall.publish(terms_of(sam, ann_id, 5), "")
    (passing, refusal) =
      each((21h, "has changed since you looked"), (93h, "already started"), (0h, "A newer request"))
    wait(passing)
    if passing == 0h {
      ann.send(Server.requests.give_back(march(5), 1))
      ask_for(ann, 5)
      grant_to(sam, ann_id, 5, number: 2)
    }

    expect sam.send(recalling) fails e and e.message.contains(refusal)
    expect totals(ann, ann_id) == [20, 8, 12]
  })
}

test "only another supervisor recalls someone, even once they've been promoted" {
  play(() => {
    Week { sam, ann, ann_id, .. } = friday_off(:all)
    recalling = Server.recall.publish(terms_of(sam, ann_id, 5), "")
    signed_in("admin").send(Server.people.set_role(ann_id, :supervisor))
    for caller in [copy ann, invited("Pat", :planner).0] {
      expect caller.send(recalling) fails e and e.kind is :forbidden
    }

    sam.send(recalling)
    expect totals(ann, ann_id) == [22, 0, 22]
  })
}

test "of two recalls, a publication and a giving back at once, just one ends the time off" {
  play(() => {
    Week { sam, ann, ann_id, .. } = friday_off(:all)
    admin = signed_in("admin")
    plan(sam, ann_id, 5, hours(6, 10))
    recalling = Server.recall.publish(terms_of(sam, ann_id, 5), "")
    all = [
      sam.new_call(recalling),
      admin.new_call(recalling),
      admin.new_call(Server.review.publish(Seen.of(quote_of(admin)), "")),
      ann.new_call(Server.requests.give_back(march(5), 1)),
    ]
    first = each(0..4)
    replies = tasks.map([0, 1, 2, 3], i => all[(first + i) % 4].send())
    expect replies.count(reply => reply.status() < 300) == 1
    earned = match fates(ann, ann_id)[0].1 {
      :recalled => 22
      :ended => 21
      else => 20
    }

    expect totals(ann, ann_id) == [earned, 0, earned]
  })
}

test "a supervisor is shown a recall's price, and then again if it rises before they press"
    with test_tabs {
  play(() => {
    Week { sam, ann, ann_id, .. } = friday_off(:last(180))
    wait(68h + 59m)
    tab = sam.open_tab("/time-off/{ann_id}")
    expect not tab.is_visible("Strike out Fri 5 Mar 2027")
    tab.click("Recall for Fri 5 Mar 2027")
    expect tab.texts(css("dialog .alert :is(strong, small)")) == [
      "Costs 1 h 30 min",
      "24 h of notice · 50% of 3 h",
      "Ends time off, and returns 3 h. Priced against 06:00–11:00.",
    ]

    wait(2m)
    tab.type("Reason, which they will see", "Match day")
    tab.click("Recall now")
    expect tab.has_text(css("dialog"), "has changed since you looked")
      and tab.is_visible("Costs 3 h")
    tab.click("Recall now")
    expect tab.is_visible("The recall has been published.")
    expect requests_on(tab) == ["Fri 5 Mar 2027, 11:00–14:00", "Granted by Sam", "Recalled", "3 h"]
    expect ann.open_tab("/duties").texts(css(".bulletin :is(h3, .badge)"))[..2]
      == ["Match day", "Earned 3 h"]
    tab.visit("/published/2")
    expect tab.texts(css(".ends, .earned"))
      == ["Ends time off, and returns 3 h. Priced against 06:00–11:00.", "3 h"]
  })
}
