import tasks
import test_tabs { css }
import server/scenarios { TestClient, becomes_true, kill, start_build, wait }
import ./helpers {
  cell_of, edit_policy, hours, invited, march, plan, play, publish_draft, quote_of, signed_in,
}
import ./people

with scenarios

// A supervisor, and the id of an officer called Ann.
fn small_unit() -> (TestClient, Text) { (invited("Sam", :supervisor).0, invited("Ann").1) }

test "edits are compared with what was last published, so those that cancel out are free" {
  play(() => {
    (sam, ann) = small_unit()
    plan(sam, ann, 3, hours(6, 14))
    expect publish_draft(sam) == 240
    plan(sam, ann, 3, hours(14, 22))
    plan(sam, ann, 3, hours(6, 15))
    expect quote_of(sam).minutes == 30
    plan(sam, ann, 3, hours(6, 14))
    expect quote_of(sam).changes == 0
    expect publish_draft(sam) fails e and e.message.contains("no longer in the draft")
  })
}

test "a planner can't publish" {
  play(() => {
    (pat, ann) = (invited("Pat", :planner).0, invited("Ann").1)
    plan(pat, ann, 3, hours(6, 14))
    expect publish_draft(pat) fails e and e.message == "Only a supervisor can publish the roster."
  })
}

test "too little rest stops publication, whether the other duty is drafted, published or over" {
  play(() => {
    (sam, ann) = small_unit()
    plan(sam, ann, 1, hours(14, 22))
    stage = each("drafted", "published", "over")
    if stage != "drafted" { _ = publish_draft(sam) }
    if stage == "over" { wait(16h) }
    plan(sam, ann, 2, hours(8, 16))
    expect publish_draft(sam) fails e and e.message == "Ann would get less than 11 hours of rest."
    plan(sam, ann, 2, hours(9, 17))
    _ = publish_draft(sam)
  })
}

test "publishing up to a date leaves the rest, which mustn't be what makes room for it" {
  play(() => {
    (sam, ann) = small_unit()
    plan(sam, ann, 8, hours(6, 14))
    plan(sam, ann, 20, hours(6, 14))
    expect publish_draft(sam, through: march(8)) == 120
    expect cell_of(sam, ann, 20).slot.published is none and quote_of(sam).changes == 1

    plan(sam, ann, 7, hours(14, 22))
    plan(sam, ann, 8, hours(14, 22))
    expect publish_draft(sam, through: march(7)) fails e and e.message.contains("hours of rest")
    expect publish_draft(sam) == 240
  })
}

test "a supervisor doesn't publish an edit or a price that they haven't seen" {
  play(() => {
    (sam, ann) = small_unit()
    plan(sam, ann, 2, hours(10, 18))
    seen = Seen.of(quote_of(sam))
    if each(true, false) { plan(sam, ann, 2, hours(10, 18, "Custody")) } else { wait(1h) }
    expect sam.send(Server.review.publish(seen, "")) fails e
      and e.message.contains("has changed since you looked")
  })
}

// Each of these drafts has one change that costs nothing, as the one that was shown has.
test "a quote doesn't fit the same change for another officer, on another day or to other hours" {
  play(() => {
    ((sam, ann), bo) = (small_unit(), invited("Bo").1)
    plan(sam, ann, 20, hours(6, 14))
    seen = Seen.of(quote_of(sam))
    plan(sam, ann, 20, none)
    (id, day, shift) =
      each((copy bo, 20, hours(6, 14)), (copy ann, 21, hours(6, 14)), (copy ann, 20, hours(7, 15)))
    plan(sam, id, day, shift)
    for call in [Server.review.publish(seen, ""), Server.review.discard(seen)] {
      expect sam.send(call) fails e and e.message.contains("has changed since you looked")
    }
  })
}

test "a quote doesn't fit a change to a duty that was published since" {
  play(() => {
    (sam, ann) = small_unit()
    plan(sam, ann, 20, hours(6, 14))
    seen = Seen.of(quote_of(sam))
    plan(sam, ann, 20, hours(14, 22))
    _ = publish_draft(sam)
    plan(sam, ann, 20, hours(6, 14))
    expect sam.send(Server.review.publish(seen, "")) fails e
      and e.message.contains("has changed since you looked")
  })
}

test "a quote doesn't fit the same total, shared out differently" {
  play(() => {
    (admin, ann, bo) = (signed_in("admin"), invited("Ann").1, invited("Bo").1)
    plan(admin, ann, 2, hours(6, 14))
    plan(admin, bo, 3, hours(6, 14))
    shown = quote_of(admin)
    edit_policy(admin, terms => {
      terms.scale[0].percent = 90
      terms.scale[1].percent = 60
    })

    expect quote_of(admin).minutes == shown.minutes
    expect admin.send(Server.review.publish(Seen.of(shown), "")) fails e
      and e.message.contains("has changed since you looked")
  })
}

test "a change that waits until its duty has started can only be undone" {
  play(() => {
    (sam, ann) = small_unit()
    plan(sam, ann, 1, hours(10, 18))
    _ = publish_draft(sam)
    plan(sam, ann, 1, hours(14, 22))
    wait(2h)
    expect publish_draft(sam) fails e and e.message.contains("This duty has already started.")
    expect plan(sam, ann, 1, none) fails e and e.message == "This duty has already started."
    plan(sam, ann, 1, hours(10, 18))
    expect quote_of(sam).changes == 0
  })
}

test "of two supervisors who publish at once, one succeeds" {
  play(() => {
    (sam, ann) = small_unit()
    plan(sam, ann, 3, hours(6, 14))
    (both, seen) = ([copy sam, signed_in("admin")], Seen.of(quote_of(sam)))
    replies = tasks.map(both, it => it.post_call(Server.review.publish(seen, "")))
    expect replies.count(reply => reply.status() < 300) == 1
    expect replies.count(reply => reply.contains("Someone may have just published them.")) == 1
  })
}

test "the draft and the roster outlast a restart, and a new release accepts them" {
  play(() => {
    (sam, ann) = small_unit()
    plan(sam, ann, 3, hours(6, 14))
    _ = publish_draft(sam)
    plan(sam, ann, 3, hours(7, 15))
    kill()
    start_build(each(0, 1), [])
    slot = cell_of(sam, ann, 3).slot
    expect slot.published == hours(6, 14) and slot.planned == hours(7, 15)
  })
}

test "a promoted officer's duties can only be cancelled, and not by them" {
  play(() => {
    (admin, (ann, id)) = (signed_in("admin"), invited("Ann"))
    plan(admin, id, 3, hours(6, 14))
    _ = publish_draft(admin)
    plan(admin, id, 3, hours(7, 15))
    admin.send(Server.people.set_role(id, :supervisor))
    expect publish_draft(admin) fails e and e.message.contains("Only a serving officer")
    plan(ann, id, 3, none)
    expect publish_draft(ann) fails e and e.message.contains("another supervisor has to do it")
    expect publish_draft(admin) == 240
  })
}

test "the minimum rest can't be raised past a published duty, until that has started" {
  play(() => {
    (admin, ann) = (signed_in("admin"), invited("Ann").1)
    plan(admin, ann, 1, hours(14, 22))
    plan(admin, ann, 2, hours(9, 17))
    _ = publish_draft(admin)
    expect edit_policy(admin, terms => terms.rest_hours = 12) fails e
      and e.message.starts_with("Ann's published duty on Tue 2 Mar follows only 11 h of rest.")
    wait(24h)
    edit_policy(admin, terms => terms.rest_hours = 12)
    plan(admin, ann, 3, hours(9, 17))
    expect publish_draft(admin) == 480
  })
}

// ## Through the page

test "a supervisor reads the price, mends a short rest and publishes" with test_tabs {
  play(() => {
    ((sam, ann), bo) = (small_unit(), invited("Bo").1)
    plan(sam, ann, 3, hours(6, 14))
    _ = publish_draft(sam)
    plan(sam, ann, 3, hours(6, 16, "Match day"))
    plan(sam, bo, 5, hours(22, 6))
    plan(sam, bo, 6, hours(14, 22))

    tab = sam.open_tab("/draft")
    expect tab.texts(css(".stats dd"))
      == ["5 h", "Rises to 6 h after Tue 2 Mar 2027, 06:00", "3", "2"]
    expect tab.texts(css(".problems li"))
      == ["Bo: Only 8 h of rest between Fri 5 Mar 22:00–06:00 and Sat 6 Mar 14:00–22:00."]
    expect tab.is_disabled("Publish")

    tab.click("Undo Bo, Sat 6 Mar")
    expect tab.texts(css(".shift-chip"))
      == ["06:00–14:00", "06:00–16:00, Match day", "Off", "22:00–06:00"]
    expect tab.texts(css(".earned, .working")) == ["1 h", "50% of 2 h", "2 h", "25% of 8 h"]
    expect tab.has_text(css("tbody"), "44 h 59 min") and tab.has_text(css("tbody"), "4 days 12 h")
    tab.click("Publish")
    expect tab.is_visible("Publish 2 changes, at a cost of 3 h?")
    tab.click("Publish now")
    expect tab.is_visible("The roster has been published.")
    expect cell_of(sam, bo, 5).slot.published == hours(22, 6)
  })
}

test "an edit that arrives while a supervisor is deciding stops their press" with test_tabs {
  play(() => {
    (sam, ann) = small_unit()
    plan(sam, ann, 3, hours(6, 14))
    tab = sam.open_tab("/draft")
    tab.click("Publish")
    plan(signed_in("admin"), ann, 4, hours(6, 14))
    expect becomes_true(5s, () => tab.count(css("tbody tr")) == 2)
    tab.click("Publish now")
    expect tab.has_text(css("main"), "has changed since")
    expect quote_of(sam).changes == 2
  })
}

test "a planner discards the draft up to a day, and isn't offered Publish" with test_tabs {
  play(() => {
    (pat, ann) = (invited("Pat", :planner).0, invited("Ann").1)
    for day in [3, 4, 20] { plan(pat, ann, day, hours(6, 14)) }
    tab = pat.open_tab("/draft")
    expect tab.texts(css("nav .badge")) == ["3"] and not tab.is_visible("Publish")
    tab.type("Only up to", "2027-03-04")
    expect tab.is_visible("1 more will stay in the draft")
    tab.click("Discard")
    tab.click("Discard them")
    expect tab.is_visible("Every change in the draft is after that day.")
    expect quote_of(pat).changes == 1
  })
}
