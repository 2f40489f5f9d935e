import test_tabs { css }
import server/scenarios { TestClient, wait }
import ./helpers {
  account_for, edit_policy, hours, invited, march, plan, play, publish_draft, signed_in,
}
import ./leave
import ./my_duties

with scenarios

test "notice runs from publication, and changing a duty back earns more" {
  play(() => {
    (admin, (ann, id)) = (signed_in("admin"), invited("Ann"))
    plan(admin, id, 20, hours(6, 14))
    _ = publish_draft(admin)

    // This is drafted with 19 days to go, but only published with under 6.
    plan(admin, id, 20, hours(14, 22))
    wait(13 * 24h)
    expect account_for(ann, id).earned == 0
    _ = publish_draft(admin)
    expect account_for(ann, id).earned == 120

    plan(admin, id, 20, hours(6, 14))
    _ = publish_draft(admin)
    expect account_for(ann, id).earned == 240
  })
}

test "a new scale doesn't reprice what's been earned" {
  play(() => {
    (admin, (ann, id)) = (signed_in("admin"), invited("Ann"))
    plan(admin, id, 2, hours(6, 14))
    _ = publish_draft(admin)
    edit_policy(admin, terms => terms.scale[0].percent = 60)
    wait(169h)
    plan(admin, id, 9, hours(6, 14))
    _ = publish_draft(admin)
    expect account_for(ann, id).earned == 480 + 288
  })
}

test "a publication is paid once, whatever the network does" with test_tabs {
  play(() => {
    (admin, id) = (signed_in("admin"), invited("Ann").1)
    plan(admin, id, 3, hours(6, 14))
    tab = admin.open_tab("/draft")
    tab.click("Publish")
    tab.set_network(
      each(:lost_request(1), :lost_reply(1), :repeat(5s)),
      only: "/_calls/review/publish",
    )
    tab.click("Publish now")
    wait(45s)
    expect account_for(admin, id).earned == 240 and tab.address() == "/published"
  })
}

test "the ledger has each officer's total, and an officer has only their own" with test_tabs {
  play(() => {
    (admin, (ann, id), bo, _) = (signed_in("admin"), invited("Ann"), invited("Bo").1, invited("Cy"))
    plan(admin, id, 2, hours(6, 14))
    plan(admin, bo, 5, hours(6, 15))
    _ = publish_draft(admin)
    plan(admin, id, 2, hours(6, 15))
    _ = publish_draft(admin, "Court")
    ann.send(Server.my_duties.mark_seen(2))
    wait(22h)
    admin.send(Server.leave.record(id, march(2), 0, 30))

    office = admin.open_tab("/time-off")
    expect office.texts(css(".stats dd")) == ["10 h 45 min", "11 h 15 min", "30 min"]
    expect office.texts(css("tbody td")).chunks(5).list() == [
      ["Ann", "Seen", "9 h", "30 min", "8 h 30 min"],
      ["Bo", "Not seen", "2 h 15 min", "0 min", "2 h 15 min"],
      ["Cy", "Seen", "0 min", "0 min", "0 min"],
    ]

    tab = ann.open_tab("/")
    tab.click("My time off")
    expect tab.texts(css(".stats dd")) == ["8 h 30 min", "9 h", "30 min"]
    expect tab.texts(css(".bulletin :is(h3, .badge)"))
      == ["Court", "Earned 1 h", "Roster published", "Earned 8 h"]
    tab.visit("/time-off/{bo}")
    expect tab.is_visible("You can only see your own time off.")
  })
}

test "a statement's second page starts where the first one ends" {
  play(() => {
    (admin, (ann, id)) = (signed_in("admin"), invited("Ann"))
    for day in 2..14 {
      plan(admin, id, day, hours(6, 14))
      _ = publish_draft(admin)
    }

    first = ann.send(Server.compensation.statement(id, none))
    second = ann.send(Server.compensation.statement(id, first.older))
    expect (first.bulletins + second.bulletins).map(it => it.number)
      == List.filled_by(12, i => 12 - i)
    expect second.older is none
  })
}
