import tasks
import test_tabs { BrowserTab, css }
import server/saved_state
import server/scenarios { TestClient, kill, start, wait }
import ../share/scale { Band }
import ./board
import ./helpers {
  account_for, cell_of, edit_policy, hours, invited, march, plan, play, publish_draft, quote_of,
  signed_in,
}
import ./review
import ./roles { Role }

with scenarios

test "an admin changes the rules, and an officer reads them" with test_tabs {
  play(() => {
    tab = signed_in("admin").open_tab("/rules")
    tab.click("Change the rules")
    expect tab.has_text(css("dialog"), "a new scale applies at once")
    tab.type("Minimum rest, in hours", "12")
    tab.type("Time zone", "Europe/Oslo")
    tab.type("Percent in band 1", "150")
    tab.click("Remove band 3")
    tab.click("Save")

    officer = invited("ann").0.open_tab("/rules")
    expect officer.texts(css(".stats dd")) == ["12 h", "Europe/Oslo"]
    expect officer.texts(css(".scale li > :first-child"))
      == ["Under 24 h", "Under 3 days", "Under 14 days", "14 days or more"]
    expect officer.texts(css(".scale strong")) == ["150%", "50%", "10%", "0%"]
    expect officer.texts(css(".scale small"))
      == ["8 h earns 12 h", "8 h earns 4 h", "8 h earns 48 min", "8 h earns 0 min"]
    expect not officer.is_visible("Change the rules")
  })
}

test "a scale that pays less for shorter notice is refused, and so is an unknown zone"
    with test_tabs {
  play(() => {
    tab = signed_in("admin").open_tab("/rules")
    tab.click("Change the rules")
    tab.type("Percent in band 1", "5")
    tab.click("Save")
    expect tab.has_text(css("dialog"), "a lower percentage than the one above it")
    tab.type("Percent in band 1", "100")
    tab.type("Time zone", "Gotham")
    tab.click("Save")
    expect tab.has_text(css("dialog"), "Choose a time zone from the list")
  })
}

test "a supervisor can't change the rules" {
  play(() => {
    expect edit_policy(invited("sam", :supervisor).0, policy => policy.rest_hours = 1) fails e
      and e.message == "Only an admin can change the rules."
  })
}

// ## A new scale's wait

const the_cut: Scale = [Band { under_hours: 1, percent: 1 }]

fn first_scale() -> Scale { State {}.policy.scale }

fn save_scale(admin: TestClient, scale: Scale) { edit_policy(admin, terms => terms.scale = scale) }

// The admin, Ann and her id, once a colleague's duty has been published.
fn unit_that_has_published() -> (TestClient, TestClient, Text) {
  (admin, (ann, id)) = (signed_in("admin"), invited("Ann"))
  plan(admin, invited("Bo").1, 28, hours(6, 14))
  _ = publish_draft(admin)
  (admin, ann, id)
}

test "the scale can't be cut for one publication" {
  play(() => {
    (admin, _, id) = unit_that_has_published()
    save_scale(admin, the_cut)
    plan(admin, id, 3, hours(6, 14))
    earned = publish_draft(admin)
    save_scale(admin, first_scale())
    expect earned == 240
  })
}

test "until the first publication, a new scale applies at once" {
  play(() => {
    (admin, (_, id)) = (signed_in("admin"), invited("Ann"))
    plan(admin, id, 2, hours(6, 14))
    save_scale(admin, the_cut)
    expect publish_draft(admin) == 0
  })
}

test "a scale applies after 168 hours, through a new minimum rest and a restart" {
  play(() => {
    (admin, _, id) = unit_that_has_published()
    save_scale(admin, the_cut)
    wait(72h)
    edit_policy(admin, terms => terms.rest_hours = 12)
    kill()
    start([])

    plan(admin, id, 9, hours(6, 14))
    wait(96h - 1m)
    shown = quote_of(admin)
    expect shown.minutes == 480
    is_late = each(false, true)
    if is_late {
      wait(1m)
      expect admin.send(Server.review.publish(Seen.of(shown), "")) fails e
        and e.message.contains("has changed since you looked")
    }

    price = if is_late { 0 } else { 480 }
    expect cell_of(admin, id, 9).minutes == price
    expect admin.send(Server.board.preview(id, march(9), hours(7, 15))) is :allowed(preview)
      and preview.change?.minutes == price
    expect publish_draft(admin) == price
  })
}

test "a second scale replaces the one that's waiting, and starts the wait again" {
  play(() => {
    (admin, ann, id) = unit_that_has_published()
    save_scale(admin, the_cut)
    wait(96h)
    save_scale(admin, [Band { under_hours: 24, percent: 200 }])
    wait(73h)
    plan(admin, id, 9, hours(6, 14))
    expect publish_draft(admin) == 480
    wait(96h)
    plan(admin, id, 13, hours(6, 14))
    expect publish_draft(admin) == 960
    expect account_for(ann, id).earned == 480 + 960
  })
}

test "once a scale has applied, going back to the old one waits too" {
  play(() => {
    (admin, _, id) = unit_that_has_published()
    save_scale(admin, the_cut)
    wait(168h)
    save_scale(admin, first_scale())
    plan(admin, id, 9, hours(6, 14))
    expect publish_draft(admin) == 0
    wait(168h)
    plan(admin, id, 16, hours(6, 14))
    expect publish_draft(admin) == 480
  })
}

test "the draft warns of the rise that a waiting scale will bring" with test_tabs {
  play(() => {
    (admin, _, id) = unit_that_has_published()
    edit_policy(admin, terms => terms.scale[3].percent = 20)
    plan(admin, id, 20, hours(9, 17))
    wait(6 * 24h + 3h)
    expect admin.open_tab("/draft").texts(css(".stats dd"))[..2]
      == ["48 min", "Rises to 1 h 36 min after Mon 8 Mar 2027, 09:00"]
  })
}

fn rates_on(tab: BrowserTab, chart: Str) -> List<Text> {
  tab.texts(css("[aria-label='{chart}'] strong"))
}

const first_rates: List<Text> = ["100%", "50%", "25%", "10%", "0%"]

test "an officer sees a waiting scale, until saving the one in force withdraws it" with test_tabs {
  play(() => {
    (admin, ann, id) = unit_that_has_published()
    save_scale(admin, the_cut)
    tab = ann.open_tab("/rules")
    expect rates_on(tab, "The scale") == first_rates
    expect rates_on(tab, "The waiting scale") == ["1%", "0%"]
    expect tab.is_visible("A new scale applies from Mon 8 Mar 2027, 09:00")
    expect not tab.is_visible("Withdraw")
    tab.close()

    wait(1h)
    plan(admin, id, 2, hours(6, 14))
    expect publish_draft(admin) == 480
    wait(1h)
    save_scale(admin, first_scale())
    later = ann.open_tab("/rules")
    expect rates_on(later, "The scale") == first_rates and later.count(css(".waiting")) == 0
  })
}

test "an admin is told of the wait, keeps it through a new rest, and withdraws the scale"
    with test_tabs {
  play(() => {
    (admin, _, _) = unit_that_has_published()
    tab = admin.open_tab("/rules")
    tab.click("Change the rules")
    expect tab.has_text(css("dialog"), "A new scale waits 168 hours from when you save it.")
    tab.type("Percent in band 1", "150")
    tab.click("Save")

    wait(5m)
    tab.click("Change the rules")
    expect tab.has_text(css("dialog"), "the scale that's waiting until Mon 8 Mar 2027, 09:00")
    tab.type("Minimum rest, in hours", "12")
    tab.click("Save")
    expect tab.texts(css(".stats dd")) == ["12 h", "UTC"]
    expect rates_on(tab, "The waiting scale")[0] == "150%"
    expect tab.is_visible("A new scale applies from Mon 8 Mar 2027, 09:00")

    tab.click("Withdraw")
    tab.click("Withdraw it")
    expect rates_on(tab, "The scale") == first_rates and tab.count(css(".waiting")) == 0
  })
}

fn waiting_for(reader: TestClient) -> Waiting? { copy reader.send(Server.policy.current()).waiting }

test "only an admin withdraws a scale, and only the one that they saw, while it's waiting" {
  play(() => {
    ((admin, ann, _), sam) = (unit_that_has_published(), invited("Sam", :supervisor).0)
    save_scale(admin, the_cut)
    withdrawal = Server.policy.withdraw_scale(Seen.of(waiting_for(ann) else panic("none waits")))
    expect sam.send(withdrawal) fails e and e.kind is :forbidden

    if each(true, false) {
      edit_policy(admin, terms => terms.scale[0].percent = 2)
      expect admin.send(withdrawal) fails e and e.message.contains("has replaced that one")
    } else {
      wait(168h)
      expect admin.send(withdrawal) fails e and e.message.contains("no longer waiting")
      expect ann.send(Server.policy.current()).in_force == the_cut and waiting_for(ann) is none
    }
  })
}

test "a new time zone leaves a waiting scale's moment alone" {
  play(() => {
    (admin, id) = (signed_in("admin"), invited("Ann").1)
    for shift in [some(hours(6, 14)), none] {
      plan(admin, id, 28, shift)
      _ = publish_draft(admin)
    }

    save_scale(admin, the_cut)
    wait(1h)
    edit_policy(admin, terms => terms.zone = "Asia/Kathmandu")
    expect waiting_for(admin)?.applies == "Mon 8 Mar 2027, 14:45"
  })
}

// ## The list of changes

const first_in_words = "100% under 24 h, 50% under 3 days, 25% under 7 days, 10% under 14 days"

// Each row has when, who, what, from and to.
fn listed_for(reader: TestClient) -> List<List<Text>> {
  cells = reader.open_tab("/rules").texts(css(".amendments td:not([colspan])"))
  var rows = List<List<Text>>()
  for row in cells.chunks(5) { rows.push(row) }
  rows
}

test "a scale that's cut and put back leaves a trace that an officer can see" with test_tabs {
  play(() => {
    ((_, ann, _), kim) = (unit_that_has_published(), invited("Kim", :admin).0)
    save_scale(kim, the_cut)
    wait(2h)
    save_scale(kim, first_scale())
    expect listed_for(ann) == [
      ["Mon 1 Mar 2027, 11:00", "Kim", "Waiting scale withdrawn", "1% under 1 h", first_in_words],
      [
        "Mon 1 Mar 2027, 09:00",
        "Kim",
        "Scale, to apply from Mon 8 Mar 2027, 09:00",
        first_in_words,
        "1% under 1 h",
      ],
    ]
  })
}

test "each thing that a save changes is listed, and a save that changes nothing isn't"
    with test_tabs {
  play(() => {
    (admin, (ann, _)) = (signed_in("admin"), invited("Ann"))
    save_scale(admin, first_scale())
    expect edit_policy(admin, terms => { (terms.zone, terms.scale) = ("Gotham", the_cut) }) fails _
    expect ann.open_tab("/rules").is_visible("No changes have been recorded.")

    edit_policy(admin, terms => terms = Terms {
      zone: "Europe/Oslo",
      rest_hours: 12,
      scale: the_cut,
    })

    expect listed_for(ann) == [
      ["Mon 1 Mar 2027, 10:00", "Admin", "Scale", first_in_words, "1% under 1 h"],
      ["Mon 1 Mar 2027, 10:00", "Admin", "Minimum rest", "11 h", "12 h"],
      ["Mon 1 Mar 2027, 10:00", "Admin", "Time zone", "UTC", "Europe/Oslo"],
    ]
  })
}

fn changes_for(reader: TestClient) -> List<Text> {
  reader.send(Server.amendments.list(none)).entries.map(it => "{it.what}: {it.was} to {it.now}")
}

test "the list follows a scale that's replaced, kept, withdrawn or left to apply" {
  play(() => {
    (admin, ann, _) = unit_that_has_published()
    save_scale(admin, the_cut)
    wait(168h)
    save_scale(admin, the_cut)
    edit_policy(admin, terms => terms.rest_hours = 12)
    for percent in [2, 2, 3] {
      edit_policy(admin, terms => terms.scale[0].percent = percent)
    }

    edit_policy(admin, terms => terms.rest_hours = 10)
    admin.send(Server.policy.withdraw_scale(Seen.of(waiting_for(ann) else panic("none waits"))))
    expect changes_for(ann) == [
      "Waiting scale withdrawn: 3% under 1 h to 1% under 1 h",
      "Minimum rest: 12 h to 10 h",
      "Waiting scale replaced, to apply from Mon 15 Mar 2027, 09:00: 2% under 1 h to 3% under 1 h",
      "Scale, to apply from Mon 15 Mar 2027, 09:00: 1% under 1 h to 2% under 1 h",
      "Minimum rest: 11 h to 12 h",
      "Scale, to apply from Mon 8 Mar 2027, 09:00: {first_in_words} to 1% under 1 h",
    ]
  })
}

test "of two admins who save at once, one is listed and the other is refused" {
  play(() => {
    (admin, ann, _) = unit_that_has_published()
    admins = [admin, invited("Kim", :admin).0]
    saved = copy ann.send(Server.policy.current()).terms
    wanted = [Terms { ..saved, scale: the_cut }, Terms { ..saved, rest_hours: 12 }]
    replies =
      tasks.map([0, 1], i => admins[i].post_call(Server.policy.change(Edit.of(saved, wanted[i]))))
    winner = replies.find_where(reply => reply.status() < 300) else panic("neither was saved")
    expect replies[1 - winner].contains("changed")
    expect ann.send(Server.policy.current()).terms == wanted[winner]
    expect ann.send(Server.amendments.list(none)).entries.map(it => it.admin)
      == [["Admin", "Kim"][winner]]
  })
}

test "every entry of a long list is on one of its pages" with test_tabs {
  play(() => {
    admin = signed_in("admin")
    for number in 1..=21 {
      edit_policy(admin, terms => {
        (terms.rest_hours, terms.scale[0].percent) = (number, 100 + number)
      })
    }

    tab = admin.open_tab("/rules")
    expect tab.count(css(".amendments td", text: "Minimum rest")) == 20
    tab.click("Older changes")
    expect tab.texts(css(".amendments td"))[7..] == ["Minimum rest", "11 h", "1 h"]
    expect not tab.is_visible("Older changes") and tab.is_visible("Newest changes")
  })
}

// ## A scale's size

fn scale_of(bands: Int) -> Scale {
  List.filled_by(bands, i => Band { under_hours: i + 1, percent: 1_000 - i })
}

test "a scale of 21 bands is refused and isn't listed, and one of 20 waits" with test_tabs {
  play(() => {
    (admin, ann, _) = unit_that_has_published()
    why = "Keep the scale to 20 bands, since more would make the draft slow to price."
    expect save_scale(admin, scale_of(21)) fails e and e.message == why
    expect changes_for(ann).is_empty()
    save_scale(admin, scale_of(20))
    expect waiting_for(ann)?.scale == scale_of(20)

    tab = admin.open_tab("/rules")
    tab.click("Change the rules")
    tab.click("Add a band")
    tab.type("Hours in band 21", "21")
    tab.type("Percent in band 21", "1")
    tab.click("Save")
    expect tab.has_text(css("dialog"), why) and changes_for(ann).size == 1
  })
}

test "a longer scale that's already saved can be kept, until another has applied" {
  var db = State {}
  db.policy.scale = scale_of(1_000)
  db.policy.next = NextScale { scale: the_cut, applies_at: march(8).start_of_day() }
  keeping = Edit.of(shown(db.policy), Terms { ..shown(db.policy), scale: scale_of(1_000) })

  var tx = saved_state.fake_tx("kim", march(8).start_of_day(), Role.admin.rank())
  expect change(edit db, edit tx, keeping) fails calls.CallError(e)
    and e.message.contains("20 bands")

  tx = saved_state.fake_tx("kim", march(7).start_of_day(), Role.admin.rank())
  kept = change(edit db, edit tx, keeping)
  _ = change(edit db, edit tx, Edit.of(kept, Terms { ..kept, rest_hours: 12 }))
  expect db.policy == Policy { zone: "UTC", rest_hours: 12, scale: scale_of(1_000) }
}
