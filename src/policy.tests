import test_tabs { css }
import server/scenarios { TestClient }
import ../share/scale { Band }
import ./account { signed_in }
import ./duty { hours }
import ./main { play }
import ./people { invited }
import ./planning { plan }
import ./review { publish_draft }

with scenarios

pub fn edit_policy(admin: TestClient, make_edit: fn(edit Terms)) {
  saved = admin.send(Server.policy.current())
  var edited = copy saved
  make_edit(edit edited)
  _ = admin.send(Server.policy.change(Edit.of(saved, edited)))
}

test "an admin changes the rules, and an officer reads them" with test_tabs {
  play(() => {
    tab = signed_in("admin").open_tab("/rules")
    tab.click("Change the rules")
    tab.type("Minimum rest, in hours", "12")
    tab.type("Time zone", "Europe/Oslo")
    tab.type("Percent in band 1", "150")
    tab.click("Remove band 3")
    tab.click("Save")

    officer = invited("ann").0.open_tab("/rules")
    expect officer.texts(css(".stats dd")) == ["12 h", "Europe/Oslo"]
    expect officer.texts(css(".scale li > :first-child"))
      == ["Under 24 h", "Under 3 days", "Under 14 days", "14 days or more"]
    expect officer.texts(css(".scale strong")) == ["150%", "50%", "10%", "0%"]
    expect officer.texts(css(".scale small"))
      == ["8 h earns 12 h", "8 h earns 4 h", "8 h earns 48 min", "8 h earns 0 min"]
    expect not officer.is_visible("Change the rules")
  })
}

test "a scale that pays less for shorter notice is refused, and so is an unknown zone"
    with test_tabs {
  play(() => {
    tab = signed_in("admin").open_tab("/rules")
    tab.click("Change the rules")
    tab.type("Percent in band 1", "5")
    tab.click("Save")
    expect tab.has_text(css("dialog"), "a lower percentage than the one above it")
    tab.type("Percent in band 1", "100")
    tab.type("Time zone", "Gotham")
    tab.click("Save")
    expect tab.has_text(css("dialog"), "Choose a time zone from the list")
  })
}

test "a supervisor can't change the rules" {
  play(() => {
    expect edit_policy(invited("sam", :supervisor).0, policy => policy.rest_hours = 1) fails e
      and e.message == "Only an admin can change the rules."
  })
}

// ## A new scale's wait

const the_cut: Scale = [Band { under_hours: 1, percent: 1 }]

fn first_scale() -> Scale { State {}.policy.scale }

fn save_scale(admin: TestClient, scale: Scale) { edit_policy(admin, terms => terms.scale = scale) }

// The admin, Ann and her id, once a colleague's duty has been published.
fn unit_that_has_published() -> (TestClient, TestClient, Text) {
  (admin, (ann, id)) = (signed_in("admin"), invited("Ann"))
  plan(admin, invited("Bo").1, 28, hours(6, 14))
  _ = publish_draft(admin)
  (admin, ann, id)
}

test "the scale can't be cut for one publication" {
  play(() => {
    (admin, _, id) = unit_that_has_published()
    save_scale(admin, the_cut)
    plan(admin, id, 3, hours(6, 14))
    earned = publish_draft(admin)
    save_scale(admin, first_scale())
    expect earned == 240
  })
}
