// A post is free text that a planner puts in the draft, and it's shown on many screens.
import test_tabs { BrowserTab, css }
import server/scenarios { TestClient }
import ./helpers { hours, invited, plan, play, publish_draft, signed_in }

with scenarios, test_tabs

const widest_post = "W".repeat(40)

// The admin, Ann and her id. She has a published duty with that post, and a drafted one.
fn unit_with_wide_posts() -> (TestClient, TestClient, Text) {
  (admin, (ann, id)) = (signed_in("admin"), invited("Ann"))
  plan(admin, id, 2, hours(6, 14, widest_post))
  _ = publish_draft(admin)
  plan(admin, id, 4, hours(6, 14, widest_post))
  (admin, ann, id)
}

test "a post of 40 letters doesn't run off My duties on a phone" {
  play(() => {
    tab = unit_with_wide_posts().1.open_tab("/duties")
    tab.resize(390, 800)
    expect not tab.overflows_horizontally(css("html"))
  })
}

// The post is shown, and nothing that holds it spills over or reaches past the window.
fn check_post_fits(tab: BrowserTab, width: Int, within: Str = "html") {
  holders = css("{within}, {within} *", showing: widest_post)
  expect tab.bounding_boxes(holders).all(box => box.x >= 0.0 and box.x + box.width <= F64(width))

  // A data table's own wrapper spills over on a phone, even with a post of one letter.
  expect not tab.overflows_horizontally(
    css("{within}, {within} :not(div:has(table))", showing: widest_post)
  )
}

test "the widest post stays within the screen wherever it's shown" {
  set_time_limit(2m)
  width = each(320, 390, 800, 1_280)
  play(() => {
    (admin, ann, id) = unit_with_wide_posts()
    plan(admin, id, 2, hours(7, 15, widest_post))
    plan(admin, invited("Bo").1, 2, hours(9, 17, widest_post))
    (phone, office) = (ann.open_tab("/"), admin.open_tab("/"))
    for tab in [phone, office] { tab.resize(width, 800) }
    screens: List<(BrowserTab, Text)> = [
      (phone, "/duties"),
      (phone, "/time-off/{id}"),
      (office, "/draft"),
      (office, "/published/1"),
    ]
    for (tab, address) in screens {
      tab.visit(address)
      check_post_fits(tab, width)
    }

    phone.visit("/duties")
    phone.click("Ask for time off on Tue 2 Mar")
    check_post_fits(phone, width, within: "dialog")

    // The board scrolls sideways in its own box, and cuts a post short.
    office.visit("/roster")
    expect not office.overflows_horizontally(css("html, .day-button"))
    office.click("Edit the usual shifts")
    office.type("Post of shift 1", widest_post)
    office.click("Save")
    office.hover("Early")
    test_tabs.wait(2s)
    check_post_fits(office, width, within: "[role=tooltip]")
    office.click("Ann, Tue 2 Mar")
    check_post_fits(office, width, within: "dialog")
    office.click("Swap with…")
    check_post_fits(office, width, within: "[role=menu]")
  })
}
