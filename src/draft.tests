// A post is free text that a planner puts in the draft, and it's shown on many screens.
import test_tabs { BrowserTab, css }
import server/scenarios { TestClient }
import ./account { signed_in }
import ./duty { hours }
import ./main { play }
import ./people { invited }
import ./planning
import ./review { publish_draft }

with scenarios, test_tabs

const widest_post = "W".repeat(40)

// The admin, Ann and her id. She has a published duty with that post, and a drafted one.
fn unit_with_wide_posts() -> (TestClient, TestClient, Text) {
  (admin, (ann, id)) = (signed_in("admin"), invited("Ann"))
  planning.plan(admin, id, 2, hours(6, 14, widest_post))
  _ = publish_draft(admin)
  planning.plan(admin, id, 4, hours(6, 14, widest_post))
  (admin, ann, id)
}

test "a post of 40 letters doesn't run off My duties on a phone" {
  play(() => {
    tab = unit_with_wide_posts().1.open_tab("/duties")
    tab.resize(390, 800)
    expect not tab.overflows_horizontally(css("html"))
  })
}
