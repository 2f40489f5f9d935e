import server/scenarios { wait }
import ./board
import ./helpers {
  cell_of, edit_policy, hours, invited, march, plan, play, publish_draft, signed_in,
}

with scenarios

// Each wait ends at 20:00 on the 4th in that zone. West of Greenwich that's the 5th in UTC, three
// days after the long duty began.
test "a short rest is found after a long duty that began two days ago, in any time zone" {
  (zone, until_evening) =
    each(("UTC", 83h), ("Pacific/Pago_Pago", 94h), ("Pacific/Kiritimati", 69h))
  play(() => {
    (admin, ann) = (signed_in("admin"), invited("Ann").1)
    edit_policy(admin, terms => { (terms.zone, terms.rest_hours) = (zone, 24) })
    plan(admin, ann, 2, hours(23, 22))
    _ = publish_draft(admin)
    wait(until_evening)

    expect admin.send(Server.board.preview(ann, march(4), hours(21, 23))) is :allowed(preview)
      and preview.short_rests.map(rest => rest.minutes) == [23 * 60]
    plan(admin, ann, 4, hours(21, 23))
    expect cell_of(admin, ann, 4).short_rests.map(rest => rest.minutes) == [23 * 60]
    expect publish_draft(admin) fails e and e.message == "Ann would get less than 24 hours of rest."
    plan(admin, ann, 4, hours(22, 23))
    expect publish_draft(admin) == 60
  })
}

test "the minimum rest can't be raised past a long duty that began two days ago" {
  play(() => {
    (admin, ann) = (signed_in("admin"), invited("Ann").1)
    plan(admin, ann, 1, hours(23, 22))
    plan(admin, ann, 3, hours(10, 18))
    _ = publish_draft(admin)
    wait(48h)
    edit_policy(admin, terms => terms.rest_hours = 12)
    expect edit_policy(admin, terms => terms.rest_hours = 13) fails e
      and e.message.starts_with("Ann's published duty on Wed 3 Mar follows only 12 h of rest.")
  })
}

test "rest is the time that really passes when the clocks go forward" {
  play(() => {
    (admin, ann) = (signed_in("admin"), invited("Ann").1)
    edit_policy(admin, terms => terms.zone = "Europe/London")
    plan(admin, ann, 27, hours(14, 22))
    plan(admin, ann, 28, hours(9, 17))
    expect cell_of(admin, ann, 28).short_rests.map(rest => rest.minutes) == [10 * 60]
    expect publish_draft(admin) fails e and e.message.contains("hours of rest")
  })
}
