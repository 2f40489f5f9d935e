import calls { Seen }
import server/access_test { Customer }
import server/scenarios { anonymous }
import server/two_worlds
import ./account { signed_in }
import ./duty { hours, march }
import ./main { play }
import ./people { invited }
import ./planning { cell_of, plan }
import ./review { publish_draft, quote_of }
import ./my_duties
import ./leave
import ./board

// This fails if a user can see or change what's another's, or use what's only for staff. It finds
// each export by itself.
test "each route keeps users apart" with scenarios {
  set_time_limit(5m)
  access_test.run(play, set_up_users, [
    :shared("/_calls/reset/*"), :shared("/_calls/policy/current"), :shared("/_calls/policy/zones"),
  ])
}

// The test above lets a `:shared` route send anything. This one plays a scene twice, changing only
// a secret, and fails if any route then sends an outsider something different.
test "only a supervisor can tell what an officer's email address is" with scenarios {
  set_time_limit(5m)
  two_worlds.run(play, worlds => {
    (admin, (bo, _)) = (signed_in("admin"), invited("bo"))
    _ = worlds.secretly_either(
      owner: admin,
      outsiders: [bo, anonymous()],
      () => admin.post_call(Server.people.invite("Ann", "ann@example.com", :officer)),
      () => admin.post_call(Server.people.invite("Ann", "amy@example.com", :officer)),
    )
  })
}

test "an officer can't tell what's in the draft, even about themselves" with scenarios {
  set_time_limit(5m)
  two_worlds.run(play, worlds => {
    (admin, (ann, id)) = (signed_in("admin"), invited("ann"))
    plan(admin, id, 3, hours(6, 14))
    _ = publish_draft(admin)
    seen = Seen.of(cell_of(admin, id, 3).slot)
    _ = worlds.secretly(
      owner: admin,
      outsiders: [ann, anonymous()],
      () => admin.post_call(Server.planning.set(seen, hours(14, 22))),
    )

    // What she's told next mustn't give it away either.
    plan(admin, id, 2, hours(6, 14))
    _ = publish_draft(admin, through: march(2))
  })
}

test "an officer can't tell that a colleague has been compensated" with scenarios {
  set_time_limit(5m)
  two_worlds.run(play, worlds => {
    (admin, (ann, ann_id), (bo, bo_id)) = (signed_in("admin"), invited("ann"), invited("bo"))
    plan(admin, ann_id, 3, hours(6, 14))
    seen = Seen.of(quote_of(admin))
    _ = worlds.secretly(
      owner: ann,
      outsiders: [bo, anonymous()],
      () => admin.post_call(Server.review.publish(seen, "Cover")),
    )

    plan(admin, bo_id, 2, hours(6, 14))
    _ = publish_draft(admin, through: march(2))
  })
}

// The tests above can't make up arguments for these calls.
test "an officer who has the right arguments is still refused the planners' calls" with scenarios {
  play(() => {
    (admin, (ann, id)) = (signed_in("admin"), invited("ann"))
    plan(admin, id, 3, hours(6, 14))
    (slot, quote) = (Seen.of(cell_of(admin, id, 3).slot), Seen.of(quote_of(admin)))
    replies = [
      ann.post_call(Server.board.preview(id, march(3), none)),
      ann.post_call(Server.planning.set(slot, none)),
      ann.post_call(Server.planning.swap(slot, slot)),
      ann.post_call(Server.review.publish(quote, "")),
      ann.post_call(Server.review.discard(quote)),
      ann.post_call(Server.leave.record(id, march(9), 1, 0)),
    ]

    expect replies.all(reply => reply.status() == 403)
  })
}

// List what a lower role may use after `except`, so that a route that's added later is refused too.
const only_for_admins = """
  /_calls/policy/change /_calls/people/* except /_calls/people/list /_calls/people/invite /_calls/people/withdraw
  /_calls/people/set_disabled
  """

// Everything that an officer may use. A route that's added later has to refuse them, or be listed
// here. If it takes `db`, add it to the proofs in privacy.stet too.
const only_for_staff = """
  /_calls/* except /_calls/session /_calls/sign_out /_calls/account/me /_calls/account/sign_in
  /_calls/account/change_password /_calls/reset/send_link /_calls/reset/set_password
  /_calls/my_duties/schedule /_calls/my_duties/balance /_calls/my_duties/unseen
  /_calls/my_duties/mark_seen /_calls/policy/current /_calls/policy/zones
  /_calls/compensation/account /_calls/compensation/statement /_calls/leave/list
  """

const only_for_supervisors = """
  /_calls/people/* /_calls/review/publish /_calls/policy/change /_calls/leave/record
  /_calls/leave/strike_out
  """

// This is called for each of two officers, on one server. Each has a duty that's been published
// and one that's only drafted.
fn set_up_users(name: Str) -> Customer {
  ((officer, id), signed_out, admin) = (invited(name), invited("old-{name}").0, signed_in("admin"))
  expect signed_out.post("/_calls/sign_out", "").status() == 204
  (planner, _) = invited("planner-{name}", :planner)
  (supervisor, _) = invited("supervisor-{name}", :supervisor)
  (leaver, leaver_id) = invited("left-{name}", :supervisor)
  plan(planner, id, 3, hours(6, 14, "Post {name}"))
  _ = publish_draft(supervisor, "Reason {name}", through: march(4))
  supervisor.send(Server.leave.record(id, march(9), 1, 0))
  officer.send(Server.my_duties.mark_seen(1))
  plan(planner, id, 4, hours(6, 14, "Second post {name}"))
  _ = publish_draft(supervisor, "Second reason {name}", through: march(4))
  plan(planner, id, 5, hours(6, 14, "Draft {name}"))

  Customer {
    people: [officer],
    staff: [copy admin, copy supervisor, copy planner],  // They may see every officer's data.
    staff_only: [only_for_staff],
    refused: [
      (signed_out, "/_calls/account/me"),
      (planner, only_for_supervisors),
      (supervisor, only_for_admins),
    ],
    leavers: [(leaver, admin.new_call(Server.people.set_disabled(leaver_id, true)))],
  }
}
