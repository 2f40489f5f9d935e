import calls { Edit, Seen }
import server/access_test { Customer }
import server/scenarios { Reply, TestClient, anonymous, checkpoint, wait }
import server/two_worlds
import ./board
import ./decisions
import ./draft { Slot }
import ./helpers {
  ask_for, cell_of, grant_to, hours, invited, march, own_duty, plan, play, publish_draft, quote_of,
  signed_in, terms_of,
}
import ./leave
import ./my_duties
import ./people
import ./planning
import ./policy { Terms, Waiting }
import ./proposal { Quote }
import ./recall
import ./requests
import ./review

// This fails if a user can see or change what's another's, or use what's only for staff. It finds
// each export by itself.
test "each route keeps users apart" with scenarios {
  set_time_limit(5m)
  access_test.run(play, set_up_users, [
    :shared("/_calls/reset/*"), :shared("/_calls/policy/current"), :shared("/_calls/policy/zones"),
    :shared("/_calls/amendments/list"),
  ])
}

// The test above lets a `:shared` route send anything. This one plays a scene twice, changing only
// a secret, and fails if any route then sends an outsider something different.
test "only a supervisor can tell what an officer's email address is" with scenarios {
  set_time_limit(5m)
  two_worlds.run(play, worlds => {
    (admin, (bo, _)) = (signed_in("admin"), invited("bo"))
    _ = worlds.secretly_either(
      owner: admin,
      outsiders: [bo, anonymous()],
      () => admin.post_call(Server.people.invite("Ann", "ann@example.com", :officer)),
      () => admin.post_call(Server.people.invite("Ann", "amy@example.com", :officer)),
    )
  })
}

test "an officer can't tell what's in the draft, even about themselves" with scenarios {
  set_time_limit(5m)
  two_worlds.run(play, worlds => {
    (admin, (ann, id)) = (signed_in("admin"), invited("ann"))
    plan(admin, id, 3, hours(6, 14))
    _ = publish_draft(admin)
    guesses = guesses_about(admin, id)
    _ = worlds.secretly(
      owner: admin,
      outsiders: [ann, anonymous()],
      () => admin.post_call(Server.planning.set(guesses.slot, hours(14, 22))),
    )

    _ = staff_calls(ann, guesses)
    ask_for(ann, 3, :last(60))

    // What she's told next mustn't give it away either.
    plan(admin, id, 2, hours(6, 14))
    _ = publish_draft(admin, through: march(2))
  })
}

test "an officer can't tell that a colleague has been compensated" with scenarios {
  set_time_limit(5m)
  two_worlds.run(play, worlds => {
    (admin, (ann, ann_id), (bo, bo_id)) = (signed_in("admin"), invited("ann"), invited("bo"))
    plan(admin, ann_id, 3, hours(6, 14))
    guesses = guesses_about(admin, ann_id)
    _ = worlds.secretly(
      owner: ann,
      outsiders: [bo, anonymous()],
      () => admin.post_call(Server.review.publish(guesses.quote, "Cover")),
    )

    _ = staff_calls(bo, guesses)
    plan(admin, bo_id, 2, hours(6, 14))
    _ = publish_draft(admin, through: march(2))
  })
}

test "an officer can't tell that a colleague has taken time off, or had it struck out"
    with scenarios {
  set_time_limit(5m)
  is_struck_out = each(false, true)
  two_worlds.run(play, worlds => {
    (admin, (ann, ann_id), (bo, bo_id)) = (signed_in("admin"), invited("ann"), invited("bo"))
    for id in [copy ann_id, copy bo_id] { plan(admin, id, 1, hours(10, 18)) }
    _ = publish_draft(admin)
    wait(1h)
    recording = Server.leave.record(ann_id, march(1), 4, 0)
    if is_struck_out { admin.send(recording) }
    guesses = guesses_about(admin, ann_id)
    _ = worlds.secretly(
      owner: ann,
      outsiders: [bo, anonymous()],
      () => admin.post_call(
        if is_struck_out { Server.leave.strike_out(ann_id, 1) } else { recording }
      ),
    )

    _ = staff_calls(bo, guesses)

    // Nor from the number of his own, on the same day.
    admin.send(Server.leave.record(bo_id, march(1), 1, 0))
  })
}

test "an officer can't tell that a colleague has asked for time off, been granted it or recalled"
    with scenarios {
  set_time_limit(5m)
  stage = each("asked", "granted", "recalled")
  two_worlds.run(play, worlds => {
    (admin, (ann, ann_id), (bo, bo_id)) = (signed_in("admin"), invited("ann"), invited("bo"))
    for id in [copy ann_id, copy bo_id] { plan(admin, id, 3, hours(6, 14)) }
    _ = publish_draft(admin)
    var secret = ann.new_call(Server.requests.ask(own_duty(3), :last(60)))
    if stage != "asked" {
      _ = secret.send()
      secret = admin.new_call(Server.decisions.grant(ann_id, march(3), 1, 0, ""))
    }

    if stage == "recalled" {
      _ = secret.send()
      secret = admin.new_call(Server.recall.publish(terms_of(admin, ann_id, 3), ""))
    }

    guesses = guesses_about(admin, ann_id)
    _ = worlds.secretly(owner: ann, outsiders: [bo, anonymous()], () => secret.send())
    _ = staff_calls(bo, guesses)

    // Nor from his own request, for the same day.
    ask_for(bo, 3, :last(60))
  })
}

test "an officer who has the right arguments is still refused the staff's calls" with scenarios {
  play(() => {
    (admin, (ann, id)) = (signed_in("admin"), invited("ann"))
    plan(admin, id, 3, hours(6, 14))
    expect staff_calls(ann, guesses_about(admin, id)).all(reply => reply.status() == 403)
  })
}

// The arguments that would work for a supervisor, about one officer's 3 March.
data Guesses {
  officer_id: Text,
  slot: Seen<Slot>,
  quote: Seen<Quote>,
  terms: Edit<Terms>,
  waiting: Seen<Waiting>,
}

fn guesses_about(admin: TestClient, officer_id: Str) -> Guesses {
  terms = copy admin.send(Server.policy.current()).terms
  Guesses {
    officer_id,
    slot: Seen.of(cell_of(admin, officer_id, 3).slot),
    quote: Seen.of(quote_of(admin)),
    terms: Edit.of(terms, Terms { ..terms, zone: "Europe/Oslo", rest_hours: 24 }),
    waiting: Seen.of(Waiting {
      scale: terms.scale,
      applies_at: march(8).start_of_day(),
      applies: "",
    }),
  }
}

// The generated tests can't make up arguments for these calls.
fn staff_calls(officer: TestClient, guesses: Guesses) -> List<Reply> {
  Guesses { officer_id, slot, quote, terms, waiting } = guesses
  recalling = recall.Terms {
    officer_id,
    day: march(3),
    number: 1,
    shift: hours(6, 14),
    minutes: 240,
  }

  [
    officer.post_call(Server.board.preview(officer_id, march(3), none)),
    officer.post_call(Server.planning.set(slot, none)),
    officer.post_call(Server.planning.swap(slot, slot)),
    officer.post_call(Server.review.publish(quote, "")),
    officer.post_call(Server.review.discard(quote)),
    officer.post_call(Server.policy.change(terms)),
    officer.post_call(Server.policy.withdraw_scale(waiting)),
    officer.post_call(Server.leave.record(officer_id, march(1), 1, 0)),
    officer.post_call(Server.leave.strike_out(officer_id, 1)),
    officer.post_call(Server.decisions.grant(officer_id, march(3), 1, 0, "")),
    officer.post_call(Server.decisions.decline(officer_id, march(3), 1, 0, "")),
    officer.post_call(Server.decisions.strike_out(officer_id, march(3), 1)),
    officer.post_call(Server.recall.offer(officer_id, march(3), 1)),
    officer.post_call(Server.recall.publish(Seen.of(recalling), "")),
  ]
}

// List what a lower role may use after `except`, so that a route that's added later is refused too.
const only_for_admins = """
  /_calls/policy/change /_calls/policy/withdraw_scale /_calls/people/* except /_calls/people/list
  /_calls/people/invite /_calls/people/withdraw /_calls/people/set_disabled
  """

// Everything that an officer may use. A route that's added later has to refuse them, or be listed
// here. If it takes `db`, add it to the proofs in privacy.stet too.
const only_for_staff = """
  /_calls/* except /_calls/session /_calls/sign_out /_calls/account/me /_calls/account/sign_in
  /_calls/account/change_password /_calls/reset/send_link /_calls/reset/set_password
  /_calls/my_duties/schedule /_calls/my_duties/balance /_calls/my_duties/unseen
  /_calls/my_duties/mark_seen /_calls/policy/current /_calls/policy/zones
  /_calls/compensation/account /_calls/compensation/statement /_calls/leave/list
  /_calls/amendments/list /_calls/requests/list /_calls/requests/ask /_calls/requests/withdraw
  /_calls/requests/give_back
  """

const only_for_supervisors = """
  /_calls/people/* /_calls/review/publish /_calls/policy/change /_calls/leave/record
  /_calls/leave/strike_out /_calls/policy/withdraw_scale /_calls/decisions/grant
  /_calls/decisions/decline /_calls/decisions/strike_out /_calls/recall/*
  """

// This is called for each of two officers, on one server. Each has a duty that has started, two
// that are to come, and one that's only drafted, with time off at each stage.
fn set_up_users(name: Str) -> Customer {
  ((officer, id), signed_out, admin) = (invited(name), invited("old-{name}").0, signed_in("admin"))
  expect signed_out.post("/_calls/sign_out", "").status() == 204
  (planner, _) = invited("planner-{name}", :planner)
  (supervisor, _) = invited("supervisor-{name}", :supervisor)
  (leaver, leaver_id) = invited("left-{name}", :supervisor)
  plan(planner, id, 3, hours(6, 14, "Post {name}"))
  next_hour = Moment.from_ms(checkpoint().at).round_down(1h) + 1h
  start = (next_hour - march(1).start_of_day()) / 1h
  plan(planner, id, 1, hours(start, start + 8))
  _ = publish_draft(supervisor, "Reason {name}", through: march(4))
  ask_for(officer, 1, :first(1), shift: hours(start, start + 8))
  grant_to(supervisor, id, 1)
  ask_for(officer, 3, shift: hours(6, 14, "Post {name}"))
  grant_to(supervisor, id, 3)
  wait(1h + 1m)
  supervisor.send(Server.decisions.strike_out(id, march(1), 1))
  supervisor.send(Server.leave.record(id, march(1), 1, 0))
  officer.send(Server.my_duties.mark_seen(1))
  plan(planner, id, 4, hours(6, 14, "Second post {name}"))
  _ = publish_draft(supervisor, "Second reason {name}", through: march(4))
  ask_for(officer, 4, :first(60), shift: hours(6, 14, "Second post {name}"))
  plan(planner, id, 5, hours(6, 14, "Draft {name}"))

  Customer {
    people: [officer],
    staff: [copy admin, copy supervisor, copy planner],  // They may see every officer's data.
    staff_only: [only_for_staff],
    refused: [
      (signed_out, "/_calls/account/me"),
      (planner, only_for_supervisors),
      (supervisor, only_for_admins),
    ],
    leavers: [(leaver, admin.new_call(Server.people.set_disabled(leaver_id, true)))],
  }
}
