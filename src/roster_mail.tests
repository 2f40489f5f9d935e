import server/scenarios { checkpoint, wait }
import ./decisions
import ./helpers {
  Week, account_for, ask_for, fates, friday_off, hours, invited, march, plan, play, publish_draft,
  signed_in, terms_of, week_of_earlies,
}
import ./people
import ./recall

test "publication mails each affected officer once, and drafting mails nobody" with scenarios {
  play(() => {
    (admin, ann, bo) = (signed_in("admin"), invited("Ann").1, invited("Bo").1)
    since = checkpoint()
    plan(admin, ann, 3, hours(6, 14, "Custody"))
    plan(admin, ann, 4, hours(6, 14))
    plan(admin, bo, 20, hours(6, 14))
    wait(1m)
    expect since.outgoing_calls("MAIL").is_empty()

    _ = publish_draft(admin, through: march(4))
    wait(1m)
    sent = since.outgoing_calls("MAIL ann@example.com")
    expect sent.size == 1 and since.outgoing_calls("MAIL").size == 1
    expect sent[0].contains("https://app.example/duties") and not sent[0].contains("Custody")
    expect sent[0].body.starts_with("Your duties have changed.")
  })
}

test "a grant or a refusal mails its officer a link, and no details" with scenarios {
  play(() => {
    Week { sam, ann, ann_id, .. } = week_of_earlies()
    wait(1m)
    since = checkpoint()
    ask_for(ann, 4)
    sam.send(
      each(
        Server.decisions.grant(ann_id, march(4), 1, 0, "Match day"),
        Server.decisions.decline(ann_id, march(4), 1, 0, "Match day"),
      )
    )

    wait(1m)
    sent = since.outgoing_calls("MAIL ann@example.com")
    expect sent.size == 1 and since.outgoing_calls("MAIL").size == 1
    expect sent[0].body.lines().filter(line => not line.is_blank()) == [
      "A supervisor has answered your request for time off. See what they said:",
      "https://app.example/time-off/{ann_id}",
    ]
  })
}

test "someone who is disabled is recalled and answered, but isn't mailed" with scenarios {
  play(() => {
    Week { sam, ann, ann_id, .. } = friday_off(:last(180))
    ask_for(ann, 6)
    wait(1m)
    since = checkpoint()
    sam.send(Server.people.set_disabled(ann_id, true))
    terms = terms_of(sam, ann_id, 5)
    expect terms.value.minutes == 45
    sam.send(Server.recall.publish(terms, ""))
    sam.send(Server.decisions.decline(ann_id, march(6), 1, 0, ""))

    account = account_for(sam, ann_id)
    expect account.earned == 20 * 60 + 45 and account.taken == 0
    expect fates(sam, ann_id) == [(6, :declined), (5, :recalled)]
    wait(1m)
    expect since.outgoing_calls("MAIL").is_empty()
  })
}
