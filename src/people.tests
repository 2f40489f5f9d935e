import test_tabs { open_tab }
import server/scenarios { TestClient, anonymous, checkpoint }
import ./board
import ./compensation
import ./helpers {
  hours, invited, id_of, listed, mailed_code, plan, play, publish_draft, signed_in,
}
import ./people
import ./reset

with scenarios

test "an admin invites someone as a supervisor, demotes them, and disables them" with test_tabs {
  play(() => {
    (office, since) = (signed_in("admin").open_tab("/account"), checkpoint())
    office.click("People")
    office.click("Invite someone")
    office.type("Their name", "ann")
    office.type("Their email", "ann@example.com")
    office.type("Their role", "Supervisor")
    office.click("Send invitation")
    anonymous().send(Server.reset.set_password(mailed_code("ann", since), "a-password"))

    ann = signed_in("ann")
    expect ann.send(Server.people.list()).size == 2
    office.click("Manage ann")
    office.click("Make officer")
    expect ann.send(Server.people.list()) fails e and e.kind is :forbidden
    office.click("Manage ann")
    office.click("Disable")
    expect ann.send(Server.people.list()) fails e and e.kind is :signed_out
  })
}

test "a supervisor can't give a role, or change their equals or an admin" {
  play(() => {
    ((ann, _), _) = (invited("ann", :supervisor), invited("bo", :supervisor))
    inviting = Server.people.invite("cy", "cy@example.com", :supervisor)
    expect ann.send(inviting) fails e and e.kind is :forbidden
    for person in ann.send(Server.people.list()) {
      expect ann.send(Server.people.set_disabled(person.id, true)) fails e and e.kind is :forbidden
    }
  })
}

test "only an admin changes someone's role by inviting them again" {
  play(() => {
    (admin, (sam, _)) = (signed_in("admin"), invited("sam", :supervisor))
    admin.send(Server.people.invite("Pat", "pat@example.com", :planner))
    as_officer = Server.people.invite("Pat", "pat@example.com", :officer)
    expect sam.send(as_officer) fails e and e.kind is :forbidden
    expect listed(admin, "pat").role is :planner

    admin.send(as_officer)
    expect listed(admin, "pat").role is :officer
    sam.send(as_officer)
  })
}

test "an admin can disable another, even the first, but not themselves" {
  play(() => {
    ((ann, ann_id), first) = (invited("ann", :admin), signed_in("admin"))
    ann.send(Server.people.set_disabled(id_of(ann, "admin"), true))
    expect first.send(Server.people.list()) fails e and e.kind is :signed_out
    expect ann.send(Server.people.set_disabled(ann_id, true)) fails e and e.kind is :forbidden
  })
}

// ## Inviting someone who is already on the roster (rule 11)

test "an invitation isn't withdrawn from under a duty" {
  play(() => {
    admin = signed_in("admin")
    admin.send(Server.people.invite("Ann", "ann@example.com", :officer))
    ann = copy admin.send(Server.board.week(none)).rows[0].id
    plan(admin, ann, 3, hours(6, 14))
    expect admin.send(Server.people.withdraw(ann)) fails e and e.message.contains("disable them")
    plan(admin, ann, 3, none)
    admin.send(Server.people.withdraw(ann))
    expect admin.send(Server.board.week(none)).rows.is_empty()
  })
}

test "inviting an address again doesn't put its duties and time off under another name" {
  play(() => {
    admin = signed_in("admin")
    for name in ["Jo Smiht", "Jo Smith"] {
      admin.send(Server.people.invite(name, "j.smith@example.com", :officer))
    }

    jo = copy admin.send(Server.board.week(none)).rows[0].id
    plan(admin, jo, 3, hours(6, 14))
    stage = each("drafted", "published", "cancelled")
    if stage != "drafted" { _ = publish_draft(admin) }
    if stage == "cancelled" {
      plan(admin, jo, 3, none)
      _ = publish_draft(admin)
    }

    expect admin.send(Server.people.invite("Jim Smith", "J.Smith@example.com", :officer)) fails e
      and e.message.contains("Jo Smith")
    for name in ["Jo Smith", "jo  smith "] {
      admin.send(Server.people.invite(name, "j.smith@example.com", :officer))
    }

    expect admin.send(Server.board.week(none)).rows.map(row => row.name) == ["Jo Smith"]
  })
}

test "withdrawing an invitation can't take away what's been earned" {
  play(() => {
    admin = signed_in("admin")
    admin.send(Server.people.invite("Ann", "ann@example.com", :officer))
    id = copy admin.send(Server.compensation.ledger())[0].id
    for shift in [some(hours(6, 14)), none] {
      plan(admin, id, 3, shift)
      _ = publish_draft(admin)
    }

    expect admin.send(Server.people.withdraw(id)) fails e and e.message.contains("disable them")
    admin.send(Server.people.set_disabled(id, true))
    expect admin.send(Server.compensation.ledger()).map(it => it.earned) == [480]
  })
}
