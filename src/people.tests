import test_tabs { open_tab }
import server/scenarios { TestClient, anonymous, checkpoint }
import ./helpers { invited, id_of, listed, mailed_code, play, signed_in }
import ./people
import ./reset

test "an admin invites someone as a supervisor, demotes them, and disables them"
    with scenarios, test_tabs {
  play(() => {
    (office, since) = (signed_in("admin").open_tab("/account"), checkpoint())
    office.click("People")
    office.click("Invite someone")
    office.type("Their name", "ann")
    office.type("Their email", "ann@example.com")
    office.type("Their role", "Supervisor")
    office.click("Send invitation")
    anonymous().send(Server.reset.set_password(mailed_code("ann", since), "a-password"))

    ann = signed_in("ann")
    expect ann.send(Server.people.list()).size == 2
    office.click("Manage ann")
    office.click("Make officer")
    expect ann.send(Server.people.list()) fails e and e.kind is :forbidden
    office.click("Manage ann")
    office.click("Disable")
    expect ann.send(Server.people.list()) fails e and e.kind is :signed_out
  })
}

test "a supervisor can't give a role, or change their equals or an admin" with scenarios {
  play(() => {
    ((ann, _), _) = (invited("ann", :supervisor), invited("bo", :supervisor))
    inviting = Server.people.invite("cy", "cy@example.com", :supervisor)
    expect ann.send(inviting) fails e and e.kind is :forbidden
    for person in ann.send(Server.people.list()) {
      expect ann.send(Server.people.set_disabled(person.id, true)) fails e and e.kind is :forbidden
    }
  })
}

test "only an admin changes someone's role by inviting them again" with scenarios {
  play(() => {
    (admin, (sam, _)) = (signed_in("admin"), invited("sam", :supervisor))
    admin.send(Server.people.invite("Pat", "pat@example.com", :planner))
    as_officer = Server.people.invite("Pat", "pat@example.com", :officer)
    expect sam.send(as_officer) fails e and e.kind is :forbidden
    expect listed(admin, "pat").role is :planner

    admin.send(as_officer)
    expect listed(admin, "pat").role is :officer
    sam.send(as_officer)
  })
}

test "an admin can disable another, even the first, but not themselves" with scenarios {
  play(() => {
    ((ann, ann_id), first) = (invited("ann", :admin), signed_in("admin"))
    ann.send(Server.people.set_disabled(id_of(ann, "admin"), true))
    expect first.send(Server.people.list()) fails e and e.kind is :signed_out
    expect ann.send(Server.people.set_disabled(ann_id, true)) fails e and e.kind is :forbidden
  })
}
