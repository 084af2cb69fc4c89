import tasks
import test_tabs
import server/scenarios { checkpoint }
import ./family
import ./helpers {
  accept_invitation, admitted, edith_and_ann, first_drink, give_guess, id_of, invited, signed_in,
}
import ./main { play }
import ./people
import ./roles { Role }

test "a manager invites a carer, promotes them, demotes them, and disables them"
    with scenarios, test_tabs {
  play(() => {
    (office, since) = (signed_in("admin").open_tab("/account"), checkpoint())
    office.click("People")
    office.click("Invite staff")
    office.type("Their name", "ann")
    office.type("Their email", "ann@example.com")
    office.click("Invite")
    expect office.is_visible("Invited")

    ann = accept_invitation("ann", since)
    expect ann.send(Server.people.list()).size == 2
    for role in [Role.manager, Role.carer] {
      office.click("Change ann@example.com")
      office.click("Make a {role.name}")
      expect ann.send(Server.account.me()).role == role
    }

    office.click("Change ann@example.com")
    office.click("Stop them signing in")
    expect ann.send(Server.people.list()) fails e and e.kind is :signed_out
  })
}

test "nobody goes from staff to relative or back, by a new role or a second invitation"
    with scenarios {
  play(() => {
    (manager, (_, carer_id), (_, relative_id)) =
      (signed_in("admin"), invited("cara", :carer), invited("ann"))
    manager.send(Server.people.invite("dev", "dev@example.com", :carer))
    manager.send(Server.people.invite("bo", "bo@example.com", :relative))
    crossing = each(
      Server.people.set_role(carer_id, :relative),
      Server.people.set_role(relative_id, :carer),
      Server.people.invite("dev", "Dev@example.com", :relative),
      Server.people.invite("bo", "bo@example.com", :carer),
    )
    expect manager.send(crossing) fails e and e.message.contains("nobody can be both")
  })
}

test "a relative stays a relative after leaving their family, and staff can't join one"
    with scenarios {
  play(() => {
    (manager, edith, ann) = edith_and_ann()
    ann_id = id_of(manager, "ann")
    if each(true, false) { give_guess(ann, edith, first_drink, "Tea") }
    manager.send(Server.family.remove(edith, ann_id))
    manager.send(Server.people.invite("dev", "dev@example.com", :carer))
    expect manager.send(Server.people.set_role(ann_id, :manager)) fails e
      and e.message.contains("nobody can be both")
    for email in ["admin@example.com", "DEV@example.com"] {
      expect manager.send(Server.family.invite(edith, "Me", email, "Son")) fails e
        and e.message.contains("nobody can be both")
    }
  })
}

test "of two invitations to one address at once, as staff and as family, one is refused"
    with scenarios {
  play(() => {
    manager = signed_in("admin")
    edith = admitted(manager, "Edith")
    simulate(only: [], () => {
      replies = tasks.map_index(2, i => if i == 0 {
        manager.post_call(Server.people.invite("Dev", "dev@example.com", :carer))
      } else {
        manager.post_call(Server.family.invite(edith, "Dev", "dev@example.com", "Son"))
      })

      expect replies.count(reply => reply.status() == 200) == 1
      expect replies.count(reply => reply.contains("nobody can be both")) == 1
      is_staff = manager.send(Server.people.list()).any(it => it.role is :carer)
      expect manager.send(Server.family.list(edith)).size == if is_staff { 0 } else { 1 }
    })
  })
}

test "staff can't give a role, or change their equals or a manager" with scenarios {
  play(() => {
    ((ann, _), _) = (invited("ann", :carer), invited("bo", :carer))
    inviting = Server.people.invite("cy", "cy@example.com", :carer)
    expect ann.send(inviting) fails e and e.kind is :forbidden
    for person in ann.send(Server.people.list()) {
      expect ann.send(Server.people.set_disabled(person.id, true)) fails e and e.kind is :forbidden
    }
  })
}

test "a manager can disable another, even the first, but not themselves" with scenarios {
  play(() => {
    ((ann, ann_id), first) = (invited("ann", :manager), signed_in("admin"))
    ann.send(Server.people.set_disabled(id_of(ann, "admin"), true))
    expect first.send(Server.people.list()) fails e and e.kind is :signed_out
    expect ann.send(Server.people.set_disabled(ann_id, true)) fails e and e.kind is :forbidden
  })
}
