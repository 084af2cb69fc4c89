import tasks
import test_tabs { css }
import unicode
import server/scenarios { TestClient, anonymous, checkpoint, wait }
import ./guesses
import ./helpers {
  accept_invitation, admitted, first_drink, give_guess, id_of, invited, mailed_code, related,
  signed_in, stays_unmailed,
}
import ./main { play }
import ./reset
import ./standings

with scenarios

test "a carer invites a relative, sends a new link, and removes them" with test_tabs {
  play(() => {
    (cara, _) = invited("cara", :carer)
    tab = cara.open_tab("/residents/{admitted(cara, "Edith")}/family")
    tab.click("Invite a relative")
    tab.type("Their name", "Ann Marsh")
    tab.type("Their email", "cara@example.com")
    tab.type("Relationship", "Daughter")
    tab.click("Invite")
    expect tab.has_text(css("dialog"), "nobody can be both staff and a relative")

    first = checkpoint()
    tab.type("Their email", "ann@example.com")
    tab.click("Invite")
    expect tab.is_visible("Daughter · ann@example.com") and tab.is_visible("Invited")
    (old_code, second) = (mailed_code("ann", first), checkpoint())
    tab.click("Change Ann Marsh")
    tab.click("Send the invitation again")
    expect anonymous().send(Server.reset.set_password(old_code, "a-password")) fails _
    _ = accept_invitation("ann", second)

    tab.click("Change Ann Marsh")
    tab.click("Remove from the family")
    tab.click("Remove")
    expect tab.count(css(".cards li")) == 0
  })
}

test "sending an invitation again doesn't undo a removal that has just been made" with test_tabs {
  play(() => {
    (manager, (cara, _)) = (signed_in("admin"), invited("cara", :carer))
    edith = admitted(manager, "Edith")
    _ = manager.send(Server.family.invite(edith, "Ann", "stranger@example.com", "Daughter"))
    tab = cara.open_tab("/residents/{edith}/family")
    tab.click("Change Ann")
    tab.set_network(:late_request(5s))
    tab.click("Send the invitation again")
    manager.send(Server.family.remove(edith, id_of(manager, "stranger")))
    wait(20s)
    expect manager.send(Server.family.list(edith)).is_empty()
    expect tab.has_text(css("body"), "They're no longer in this family.")
  })
}

test "no new link goes to someone who has accepted, is disabled, or is in another family" {
  play(() => {
    manager = signed_in("admin")
    (edith, walter) = (admitted(manager, "Edith"), admitted(manager, "Walter"))
    _ = related(manager, edith, "Ann")
    _ = manager.send(Server.family.invite(edith, "Bo", "bo@example.com", "Son"))
    (ann_id, bo_id) = (id_of(manager, "ann"), id_of(manager, "bo"))
    expect manager.send(Server.family.invite_again(edith, ann_id)) fails e
      and e.message == "They've already accepted their invitation."
    expect manager.send(Server.family.invite_again(walter, bo_id)) fails e
      and e.message == "They're no longer in this family."

    manager.send(Server.people.set_disabled(bo_id, true))
    expect manager.send(Server.family.invite_again(edith, bo_id)) fails e
      and e.message.contains("That account is disabled.")
  })
}

type Parting = removed | accepted_and_removed | withdrawn

// This finds the menu's items by itself, so it covers one that's added later.
test "nothing in a relative's menu brings them back, if it's pressed as they go" with test_tabs {
  play(() => {
    (manager, (cara, _)) = (signed_in("admin"), invited("cara", :carer))
    (edith, since) = (admitted(manager, "Edith"), checkpoint())
    _ = manager.send(Server.family.invite(edith, "Ann", "ann@example.com", "Daughter"))
    (ann_id, code) = (id_of(manager, "ann"), mailed_code("ann", since))

    tab = cara.open_tab("/residents/{edith}/family")
    tab.click("Change Ann")
    items = tab.texts(css("[role=menuitem]"))
    expect items.size >= 2
    tab.set_network(:late_request(5s))
    tab.click(items[each(0..items.size)])
    if tab.is_visible("Remove") { tab.click("Remove") }

    parting = each(Parting.all)
    if parting is :accepted_and_removed {
      anonymous().send(Server.reset.set_password(code, "a-password"))
    }

    if parting is :withdrawn {
      manager.send(Server.people.withdraw(ann_id))
    } else {
      manager.send(Server.family.remove(edith, ann_id))
    }

    (accounts, gone) = (manager.send(Server.people.list()), checkpoint())
    wait(20s)
    expect manager.send(Server.family.list(edith)).is_empty()
    expect manager.send(Server.people.list()) == accounts
    expect gone.outgoing_calls("MAIL ann@example.com").is_empty()
  })
}

test "a relative of two residents has one account, and keeps its name" {
  play(() => {
    manager = signed_in("admin")
    (edith, walter) = (admitted(manager, "Edith"), admitted(manager, "Walter"))
    _ = related(manager, edith, "Ann", "Daughter")
    again = Server.family.invite(walter, "Annie", "ANN@example.com", "Niece")
    expect manager.send(again) == :added("Ann")
    expect manager.send(Server.family.list(edith)).map(it => it.relationship) == ["Daughter"]
    expect manager.send(Server.family.list(walter)).map(it => it.relationship) == ["Niece"]

    manager.send(Server.people.set_disabled(id_of(manager, "ann"), true))
    expect manager.send(again) fails e and e.message == already_there("Ann")
    third = Server.family.invite(admitted(manager, "Fred"), "Annie", "ANN@example.com", "Niece")
    expect manager.send(third) fails e and e.message.contains("That account is disabled.")
  })
}

fn family_of(staff: TestClient, resident_id: Str) -> List<Text> {
  staff.send(Server.family.list(resident_id)).map(it => "{it.name}, {it.relationship}")
}

fn already_there(name: Str) -> Text {
  "{name} is already in this family, with that address. Each relative needs their own."
}

test "Bob can't be invited at Ann's address, but she can join Fred's family or come back"
    with test_tabs {
  play(() => {
    (manager, first) = (signed_in("admin"), checkpoint())
    (edith, fred) = (admitted(manager, "Edith Marsh"), admitted(manager, "Fred Cole"))
    _ = manager.send(Server.family.invite(edith, "Ann Marsh", "marshes@example.com", "Daughter"))
    give_guess(accept_invitation("marshes", first), edith, first_drink, "Tea")
    (ann_id, sheet) = (id_of(manager, "marshes"), manager.open_tab("/residents/{edith}"))

    tab = manager.open_tab("/residents/{edith}/family")
    typing = [
      ("Their name", "Bob Marsh"), ("Their email", "Marshes@Example.com"),
      ("Relationship", "Son-in-law"),
    ]
    for is_disabled in [false, true] {
      manager.send(Server.people.set_disabled(ann_id, is_disabled))
      since = checkpoint()
      tab.click("Invite a relative")
      for (label, text) in typing { tab.type(label, text) }
      tab.click("Invite")
      expect tab.has_text(css("dialog"), already_there("Ann Marsh")) and stays_unmailed(since)
      for (label, text) in typing { expect tab.value(label) == text }
      tab.click("Cancel")
      sheet.reload()
      expect sheet.texts(css(".source")) == ["Ann Marsh (Daughter), nothing to compare yet"]
    }

    manager.send(Server.people.set_disabled(ann_id, false))
    _ = manager.send(Server.family.invite(fred, "Ann Marsh", "marshes@example.com", "Niece"))
    expect manager.send(Server.family.list(fred)).map(it => it.relationship) == ["Niece"]
    expect manager.send(Server.family.list(edith)).map(it => it.relationship) == ["Daughter"]

    manager.send(Server.family.remove(edith, ann_id))
    _ = manager.send(Server.family.invite(edith, "Ann", "marshes@example.com", "Stepdaughter"))
    sheet.reload()
    expect sheet.texts(css(".guess :is(b, .source)"))
      == ["Tea", "Ann Marsh (Stepdaughter), nothing to compare yet"]
  })
}

test "Dan can't be invited at the address of Cara, who hasn't accepted, and her link still works" {
  play(() => {
    (manager, first) = (signed_in("admin"), checkpoint())
    edith = admitted(manager, "Edith Marsh")
    _ = manager.send(Server.family.invite(edith, "Cara", "cara@example.com", "Niece"))
    (code, since) = (mailed_code("cara", first), checkpoint())
    expect manager.send(Server.family.invite(edith, "Dan", "cara@example.com", "Nephew")) fails e
      and e.message == already_there("Cara")
    expect stays_unmailed(since)
    expect family_of(manager, edith) == ["Cara, Niece"]
    anonymous().send(Server.reset.set_password(code, "a-password"))
  })
}

test "until someone accepts, the latest invitation gives their name and their only link" {
  play(() => {
    (manager, first) = (signed_in("admin"), checkpoint())
    (edith, fred) = (admitted(manager, "Edith"), admitted(manager, "Fred"))
    _ = manager.send(Server.family.invite(edith, "Cara", "cara@example.com", "Niece"))
    (old_code, second) = (mailed_code("cara", first), checkpoint())
    _ = manager.send(Server.family.invite(fred, "Dan", "cara@example.com", "Nephew"))
    expect family_of(manager, edith) == ["Dan, Niece"]
    expect family_of(manager, fred) == ["Dan, Nephew"]

    expect anonymous().send(Server.reset.set_password(old_code, "a-password")) fails e
      and e.message == "This link has been used or has expired."
    dan = accept_invitation("cara", second)
    forms = dan.send(Server.guesses.my_residents()).map(id => dan.send(Server.guesses.form(id)))
    expect forms.map(it => it.name) == ["Edith", "Fred"]
  })
}

// Ways to write two addresses.
table Spelling | text: Str                | owner: Str {
  ann          | "ann@example.com"        | "ann@example.com"
  ann_loudly   | "ANN@Example.COM"        | "ann@example.com"
  zoe          | "zoë@example.com"        | "zoë@example.com"
  zoe_loudly   | "ZOË@example.com"        | "zoë@example.com"
  zoe_in_parts | "zoe\u{308}@example.com" | "zoë@example.com"
}

type Move = invite(Spelling, is_for_fred: Bool) | remove_first | toggle_first

test "an invitation adds one new person to a family, or else changes nothing" (
  has_ann_accepted: Bool,
  moves: [Move; 8],
) {
  set_time_limit(2m)
  play(() => {
    manager = signed_in("admin")
    (edith, fred) = (admitted(manager, "Edith"), admitted(manager, "Fred"))
    if has_ann_accepted { _ = related(manager, edith, "Ann") }
    for i, move in moves {
      first = manager.send(Server.family.list(edith)).first().map(it => copy it)
      match move {
        :invite(spelling, is_for_fred) =>
          check_invitation(manager, if is_for_fred { fred } else { edith }, spelling, i)
        :remove_first => if first is some(it) { manager.send(Server.family.remove(edith, it.id)) }
        :toggle_first => if first is some(it) {
          manager.send(Server.people.set_disabled(it.id, not it.is_disabled))
        }
      }
    }
  })
}

fn check_invitation(manager: TestClient, resident_id: Str, spelling: Spelling, number: Int) {
  wait(5s)  // for earlier mail to go
  (listing, since) = (Server.family.list(resident_id), checkpoint())
  (before, accounts) = (manager.send(listing), manager.send(Server.people.list()))
  call = Server.family.invite(resident_id, "Name {number}", spelling.text, "Cousin {number}")
  if before.first_where(it => unicode.name_key(it.email) == spelling.owner) is some(member) {
    expect manager.send(call) fails e and e.message == already_there(member.name)
  } else if accounts.any(it => unicode.name_key(it.email) == spelling.owner and it.is_disabled) {
    expect manager.send(call) fails e and e.message.contains("That account is disabled.")
  } else {
    _ = manager.send(call)
    after = manager.send(listing)
    expect before.all(it => after.has(it))
    expect after
        .filter(it => not before.has(it))
        .map(it => "{unicode.name_key(it.email)}, {it.relationship}")
      == ["{spelling.owner}, Cousin {number}"]
    return
  }

  expect manager.send(listing) == before and manager.send(Server.people.list()) == accounts
  expect stays_unmailed(since)
}

test "of two people who are invited at one address at once, one joins and one is refused" {
  play(() => {
    (manager, (cara, _)) = (signed_in("admin"), invited("cara", :carer))
    edith = admitted(manager, "Edith")
    simulate(only: [], () => {
      replies = tasks.map_index(2, i => if i == 0 {
        manager.post_call(Server.family.invite(edith, "Ann", "marshes@example.com", "Daughter"))
      } else {
        cara.post_call(Server.family.invite(edith, "Bob", "marshes@example.com", "Son"))
      })

      winner = replies.find_where(reply => reply.status() == 200) else panic("both were refused")
      (name, relationship) = if winner == 0 { ("Ann", "Daughter") } else { ("Bob", "Son") }
      expect replies[1 - winner].contains(already_there(name))
      expect family_of(manager, edith) == ["{name}, {relationship}"]
    })
  })
}

test "withdrawing an invitation takes that relative out of the family" {
  play(() => {
    manager = signed_in("admin")
    edith = admitted(manager, "Edith")
    _ = manager.send(Server.family.invite(edith, "Ann", "ann@example.com", "Daughter"))
    manager.send(Server.people.withdraw(id_of(manager, "ann")))
    expect manager.send(Server.family.list(edith)).is_empty()
    expect manager.send(Server.standings.of_resident(edith)).relatives.is_empty()
  })
}

test "a relative can't see or change any family, even their own" {
  play(() => {
    manager = signed_in("admin")
    edith = admitted(manager, "Edith")
    ann = related(manager, edith, "Ann")
    expect ann.send(Server.family.list(edith)) fails e and e.kind is :forbidden
    expect ann.send(Server.family.invite(edith, "Me", "me@example.com", "Son")) fails e
      and e.kind is :forbidden
    expect ann.send(Server.family.remove(edith, id_of(manager, "ann"))) fails e
      and e.kind is :forbidden
  })
}
