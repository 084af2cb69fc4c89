import test_tabs { css }
import server/scenarios { anonymous, checkpoint, wait }
import ./family
import ./helpers {
  admitted, edith_and_ann, id_of, invited, marsh_family, music, only_email, record_answer, related,
  sheet_line, signed_in, told, waking, washing,
}
import ./main { play }
import ./reminders

with scenarios

expect short_name(Profile { name: " Edith Marsh", known_as: each(" ", "\u{200B}") }) == "Edith"
expect short_name(Profile { name: "Edith Marsh", known_as: "Mrs Marsh" }) == "Mrs Marsh"

test "a title is never all that a resident is called" {
  for name in ["Mrs Edith Marsh", "MRS MARSH", "Dr. Fred Cole", "Sister Mary"] {
    expect short_name(Profile { name }) == name
  }

  expect short_name(Profile { name: "Missy Cole" }) == "Missy"
  expect short_name(Profile { name: "Captain Tom Pike" }) == "Captain"
  expect short_name(Profile { name: "Mrs Edith Marsh", known_as: "Edie" }) == "Edie"
}

// A name may be pasted in with any of these between its words, or at its ends.
const gaps: [Text] = [" ", "  ", "\t", "\u{A0}"]

test "each title keeps the whole name, however it's written, and no word that's only like one does" (
  capitals: [Bool; 6],
) {
  for listed in "mr mrs miss ms mx dr prof rev sir dame lord lady sister father".words() {
    var title: Text = ""
    for i in 0..listed.size {
      title.add(if capitals[i] { listed[i..=i].upper_ascii() } else { listed[i..=i] })
    }

    for gap in gaps {
      for (first, is_title) in [
        ("{title}", true),
        ("{title}.", true),
        ("{title}y", false),
        ("A{title}", false),
      ] {
        name: Text = "{first}{gap}Lord{gap}Marsh"
        expect short_name(Profile { name: "{gap}{name}{gap}" })
          == if is_title { name } else { first }
        expect short_name(Profile { name, known_as: "{gap}{title}" }) == title
      }
    }
  }
}

test "Mrs Edith Marsh is called that on her family's form and in their reminder" with test_tabs {
  play(() => {
    manager = signed_in("admin")
    edith = admitted(manager, "Mrs Edith Marsh")
    tab = related(manager, edith, "Ann").open_tab("/forms/{edith}")
    expect tab.is_visible("What would Mrs Edith Marsh say?")

    since = checkpoint()
    manager.send(Server.reminders.send(edith, id_of(manager, "ann")))
    expect only_email(since, "ann").subject == "A few questions about Mrs Edith Marsh"
  })
}

test "a carer adds residents, who are listed by name" with test_tabs {
  play(() => {
    tab = invited("cara", :carer).0.open_tab("/")
    expect tab.is_visible("Add a resident to begin their sheet.")
    for (name, room) in [("Walter Pike", "4"), ("Edith Marsh", "12")] {
      tab.click("Add a resident")
      tab.type("Full name", name)
      tab.type("Room", room)
      tab.click("Add")
      tab.click("Residents")
    }

    expect tab.texts(css(".row-link")) == ["Edith Marsh", "Walter Pike"]
    expect tab.texts(css("tbody td:nth-child(2)")) == ["12", "4"]
  })
}

test "only staff can list or add residents" {
  play(() => {
    (ann, _) = invited("ann")
    expect ann.send(Server.residents.list(false)) fails e and e.kind is :forbidden
    expect ann.send(Server.residents.add(Profile { name: "Mum" })) fails e and e.kind is :forbidden
    expect anonymous().send(Server.residents.list(false)) fails e and e.kind is :signed_out
  })
}

test "one carer's edit doesn't silently replace another's" with test_tabs {
  play(() => {
    ((cara, _), (dev, _)) = (invited("cara", :carer), invited("dev", :carer))
    id = admitted(cara, "Edith Marsh")
    (first, second) =
      (cara.open_tab("/residents/{id}/details"), dev.open_tab("/residents/{id}/details"))
    first.type("Likes to be called", "Edie")
    first.type("Room", "12")
    second.type("Room", "14")
    first.click("Save")
    second.click("Save")
    expect second.has_text(css("body"), "This changed to “12” while you were editing")
    expect first.is_visible("Likes to be called Edie · Room 12")
  })
}

test "a resident who has left is listed apart, and can move back in" with test_tabs {
  play(() => {
    (cara, _) = invited("cara", :carer)
    _ = (admitted(cara, "Edith Marsh"), admitted(cara, "Walter Pike"))
    tab = cara.open_tab("/")
    tab.click("Edith Marsh")
    tab.click("Details")
    tab.click("Mark as left")
    tab.click("Yes, they've left")
    tab.click("Residents")
    expect tab.texts(css(".row-link")) == ["Walter Pike"]
    tab.click("Have left")
    expect tab.texts(css(".row-link")) == ["Edith Marsh"]

    tab.click("Edith Marsh")
    tab.click("Details")
    tab.click("Move back in")
    tab.click("Residents")
    expect tab.texts(css(".row-link")) == ["Edith Marsh", "Walter Pike"]
  })
}

test "the records of a resident who has left can be read and printed, but not added to"
    with test_tabs {
  play(() => {
    (manager, edith, _) = edith_and_ann()
    record_answer(manager, edith, music, "Hymns", "My wedding had Jerusalem", shares_words: true)
    record_answer(manager, edith, washing, "A bath", "I dread the shower")
    manager.send(Server.residents.set_has_left(edith, true))

    tab = manager.open_tab("/residents/{edith}")
    expect tab.is_visible("Edith has left the home. These records are kept to read.")
    expect tab.texts(css(".line a")) == List.filled(18, Text("History"))
    tab.set_printing(true)
    expect sheet_line(tab, music) == ["Hymns", "Own answer", "“My wedding had Jerusalem”", told]
    expect sheet_line(tab, washing) == ["A bath", "Own answer", "Private words not printed", told]

    tab.set_printing(false)
    tab.click("Open Breakfast")
    expect tab.count(css("main form")) == 0 and tab.is_visible("Edith didn't answer this question.")

    expect manager.send(Server.family.invite(edith, "Bo", "bo@example.com", "Son")) fails e
      and e.message == "Edith Marsh has left the home, so this can't be changed."
    manager.send(Server.family.remove(edith, id_of(manager, "ann")))
    expect manager.send(Server.family.list(edith)).is_empty()
  })
}

test "Residents shows how full each sheet is, what's to ask again, and who matches best"
    with test_tabs {
  play(() => {
    (_, edith) = marsh_family()
    wait(24h * 90)
    manager = signed_in("admin")
    _ = admitted(manager, "Walter Pike")
    record_answer(manager, edith, waking, "Before 7")
    tab = manager.open_tab("/")
    expect tab.texts(css(".progress small"))
      == ["4 own, 4 guessed, 10 not known", "0 own, 0 guessed, 18 not known"]
    expect tab.texts(css("tbody td:nth-child(4)")) == ["3", "–"]
    expect tab.texts(css("tbody td:nth-child(5)")) == ["Cy", "–"]

    manager.send(Server.family.remove(edith, id_of(manager, "cy")))
    tab.reload()
    expect tab.texts(css("tbody td:nth-child(5)")) == ["Ann and Bo", "–"]
  })
}
