import test_tabs { css }
import server/scenarios { anonymous }
import ./main { play }
import ./people { invited }

with scenarios

test "a carer adds residents, who are listed by name" with test_tabs {
  play(() => {
    tab = invited("cara", :carer).0.open_tab("/")
    expect tab.is_visible("Nobody has been added yet.")
    for (name, room) in [("Walter Pike", "4"), ("Edith Marsh", "12")] {
      tab.click("Add a resident")
      tab.type("Full name", name)
      tab.type("Room", room)
      tab.click("Add")
    }

    expect tab.texts(css("tbody td")) == ["Edith Marsh", "12", "Walter Pike", "4"]
  })
}

test "only staff can list or add residents" {
  play(() => {
    (ann, _) = invited("ann")
    expect ann.send(Server.residents.list()) fails e and e.kind is :forbidden
    expect ann.send(Server.residents.add(Profile { name: "Mum" })) fails e and e.kind is :forbidden
    expect anonymous().send(Server.residents.list()) fails e and e.kind is :signed_out
  })
}
