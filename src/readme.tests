// Plays "Making a first sheet" from README.md, so change the two together.
import test_tabs { open_tab }
import server/scenarios { checkpoint }
import ./helpers { first_drink, mailed_code, sheet_line, sign_in_by_form, told, waking }
import ./main { play }

test "README.md's example ends at a sheet with one own answer and one guess"
    with scenarios, test_tabs {
  play(() => {
    (tab, since) = (open_tab("/"), checkpoint())
    sign_in_by_form(tab, "admin", "a-password")
    tab.click("Add a resident")
    tab.type("Full name", "Edith Marsh")
    for label in ["Add", "Before 7", "Save and go on", "Family", "Invite a relative"] {
      tab.click(label)
    }

    tab.type("Their name", "Ann Marsh")
    tab.type("Their email", "ann@example.com")
    tab.type("Relationship", "Daughter")
    tab.click("Invite")

    tab.visit("/reset#{mailed_code("ann", since)}")
    tab.type("Password", "up-with-the-lark")
    for label in ["Set password", "Sign in with it"] { tab.click(label) }
    sign_in_by_form(tab, "ann", "up-with-the-lark")
    for label in ["Open Edith's form", "Before 7", "Save my guess"] { tab.click(label) }
    expect tab.is_visible("Edith said the same.")
    for label in ["Tea", "Save my guess", "Sign out"] { tab.click(label) }

    sign_in_by_form(tab, "admin", "a-password")
    tab.click("Edith Marsh")
    expect sheet_line(tab, waking) == ["Before 7", "Own answer", told]
    expect sheet_line(tab, first_drink)
      == ["Tea", "Guess", "Ann Marsh (Daughter), 1 of 1 matched, early days"]
    expect tab.is_visible("16 not known")
  })
}
