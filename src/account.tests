import test_tabs { open_tab }
import server/scenarios { anonymous, checkpoint }
import ./helpers { invited, sign_in_by_form, signed_in, stays_unmailed }
import ./main { play }

test "signing in takes the right password, which its owner can change" with scenarios, test_tabs {
  play(() => {
    _ = invited("ann")
    tab = open_tab("/")
    sign_in_by_form(tab, "ann", "a-wrong-one")
    expect tab.is_visible("Those details don't match an account.")
    sign_in_by_form(tab, "ann", "a-password")
    tab.visit("/account")
    tab.type("Current password", "a-password")
    tab.type("New password", "another-password")
    tab.click("Change password")
    expect tab.is_visible("Your password has been changed.")
  })
}

test "a visitor is told to ask for an invitation" with scenarios, test_tabs {
  play(() => {
    tab = open_tab("/")
    expect tab.is_visible("New here? Ask the home's staff for an invitation.")
    expect not tab.screen().contains("Create an account")
  })
}

// No page makes this call, so it's written out, with the names that its fields have to keep.
test "a request to join is refused, with or without a code, and makes no account" with scenarios {
  play(() => {
    (since, code) = (checkpoint(), each("null", `""`, `"123456"`))
    fields = `"name":"Bo","email":"bo@example.com","password":"a-password"`
    reply = anonymous().post("/_calls/account/join", "\{{fields},\"code\":{code}}")
    expect reply.status() == 403 and reply.text_at("message") == "You need an invitation to join."
    expect stays_unmailed(since)
    expect anonymous().send(Server.account.sign_in("bo@example.com", "a-password")) fails _
  })
}

test "the first manager replaces their placeholder name" with scenarios, test_tabs {
  play(() => {
    tab = signed_in("admin").open_tab("/account")
    tab.type("Your name", "Maureen Doyle")
    tab.click("Save name")
    expect signed_in("admin").send(Server.account.me()).name == "Maureen Doyle"
  })
}
