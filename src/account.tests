import test_tabs { open_tab }
import server/scenarios { anonymous, checkpoint, wait }
import ./main { play }
import ./people
import ./testing/accounts { invited, signed_in }
import ./testing/screens { sign_in_by_form }

test "signing in takes the right password, which its owner can change" with scenarios, test_tabs {
  play(() => {
    (_, tab) = (invited("ann"), open_tab("/"))
    sign_in_by_form(tab, "ann", "a-wrong-one")
    expect tab.is_visible("Those details don't match an account.")
    sign_in_by_form(tab, "ann", "a-password")
    tab.visit("/account")
    tab.type("Current password", "a-password")
    tab.type("New password", "another-password")
    tab.click("Change password")
    expect tab.is_visible("Your password has been changed.")
  })
}

test "a call to join is refused, with a code or without, and makes no account or mail"
    with scenarios {
  play(() => {
    (leaver, id) = invited("ann")  // whose cookie outlasts their session
    signed_in("admin").send(Server.people.set_disabled(id, true))
    caller = if each(true, false) { anonymous() } else { leaver }
    since = checkpoint()

    // These are written out, so that the fields' names are tested too.
    for body in [
      `{"name":"bo","email":"bo@example.com","password":"a-password"}`,
      `{"name":"bo","email":"bo@example.com","password":"a-password","code":"k7qm-2x9d-ht4b"}`,
    ] {
      reply = caller.post("/_calls/account/join", body)
      expect reply.status() == 403 and reply.text_at("message") == "You need an invitation to join."
    }

    wait(1m)
    expect since.outgoing_calls("MAIL bo@example.com").is_empty()
    expect anonymous().send(Server.account.sign_in("bo@example.com", "a-password")) fails _
  })
}
