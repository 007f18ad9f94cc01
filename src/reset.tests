import test_tabs { open_tab }
import server/scenarios { anonymous, checkpoint, consistently }
import ./account { founder, mailed_code, sign_in_by_form }
import ./main { play }
import ./people { added }

test "a mailed link replaces a forgotten password, and works once" with scenarios, test_tabs {
  play(() => {
    (old_session, tab, since) = (founder("ann"), open_tab("/"), checkpoint())
    tab.click("Forgot your password?")
    tab.type("Email", "ann@example.com")
    tab.click("Send a link")
    code = mailed_code("ann", since)

    tab.visit("/reset#{code}")
    tab.type("Password", "another-password")
    tab.click("Set password")
    tab.click("Sign in with it")
    sign_in_by_form(tab, "ann@example.com", "another-password")
    expect tab.is_visible("Your account")
    expect old_session.send(Server.account.me()) fails e and e.kind is :signed_out
    expect anonymous().send(Server.reset.set_password(code, "a-third-password")) fails _
  })
}

test "a username is neither mailed a link nor taken for an address" with scenarios {
  play(() => {
    (_, since) = (added(founder("mom"), "Ann"), checkpoint())
    anonymous().send(Server.reset.send_link("ann-login"))
    starting = Server.account.start_family("UTC", "Mine", "Zed", "zed", "a-password", none)
    expect anonymous().send(starting) fails e and e.kind is :invalid

    anonymous().send(Server.reset.send_link("mom@example.com"))
    _ = mailed_code("mom", since)
    expect consistently(1m, () => since.outgoing_calls("MAIL").size == 1)
  })
}
