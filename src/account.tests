// Scenes get their parents from `founder`, and sign anyone in with `signed_in`.
import test_tabs { BrowserTab, css, open_tab }
import server/scenarios {
  Checkpoint, Reply, TestClient, anonymous, as_user, becomes_true, checkpoint, last_as_reply,
}
import ./main { play }

// Returns a parent who has just started a family.
pub fn founder(name: Str, zone: ZoneName = "UTC") -> TestClient {
  since = checkpoint()
  _ = post_start(name, none)
  code = mailed_code(name.lower_ascii(), since)  // Only a link goes to the address as it was typed.
  as_user(name).with_login(post_start(name, code, zone: zone))
}

fn post_start(name: Str, code: Text?, zone: ZoneName = "UTC") -> Reply {
  (family, email) = ("{name}'s family", "{name}@example.com")
  anonymous().post_call(Server.account.start_family(zone, family, name, email, "a-password", code))
}

// Returns the code in the newest mail to them, which starts with that or with a link that ends in
// it.
pub fn mailed_code(name: Str, since: Checkpoint) -> Text {
  to_them: Text = "MAIL {name}@example.com"
  expect becomes_true(20s, () => not since.outgoing_calls(to_them).is_empty())
  line = copy last_as_reply(since.outgoing_calls(to_them)).body.lines()[0]
  Text(line.cut('#').1 else line)
}

pub fn signed_in(login: Str) -> TestClient {
  as_user(login).with_login(anonymous().post_call(Server.account.sign_in(login, "a-password")))
}

pub fn sign_in_by_form(tab: BrowserTab, login: Str, password: Str) {
  tab.type("Username or email", login)
  tab.type("Password", password)
  tab.click("Sign in")
}

fn fill_in_family(tab: BrowserTab) {
  tab.click("I'm a parent, and new here")
  tab.type("Email", "mom@example.com")
  tab.type("What your children call you", "Mom")
  tab.type("Family name", "The Okafors")
  tab.type("Password", "a-password")
}

test "a parent starts a family, and a sign-out clears every tab" with scenarios, test_tabs {
  play(() => {
    (tab, since) = (open_tab("/"), checkpoint())
    fill_in_family(tab)
    tab.click("Start")
    tab.type("Code", mailed_code("mom", since))
    tab.click("Start")
    expect tab.has_text(css("main"), "The Okafors")

    other_tab = open_tab("/")
    other_tab.click("Your account")
    other_tab.click("Sign out")
    expect tab.is_visible("Sign in") and not tab.has_text(css("main"), "The Okafors")
  })
}

test "signing in takes the right password, which its owner can change" with scenarios, test_tabs {
  play(() => {
    (_, tab) = (founder("ann"), open_tab("/"))
    sign_in_by_form(tab, "ann@example.com", "a-wrong-one")
    expect tab.is_visible("Those details don't match an account.")
    sign_in_by_form(tab, "ann@example.com", "a-password")
    tab.visit("/account")
    tab.type("Current password", "a-password")
    tab.type("New password", "another-password")
    tab.click("Change password")
    expect tab.is_visible("Your password has been changed.")
  })
}

test "nobody starts a family without the code that was mailed to their address" with scenarios {
  play(() => {
    since = checkpoint()
    _ = post_start("ann", none)
    expect post_start("bo", mailed_code("ann", since)).contains("That code is wrong")
    expect anonymous().send(Server.account.sign_in("bo@example.com", "a-password")) fails _
  })
}

// In a test, a server with no settings at all prints its mail, so this gives it one but no relay.
test "a family can be started on a server that has no mail" with scenarios, test_tabs {
  scenarios.run(main.main, settings: ["MAIL_FROM=app@example.com"], () => {
    starting = Server.account.start_family("UTC", "Mine", "Zed", "zed", "a-password", none)
    expect anonymous().send(starting) fails e and e.kind is :invalid

    tab = open_tab("/")
    fill_in_family(tab)
    tab.click("Start")
    expect tab.has_text(css("main"), "The Okafors")
  })
}
