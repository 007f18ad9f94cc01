// Scenes get their parents from `founder`, and sign anyone in with `signed_in`.
import test_tabs { BrowserTab, css, open_tab }
import server/scenarios {
  Checkpoint, Reply, TestClient, anonymous, as_user, becomes_true, checkpoint, last_as_reply,
}
import ./main { play }

// Returns a parent who has just started a family.
pub fn founder(name: Str, zone: ZoneName = "UTC") -> TestClient {
  since = checkpoint()
  _ = post_start(name, none)
  code = mailed_code(name.lower_ascii(), since)  // Only a link goes to the address as it was typed.
  as_user(name).with_login(post_start(name, code, zone: zone))
}

fn post_start(name: Str, code: Text?, zone: ZoneName = "UTC") -> Reply {
  (family, email) = ("{name}'s family", "{name}@example.com")
  anonymous().post_call(Server.account.start_family(zone, family, name, email, "a-password", code))
}

// Returns the code in the newest mail to them, which starts with that or with a link that ends in
// it.
pub fn mailed_code(name: Str, since: Checkpoint) -> Text {
  to_them: Text = "MAIL {name}@example.com"
  expect becomes_true(20s, () => not since.outgoing_calls(to_them).is_empty())
  line = copy last_as_reply(since.outgoing_calls(to_them)).body.lines()[0]
  Text(line.cut('#').1 else line)
}

pub fn signed_in(login: Str) -> TestClient {
  as_user(login).with_login(anonymous().post_call(Server.account.sign_in(login, "a-password")))
}

pub fn sign_in_by_form(tab: BrowserTab, login: Str, password: Str) {
  tab.type("Username or email", login)
  tab.type("Password", password)
  tab.click("Sign in")
}

fn fill_in_family(tab: BrowserTab) {
  tab.click("I'm a parent, and new here")
  tab.type("Email", "mom@example.com")
  tab.type("What your children call you", "Mom")
  tab.type("Family name", "The Okafors")
  tab.type("Password", "a-password")
}

test "a parent starts a family, and a sign-out clears every tab" with scenarios, test_tabs {
  play(() => {
    (tab, since) = (open_tab("/"), checkpoint())
    fill_in_family(tab)
    tab.click("Start")
    tab.type("Code", mailed_code("mom", since))
    tab.click("Start")
    expect tab.has_text(css("main"), "The Okafors")

    other_tab = open_tab("/")
    other_tab.click("Your account")
    other_tab.click("Sign out")
    expect tab.is_visible("Sign in") and not tab.has_text(css("main"), "The Okafors")
  })
}

test "signing in takes the right password, which its owner can change" with scenarios, test_tabs {
  play(() => {
    (_, tab) = (founder("ann"), open_tab("/"))
    sign_in_by_form(tab, "ann@example.com", "a-wrong-one")
    expect tab.is_visible("Those details don't match an account.")
    sign_in_by_form(tab, "ann@example.com", "a-password")
    tab.visit("/account")
    tab.type("Current password", "a-password")
    tab.type("New password", "another-password")
    tab.click("Change password")
    expect tab.is_visible("Your password has been changed.")
  })
}

test "nobody starts a family without the code that was mailed to their address" with scenarios {
  play(() => {
    since = checkpoint()
    _ = post_start("ann", none)
    expect post_start("bo", mailed_code("ann", since)).contains("That code is wrong")
    expect anonymous().send(Server.account.sign_in("bo@example.com", "a-password")) fails _
  })
}

// In a test, a server with no settings at all prints its mail, so this gives it one but no relay.
test "a family can be started on a server that has no mail" with scenarios, test_tabs {
  scenarios.run(main.main, settings: ["MAIL_FROM=app@example.com"], () => {
    starting = Server.account.start_family("UTC", "Mine", "Zed", "zed", "a-password", none)
    expect anonymous().send(starting) fails e and e.kind is :invalid

    tab = open_tab("/")
    fill_in_family(tab)
    tab.click("Start")
    expect tab.has_text(css("main"), "The Okafors")
  })
}

// ## SIGN_UP

const closed = "This server isn't taking new families."

test "with sign-up closed, nobody starts a family, and the others go on" with scenarios, test_tabs {
  play(() => {
    (_, earlier) = (founder("Mom"), checkpoint())
    _ = post_start("zed", none)
    code = mailed_code("zed", earlier)
    scenarios.start(["SIGN_UP=closed"])
    tab = open_tab("/")
    expect tab.is_visible(closed) and not tab.is_visible("I'm a parent, and new here")

    since = checkpoint()
    for reply in [post_start("pat", none), post_start("zed", code)] {
      expect reply.status() == 403 and reply.contains(closed)
    }

    scenarios.wait(1m)
    expect since.outgoing_calls("MAIL").is_empty() and scenarios.stored_rows("families").size == 1
    expect anonymous().send(Server.account.sign_in("zed@example.com", "a-password")) fails _

    dad = people.added(signed_in("mom@example.com"), "Dad", :parent)
    expect dad.client.send(Server.account.me()).is_parent
  })
}

test "sign-up can be closed on a server that has no mail" with scenarios {
  scenarios.run(main.main, settings: ["MAIL_FROM=app@example.com", "SIGN_UP=closed"], () => {
    expect post_start("pat", none).contains(closed)
  })
}

test "the form to sign in again only offers to start a family while sign-up is open"
    with scenarios, test_tabs {
  setting = each(SignUp.open, :closed)
  play(() => {
    mom = founder("Mom")
    ann = people.added(mom, "Ann")
    scenarios.start(["SIGN_UP={setting.name}"])
    tab = ann.client.open_tab("/")
    mom.send(Server.people.set_password(ann.id, "another-password"))
    expect test_tabs.becomes_true(11m, () => tab.is_visible("Your session has ended."))
    test_tabs.wait(2s)
    expect tab.is_visible("I'm a parent, and new here") == (setting is :open)
    expect tab.is_visible(closed) == (setting is :closed)
  })
}

test "a SIGN_UP that is neither open nor closed stops the server from starting" with scenarios {
  value = each("maybe", "Closed", "true")
  scenarios.run(main.main, autostart: false, settings: ["SIGN_UP={value}"], () => {
    ended = scenarios.run_command("")
    expect ended.exit_code == 2 and ended.stderr.contains("SIGN_UP")
  })
}
