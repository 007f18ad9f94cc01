// The example in README.md, step by step.
import test_tabs { BrowserTab, css, open_tab }
import server/scenarios { checkpoint }
import ./account { mailed_code, sign_in_by_form }
import ./main { play }

fn switch_to(tab: BrowserTab, username: Str) {
  tab.click("Your account")
  tab.click("Sign out")
  sign_in_by_form(tab, username, "a-password")
}

test "the README's example leads from a new family to its standings" with scenarios, test_tabs {
  play(() => {
    (tab, since) = (open_tab("/"), checkpoint())
    tab.click("I'm a parent, and new here")
    tab.type("Email", "mom@example.com")
    tab.type("What your children call you", "Mom")
    tab.type("Family name", "The Okafors")
    tab.type("Password", "a-password")
    tab.click("Start")
    tab.type("Code", mailed_code("mom", since))
    tab.click("Start")

    tab.click(css("nav a", text: "Family"))
    for (name, username) in [("Ann", "ann"), ("Bo", "bo")] {
      tab.click("Add someone")
      tab.type("Name", name)
      tab.type("Username", username)
      tab.type("Password", "a-password")
      tab.click("Add")
    }

    tab.click(css("nav a", text: "Chores"))
    tab.click("Add a chore")
    tab.type("Chore", "Dishes")
    tab.type("Who does it", "Ann")
    tab.click("Add")

    switch_to(tab, "ann")
    tab.type("Minutes for Dishes, this week", "45")
    tab.click(css("button", text: "Claim"))

    switch_to(tab, "bo")
    tab.click(css("button", text: "I could do it faster"))
    tab.type("Your figure, in minutes", "25")
    tab.click("Challenge")

    switch_to(tab, "ann")
    tab.click(css("button strong", text: "Keep 45 min, and pass it on"))
    tab.click("Pass it on")
    expect tab.is_visible("Bo does Dishes for 25 min")
    expect tab.is_visible("4 weeks, starting next week")
    expect tab.is_visible("Ann is carrying the most, by 45 min.")
    expect tab.texts(css(".scores .total")) == ["45 min", "0 min"]
  })
}
