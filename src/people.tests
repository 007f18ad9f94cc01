import test_tabs { css, open_blank_tab, open_tab }
import tzdata
import server/scenarios { TestClient, anonymous }
import ../share/weeks
import ./account { founder, sign_in_by_form, signed_in }
import ./main { play }
import ./home
import ./household { ZoneName }
import ./leaving

// Someone who is signed in, and their account's id.
pub data Member { client: TestClient, id: Text }

// Has a parent add someone, whose username is their name and "-login".
pub fn added(parent: TestClient, name: household.Name, role: Role = :child) -> Member {
  username: Username = "{name.lower_ascii()}-login"
  id = parent.send(Server.people.add(Profile { name, color: :blue }, role, username, "a-password"))
  Member { client: signed_in(username), id }
}

test "a parent adds a child, who signs in with a username" with scenarios, test_tabs {
  play(() => {
    tab = founder("Mom").open_tab("/family")
    tab.click("Add someone")
    tab.type("Name", "Ann")
    tab.type("Username", "ann@example.com")
    tab.type("Password", "a-password")
    tab.click("Add")
    expect tab.is_visible("Use 2 to 30 letters, digits, dots or dashes, with no spaces.")
    tab.type("Username", "ann")
    tab.click("Add")
    expect tab.texts(css(".who strong")) == ["Ann", "Mom"]
    expect tab.texts(css(".who small")) == ["Child · signs in as ann", "Parent"]

    phone = open_tab("/family", browser: "phone")
    sign_in_by_form(phone, "Ann ", "a-password")
    expect phone.texts(css(".who strong")) == ["Ann", "Mom"]
    expect phone.count(css("main button")) == 0
  })
}

test "a username that's taken is refused at its field" with scenarios {
  play(() => {
    _ = added(founder("Mom"), "Ann")
    adding =
      Server.people.add(Profile { name: "Ann", color: :pink }, :child, "ANN-login", "a-password")
    expect founder("Pat").send(adding) fails e and e.message.contains("already has that username")
  })
}

test "a parent edits a child and the family's settings" with scenarios, test_tabs {
  play(() => {
    mom = founder("Mom")
    _ = added(mom, "Ann")
    tab = open_blank_tab()
    tab.set_time_zone("Asia/Tokyo")
    tab.visit("/family")
    sign_in_by_form(tab, "mom@example.com", "a-password")
    tab.click("Manage Ann")
    tab.click("Edit name and color")
    tab.type("Name", "Annie")
    tab.click("pink")
    tab.click("Save")
    tab.type("Family name", "The Satos")
    tab.click("Use Asia/Tokyo time")
    tab.click("Save settings")

    saved = mom.send(Server.people.overview())
    expect saved.family == Settings { name: "The Satos", zone: "Asia/Tokyo" }
    expect saved.relatives[0].profile == Profile { name: "Annie", color: :pink }
  })
}

test "a new time zone doesn't reopen a week that's over, or end one on the spot" with scenarios {
  // A scene begins on Monday at 09:00 UTC. These are next Monday at 01:00, and Sunday at noon.
  (hours, zone) = each((160, ZoneName("Pacific/Honolulu")), (147, "Pacific/Kiritimati"))
  play(() => {
    h = home.set_up()
    scenarios.move_clock(1h * hours)
    expect h.move_to(zone) fails e
      and e.message == "It's a different week there right now. Try again tomorrow."

    scenarios.move_clock(24h)
    h.move_to(zone)
  })
}

// A browser can give this name, or one that's newer than the server's list.
test "the settings don't name a time zone that the server isn't going by"
    with scenarios, test_tabs {
  play(() => {
    tab = founder("Mom", zone: "+05:30").open_tab("/family")
    expect tab.is_visible("Weeks end at midnight on Sunday, UTC time.")

    expect home.set_up(prefix: "Other").move_to("+05:30") fails e
      and e.message == "This server doesn't know that time zone."
  })
}

test "a week turns at midnight on Sunday, in the zone that the settings name" (
  pick: u16,
  odd_name: ZoneName?,
  weeks_on: u8,
) {
  known = tzdata.names()
  zone = odd_name else ZoneName(known[Int(pick) % known.size])
  family = Family { name: "Anyone", zone }
  named = tzdata.load(settings_of(family).zone) else panic("the settings name an unknown zone")

  week = home.first_week() + weeks_on
  midnight = named.start_of_day(weeks.monday(week))
  for hours in 0..48 {
    expect family.week_at(midnight - 1s - 1h * hours) == week - 1
    expect family.week_at(midnight + 1h * hours) == week
  }
}

test "a parent replaces a forgotten password, which signs its owner out" with scenarios, test_tabs {
  play(() => {
    mom = founder("Mom")
    (ann, tab) = (added(mom, "Ann"), mom.open_tab("/family"))
    tab.click("Manage Ann")
    tab.click("Set a new password")
    tab.type("Password", "another-password")
    tab.click("Set password")
    expect ann.client.send(Server.account.me()) fails e and e.kind is :signed_out
    anonymous().send(Server.account.sign_in("ann-login", "another-password"))
  })
}

test "a second parent can't take over the account that started the family" with scenarios {
  play(() => {
    dad = added(founder("Mom"), "Dad", :parent).client
    for parent in dad.send(Server.people.overview()).relatives {
      expect not parent.may_manage_account
      expect dad.send(Server.people.set_password(parent.id, "another-password")) fails e
        and e.kind is :forbidden
      expect dad.send(Server.leaving.move_out(parent.id)) fails e and e.kind is :forbidden
    }
  })
}

test "a child can't add a sibling, or get into a sibling's account" with scenarios {
  play(() => {
    mom = founder("Mom")
    (ann, bo) = (added(mom, "Ann").client, added(mom, "Bo"))
    adding = Server.people.add(Profile { name: "Twin", color: :pink }, :child, "twin", "a-password")
    expect ann.send(adding) fails e and e.message == "Only a parent can do that."
    expect ann.send(Server.people.set_password(bo.id, "another-password")) fails e
      and e.message == "Only a parent can do that."
  })
}
