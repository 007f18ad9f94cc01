// The page's links.
import test_tabs { BrowserTab, css }
import server/scenarios { anonymous }
import ./account { founder, signed_in }
import ./home
import ./main { play }
import ./people { added }

test "the bar's link to this week opens the first screen" with scenarios, test_tabs {
  is_parent = each(false, true)
  play(() => {
    h = home.set_up()
    tab = (if is_parent { h.mom } else { h.ann.client }).open_tab("/")
    for address in ["/history", "/chores", "/family", "/help", "/account", "/"] {
      tab.visit(address)
      tab.click(css("nav a", text: "This week"))
      expect tab.texts(css("h1")) == [if is_parent { "Hi, Mom" } else { "Hi, Ann" }]
      expect tab.texts(css(".due h3")) == if is_parent { [] } else { ["Dishes"] }
      expect tab.texts(css("nav a[aria-current=page]")) == ["This week"]
    }

    for label in ["History", "Chores", "Family"] {
      tab.click(css("nav a", text: label))
      expect tab.texts(css("nav a[aria-current=page]")) == [label]
    }
  })
}

// The title of the screen that a link names. `first` is that of the first screen.
fn named_by(label: Str, first: Str) -> Text {
  match label {
    "I Could Do It Faster" | "This week" | "Go to this week" | "Back" => first
    "History" | "Earlier" | "Later" => "History"
    "Chores" | "Set up the chores" => "Chores"
    "Family" | "Add your children" | "Add another child" => "Family"
    "How it works" => "How it works"
    "Change password" => "Your account"
    "Forgot your password?" | "Get a new link" => "Forgot your password?"
    else => panic("say which screen \"{label}\" names")
  }
}

// Follows every link that can be reached from these addresses, and returns their labels.
fn follow_links(tab: BrowserTab, starts: [Text], first: Str) -> Set<Text> {
  var addresses: List<Text> = starts
  var followed = Set<Text>(), done = 0
  while done < addresses.size {
    address = copy addresses[done]
    done += 1
    tab.visit(address)
    for is_in_menu in [false, true] {
      selector = if is_in_menu { "a[role=menuitem]" } else { "a:not([role=menuitem])" }
      if is_in_menu { open_menu(tab) }
      for label in tab.texts(css(selector)) {
        if is_in_menu { open_menu(tab) }
        tab.click(css(selector, text: label))
        expect (address, label, tab.title()) == (address, label, named_by(label, first))
        followed.add(label)
        if not addresses.has(tab.address()) { addresses.push(tab.address()) }
        if tab.address() != address { tab.back() }
      }
    }
  }

  followed
}

fn open_menu(tab: BrowserTab) {
  if tab.is_visible("Your account") and not tab.is_visible("Sign out") { tab.click(css(".me")) }
}

test "every link that a visitor is shown opens the screen that it names" with scenarios, test_tabs {
  play(() => {
    tab = anonymous().open_tab("/")
    followed = follow_links(tab, ["/", "/reset", "/nowhere"], "I Could Do It Faster")
    expect followed.has("Get a new link") and followed.has("Back")
  })
}

test "every link that a parent is shown as they set up opens the screen that it names"
    with scenarios, test_tabs {
  set_time_limit(2m)
  (count, label) =
    each((0, "Add your children"), (1, "Add another child"), (2, "Set up the chores"))
  play(() => {
    mom = founder("Mom")
    for number in 0..count { _ = added(mom, "Child{number}") }
    expect follow_links(mom.open_tab("/"), ["/"], "This week").has(label)
  })
}

test "every link in a family that has a history opens the screen that it names"
    with scenarios, test_tabs {
  set_time_limit(2m)
  login = each("mom@example.com", "ann-login")
  play(() => {
    _ = home.set_up()
    home.skip_weeks(12)
    followed = follow_links(signed_in(login).open_tab("/"), ["/", "/nowhere"], "This week")
    expect followed.has("Later") and followed.has("Change password")
  })
}
