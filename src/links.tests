// The page's links.
import test_tabs { css }
import server/scenarios
import ./home
import ./main { play }

test "the bar's link to this week opens the first screen" with scenarios, test_tabs {
  is_parent = each(false, true)
  play(() => {
    h = home.set_up()
    tab = (if is_parent { h.mom } else { h.ann.client }).open_tab("/")
    for address in ["/history", "/chores", "/family", "/help", "/account", "/"] {
      tab.visit(address)
      tab.click(css("nav a", text: "This week"))
      expect tab.texts(css("h1")) == [if is_parent { "Hi, Mom" } else { "Hi, Ann" }]
      expect tab.texts(css(".due h3")) == if is_parent { [] } else { ["Dishes"] }
      expect tab.texts(css("nav a[aria-current=page]")) == ["This week"]
    }
  })
}
