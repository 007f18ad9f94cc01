import test_tabs { css }
import server/scenarios { TestClient }
import ./account { signed_in }
import ./home
import ./main { play }

test "a challenger earns exactly their figure, for exactly the agreed weeks" with scenarios {
  play(() => {
    h = home.set_up()
    home.challenge(h.bo, h.hand_in(h.ann, 45), 25)

    // A challenge keeps the number of weeks that it was made with, and a deal ignores the ceiling.
    h.edit_chore(it => {
      it.deal_length = 1
      it.ceiling = 5
    })

    h.pass_on(h.ann, 25, from: 1)
    expect h.earnings(:season) == ["Ann 45", "Bo 0", "Cy 0"]

    for _ in 1..=3 {
      home.skip_weeks(1)
      expect h.earnings(:week) == ["Bo 25", "Ann 0", "Cy 0"]
    }

    expect h.earnings(:month) == ["Bo 75", "Ann 45", "Cy 0"]
    home.skip_weeks(1)
    expect h.earnings(:week) == ["Ann 0", "Bo 0", "Cy 0"]
    expect h.earnings(:month) == ["Bo 75", "Ann 0", "Cy 0"]
    expect h.earnings(:season) == ["Bo 75", "Ann 45", "Cy 0"]
  })
}

test "the scoreboard shows each total, its bar and who leads" with scenarios, test_tabs {
  play(() => {
    h = home.set_up()
    tab = h.mom.open_tab("/")
    expect tab.is_visible("Nobody has earned any minutes yet.") and tab.count(css(".crown")) == 0

    trash = h.with_chore("Trash", h.bo)
    h.settle(h.hand_in(h.ann, 30))
    home.skip_weeks(1)
    h.settle(trash.hand_in(h.bo, 30, week: 1))
    _ = h.hand_in(h.ann, 90, week: 1)
    tab.reload()
    expect tab.is_visible("Ann and Bo are level at the top.") and tab.count(css(".crown")) == 2
    expect tab.texts(css(".scores .total")) == ["30 min", "30 min", "0 min"]

    tab.click(css("[role=tab]", text: "This week"))
    expect tab.is_visible("Bo is carrying the most, by 30 min.")
    expect tab.texts(css(".scores .name")) == ["Bo", "Ann", "Cy"]
    expect tab.texts(css(".scores .total")) == ["30 min", "0 min", "0 min"]
    expect tab.texts(css(".scores .unsettled")) == ["+90 unsettled"]
    expect (tab.attribute(css(".scores li:nth-child(1) .earned"), "style") else "").contains(" 33%")
    expect (tab.attribute(css(".scores li:nth-child(2) .hoped"), "style") else "").contains(" 100%")
  })
}

test "the lead is over the runner-up, and the longest period is twelve weeks"
    with scenarios, test_tabs {
  play(() => {
    h = home.set_up()
    h.settle(h.hand_in(h.ann, 50))
    h.settle(h.with_chore("Trash", h.bo).hand_in(h.bo, 20))
    home.skip_weeks(11)
    tab = signed_in("cy-login").open_tab("/?period=season")
    expect tab.is_visible("Ann is carrying the most, by 30 min.")
    home.skip_weeks(1)
    tab.reload()
    expect tab.is_visible("Nobody has earned any minutes yet.")
  })
}
