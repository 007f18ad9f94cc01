import test_tabs { css }
import server/scenarios
import ./account
import ./claims
import ./home
import ./main { play }

test "the history's totals, chart and ledger agree with what happened" with scenarios, test_tabs {
  play(() => {
    h = home.set_up()
    trash = h.with_chore("Trash", h.cy)
    home.challenge(h.bo, h.hand_in(h.ann, 45), 25)
    h.pass_on(h.ann, 25, from: 1)
    h.settle(trash.hand_in(h.cy, 55))
    home.skip_weeks(1)
    h.cy.client.send(Server.claims.hand_in(trash.slot(week: 1), 99, "Bag split"))

    tab = h.bo.client.open_tab("/history")
    expect tab.is_visible("Dec 21 – Mar 14, 2027") and not tab.is_visible("Earlier")
    expect tab.texts(css(".shares .name")) == ["Cy", "Ann", "Bo"]
    expect tab.texts(css(".shares .figure")) == ["55 min", "45 min", "25 min"]
    expect tab.texts(css(".share")) == ["44% of the load", "36% of the load", "20% of the load"]

    expect tab.texts(css(".chart .sum")) == ["100", "25"]
    expect tab.texts(css(".chart li:nth-child(11) .part")) == ["Cy: 55 min", "Ann: 45 min"]
    expect tab.texts(css(".chart li:nth-child(12) small")) == ["Mar 8"]
    expect (tab.attribute(css(".chart li:nth-child(12) .pile"), "style") else "").contains(" 25%")

    expect tab.texts(css("tbody td")).chunks(6).map(cells => cells.join("|")) == [
      "Trash|Mar 8, 2027|Cy|Waiting for an answer · “Bag split”|99|",
      "Dishes|Mar 8, 2027|Bo|Deal, week 1 of 3||25",
      "Trash|Mar 1, 2027|Cy|Accepted by Ann and Bo|55|55",
      "Dishes|Mar 1, 2027|Ann|Passed to Bo at 25 min|45|45",
    ]
  })
}

test "a week is in exactly one season" with scenarios, test_tabs {
  play(() => {
    h = home.set_up()
    h.settle(h.hand_in(h.ann, 10))
    home.skip_weeks(1)
    h.settle(h.hand_in(h.ann, 20, week: 1))
    home.skip_weeks(10)
    expect not account.signed_in("bo-login").open_tab("/history").is_visible("Earlier")
    home.skip_weeks(1)

    tab = account.signed_in("ann-login").open_tab("/history")
    expect tab.texts(css(".chart .sum")) == ["20"] and not tab.is_visible("Later")
    tab.click("Earlier")
    expect tab.texts(css(".chart .sum")) == ["10"] and not tab.is_visible("Earlier")
    tab.visit("/history?ago=255")
    expect tab.is_visible("Nothing was claimed in these weeks.") and tab.count(css(".share")) == 0
  })
}
