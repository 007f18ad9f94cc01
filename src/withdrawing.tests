// Withdrawing a claim.
import test_tabs { BrowserTab, css, wait }
import server/scenarios
import ./chore
import ./claims { AfterWithdrawal }
import ./home
import ./main { play }

test "its owner or a parent can withdraw a claim until it's answered" with scenarios {
  play(() => {
    h = home.set_up()
    withdrawing = Server.claims.withdraw(h.hand_in(h.ann, 40))
    expect h.bo.client.send(withdrawing) fails e and e.message == "That isn't your claim."
    h.ann.client.send(withdrawing)
    h.mom.send(Server.claims.withdraw(h.hand_in(h.ann, 50)))

    seen = h.hand_in(h.ann, 30)
    home.accept(h.bo, seen)
    expect h.ann.client.send(Server.claims.withdraw(seen)) fails e
      and e.message.starts_with("Too late")
  })
}

test "a withdrawn claim can be handed in again" with scenarios, test_tabs {
  play(() => {
    h = home.set_up()
    _ = h.hand_in(h.ann, 99)
    ann = h.ann.client.open_tab("/")
    ann.click("Withdraw Dishes, this week")
    ann.click(css("dialog button", text: "Withdraw"))
    expect ann.count(css(".pending")) == 0 and ann.value("Minutes for Dishes, this week") == ""
  })
}

// ## The question before a withdrawal

// Opens the question about the one claim on the screen, and returns what it promises.
fn ask_to_withdraw(tab: BrowserTab) -> Text {
  tab.click(css(".pending button", text: "Withdraw"))
  tab.texts(css("dialog p")).join(" ")
}

fn confirm_withdrawal(tab: BrowserTab) { tab.click(css("dialog button", text: "Withdraw")) }

test "a withdrawal is refused if it's since become too late to hand the claim in again"
    with scenarios, test_tabs {
  (is_parent, is_asked_again) = (each(true, false), each(false, true))
  play(() => {
    h = home.set_up()
    home.skip_to("2027-03-14T23:58:00Z")
    _ = h.hand_in(h.ann, 40)
    tab = (if is_parent { h.mom } else { h.ann.client }).open_tab("/")
    expect ask_to_withdraw(tab) == "It can be handed in again."
    home.skip_to("2027-03-15T00:01:00Z")
    confirm_withdrawal(tab)
    expect h.anns_minutes() == (0, 40)
    expect tab.has_text(
      css("body"),
      "The claim was kept, since it's now too late to hand it in again.",
    )

    if is_asked_again {
      expect ask_to_withdraw(tab) == "It's too late to hand it in again, so it will earn nothing."
      confirm_withdrawal(tab)
    }

    home.skip_to("2027-03-22T09:00:00Z")
    expect h.anns_minutes() == (if is_asked_again { 0 } else { 40 }, 0)
  })
}

test "a claim is withdrawn after midnight if it can still be handed in again"
    with scenarios, test_tabs {
  is_refreshed = each(false, true)
  play(() => {
    h = home.set_up()
    home.skip_to("2027-03-07T23:58:00Z")
    _ = h.hand_in(h.ann, 40)
    ann = h.ann.client.open_tab("/")
    _ = ask_to_withdraw(ann)
    home.skip_to("2027-03-08T00:01:00Z")
    if is_refreshed { wait(11m) }
    confirm_withdrawal(ann)
    _ = h.hand_in(h.ann, 45)
    expect h.anns_minutes() == (0, 45)
  })
}

test "the question before a withdrawal gives a ceiling that the claim is above"
    with scenarios, test_tabs {
  (is_parent, ceiling) = (each(false, true), each(chore.Minutes(30), 100))
  play(() => {
    h = home.set_up()
    _ = h.hand_in(h.ann, 100)
    home.skip_weeks(1)
    tab = (if is_parent { h.mom } else { h.ann.client }).open_tab("/")
    expect ask_to_withdraw(tab) == "It can be handed in again."
    h.edit_chore(it => it.ceiling = ceiling)
    wait(2s)
    confirm_withdrawal(tab)
    if ceiling == 100 {
      expect h.anns_minutes() == (0, 0)
      return
    }

    expect h.anns_minutes() == (0, 100)
    expect tab.has_text(css("body"), "The claim was kept, since the ceiling is now 30 minutes.")
    expect ask_to_withdraw(tab) == "It can be handed in again for 30 minutes at most."
    tab.click("Cancel")
    home.skip_to("2027-03-15T00:00:00Z")
    expect h.anns_minutes() == (100, 0)
  })
}

test "a withdrawal is refused even if what its question said has changed for the better"
    with scenarios {
  play(() => {
    h = home.set_up()
    seen = h.hand_in(h.ann, 100)
    for (told, why) in [
      (AfterWithdrawal.again(30, false), "the ceiling is now 120 minutes"),
      (:again(none, true), "it can now be handed in again straight away"),
    ] {
      expect h.mom.send(Server.claims.withdraw(seen, told: told)) fails e
        and e.message == "The claim was kept, since {why}."
    }
  })
}

test "the question before a withdrawal says if a challenge has to be settled first"
    with scenarios, test_tabs {
  play(() => {
    h = home.set_up()
    home.skip_weeks(1)
    last_weeks = h.hand_in(h.ann, 50)
    _ = h.hand_in(h.ann, 40, week: 1)
    ann = h.ann.client.open_tab("/")
    ann.click("Withdraw Dishes, this week")
    home.challenge(h.bo, last_weeks, 30)
    wait(2s)
    confirm_withdrawal(ann)
    expect h.anns_minutes() == (0, 90)
    expect ann.has_text(
      css("body"),
      "The claim was kept, since a challenge now has to be settled before it can be handed in again.",
    )

    expect ask_to_withdraw(ann)
      == "It can be handed in again, but only once Ann has settled the challenge that's waiting for this chore."
    confirm_withdrawal(ann)
    ann.click(css(".take"))
    ann.click("Take it")
    _ = h.hand_in(h.ann, 45, week: 1)
    expect h.anns_minutes() == (30, 45)
  })
}

test "the question before a withdrawal can give both a ceiling and a waiting challenge"
    with scenarios, test_tabs {
  play(() => {
    h = home.set_up()
    home.skip_weeks(1)
    last_weeks = h.hand_in(h.ann, 50)
    _ = h.hand_in(h.ann, 40, week: 1)
    home.challenge(h.bo, last_weeks, 30)
    h.edit_chore(it => it.ceiling = 1)
    mom = h.mom.open_tab("/")
    expect ask_to_withdraw(mom)
      == "It can be handed in again for 1 minute at most, but only once Ann has settled the challenge that's waiting for this chore."
    confirm_withdrawal(mom)
    expect h.anns_minutes() == (0, 50)
  })
}

test "the question before a withdrawal closes by itself once the claim is settled"
    with scenarios, test_tabs {
  play(() => {
    h = home.set_up()
    seen = h.hand_in(h.ann, 40)
    mom = h.mom.open_tab("/")
    _ = ask_to_withdraw(mom)
    h.settle(seen)
    wait(2s)
    expect mom.count(css("dialog")) == 0 and h.anns_minutes() == (40, 0)
    expect mom.is_visible(
      "This page changed before you could answer “Withdraw the claim for Dishes?”"
    )
  })
}
