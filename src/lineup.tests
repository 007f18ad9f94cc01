import test_tabs { css }
import server/scenarios
import ./account { founder }
import ./challenges
import ./home
import ./main { play }
import ./people { added }

test "a new parent is led to add children, and then chores" with scenarios, test_tabs {
  play(() => {
    mom = founder("Mom")
    expect mom.open_tab("/").is_visible("Add your children")
    ann = added(mom, "Ann")
    expect mom.open_tab("/").is_visible("Add another child")
    _ = added(mom, "Bo")
    expect mom.open_tab("/").is_visible("Set up the chores")
    expect ann.client.open_tab("/").is_visible("You can start once a parent has set up the chores.")
  })
}

test "the lineup says where each chore stands, and what it has earned" with scenarios, test_tabs {
  play(() => {
    h = home.set_up()
    (trash, pets, floors) =
      (h.with_chore("Trash", h.cy), h.with_chore("Pets", h.bo), h.with_chore("Floors", h.bo))
    h.settle(pets.hand_in(h.bo, 15))
    home.challenge(h.ann, floors.hand_in(h.bo, 60), 50)
    home.challenge(h.ann, trash.hand_in(h.cy, 20), 10)
    h.cy.client.send(Server.challenges.take_lower(trash.slot()))

    tab = h.mom.open_tab("/")
    expect tab.texts(css("#lineup strong")) == ["Dishes", "Pets", "Floors", "Trash"]
    expect tab.texts(css("#lineup small")) == [
      "Ann · Not claimed yet",
      "Bo · Accepted by Ann and Cy",
      "Bo · Ann says 50 min",
      "Cy · Took Ann's figure",
    ]
    expect tab.texts(css("#lineup .earned")) == ["15 min", "10 min"]
  })
}

test "a deal is shown from when it's made until its last week" with scenarios, test_tabs {
  play(() => {
    h = home.set_up()
    home.challenge(h.bo, h.hand_in(h.ann, 45), 25)
    h.pass_on(h.ann, 25, from: 1)
    tab = h.bo.client.open_tab("/")
    expect tab.texts(css(".deal p")) == ["Bo does Dishes for 25 min"]
    expect tab.texts(css(".deal small")) == ["3 weeks, starting next week"]
    expect tab.texts(css("#lineup small")) == ["Ann · Passed to Bo at 25 min"]
    expect tab.texts(css("#lineup .earned")) == ["45 min"]

    for week in 1..=3 {
      home.skip_weeks(1)
      tab.reload()
      expect tab.texts(css(".deal small")) == ["Week {week} of 3"]
      expect tab.count(css(".pips span")) == 3 and tab.count(css(".pips .begun")) == week
      expect tab.texts(css("#lineup .earned")) == ["25 min"] and tab.count(css(".due")) == 0
    }

    home.skip_weeks(1)
    tab.reload()
    expect tab.count(css(".deal")) == 0 and tab.count(css(".due")) == 1
  })
}
