// The family that most scenes begin with.
import calls { Edit, Seen }
import test_tabs { BrowserTab }
import time
import server/scenarios { TestClient, move_clock }
import ../share/weeks { Week }
import ./account { founder }
import ./board
import ./chore { Description, Minutes, Title }
import ./chores { ListedChore, Setup }
import ./claims { Terms }
import ./challenges
import ./covers
import ./deals { Offer }
import ./entry { Slot }
import ./household { ZoneName }
import ./people { Member, Settings, added }
import ./standings { Period }
import ./unclaimed { Unclaimed }

// Mom, her three children, and the one chore that the helpers below act on.
pub data Home { mom: TestClient, ann: Member, bo: Member, cy: Member, chore_id: Text }

// The chore is Dishes, which Ann has. Its ceiling is 120 minutes, and a deal on it lasts 3 weeks.
// A second such family on one server needs a `prefix` for its names.
pub fn set_up(prefix: Str = "") -> Home {
  mom = founder("{prefix}Mom")
  (ann, bo, cy) = (added(mom, "{prefix}Ann"), added(mom, "{prefix}Bo"), added(mom, "{prefix}Cy"))
  Home { chore_id: add_chore(mom, "{prefix}Dishes", ann), mom, ann, bo, cy }
}

// The same family, two days later.
pub fn on_wednesday() -> Home {
  h = set_up()
  skip_to("2027-03-03T09:00:00Z")
  h
}

pub fn add_chore(parent: TestClient, title: Title, owner: Member) -> Text {
  parent.send(Server.chores.add(Setup { title, deal_length: 3, owner_id: owner.id }))
}

// Adds another chore, and returns a Home whose helpers act on that one.
pub fn Home.with_chore(self, title: Title, owner: Member) -> Home {
  Home { ..self, chore_id: add_chore(@mom, title, owner) }
}

// The refusal of a change that would take a week which the parent wasn't told of.
pub const untold = "That would cost a child a week that you haven't been shown. Try again."

pub fn Home.listed(self) -> ListedChore {
  @mom.send(Server.chores.list()).chores.first_where(it => it.id == @chore_id)
    else panic("not listed")
}

// Has Mom edit the chore. If she's asked about a handover, she chooses this week.
pub fn Home.edit_chore(self, change: fn(edit Setup)) {
  listed = @listed()
  var setup = copy listed.setup
  change(edit setup)
  asked = @mom.send(Server.chores.cost_of_handover(@chore_id, setup.owner_id))
  _ = @mom.send(Server.chores.update(@chore_id, asked, Edit.of(listed.setup, setup)))
}

// Saves the edit form with a new owner, and leaves any question about that open.
pub fn give_dishes_by_form(tab: BrowserTab, child: Str, ceiling: Int? = none) {
  tab.click("Edit Dishes")
  tab.type("Who does it", child)
  if ceiling is some(minutes) { tab.type("Ceiling, in minutes", "{minutes}") }
  tab.click("Save")
}

pub fn Home.give_from_next_week(self, parent: TestClient, child: Member) {
  setup = @listed().setup
  giving = Edit.of(setup, Setup { ..setup, owner_id: child.id })
  _ = parent.send(Server.chores.update(@chore_id, none, giving, start: :next_week))
}

// Ann is left with this week's dishes, unclaimed, though they go to Bo next week.
pub fn withdrawn_after_handover() -> Home {
  h = set_up()
  seen = h.hand_in(h.ann, 40)
  h.edit_chore(it => it.owner_id = h.bo.id)
  h.ann.client.send(Server.claims.withdraw(seen))
  h
}

// Has Mom retire the chore, whatever she's told that would cost.
pub fn Home.retire(self) {
  told = @mom.send(Server.chores.cost_of_retiring(@chore_id)).map(loss => loss.week)
  @mom.send(Server.chores.retire(@chore_id, told: told))
}

// The call from a form that showed the chore as `owner`'s in that week.
pub fn Home.covering(self, owner: Member, by: Member, week: Int = 0) -> calls.ExportCall<()> {
  Server.covers.arrange(Unclaimed { slot: @slot(week: week), child: owner.id }, by.id)
}

// Has Mom change the family's time zone.
pub fn Home.move_to(self, zone: ZoneName) {
  settings = @mom.send(Server.people.overview()).family
  _ = @mom.send(Server.people.update_family(Edit.of(settings, Settings { ..settings, zone })))
}

// A scene begins on this Monday, and its helpers count weeks from there.
pub fn first_week() -> Week {
  weeks.containing(time.Date.of(2027, 3, 1) else panic("that's a date"))
}

pub fn skip_weeks(count: Int) { move_clock(168h * count) }

// Moves the server's clock to a time such as "2027-03-03T09:00:00Z".
pub fn skip_to(text: Str) {
  to = time.parse(text) else panic("that's a time")
  move_clock(Duration.from_ms(to.ms() - scenarios.checkpoint().at))
}

pub fn Home.slot(self, week: Int = 0) -> Slot {
  Slot { chore_id: @chore_id, week: first_week() + week }
}

// Has a child claim for the chore, and returns the claim as their siblings then see it.
pub fn Home.hand_in(self, child: Member, minutes: Minutes, week: Int = 0) -> Seen<Terms> {
  child.client.send(Server.claims.hand_in(@slot(week: week), minutes))
  Seen.of(Terms { slot: @slot(week: week), child: child.id, minutes, note: "", deal_length: 3 })
}

// Who has the chore this week, and then each handover, as in "Bo from 2".
pub fn Home.owners(self) -> List<Text> {
  listed = @listed()
  [listed.owner.name] + listed.handovers.map(it => "{it.to.name} from {it.week - first_week()}")
}

// The weeks that a child's board offers them, counting from the scene's first.
pub fn offered(child: Member) -> List<Int> {
  child.client.send(Server.board.current()).due.map(due => due.slot.week - first_week())
}

// What each child has earned in that period, with the most first, as in "Bo 40".
pub fn Home.earnings(self, period: Period) -> List<Text> {
  @mom.send(Server.standings.recent(period)).map(it => "{it.child.name} {it.minutes}")
}

// Ann's minutes in that period, and those that aren't settled.
pub fn Home.anns_minutes(self, period: Period = :month) -> (Int, Int) {
  row = @mom.send(Server.standings.recent(period)).first_where(it => it.child.id == @ann.id)
    else panic("Ann isn't listed")
  (row.minutes, row.unsettled)
}

// Has both of its owner's siblings accept a claim.
pub fn Home.settle(self, seen: Seen<Terms>) {
  for child in [copy @ann, copy @bo, copy @cy] {
    if child.id != seen.value.child { accept(child, seen) }
  }
}

pub fn accept(sibling: Member, seen: Seen<Terms>) {
  _ = sibling.client.send(Server.claims.accept(seen))
}

pub fn accepting_all(listed: [Seen<Terms>]) -> calls.ExportCall<()> {
  Server.claims.accept_all(Seen.of(listed.map(seen => seen.value)))
}

pub fn described(title: Str = "Dishes", note: Str = "") -> Seen<Description> {
  Seen.of(Description { title, note })
}

fn on_board(child: Member, seen: Seen<Terms>) -> board.Pending {
  child.client.send(Server.board.current()).pending.first_where(it => it.slot == seen.value.slot)
    else panic("not on the board")
}

// Has a child withdraw their claim, whatever they're told about handing it in again.
pub fn withdraw(owner: Member, seen: Seen<Terms>) {
  told = on_board(owner, seen).if_withdrawn else panic("it can be withdrawn")
  owner.client.send(Server.claims.withdraw(seen, told: told))
}

pub fn challenge(sibling: Member, seen: Seen<Terms>, minutes: Minutes) {
  shown = on_board(sibling, seen)
  sibling.client.send(Server.challenges.make(seen, Seen.of(shown.description), minutes))
}

// The deal that the owner expects, for their claim in `week`.
pub fn Home.offer(self, minutes: Int, from: Int, week: Int = 0) -> Seen<Offer> {
  this_week = @mom.send(Server.board.current()).this_week
  Seen.of(Offer {
    slot: @slot(week: week),
    minutes,
    weeks: 3,
    first_week: first_week() + from,
    this_week,
  })
}

pub fn Home.pass_on(self, owner: Member, minutes: Int, from: Int, week: Int = 0) {
  owner.client.send(Server.deals.pass_on(@offer(minutes, from, week: week)))
}
