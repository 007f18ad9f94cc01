// Opens a question on the real page, often from a screen that's out of date, and lets the game go
// on before it's confirmed. It then has to do what it said, or change nothing. The model in
// game_model.tests says what's true.
import test_tabs { BrowserTab, css, wait }
import server/scenarios
import ../share/weeks
import ./chores
import ./game { Child, Game, Move, Opening, names }
import ./game_model { Model }
import ./home { first_week }
import ./main { play }

// What can happen to the dishes behind someone's back.
type Event =
  | nothing
  | next_week
  | next_week_and_claim
  | hand_in
  | withdraw
  | challenge
  | take_lower
  | pass_on
  | lower_ceiling
  | raise_ceiling
  | cover
  | give

table moves_in(event: Event) -> List<Move> {
  :nothing             => []
  :next_week           => [:next_week]
  :next_week_and_claim => [:next_week, :hand_in(0, false, 6)]
  :hand_in             => [:hand_in(0, false, 6)]
  :withdraw            => [:withdraw(0)]
  :challenge           => [:answer(1, :challenge(2))]
  :take_lower          => [:answer(1, :take_lower)]
  :pass_on             => [:pass_on(0)]
  :lower_ceiling       => [:by_parent(:set_terms(0, 3, true))]
  :raise_ceiling       => [:by_parent(:set_terms(0, 3, false))]
  :cover               => [:cover(0, 2, 0)]
  :give                => [:give(0, 1)]
}

// The screen is drawn after `before`, and the question is opened after `unseen`. The page only
// hears of the last two events if it `is_refreshed`.
data Delay { before: Event, unseen: Event, meanwhile: Event, is_refreshed: Bool }

fn happen(edit game: Game, event: Event) {
  for move in moves_in(event) { game.make(0, move) }
}

// Opens the question with `button`, and returns what it said.
fn ask(edit game: Game, tab: BrowserTab, button: Str, delay: Delay) -> Text {
  tab.set_network(:offline, optional: true)
  happen(edit game, delay.unseen)
  tab.click(button)
  said = tab.texts(css("dialog")).join("")
  happen(edit game, delay.meanwhile)
  tab.set_network(:ok)
  if delay.is_refreshed { wait(11m) }
  said
}

// A question closes by itself if its claim's card goes.
fn confirm(tab: BrowserTab, label: Str) {
  button = css("dialog button", text: label)
  if tab.is_visible(button) { tab.click(button) }
}

fn date_of(week: Int) -> Text {
  monday = weeks.monday(first_week() + week)
  "{["Mar", "Apr", "May", "Jun", "Jul"][monday.month - 3]} {monday.day}"
}

// The week and chore of the oldest claim that has been challenged.
fn oldest_contest(model: Model) -> (Int, Int)? {
  model.unsettled().first_where(((week, job)) => model.deal_start(job, week) is not none)
}

test "passing a chore on does what its question said, or nothing" (opening: Opening, delay: Delay)
    with scenarios, test_tabs {
  set_time_limit(5m)
  play(() => {
    var game = Game.after(opening)
    if oldest_contest(game.model) is none { game.make(0, :contest(0, 2)) }
    happen(edit game, delay.before)
    (week, job) = oldest_contest(game.model) else return
    (owner, shown_in) = (game.model.jobs[job].owners[week], game.model.week)
    tab = game.clients[owner].open_tab("/")
    said = ask(edit game, tab, css("#moves li:first-child .pass"), delay)
    confirm(tab, "Pass it on")

    if game.model.week == shown_in and game.model.deal_start(job, week) is some(from) {
      start = match from - shown_in {
        0 => "starting this week. You won't be able to claim for this week."
        1 => "starting next week."
        else => "starting the week of {date_of(from)}."
      }

      if said.contains(start) { expect game.model.decide(owner, job, week, true) }
    }

    game.compare()
  })
}

// Whether these words are true of withdrawing Ann's claim of 6 minutes for that week.
fn is_true_of_withdrawing(said: Str, model: Model, week: Int) -> Bool {
  var after = copy model
  if not after.withdraw(none, 0, week) { return false }
  if week < after.week - 1 { return said.contains("too late to hand it in again") }

  ceiling = after.jobs[0].ceiling
  has_to_wait = not after.hand_in(0, 0, week, 1)
  said.contains("It can be handed in again")
    and said.contains("only once") == has_to_wait
    and if ceiling < 6 {
      said.contains("for {ceiling} minutes at most")
    } else {
      not said.contains("at most")
    }
}

test "withdrawing a claim does what its question said, or nothing" (
  is_parent: Bool,
  is_older: Bool,
  delay: Delay,
) with scenarios, test_tabs {
  set_time_limit(5m)
  play(() => {
    var game = Game.after(:fresh_start)
    for move in [Move.next_week, :hand_in(0, true, 6), :hand_in(0, false, 6)] { game.make(0, move) }
    happen(edit game, delay.before)
    week = if is_older { 0 } else { 1 }
    if game.model.jobs[0].cells[week] is not :open(_, _, _) { return }

    tab = (if is_parent { game.mom } else { game.clients[0] }).open_tab("/")
    name = ["this week", "last week", "the week of {date_of(week)}"][game.model.week - week]
    said = ask(edit game, tab, "Withdraw Dishes, {name}", delay)
    confirm(tab, "Withdraw")
    if is_true_of_withdrawing(said, game.model, week) { expect game.model.withdraw(none, 0, week) }
    game.compare()
  })
}

test "handing a chore over does what its question said, or nothing" (
  opening: Opening,
  child: Child,
  is_from_next_week: Bool,
  meanwhile: Event,
  is_refreshed: Bool,
) with scenarios, test_tabs {
  set_time_limit(5m)
  play(() => {
    var game = Game.after(opening)
    tab = game.mom.open_tab("/chores")
    home.give_dishes_by_form(tab, names[child], ceiling: 90)
    said = tab.texts(css(".handover-question")).first() else return
    asked = copy game.model
    happen(edit game, meanwhile)
    if is_refreshed { wait(11m) }
    tab.click(if is_from_next_week { "From next week" } else { "From this week" })

    if game.mom.send(Server.chores.list()).chores[0].setup.ceiling == 90 {
      (week, dishes) = (game.model.week, copy game.model.jobs[0])
      soonest = if is_from_next_week { week + 1 } else { week }
      from = dishes.first_free(soonest, 1)
      expect said.contains("The week of {date_of(week)} is")
      expect from == soonest or said.contains("means from {date_of(from)}.")
      if from == week and dishes.owners[week] != child {
        expect said.contains("{names[dishes.owners[week]]} hasn't claimed")
      }

      expect game.model.give(0, child, is_from_next_week)
      expect game.model.jobs[0].owners[from] == child
    } else {
      expect game.model != asked
    }

    game.compare()
  })
}
