// The first screen, which begins with whatever is waiting for the viewer.
import widgets/tabs
import ../../src/account
import ../../src/board { Board }
import ../../src/lineup
import ../../src/standings { Period, Standing }
import ./getting_started { GettingStarted }
import ./layout { Shell }
import ./lineup_views { ChoreLines, Deals }
import ./moves { Moves }
import ./scoreboard { Scoreboard }
import ./words

view WeekScreen(edit period: Period = :month) at "/" in Shell {
  live me = await Server.account.me()
  live board = await Server.board.current()
  live week = await Server.lineup.current()
  live scores = await Server.standings.recent(@period)

  <title>"This week"</title>
  <div class="banner color-{@me.face.color.name}">
    <p class="dates">"{@me.family} · {words.span(@board.this_week)}"</p>
    <h1>"Hi, {@me.face.name}"</h1>
    <p class="summary">
      {if @me.is_parent { for_parent(@board) } else { for_child(@board) }}
    </p>
  </div>
  <div class="board">
    <div class="play">
      <Moves board={@board}/>
      if @week.chores.is_empty() {
        <GettingStarted is_parent={@me.is_parent} child_count={@scores.size}/>
      }
    </div>
    <aside>
      <StandingsCard scores={@scores} period={edit @period}/>
      if not @week.deals.is_empty() {
        <Deals deals={@week.deals} this_week={@board.this_week}/>
      }
    </aside>
    if not @week.chores.is_empty() { <ChoreLines lines={@week.chores}/> }
  </div>
}

fn for_child(current: Board) -> Text {
  answers = current.pending.count(moves.is_mine).with_noun("claim", "claims")
  chores = current.due.size.with_noun("chore", "chores")
  match (current.pending.any(moves.is_mine), not current.due.is_empty()) {
    (true, true) => "You have {answers} to settle and {chores} to claim for."
    (true, false) => "You have {answers} to settle."
    (false, true) => "You have {chores} to claim for."
    (false, false) => "You're all caught up."
  }
}

fn for_parent(current: Board) -> Text {
  if current.pending.is_empty() { return "Nobody is arguing about anything." }
  "The children have {current.pending.size.with_noun("claim", "claims")} to settle."
}

view StandingsCard(scores: List<Standing>, edit period: Period) {
  <section class="card stack">
    <h2>"Who's carrying the most"</h2>
    <tabs.Tabs
      id="period"
      aria-label="Period"
      items={Period.all}
      selected={@period}
      on.select={@period = value}
    >
      view label(choice) { {period_name(choice)} }
    </tabs.Tabs>
    <tabs.Panel id="period" class="stack"><Scoreboard standings={scores}/></tabs.Panel>
  </section>
}

table period_name(period: Period) -> Str {
  :week   => "This week"
  :month  => "4 weeks"
  :season => "12 weeks"
}
