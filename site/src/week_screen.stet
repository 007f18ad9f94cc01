// The first screen, which begins with whatever is waiting for the viewer.
import widgets/dialog
import widgets/tabs
import ../../src/account
import ../../src/board { Pending }
import ../../src/lineup
import ../../src/standings { Period }
import ./challenge_form { ChallengeForm }
import ./claim_card { ClaimCard }
import ./due_card { DueCard }
import ./getting_started { GettingStarted }
import ./layout { Shell }
import ./lineup_views { ChoreLines, Deals }
import ./scoreboard { Scoreboard }
import ./words

fn is_my_move(pending: Pending) -> Bool {
  pending.may_answer or pending.contest?.may_decide == true
}

table period_name(period: Period) -> Str {
  :week   => "This week"
  :month  => "4 weeks"
  :season => "12 weeks"
}

view WeekScreen(edit period: Period = :month) at "/" in Shell {
  live me = await Server.account.me()
  live board = await Server.board.current()
  live week = await Server.lineup.current()
  live scores = await Server.standings.recent(@period)
  live my_moves = @board.pending.filter(is_my_move)
  live waiting = @board.pending.filter(pending => not is_my_move(pending))

  // The dialog is drawn here and not in the claim's card, which goes if another sibling answers
  // first. This way it stays open, and the server says who got there first.
  var challenging: Pending? = none

  <title>"This week"</title>
  <header>
    <hgroup>
      <h1>"Hi, {@me.face.name}"</h1>
      <p>"{@me.family} · {words.span(@board.this_week, @board.this_week)}"</p>
    </hgroup>
  </header>
  <div class="board">
    <div class="play">
      if not @my_moves.is_empty() {
        <Group id="moves" title="Your move">
          for pending in @my_moves {
            <ClaimCard
              pending={pending}
              this_week={@board.this_week}
              on.challenge={@challenging = pending}
            />
          }
        </Group>
      }
      if not @board.due.is_empty() {
        <Group id="due" title="Claim your minutes">
          for due in @board.due { <DueCard due={due} this_week={@board.this_week}/> }
        </Group>
      }
      if not @waiting.is_empty() {
        <Group id="waiting" title="Not settled yet">
          for pending in @waiting {
            <ClaimCard
              pending={pending}
              this_week={@board.this_week}
              on.challenge={@challenging = pending}
            />
          }
        </Group>
      }
      if @week.chores.is_empty() {
        <GettingStarted is_parent={@me.is_parent} child_count={@scores.size}/>
      } else {
        <ChoreLines lines={@week.chores}/>
      }
    </div>
    <aside>
      <section class="card stack">
        <h2>"Who's carrying the most"</h2>
        <tabs.Tabs
          id="period"
          aria-label="Period"
          items={Period.all}
          selected={@period}
          on.select={@period = value}
        >
          view label(choice) { {period_name(choice)} }
        </tabs.Tabs>
        <tabs.Panel id="period" class="stack"><Scoreboard standings={@scores}/></tabs.Panel>
      </section>
      if not @week.deals.is_empty() {
        <Deals deals={@week.deals} this_week={@board.this_week}/>
      }
    </aside>
  </div>
  if @challenging is some(chosen) {
    <dialog.Dialog aria-label="Challenge" on.close={@challenging = none}>
      <ChallengeForm
        pending={@board.pending.first_where(it => it.slot == chosen.slot) else chosen}
        on.close={@challenging = none}
      />
    </dialog.Dialog>
  }
}

view Group(title: Str, children: view(), ...section) {
  <section class="group" ...><h2>{title}</h2><ul class="tiles">children()</ul></section>
}
