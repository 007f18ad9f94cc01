// The cards on the first screen, with the viewer's own moves first.
import calls { Seen }
import widgets/dialog
import widgets/toasts
import ../../share/weeks { Week }
import ../../src/board { Board, Pending }
import ../../src/claims
import ./challenge_form { ChallengeForm }
import ./claim_card { ClaimCard }
import ./due_card { DueCard }
import ./question { ListQuestion }
import ./words

pub fn is_mine(pending: Pending) -> Bool {
  pending.may_answer or pending.contest?.may_decide == true
}

pub view Moves(board: Board) {
  live contests_first = board.pending.sorted_by(pending => pending.contest is none)
  live to_answer = board.pending.filter(pending => pending.may_answer)

  // The dialog is drawn here and not in the claim's card, which goes if another sibling answers
  // first. This way it stays open, and the server says who got there first.
  var challenging: Pending? = none

  // This is a copy, so that nothing joins the list or changes in it while they're reading it.
  var accepting: List<Pending>? = none

  action accept_all(listed: List<Pending>) {
    skip if running

    shown = listed.map(pending => pending.terms)
    @accepting = none

    // allow(unchecked-edit): no refresh changes the copy that they read.
    await Server.claims.accept_all(Seen.of(shown))
    toasts.show("You've accepted {shown.size} claims.", kind: :success)
  }

  if board.pending.any(is_mine) {
    <section class="group" id="moves">
      <div class="row">
        <h2>"Your move"</h2>
        if @to_answer.size >= 2 {
          <button
            class="small end"
            disabled={accept_all.running}
            on.click={@accepting = @to_answer}
          >
            "Accept all"
          </button>
        }
      </div>
      <ul class="tiles">
        for pending in @contests_first if is_mine(pending) {
          <ClaimCard
            pending={pending}
            at_home={board.children}
            this_week={board.this_week}
            on.challenge={@challenging = pending}
          />
        }
      </ul>
    </section>
  }
  if not board.due.is_empty() {
    <Group id="due" title="Claim your minutes">
      for due in board.due { <DueCard due={due} this_week={board.this_week}/> }
    </Group>
  }
  if not board.pending.all(is_mine) {
    <Group id="waiting" title="Not settled yet">
      for pending in @contests_first if not is_mine(pending) {
        <ClaimCard pending={pending} at_home={board.children} this_week={board.this_week}/>
      }
    </Group>
  }
  if @challenging is some(chosen) {
    <dialog.Dialog aria-label="Challenge" on.close={@challenging = none}>
      <ChallengeForm
        pending={board.pending.first_where(it => it.slot == chosen.slot) else chosen}
        on.close={@challenging = none}
      />
    </dialog.Dialog>
  }
  if @accepting is some(listed) {
    <ListQuestion
      title="Accept these {listed.size} claims?"
      detail="You won't be able to challenge them afterward."
      lines={listed.map(pending => describe(pending, board.this_week))}
      accept="Accept them"
      on.accept={accept_all(listed)}
      on.cancel={@accepting = none}
    />
  }
}

fn describe(pending: Pending, this_week: Week) -> Text {
  week = words.week_name(pending.slot.week, this_week)
  "{pending.line.child.name}, {pending.line.title}, {week}: {pending.terms.minutes} min"
}

view Group(title: Str, children: view(), ...section) {
  <section class="group" ...><h2>{title}</h2><ul class="tiles">children()</ul></section>
}
