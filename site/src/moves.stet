// The cards on the first screen, with the viewer's own moves first.
import widgets/dialog
import ../../src/board { Board, Pending }
import ./challenge_form { ChallengeForm }
import ./claim_card { ClaimCard }
import ./due_card { DueCard }

pub fn is_mine(pending: Pending) -> Bool {
  pending.may_answer or pending.contest?.may_decide == true
}

pub view Moves(board: Board) {
  live contests_first = board.pending.sorted_by(pending => pending.contest is none)

  // The dialog is drawn here and not in the claim's card, which goes if another sibling answers
  // first. This way it stays open, and the server says who got there first.
  var challenging: Pending? = none

  if board.pending.any(is_mine) {
    <Group id="moves" title="Your move">
      for pending in @contests_first if is_mine(pending) {
        <ClaimCard
          pending={pending}
          at_home={board.children}
          this_week={board.this_week}
          on.challenge={@challenging = pending}
        />
      }
    </Group>
  }
  if not board.due.is_empty() {
    <Group id="due" title="Claim your minutes">
      for due in board.due { <DueCard due={due} this_week={board.this_week}/> }
    </Group>
  }
  if not board.pending.all(is_mine) {
    <Group id="waiting" title="Not settled yet">
      for pending in @contests_first if not is_mine(pending) {
        <ClaimCard pending={pending} at_home={board.children} this_week={board.this_week}/>
      }
    </Group>
  }
  if @challenging is some(chosen) {
    <dialog.Dialog aria-label="Challenge" on.close={@challenging = none}>
      <ChallengeForm
        pending={board.pending.first_where(it => it.slot == chosen.slot) else chosen}
        on.close={@challenging = none}
      />
    </dialog.Dialog>
  }
}

view Group(title: Str, children: view(), ...section) {
  <section class="group" ...><h2>{title}</h2><ul class="tiles">children()</ul></section>
}
