// A claim that isn't settled, with whatever the viewer can do about it.
import calls
import icons { Icon }
import widgets/dialog
import widgets/toasts
import ../../share/weeks { Week }
import ../../src/board { Pending }
import ../../src/claims { AfterWithdrawal }
import ../../src/lines { Line }
import ../../src/people { Face }
import ./chore_icon { ChoreIcon }
import ./contest { Duel, TakeOrPassButtons }
import ./words

pub view ClaimCard(pending: Pending, at_home: List<Face>, this_week: Week, on.challenge) {
  live line = pending.line
  live week = words.week_name(pending.slot.week, this_week)
  live label = "{@line.title}, {@week}"
  live decision = calls.deciding_on(pending.terms)

  action accept() {
    skip if running

    (owner, figure) = (copy @line.child.name, "{pending.terms.minutes} min for {@line.title}")
    message = if await Server.claims.accept(@decision.seen) {
      "{owner} gets {figure}."
    } else {
      "You've accepted {owner}'s {figure}. It isn't settled yet."
    }

    toasts.show(message, kind: :success)
  }

  action withdraw(told: AfterWithdrawal) {
    skip if running

    if await dialog.confirm(
      "Withdraw the claim for {@line.title}?",
      detail: promise(told, @line.child.name),
      accept: "Withdraw",
    ) {
      await Server.claims.withdraw(@decision.seen, told: told)
    }
  }

  <li
    class="card tile pending color-{@line.child.color.name}"
    class.deciding={pending.contest?.may_decide == true}
  >
    <div class="heading">
      <ChoreIcon kind={@line.kind}/>
      <div><h3>{@line.title}</h3><small>"{@line.child.name}, {@week}"</small></div>
      if pending.contest is none {
        <p class="figure">{pending.terms.minutes} <small>" min"</small></p>
      }
    </div>
    if not @line.note.is_empty() { <p class="case">"“{@line.note}”"</p> }
    if pending.last_day is some(day) {
      <Tally line={@line} at_home={at_home}/>
      <small class="last-day">
        "The last day to answer is "
        <strong>{words.last_day(day)}</strong>
        ". After that, {pending.terms.minutes} min stands."
      </small>
    }
    if pending.contest is some(contest) {
      <Duel owner={@line.child} claimed={pending.terms.minutes} contest={contest}/>
      if contest.may_decide {
        <TakeOrPassButtons title={@line.title} claimed={pending.terms.minutes} contest={contest}/>
      } else {
        <small class="foot muted">
          "Waiting for {@line.child.name} to take less or pass it on"
        </small>
      }
    } else if pending.may_answer {
      <div class="foot answers">
        <button aria-label="Accept {@label}" on.click={accept()}>
          <Icon name={icons.check}/>"Fair enough"
        </button>
        // There's no lower figure than 1 to name.
        if pending.terms.minutes > 1 {
          <button class="dare" aria-label="Challenge {@label}" on.click={on.challenge()}>
            <Icon name={icons.zap}/>"I could do it faster"
          </button>
        }
      </div>
    } else if pending.if_withdrawn is some(told) {
      <div class="foot row">
        <button class="ghost small end" aria-label="Withdraw {@label}" on.click={withdraw(told)}>
          "Withdraw"
        </button>
      </div>
    }
  </li>
}

fn promise(told: AfterWithdrawal, owner: Str) -> Text {
  :again(at_most, has_to_choose) =
    told else return "It's too late to hand it in again, so it will earn nothing."
  var text = "It can be handed in again"
  if at_most is some(ceiling) {
    text += " for {ceiling.with_noun("minute", "minutes")} at most"
  }

  if has_to_choose {
    text += ", but only once {owner} has settled the challenge that's waiting for this chore"
  }

  "{text}."
}

// Who has accepted a claim, and who is still to answer it.
view Tally(line: Line, at_home: List<Face>) {
  live done = Set.of(line.accepted_by.map(face => face.id))
  live silent = at_home.filter(child => child.id != line.child.id and not @done.has(child.id))

  <ul class="tally">
    if not line.accepted_by.is_empty() {
      <li><Icon name={icons.check}/>"Accepted by {words.names(line.accepted_by)}"</li>
    }
    <li class="muted">
      <Icon name={icons.hourglass}/>
      if @silent.is_empty() {
        "Nobody is left to answer"
      } else {
        "Still to answer: {words.names(@silent)}"
      }
    </li>
  </ul>
}
