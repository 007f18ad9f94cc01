// A challenged claim: the two figures side by side, and its owner's two choices.
import calls { Seen }
import widgets/dialog
import widgets/toasts
import ../../src/board { Contest }
import ../../src/challenges
import ../../src/deals
import ../../src/people { Face }
import ./faces { NameTag }
import ./words

pub view Duel(owner: Face, claimed: Int, contest: Contest) {
  <div class="duel">
    <Side face={owner} minutes={claimed}/>
    <span class="versus">"vs"</span>
    <Side face={contest.challenger} minutes={contest.offer.minutes}/>
  </div>
  <small class="last-day">
    "The last day to choose is "
    <strong>{words.last_day(contest.last_day)}</strong>
    ". After that, {contest.offer.minutes} min stands."
  </small>
}

view Side(face: Face, minutes: Int) {
  <div class="side">
    <p class="figure">{minutes} <small>" min"</small></p><NameTag face={face}/>
  </div>
}

pub view TakeOrPassButtons(title: Str, claimed: Int, contest: Contest) {
  live offer = contest.offer
  live rival = contest.challenger.name
  live deal = "{@rival} does it at {@offer.minutes} min for {words.weeks_text(@offer.weeks)}, "
    + "starting {words.week_name(@offer.first_week, @offer.this_week)}."

  fn take_lower() {
    detail = "You earn {@offer.minutes} min in place of {claimed}."
    if await dialog.confirm(
      "Take {@rival}'s figure for {title}?",
      detail: detail,
      accept: "Take it",
    ) {
      await Server.challenges.take_lower(@offer.slot)
    }
  }

  fn pass_on() {
    // This is a copy, since the question keeps its words when the screen behind it changes.
    seen = copy @offer
    var detail = "You keep your {claimed} min. {@deal}"
    if seen.first_week == seen.this_week { detail += " You won't be able to claim for this week." }

    news = "{title} goes to {@rival}."
    if await dialog.confirm("Pass {title} to {@rival}?", detail: detail, accept: "Pass it on") {
      // allow(unchecked-edit): no refresh changes the copy that they read.
      await Server.deals.pass_on(Seen.of(seen))
      toasts.show(news, kind: :success)
    }
  }

  <div class="foot choices">
    <button class="take" on.click={await take_lower()}>
      <strong>"Take {@offer.minutes} min"</strong>
      <small>"You earn less, and the chore stays where it is."</small>
    </button>
    <button class="pass" on.click={await pass_on()}>
      <strong>"Keep {claimed} min, and pass it on"</strong>
      <small>{@deal}</small>
    </button>
  </div>
}
