// Where a sibling names their figure. It spells out what they're agreeing to, since it's final.
import calls
import icons { Icon }
import widgets/toasts
import ../../src/board { Pending }
import ../../src/challenges
import ../../src/chore { Minutes }
import ./layout { Field }
import ./words

pub view ChallengeForm(pending: Pending, on.close) {
  live decision = calls.deciding_on(pending.terms)
  live work = calls.deciding_on(pending.description)
  live owner = pending.line.child.name
  live claimed = pending.terms.minutes
  var figure: Minutes? = none

  action challenge() {
    skip if running

    minutes = @figure else fail calls.invalid("Enter a whole number of minutes.")
    await Server.challenges.make(@decision.seen, @work.seen, minutes)
    toasts.show("Challenge made. It's {@owner}'s move.", kind: :success)
    on.close()
  }

  <form on.submit={challenge()} data-never-store="">
    <hgroup>
      <h2>"So you could do it faster?"</h2>
      <p>"{@owner} claims {@claimed} min for {pending.description.title}."</p>
    </hgroup>
    if not pending.description.note.is_empty() {
      <p><strong>"What counts as done:"</strong> " {pending.description.note}"</p>
    }
    <Field
      label="Your figure, in minutes"
      name="minutes"
      type="number"
      inputmode="numeric"
      value={edit @figure}
      required
      autofocus
    />
    <input
      type="range"
      aria-label="Slide to your figure"
      min="1"
      max={@claimed - 1}
      value="{@figure else (@claimed - 1)}"
      on.input={@figure = Minutes.of(value.to_int() else 0)}
    />
    length = words.weeks_text(pending.terms.deal_length)
    (minutes, deal) = if @figure is some(named) and named < @claimed {
      ("{named} min", "{named} min a week for {length}")
    } else {
      ("the figure you name", "that figure for {length}")
    }
    <ul class="stakes">
      <li><strong>"Either"</strong> " {@owner} gives in, and earns {minutes}."</li>
      <li>
        <strong>"Or"</strong>
        " the chore is yours, at {deal}. You can't back out."
      </li>
    </ul>
    <footer>
      <button type="button" on.click={on.close()}>"Never mind"</button>
      <button class="dare"><Icon name={icons.zap}/>"Challenge"</button>
    </footer>
  </form>
}
