// A chore that the viewer has yet to claim for.
import ../../share/weeks { Week }
import ../../src/board { Due }
import ../../src/claims
import ./chore_icon { ChoreIcon }
import ./words

pub view DueCard(due: Due, this_week: Week) {
  <li class="card tile due">
    <div class="heading">
      <ChoreIcon kind={due.kind}/>
      <div>
        <h3>{due.title}</h3>
        <small>
          "Up to {due.ceiling} min"
          if due.previous is some(minutes) { " · {minutes} the week before" }
        </small>
      </div>
      if due.slot.week < this_week { <span class="badge warning">"Last week"</span> }
    </div>
    if not due.note.is_empty() { <p class="muted">{due.note}</p> }
    if due.has_to_choose {
      <p class="foot">"Choose first: take the lower figure, or pass the chore on."</p>
    } else {
      <ClaimForm due={due} label="{due.title}, {words.week_name(due.slot.week, this_week)}"/>
    }
  </li>
}

view ClaimForm(due: Due, label: Str) {
  <form
    class="foot"
    on.submit={
      await Server.claims.hand_in(due.slot, form)
      form.reset()
    }
  >
    <div>
      <input
        name="note"
        aria-label="Note on {label}"
        placeholder="Make your case (optional)"
        autocomplete="off"
      />
    </div>
    <div class="figure-row">
      <div>
        <input
          name="minutes"
          type="number"
          inputmode="numeric"
          aria-label="Minutes for {label}"
          placeholder="Minutes"
          required
        />
      </div>
      <button class="primary" aria-label="Claim {label}">"Claim"</button>
    </div>
  </form>
}
