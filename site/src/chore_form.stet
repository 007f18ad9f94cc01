// The form with which a parent adds a chore or edits one.
import editing { Draft }
import icons { Icon }
import widgets/dialog
import ../../src/chore { Kind }
import ../../src/chores { HandoverQuestion, ListedChore, Setup }
import ../../src/people { Face }
import ./chore_icon
import ./layout { Field, FormButtons }
import ./words

pub view NewChoreForm(owners: List<Face>, on.close) {
  var draft = Draft<Setup>.blank()

  <form
    edits={edit @draft}
    key={1}
    on.submit={
      _ = await Server.chores.add(form)
      form.reset()
      on.close()
    }
  >
    <h2>"Add a chore"</h2>
    <ChoreFields setup={edit @draft} owners={owners}/>
    <FormButtons save="Add" on.cancel={on.close()}/>
  </form>
}

pub view EditChoreForm(listed: ListedChore, owners: List<Face>, on.close) {
  var draft = Draft.of(listed.setup)
  var question: HandoverQuestion? = none

  <form
    edits={edit @draft}
    key={listed.id}
    on.submit={
      if @question is none {
        @question = await Server.chores.cost_of_handover(listed.id, @draft.owner_id.text())
        if @question is not none { return }
      }

      asked = @question.take()
      await Server.chores.update(listed.id, asked, form)
      on.close()
    }
  >
    <h2>"Edit {listed.setup.title}"</h2>
    <ChoreFields setup={edit @draft} owners={owners}/>
    <FormButtons save="Save" on.cancel={on.close()}/>
    if @question is some(asked) {
      <HandoverDialog asked={asked} on.cancel={@question = none}/>
    }
  </form>
}

// Either answer sends the form that this is drawn in, with its `start`.
view HandoverDialog(asked: HandoverQuestion, on.cancel) {
  (loss, next_free) = (asked.loss, asked.next_free)

  <dialog.AlertDialog
    aria-label="When should it change hands?"
    class="handover-question"
    on.close={on.cancel()}
  >
    <div class="stack">
      <h2>"The week of {words.start_of(loss.week.slot.week)} is {loss.name}'s"</h2>
      <p>
        "{loss.name} hasn't claimed {loss.title} for this week, and won't be able to if it changes hands now."
      </p>
      if next_free > loss.week.slot.week + 1 {
        <p>
          "Next week is part of a deal, so “From next week” means from {words.start_of(next_free)}."
        </p>
      }
      <div class="row">
        <button class="primary" name="start" value="next_week" autofocus>"From next week"</button>
        <button name="start" value="this_week">"From this week"</button>
        <button type="button" class="ghost" on.click={on.cancel()}>"Cancel"</button>
      </div>
    </div>
  </dialog.AlertDialog>
}

view ChoreFields(edit setup: Draft<Setup>, owners: List<Face>) {
  <div class="field-pair">
    <Field label="Chore" value={edit @setup.title} placeholder="Dishes" required autofocus/>
    <div>
      <label>
        "Who does it"
        <select value={edit @setup.owner_id} required>
          <option value="">"Choose…"</option>
          for child in owners { <option value={child.id}>{child.name}</option> }
        </select>
      </label>
    </div>
  </div>
  <fieldset class="picker">
    <legend>"Picture"</legend>
    for kind in Kind.all {
      <label class="chore-icon">
        <input
          type="radio"
          name="kind"
          aria-label={kind.name}
          value={kind.name}
          checked={edit @setup.kind}
        />
        <Icon name={chore_icon.drawing(kind)}/>
      </label>
    }
  </fieldset>
  <Field
    label="What counts as done"
    value={edit @setup.note}
    placeholder="Washed, dried and put away"
  />
  <div class="field-pair">
    <Field
      label="Ceiling, in minutes"
      hint="The most that anyone can claim for a week."
      type="number"
      value={edit @setup.ceiling}
      required
    />
    <Field
      label="Weeks in a deal"
      hint="How long a challenger is held to their figure."
      type="number"
      value={edit @setup.deal_length}
      required
    />
  </div>
}
