// The form with which a parent adds a chore or edits one.
import editing { Draft }
import icons { Icon }
import ../../src/chore { Kind }
import ../../src/chores { ListedChore, Setup }
import ../../src/people { Face }
import ./chore_icon
import ./layout { Field, FormButtons }

pub view NewChoreForm(owners: List<Face>, on.close) {
  var draft = Draft<Setup>.blank()

  <form
    edits={edit @draft}
    key={1}
    on.submit={
      _ = await Server.chores.add(form)
      form.reset()
      on.close()
    }
  >
    <h2>"Add a chore"</h2>
    <ChoreFields setup={edit @draft} owners={owners}/>
    <FormButtons save="Add" on.cancel={on.close()}/>
  </form>
}

pub view EditChoreForm(listed: ListedChore, owners: List<Face>, on.close) {
  var draft = Draft.of(listed.setup)

  <form
    edits={edit @draft}
    key={listed.id}
    on.submit={
      await Server.chores.update(listed.id, form)
      on.close()
    }
  >
    <h2>"Edit {listed.setup.title}"</h2>
    <ChoreFields setup={edit @draft} owners={owners}/>
    <FormButtons save="Save" on.cancel={on.close()}/>
  </form>
}

view ChoreFields(edit setup: Draft<Setup>, owners: List<Face>) {
  <div class="field-pair">
    <Field label="Chore" value={edit @setup.title} placeholder="Dishes" required autofocus/>
    <div>
      <label>
        "Who does it"
        <select value={edit @setup.owner_id} required>
          <option value="">"Choose…"</option>
          for child in owners { <option value={child.id}>{child.name}</option> }
        </select>
      </label>
    </div>
  </div>
  <fieldset class="picker">
    <legend>"Picture"</legend>
    for kind in Kind.all {
      <label class="chore-icon">
        <input
          type="radio"
          name="kind"
          aria-label={kind.name}
          value={kind.name}
          checked={edit @setup.kind}
        />
        <Icon name={chore_icon.drawing(kind)}/>
      </label>
    }
  </fieldset>
  <Field
    label="What counts as done"
    value={edit @setup.note}
    placeholder="Washed, dried and put away"
  />
  <div class="field-pair">
    <Field
      label="Ceiling, in minutes"
      hint="The most that anyone can claim for a week."
      type="number"
      value={edit @setup.ceiling}
      required
    />
    <Field
      label="Weeks in a deal"
      hint="How long a challenger is held to their figure."
      type="number"
      value={edit @setup.deal_length}
      required
    />
  </div>
}
