// The forms with which a parent adds someone, edits them or gives them a new password.
import editing { Draft }
import widgets/toasts
import ../../src/household { Color }
import ../../src/people { Relative }
import ./layout { Field, FormButtons }

pub view NewPersonForm(color: Color, on.close) {
  // allow(unchecked-edit): the color is only a suggestion, and nothing is replaced.
  <form
    on.submit={
      _ = await Server.people.add(form)
      form.reset()
      on.close()
    }
  >
    <h2>"Add someone"</h2>
    <Field label="Name" name="name" required autocomplete="off" autofocus/>
    <label>
      "They are"
      <select name="role" value="child">
        <option value="child">"A child, who does chores"</option>
        <option value="parent">"A parent, who sets them up"</option>
      </select>
    </label>
    <fieldset class="picker">
      <legend>"Color"</legend>
      for choice in Color.all {
        <Swatch color={choice} name="color" value={choice.name} checked={choice == color}/>
      }
    </fieldset>
    <Field label="Username" name="username" required autocomplete="off" autocapitalize="none"/>
    <PasswordField/>
    <FormButtons save="Add" on.cancel={on.close()}/>
  </form>
}

pub view ProfileForm(relative: Relative, on.close) {
  var draft = Draft.of(relative.profile)

  <form
    edits={edit @draft}
    key={relative.id}
    on.submit={
      await Server.people.update(relative.id, form)
      on.close()
    }
  >
    <h2>"Edit {relative.profile.name}"</h2>
    <Field label="Name" value={edit @draft.name} required autofocus/>
    <fieldset class="picker">
      <legend>"Color"</legend>
      for choice in Color.all {
        <Swatch color={choice} name="color" value={choice.name} checked={edit @draft.color}/>
      }
    </fieldset>
    <FormButtons save="Save" on.cancel={on.close()}/>
  </form>
}

pub view NewPasswordForm(relative: Relative, on.close) {
  <form
    on.submit={
      await Server.people.set_password(relative.id, form)
      toasts.show("{relative.profile.name} has a new password.", kind: :success)
      on.close()
    }
  >
    <h2>"New password for {relative.profile.name}"</h2>
    <p class="muted">"This signs them out on every device."</p>
    <PasswordField/>
    <FormButtons save="Set password" on.cancel={on.close()}/>
  </form>
}

view PasswordField() {
  <Field
    label="Password"
    hint="At least 8 characters. They can change it once they've signed in."
    name="password"
    type="password"
    required
    autocomplete="new-password"
  />
}

view Swatch(color: Color, ...input) {
  <label class="swatch color-{color.name}"><input type="radio" aria-label={color.name} .../></label>
}
