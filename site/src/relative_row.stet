// One person on the family's screen, with a parent's menu for them.
import icons { Icon }
import widgets/dialog
import widgets/menus { MenuItem }
import ../../src/leaving
import ../../src/people { Relative }
import ./faces { Portrait }
import ./person_forms { NewPasswordForm, ProfileForm }
import ./words

type Editor = profile | password

pub view RelativeRow(relative: Relative, may_manage: Bool) {
  live name = relative.profile.name
  var editor: Editor? = none

  action move_out() {
    skip if running

    losses = await Server.leaving.cost(relative.id)
    var detail = "They won't be able to sign in. Their minutes stay in the history."
    if not losses.is_empty() { detail += " {words.losses(losses)}" }
    if relative.role is :parent {
      detail += " They may know the others' passwords, so those should be changed."
    }

    if await dialog.confirm(
      "Move {@name} out?",
      detail: detail,
      accept: "Move them out",
      is_destructive: true,
    ) {
      await Server.leaving.move_out(relative.id, told: losses.map(loss => loss.week))
    }
  }

  <li>
    <Portrait name={@name} color={relative.profile.color}/>
    <div class="who"><strong>{@name}</strong><small>{describe(relative)}</small></div>
    if may_manage {
      <menus.Menu class="ghost icon" aria-label="Manage {@name}">
        view label() { <Icon name={icons.ellipsis}/> }
        <MenuItem on.click={@editor = :profile}>"Edit name and color"</MenuItem>
        if relative.may_manage_account and relative.has_left {
          <MenuItem on.click={await Server.leaving.move_back(relative.id)}>"Move back in"</MenuItem>
        } else if relative.may_manage_account {
          <MenuItem on.click={@editor = :password}>"Set a new password"</MenuItem>
          <MenuItem on.click={move_out()}>"Move out"</MenuItem>
        }
      </menus.Menu>
    }
    if @editor is some(shown) {
      <dialog.Dialog aria-label={@name} on.close={@editor = none}>
        match shown {
          :profile => <ProfileForm relative={relative} on.close={@editor = none}/>
          :password => <NewPasswordForm relative={relative} on.close={@editor = none}/>
        }
      </dialog.Dialog>
    }
  </li>
}

fn describe(relative: Relative) -> Text {
  if relative.has_left { return "Moved out" }
  role = if relative.role is :parent { "Parent" } else { "Child" }
  if relative.username is some(username) { "{role} · signs in as {username}" } else { role }
}
