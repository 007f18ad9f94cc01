// One person on the family's screen, with a parent's menu for them.
import icons { Icon }
import widgets/dialog
import widgets/menus { MenuItem }
import ../../src/leaving
import ../../src/people { Relative }
import ../../src/unclaimed { Loss }
import ./faces { Portrait }
import ./person_forms { NewPasswordForm, ProfileForm }
import ./question { ListQuestion }
import ./words

type Editor = profile | password

pub view RelativeRow(relative: Relative, may_manage: Bool) {
  live name = relative.profile.name
  var editor: Editor? = none
  var question: List<Loss>? = none  // what it lists, while it's open

  // This asks even if nothing would be lost, since they can no longer sign in.
  action ask() {
    skip if running

    @question = await Server.leaving.cost(relative.id)
  }

  action move_out(losses: List<Loss>) {
    skip if running

    @question = none
    await Server.leaving.move_out(relative.id, told: losses.map(loss => loss.week))
  }

  <li>
    <Portrait name={@name} color={relative.profile.color}/>
    <div class="who"><strong>{@name}</strong><small>{describe(relative)}</small></div>
    if may_manage {
      <menus.Menu class="ghost icon" aria-label="Manage {@name}">
        view label() { <Icon name={icons.ellipsis}/> }
        <MenuItem on.click={@editor = :profile}>"Edit name and color"</MenuItem>
        if relative.may_manage_account and relative.has_left {
          <MenuItem on.click={await Server.leaving.move_back(relative.id)}>"Move back in"</MenuItem>
        } else if relative.may_manage_account {
          <MenuItem on.click={@editor = :password}>"Set a new password"</MenuItem>
          <MenuItem on.click={ask()}>"Move out"</MenuItem>
        }
      </menus.Menu>
    }
    if @question is some(losses) {
      <ListQuestion
        title="Move {@name} out?"
        detail={warning(relative)}
        lines={words.losses(losses)}
        accept="Move them out"
        is_destructive={true}
        on.accept={move_out(losses)}
        on.cancel={@question = none}
      />
    }
    if @editor is some(kind) {
      <dialog.Dialog aria-label={@name} on.close={@editor = none}>
        match kind {
          :profile => <ProfileForm relative={relative} on.close={@editor = none}/>
          :password => <NewPasswordForm relative={relative} on.close={@editor = none}/>
        }
      </dialog.Dialog>
    }
  </li>
}

fn warning(relative: Relative) -> Text {
  var text = "They won't be able to sign in. Their minutes stay in the history."
  if relative.role is :parent {
    text += " They may know the others' passwords, so those should be changed."
  }

  text
}

fn describe(relative: Relative) -> Text {
  if relative.has_left { return "Moved out" }
  role = if relative.role is :parent { "Parent" } else { "Child" }
  if relative.username is some(username) { "{role} · signs in as {username}" } else { role }
}
