// Everyone in the family. A parent adds people here, and changes their details.
import editing { Draft }
import icons { Icon }
import locale
import widgets/dialog
import widgets/toasts
import ../../src/household { Color, ZoneName }
import ../../src/people { Settings }
import ./layout { Field, Shell }
import ./person_forms { NewPersonForm }
import ./relative_row { RelativeRow }

view FamilyScreen() at "/family" in Shell {
  live overview = await Server.people.overview()
  live unused_color =
    Color.all.first_where(color => not @overview.relatives.any(it => it.profile.color == color))
  var is_adding = false

  <title>"Family"</title>
  <header>
    <hgroup>
      <h1>{@overview.family.name}</h1>
      <p>"Everyone signs in on their own, so each claim has a name on it."</p>
    </hgroup>
    if @overview.may_manage {
      <button class="primary" on.click={@is_adding = true}>
        <Icon name={icons.user_plus}/>"Add someone"
      </button>
    }
  </header>
  <ul class="list people">
    for relative in @overview.relatives {
      <RelativeRow relative={relative} may_manage={@overview.may_manage}/>
    }
  </ul>
  if @overview.may_manage { <FamilySettings family={@overview.family}/> }
  if @is_adding {
    <dialog.Dialog aria-label="Add someone" on.close={@is_adding = false}>
      <NewPersonForm color={@unused_color else :blue} on.close={@is_adding = false}/>
    </dialog.Dialog>
  }
}

view FamilySettings(family: Settings) {
  var draft = Draft.of(family)

  <section>
    <h2>"Settings"</h2>
    <form
      class="short-form"
      edits={edit @draft}
      key={1}
      on.submit={
        await Server.people.update_family(form)
        toasts.show("Saved.", kind: :success)
      }
    >
      <Field label="Family name" value={edit @draft.name} required/>
      <p class="muted">"Weeks end at midnight on Sunday, {@draft.zone.text()} time."</p>
      <div class="row">
        <button>"Save settings"</button>
        if ZoneName.of(locale.zone_name() else "UTC") is some(here) and here != @draft.zone.text() {
          <button type="button" class="ghost" on.click={@draft.zone.set(here)}>
            "Use {here} time"
          </button>
        }
      </div>
    </form>
  </section>
}
