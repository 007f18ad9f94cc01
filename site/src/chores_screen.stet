// Every chore, and who has it. A parent sets them up here.
import icons { Icon }
import widgets/dialog
import ../../src/chores { ListedChore }
import ../../src/covers { CoverChoices }
import ../../src/people { Face }
import ../../src/unclaimed { Loss }
import ./chore_form { EditChoreForm, NewChoreForm }
import ./chore_icon { ChoreIcon }
import ./cover_form { CoverForm }
import ./faces { NameTag }
import ./layout { Shell }
import ./question { ListQuestion }
import ./words

view ChoresScreen() at "/chores" in Shell {
  live list = await Server.chores.list()
  live active = @list.chores.filter(it => not it.is_retired)
  live retired = @list.chores.filter(it => it.is_retired)
  var is_adding = false

  // The form is drawn here and not in the chore's card, which goes if another parent retires it.
  var covering: CoverChoices? = none

  action ask_about_cover(id: Text) {
    skip if running

    @covering = await Server.covers.choices(id)
  }

  <title>"Chores"</title>
  <header>
    <hgroup><h1>"Chores"</h1><p>"What needs doing each week, and who has it now."</p></hgroup>
    if @list.may_manage and not @list.children.is_empty() {
      <button class="primary" on.click={@is_adding = true}>
        <Icon name={icons.plus}/>"Add a chore"
      </button>
    }
  </header>
  if @list.children.is_empty() {
    <p class="empty">
      <span>
        <a href="/family">"Add your children"</a> " first, so that each chore has someone to do it."
      </span>
    </p>
  } else if @active.is_empty() {
    <p class="empty">"There are no chores right now. Enjoy it while it lasts."</p>
  }
  <ul class="tiles">
    for listed in @active {
      <ChoreTile
        listed={listed}
        owners={@list.children}
        may_manage={@list.may_manage}
        on.cover={ask_about_cover(listed.id)}
      />
    }
  </ul>
  if @list.may_manage and not @retired.is_empty() {
    <section class="group" id="retired">
      <h2>"Retired"</h2>
      <ul class="tiles">
        for listed in @retired {
          <ChoreTile listed={listed} owners={@list.children} may_manage={true}/>
        }
      </ul>
    </section>
  }
  if @is_adding {
    <dialog.Dialog aria-label="Add a chore" class="roomy" on.close={@is_adding = false}>
      <NewChoreForm owners={@list.children} on.close={@is_adding = false}/>
    </dialog.Dialog>
  }
  if @covering is some(choices) {
    <dialog.Dialog aria-label="Cover a week" on.close={@covering = none}>
      <CoverForm choices={choices} on.close={@covering = none}/>
    </dialog.Dialog>
  }
}

view ChoreTile(listed: ListedChore, owners: List<Face>, may_manage: Bool, on.cover) {
  live setup = listed.setup
  var is_editing = false

  <li class="card tile color-{listed.owner.color.name}">
    <div class="heading">
      <ChoreIcon kind={@setup.kind}/>
      <div>
        <h3>{@setup.title}</h3>
        <small class="terms">
          "Up to {@setup.ceiling} min · deals last {words.weeks_text(@setup.deal_length)}"
        </small>
      </div>
    </div>
    if not @setup.note.is_empty() { <p class="muted">{@setup.note}</p> }
    for handover in listed.handovers {
      <p class="badge warning handover">
        "Goes to {handover.to.name} on {words.start_of(handover.week)}."
      </p>
    }
    <div class="row foot">
      <NameTag face={listed.owner}/>
      if may_manage {
        if listed.is_retired {
          <BringBackButton id={listed.id} title={@setup.title}/>
        } else {
          <RetireButton id={listed.id} title={@setup.title}/>
        }
        <button class="ghost small" aria-label="Edit {@setup.title}" on.click={@is_editing = true}>
          "Edit"
        </button>
      }
    </div>
    if may_manage and not listed.is_retired {
      <button class="small" aria-label="Cover a week of {@setup.title}" on.click={on.cover()}>
        "Cover a week"
      </button>
    }
    if @is_editing {
      <dialog.Dialog aria-label={@setup.title} class="roomy" on.close={@is_editing = false}>
        <EditChoreForm listed={listed} owners={owners} on.close={@is_editing = false}/>
      </dialog.Dialog>
    }
  </li>
}

view RetireButton(id: Text, title: Str) {
  var question: List<Loss>? = none  // what it lists, while it's open

  // There's no question if nothing would be lost.
  fn ask_or_retire() {
    losses = await Server.chores.cost_of_retiring(id)
    @question = if losses.is_empty() { none } else { losses }
    if @question is none { await Server.chores.retire(id) }
  }

  action retire(losses: List<Loss>) {
    skip if running

    @question = none
    await Server.chores.retire(id, told: losses.map(loss => loss.week))
  }

  <button class="ghost small end" aria-label="Retire {title}" on.click={await ask_or_retire()}>
    "Retire"
  </button>
  if @question is some(losses) {
    <ListQuestion
      title="Retire {title}?"
      lines={words.losses(losses)}
      accept="Retire it"
      is_destructive={true}
      on.accept={retire(losses)}
      on.cancel={@question = none}
    />
  }
}

view BringBackButton(id: Text, title: Str) {
  <button
    class="ghost small end"
    aria-label="Bring back {title}"
    on.click={await Server.chores.bring_back(id)}
  >
    "Bring back"
  </button>
}
