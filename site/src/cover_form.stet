// The form with which a parent has another child cover a chore for one week.
import ../../share/weeks { Week }
import ../../src/covers { CoverChoices }
import ../../src/people { Face }
import ./words

pub view CoverForm(choices: CoverChoices, on.close) {
  // This isn't live, so that no week's dates or owner change while the parent is choosing.
  var offered = choices
  var week = choices.weeks.first_where(it => it.refusal is none)?.week else choices.this_week
  var child_id = ""
  live chosen = @offered.weeks.first_where(it => it.week == @week)
  live others = if @chosen is some(it) and it.refusal is none {
    @offered.children.filter(child => child.id != it.loss.week.child)
  } else {
    List<Face>()
  }

  live stand_in = @others.first_where(child => child.id == @child_id)

  fn arrange() {
    (some(choice), some(child)) = (@chosen, @stand_in) else return
    told = copy choice.loss.week
    await Server.covers.arrange(told, child.id) catch refusal {
      if refusal.kind is :invalid {
        // They choose again, so that a second press can't take a week that they haven't read about.
        @child_id = ""
        @offered = await Server.covers.choices(@offered.chore_id)
      }

      fail refusal
    }

    await on.close()
  }

  <form on.submit={await arrange()} data-never-store="">
    <hgroup>
      <h2>"Cover a week of {@offered.title}"</h2>
      <p>"Afterward, it goes back to whoever would have had it."</p>
    </hgroup>
    <fieldset>
      <legend>"Which week"</legend>
      for choice in @offered.weeks {
        <label>
          <input
            type="radio"
            name="week"
            checked={choice.week == @week}
            on.change={@week = choice.week}
          />
          {label(choice.week, @offered.this_week)}
        </label>
      }
    </fieldset>
    if @chosen is some(choice) {
      if choice.refusal is some(reason) {
        <p class="alert" role="status">{reason}</p>
      } else if @others.is_empty() {
        <p class="alert" role="status">"No other child lives at home."</p>
      } else {
        <label>
          "Who covers it"
          <select value={@stand_in?.id else ""} on.change={@child_id = value}>
            <option value="">"Choose…"</option>
            for child in @others { <option value={child.id}>{child.name}</option> }
          </select>
        </label>
        <p class="alert warning" role="status">
          "That week is {choice.loss.name}'s. {words.loss(choice.loss)}"
        </p>
      }
    }
    <footer>
      <button type="button" on.click={on.close()}>"Cancel"</button>
      <button class="primary" disabled={@stand_in is none}>"Confirm"</button>
    </footer>
  </form>
}

fn label(week: Week, this_week: Week) -> Text {
  "{if week == this_week { "This week" } else { "Next week" }}, {words.span(week)}"
}
