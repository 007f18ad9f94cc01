// This week's chores, and the deals that challengers are held to.
import icons { Icon }
import ../../share/weeks { Week }
import ../../src/lines { Line }
import ../../src/lineup { Deal }
import ./chore_icon { ChoreIcon }
import ./words

pub view ChoreLines(lines: List<Line>) {
  <section class="group" id="lineup">
    <h2>"This week's chores"</h2>
    <ul class="list">
      for line in lines {
        <li class="color-{line.child.color.name}">
          <ChoreIcon kind={line.kind}/>
          <div>
            <strong>{line.title}</strong>
            <small>"{line.child.name} · {words.outcome(line)}"</small>
          </div>
          if line.earned is some(minutes) { <span class="earned">"{minutes} min"</span> }
        </li>
      }
    </ul>
  </section>
}

pub view Deals(deals: List<Deal>, this_week: Week) {
  <section class="card stack" id="deals">
    <h2><Icon name={icons.lock}/>"No backing out"</h2>
    for deal in deals key deal.line.slot { <DealRow deal={deal} this_week={this_week}/> }
  </section>
}

view DealRow(deal: Deal, this_week: Week) {
  <div class="deal color-{deal.line.child.color.name}">
    <p><strong>{deal.line.child.name}</strong> " does {deal.line.title} for {deal.minutes} min"</p>
    <div class="pips" aria-hidden="true">
      for number in 1..=deal.weeks { <span class.begun={number <= deal.weeks_begun}></span> }
    </div>
    <small>
      if deal.weeks_begun > 0 {
        "Week {deal.weeks_begun} of {deal.weeks}"
      } else {
        "{words.weeks_text(deal.weeks)}, starting {words.week_name(deal.first_week, this_week)}"
      }
    </small>
  </div>
}
