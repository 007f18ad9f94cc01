// Who is carrying the most, as a bar for each child.
import icons { Icon }
import locale
import ../../src/standings { Standing }
import ./faces { Portrait }

pub view Scoreboard(standings: List<Standing>) {
  live longest = max(1, standings.map(it => it.minutes + it.unsettled).max() else 0)

  <p class="verdict">{verdict(standings)}</p>
  <ol class="scores">
    for standing in standings key standing.child.id {
      <ScoreRow standing={standing} longest={@longest}/>
    }
  </ol>
}

fn verdict(standings: [Standing]) -> Text {
  leaders = standings.filter(it => it.place == 1 and it.minutes > 0)
  leader = leaders.first() else return "Nobody has earned any minutes yet."
  if leaders.size > 1 {
    return "{locale.list(leaders.map(it => it.child.name))} are level at the top."
  }

  runner_up = standings.get(1) else return "{leader.child.name} is carrying it all."
  "{leader.child.name} is carrying the most, by {(leader.minutes - runner_up.minutes).with_commas()} min."
}

view ScoreRow(standing: Standing, longest: Int) {
  <li class="color-{standing.child.color.name}">
    <Portrait name={standing.child.name} color={standing.child.color}/>
    <div class="label">
      <span class="name">{standing.child.name}</span>
      if standing.place == 1 and standing.minutes > 0 {
        <Icon name={icons.crown} class="crown" role="img" aria-label="In the lead"/>
      }
      if standing.unsettled > 0 {
        <small class="unsettled">"+{standing.unsettled.with_commas()} unsettled"</small>
      }
      <span class="total">"{standing.minutes.with_commas()} min"</span>
    </div>
    <div class="track" aria-hidden="true">
      <div class="earned" style.width="{standing.minutes * 100 / longest}%"></div>
      <div class="hoped" style.width="{standing.unsettled * 100 / longest}%"></div>
    </div>
  </li>
}
