// Twelve weeks of standings, as totals, a chart and a ledger.
import icons { Icon }
import locale
import ../../share/weeks
import ../../src/history
import ../../src/standings { Standing }
import ./faces { NameTag }
import ./layout { Shell }
import ./ledger { Ledger }
import ./week_chart { WeekChart }
import ./words

view HistoryScreen(ago: u8 = 0) at "/history" in Shell {
  live season = await Server.history.season(ago)
  live everyones = @season.standings.sum(it => it.minutes)

  <title>"History"</title>
  <header>
    <hgroup>
      <h1>"History"</h1>
      <p>"{words.start_of(@season.first_week)} – {locale.date(weeks.sunday(@season.last_week))}"</p>
    </hgroup>
    if @season.has_earlier {
      <a class="button" href="/history?ago={Int(ago) + 1}">
        <Icon name={icons.chevron_left}/>"Earlier"
      </a>
    }
    if ago > 0 {
      <a class="button" href="/history?ago={ago - 1}">"Later"<Icon name={icons.chevron_right}/></a>
    }
  </header>
  <div class="card stack">
    <dl class="shares">
      for standing in @season.standings key standing.child.id {
        <Share standing={standing} everyones={@everyones}/>
      }
    </dl>
    <WeekChart season={@season}/>
  </div>
  <section class="group"><h2>"The ledger"</h2><Ledger lines={@season.lines} key={ago}/></section>
}

view Share(standing: Standing, everyones: Int) {
  <div>
    <dt><NameTag face={standing.child}/></dt>
    <dd class="figure">{standing.minutes.with_commas()} <small>" min"</small></dd>
    if everyones > 0 {
      <dd class="share">"{locale.percent(F64(standing.minutes) / F64(everyones))} of the load"</dd>
    }
  </div>
}
