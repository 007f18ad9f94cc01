// A column for each week, in which each child's minutes are stacked in their color.
import ../../src/history { Season, WeekTotals }
import ../../src/people { Face }
import ./words

pub view WeekChart(season: Season) {
  live faces = season.standings.map(it => it.child)
  live tallest = max(1, season.weeks.map(it => it.minutes.sum()).max() else 0)

  <ol class="chart" aria-label="Minutes earned each week">
    for totals in season.weeks {
      <Column totals={totals} faces={@faces} tallest={@tallest}/>
    }
  </ol>
}

view Column(totals: WeekTotals, faces: List<Face>, tallest: Int) {
  live sum = totals.minutes.sum()

  <li>
    <div class="plot">
      <div class="pile" style.height="{@sum * 100 / tallest}%">
        if @sum > 0 { <span class="sum">{@sum}</span> }
        for i, face in faces key face.id {
          minutes = totals.minutes.get(i) else continue
          if minutes == 0 { continue }
          <div
            class="part color-{face.color.name}"
            style.flex-grow={minutes}
            title="{face.name}: {minutes} min"
          >
            <span class="sr-only">"{face.name}: {minutes} min"</span>
          </div>
        }
      </div>
    </div>
    <small>{words.start_of(totals.week)}</small>
  </li>
}
