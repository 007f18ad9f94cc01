// Every claim and deal in a season, to sort, search and filter.
import fields
import locale
import time
import extra/data_table { DataTable }
import ../../share/weeks
import ../../src/lines { Line }
import ./words

data Row {
  id: Text,
  chore: Text,
  week: time.Date,
  child: Text,
  outcome: Text,
  note: Text,
  claimed: Int?,
  earned: Int?,
}

Row is fields.Fields

fn row_for(line: Line) -> Row {
  Row {
    id: "{line.slot.week} {line.slot.chore_id}",
    chore: line.title,
    week: weeks.monday(line.slot.week),
    child: line.child.name,
    outcome: words.outcome(line),
    note: line.note,
    claimed: line.claimed,
    earned: line.earned,
  }
}

pub view Ledger(lines: List<Line>) {
  live columns = [
    data_table.column("chore", "Chore", filter: true),
    data_table.column("week", "Week of"),
    data_table.column("child", "Who", filter: true),
    data_table.column("outcome", "What happened", cell_class: "wrap", also_shows: ["note"]),
    data_table.column("claimed", "Claimed"),
    data_table.column("earned", "Earned"),
  ]
  live table = data_table.table(lines.map(row_for), row => row.id, @columns, default_sort: "-week")

  <DataTable table={@table} label="Ledger" empty="Nothing was claimed in these weeks.">
    view cell(row, field) {
      if field == "week" { {locale.date(row.week)} } else { {@table.cell_text(row, field)} }
      if field == "outcome" and not row.note.is_empty() {
        <span class="muted">" · “{row.note}”"</span>
      }
    }
  </DataTable>
}
