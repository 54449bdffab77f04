// The account of the laps that have closed, and what they've earned.
import fields
import extra/data_table
import ../game
import ../rules/coast { mile }
import ../rules/lap { Lap }
import ../saving/best_pay
import ../words { miles, pounds }

data Entry { number: Int, ruler: Int, steps: Int, gap: Int, length: Int }
Entry is fields.Fields

fn entries(laps: [Lap]) -> List<Entry> {
  List.filled_by(laps.size, i => {
    lap = laps[i]
    gap = lap.gap else panic("only a lap that has closed is charted")
    Entry { number: i + 1, ruler: lap.reach.ruler, steps: lap.steps(), gap, length: lap.length() }
  })
}

pub view Ledger(laps: List<Lap>, pay: Int) {
  live columns = [
    data_table.column("number", "Lap", sortable: false),
    data_table.column("steps", "Steps", sortable: false),
    data_table.column("ruler", "× Ruler", sortable: false),
    data_table.column("gap", "+ Gap", sortable: false),
    data_table.column("length", "= Miles", sortable: false),
  ]
  live table = data_table.table(entries(laps), entry => "{entry.number}", @columns)

  <div class="ledger">
    <data_table.Table table={@table} label="Ledger" empty="No lap has closed." cards={false}>
      view cell(entry, field) {
        match field {
          "number" => <span class="ink lap-{entry.number}">"{entry.number}"</span>
          "steps" => "{entry.steps}"
          "ruler" => "{entry.ruler / mile}"
          "gap" => "{miles(entry.gap)}"
          else => "{miles(entry.length)}"
        }
      }
    </data_table.Table>
    <p class="pay"><span>"Pay, at £1 a mile "</span><strong>{pounds(pay)}</strong></p>
  </div>
}

pub view BestPay() {
  if best_pay.of_island(game.number) is some(best) {
    <p class="best">"Your best on this island is {pounds(best)}."</p>
  }
}
