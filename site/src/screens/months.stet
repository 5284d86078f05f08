// The forecast month by month, as bars and as the numbers behind them.
import fields
import time { Date }
import extra/data_table

import ../pictures/plot { Plot, Scale }
import ../rules/days { Span, date_of, days_of, month_of, season_of }
import ../rules/outlook { Month }
import ../state
import ../words { CubicMetres }

// A round number of litres between the chart's lines, which leaves at most four gaps.
fn level_step(most: Int) -> Int {
  var step = 500
  while step * 4 < most { step *= 2 }

  step
}

fn summary(month: Month) -> Text {
  stock = "{words.volume(month.dry)} dry, {words.volume(month.drying)} drying"
  lacking = if month.short > 0 { ", {words.volume(month.short)} short" } else { "" }
  "{words.month_and_year(month.first_day)}: {stock}{lacking}"
}

pub view Months() {
  live months = state.outlook.months()
  live most = @months.map(month => month.dry + month.drying + month.short).max() else 0
  live step = level_step(@most)
  live gaps = max(@most.ceil_div(@step), 1)
  live days = Span { first: days_of(month_of(state.today)).first, end: state.outlook.end }
  live scale = Scale { days: @days, top: @gaps * @step }
  live levels = List.filled_by(@gaps + 1, i => (i * @step, "{F64(i * @step) / 1000.0} m³"))

  <div class="card">
    <div class="heading">
      <h2>"If you cut nothing more"</h2>
      <ul class="legend">
        <li><i class="dry"></i>"Dry"</li>
        <li><i class="drying"></i>"Drying"</li>
        <li><i class="short"></i>"Wanted, but not there"</li>
        <li><i class="winter"></i>"Winter"</li>
      </ul>
    </div>
    <Plot scale={@scale} levels={@levels} label="The wood in stock as each month begins">
      for month in @months { <Bar month={month} scale={@scale}/> }
    </Plot>
    <small class="muted">
      "Each bar is the stock as the month begins. Dry wood is no help to a stove that it's too long for."
    </small>
    <details>
      <summary>"The numbers, month by month"</summary>
      <MonthTable months={@months}/>
    </details>
  </div>
}

view Bar(month: Month, scale: Scale) {
  live days = days_of(month_of(month.first_day))

  <div
    class="bar"
    class.winter={season_of(month.first_day) == :winter}
    style.left="{scale.x(@days.first)}%"
    style.right="{100.0 - scale.x(@days.end)}%"
    data-tip={summary(month)}
  >
    <i class="short" style.height="{scale.height(month.short)}%"></i>
    <i class="drying" style.height="{scale.height(month.drying)}%"></i>
    <i class="dry" style.height="{scale.height(month.dry)}%"></i>
  </div>
}

data Row {
  month: Date,
  dry: CubicMetres,
  drying: CubicMetres,
  days: Int,
  needed: CubicMetres,
  short: CubicMetres,
}

Row is fields.Fields

fn row_for(month: Month) -> Row {
  Row {
    month: date_of(month.first_day),
    dry: words.cubic_metres(month.dry),
    drying: words.cubic_metres(month.drying),
    days: month.days,
    needed: words.cubic_metres(month.needed),
    short: words.cubic_metres(month.short),
  }
}

view MonthTable(months: List<Month>) {
  live rows = months.filter(month => month.days > 0).map(row_for)
  live columns = [
    data_table.column("month", "Month"),
    data_table.column("days", "Days there"),
    data_table.column("dry", "Dry, m³"),
    data_table.column("drying", "Drying, m³"),
    data_table.column("needed", "Needed, m³"),
    data_table.column("short", "Short, m³"),
  ]
  live table = data_table.table(@rows, row => "{row.month}", @columns, is_paged: false)

  <data_table.Table table={@table} label="Months with visits" empty="No visits are expected.">
    view cell(row, field) {
      if field == "month" {
        {words.month_and_year(row.month.day_number())}
      } else {
        {@table.cell_text(row, field)}
      }
    }
  </data_table.Table>
}
