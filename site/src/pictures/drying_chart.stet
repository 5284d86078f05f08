// A line for each batch in a pile, from the day it was stacked until the pile is dry.
import ../rules/days { Span }
import ../rules/drying { Curve, measured, percent }
import ../rules/stock { Stock }
import ../rules/wood { Batch }
import ../words
import ./plot { Plot, Scale }

fn scale_for(batches: [Batch], stock: Stock, today: Int) -> Scale {
  end = max(stock.dry_from else (today + 365), today) + 60
  has_high_reading = batches.any(batch => batch.readings.any((_, reading) => reading > 600))
  Scale {
    days: Span { first: stock.oldest_day, end },
    top: (if has_high_reading { 80 } else { 60 }) * percent,
  }
}

fn points(curve: Curve, days: Span, scale: Scale) -> Text {
  var text = ""
  for day in days.first..=days.end { text.add("{scale.x(day)},{scale.y(curve.on(day))} ") }

  text
}

pub view DryingChart(
  batches: [Batch],
  curves: [Curve],
  stock: Stock,
  dry_percent: Int,
  today: Int,
) {
  live scale = scale_for(batches, stock, today)
  live levels =
    List.filled_by(@scale.top / (20 * percent) + 1, i => (i * 20 * percent, "{i * 20}%"))

  <Plot
    scale={@scale}
    levels={@levels}
    label="Moisture by date. {words.dryness(stock.dry_from, today)}."
  >
    <span class="dry-zone" style.top="{@scale.y(dry_percent * percent)}%">
      <small>"Dry at {dry_percent}% or less"</small>
    </span>
    <span class="today" style.left="{@scale.x(today)}%"><small>"Today"</small></span>
    <svg viewBox="0 0 100 100" preserveAspectRatio="none">
      for i, curve in curves key i {
        past = Span { first: curve.first_day, end: today }
        future = Span { first: today, end: @scale.days.end }
        <polyline class="past series-{i % 4}" points={points(curve, past, @scale)}/>
        <polyline class="future series-{i % 4}" points={points(curve, future, @scale)}/>
      }
    </svg>
    for i, batch in batches key i {
      for day, reading in batch.readings {
        <span
          class="reading series-{i % 4}"
          style.left="{@scale.x(day)}%"
          style.top="{@scale.y(measured(reading))}%"
          data-tip="{words.reading(reading)} on {words.date(day)}"
        ></span>
      }
    }
  </Plot>
}
