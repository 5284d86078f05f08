// The axes of a chart of days. They're HTML, so their words stay the same size on a phone.
import ../rules/days { Span, date_of, days_of, month_of }
import ../words

pub data Scale { days: Span, top: Int }

// Positions are percentages, from the left and from the top.
pub fn Scale.x(self, day: Int) -> F64 { hundredths(day - @days.first, @days.size()) }

pub fn Scale.y(self, value: Int) -> F64 { hundredths(@top - value, @top) }

pub fn Scale.height(self, value: Int) -> F64 { hundredths(value, @top) }

fn hundredths(part: Int, whole: Int) -> F64 { F64(part * 10_000 / max(whole, 1)) / 100.0 }

// The first days of some months, few enough that their names don't touch.
fn ticks(days: Span) -> List<Int> {
  months = month_of(days.first).through(month_of(days.end))
  step = [1, 2, 3, 6, 12, 24, 60].first_where(it => months.size <= it * 6) else 240
  chosen = months.filter(month => (month.year * 12 + month.month - 1) % step == 0)
  chosen.map(month => days_of(month).first).filter(day => days.has(day))
}

pub view Plot(scale: Scale, levels: List<(Int, Text)>, label: Str, children: view()) {
  <div class="plot" role="img" aria-label={label}>
    for (value, text) in levels key value {
      <span class="level" style.top="{scale.y(value)}%"><small>{text}</small></span>
    }
    for day in ticks(scale.days) {
      <small class="tick" style.left="{scale.x(day)}%">
        if date_of(day).month == 1 {
          <b>"{date_of(day).year}"</b>
        } else {
          {words.short_month(day)}
        }
      </small>
    }
    children()
  </div>
}

expect Scale { days: Span { first: 10, end: 18 }, top: 50 }.x(12) == 25.0
expect Scale { days: Span { first: 10, end: 18 }, top: 50 }.y(10) == 80.0
