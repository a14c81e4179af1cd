// Draws how the count of sea days has gone, and where it's going. The drawing's units are days
// across and sea days down, and it's stretched to fit, so its labels are outside it.
import locale
import ../../share/forecast { days_counted }
import ../../share/requirements { Requirements }
import ../../share/sea_days { SeaDays }
import ../../share/standing { date_of }

pub view ForecastChart(
  accepted: SeaDays,
  accepted_waiting_or_planned: SeaDays,
  requirements: Requirements,
  today: Int,
) {
  required = requirements.latest()
  has_dashed_line = accepted_waiting_or_planned != accepted

  // Today is in the middle, and the right edge is where the last sea day stops counting.
  reach = max(0, (accepted_waiting_or_planned.days.last() else today) - today) + required.period
  (first, last, width) = (today - reach, today + reach, 2 * reach)
  dashed_counts = daily_counts(accepted_waiting_or_planned, requirements, first, last, today)
  levels = required_levels(requirements, first, last, today)
  height = max(levels.map(it => it.days).max() else 0, dashed_counts.max() else 0) * 5 / 4 + 1
  line = corners(daily_counts(accepted, requirements, first, last, today), height)

  <figure class="card">
    <div class="plot">
      <svg
        viewBox="0 0 {width} {height}"
        preserveAspectRatio="none"
        role="img"
        aria-label="Sea days in the rolling period, day by day"
      >
        <polygon class="area" points="0,{height} {line} {width},{height}"/>
        if has_dashed_line {
          <polyline class="waiting-or-planned" points={corners(dashed_counts, height)}/>
        }
        <polyline class="accepted" points={line}/>
      </svg>
      for level in levels key level.from {
        <div
          class="required"
          style.top="{percent(height - level.days, height)}%"
          style.left="{percent(level.from - first, width)}%"
          style.right="{percent(last - level.until, width)}%"
        >
          // There's no room to label one that didn't last. Gear has them all.
          if level.until - level.from >= width / 4 { <span>"{level.days} required"</span> }
        </div>
      }
      <div class="today">
        <span>"Today: {days_counted(accepted, required, today)}"</span>
      </div>
    </div>
    <div class="axis">
      for quarter in 0..=4 {
        <span class.wide-only={quarter % 2 == 1}>
          {locale.date(date_of(first + width * quarter / 4))}
        </span>
      }
    </div>
    <figcaption>
      <span class="key">"Accepted sea days in the rolling period"</span>
      if has_dashed_line {
        <span class="key dashed">"With waiting and planned trips"</span>
      }
    </figcaption>
  </figure>
}

fn percent(part: Int, whole: Int) -> F64 { 100.0 * F64(part) / F64(whole) }

fn daily_counts(
  at_sea: SeaDays,
  requirements: Requirements,
  first: Int,
  last: Int,
  today: Int,
) -> List<Int> {
  List.filled_by(last - first + 1, i => {
    Int(days_counted(at_sea, requirements.on(first + i, today), first + i))
  })
}

// A stretch of days that all required the same number of sea days.
data Level { days: Int, from: Int, until: Int }

fn required_levels(requirements: Requirements, first: Int, last: Int, today: Int) -> List<Level> {
  var levels = List<Level>()
  for day in first..last {
    days = Int(requirements.on(day, today).days)
    if levels.last()?.days != days { levels.push(Level { days, from: day, until: day }) }
    levels[levels.size - 1].until = day + 1
  }

  levels
}

// The ends of a line through these counts, and the points where it bends.
fn corners(counts: [Int], height: Int) -> Text {
  var points = List<Text>()
  for x, count in counts {
    is_straight = 0 < x < counts.size - 1 and count - counts[x - 1] == counts[x + 1] - count
    if not is_straight { points.push("{x},{height - count}") }
  }

  points.join(" ")
}
