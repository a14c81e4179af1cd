// Draws how the count of sea days has gone, and where it's going. The drawing's units are days
// across and sea days down, and it's stretched to fit, so its labels are outside it.
import locale
import ../../share/forecast { days_counted }
import ../../share/requirement { Requirement }
import ../../share/sea_days { SeaDays }
import ../../share/standing { date_of }

// `expected` has the accepted days, and any that are waiting or planned.
pub view ForecastChart(accepted: SeaDays, expected: SeaDays, required: Requirement, today: Int) {
  // Today is in the middle, and the right edge is where the last sea day stops counting.
  reach = max(0, (expected.days.last() else today) - today) + required.period
  (first, last, width) = (today - reach, today + reach, 2 * reach)
  expected_counts = daily_counts(expected, required, first, last)
  height = max(required.days, expected_counts.max() else 0) * 5 / 4 + 1
  line = corners(daily_counts(accepted, required, first, last), height)
  required_top = 100.0 * F64(height - required.days) / F64(height)

  <figure class="card">
    <div class="plot">
      <svg
        viewBox="0 0 {width} {height}"
        preserveAspectRatio="none"
        role="img"
        aria-label="Sea days in the rolling period, day by day"
      >
        <polygon class="area" points="0,{height} {line} {width},{height}"/>
        if expected != accepted {
          <polyline class="expected" points={corners(expected_counts, height)}/>
        }
        <polyline class="accepted" points={line}/>
      </svg>
      <div class="required" style.top="{required_top}%">
        <span>"{required.days} required"</span>
      </div>
      <div class="today">
        <span>"Today: {days_counted(accepted, required, today)}"</span>
      </div>
    </div>
    <div class="axis">
      for quarter in 0..=4 {
        <span class.wide-only={quarter % 2 == 1}>
          {locale.date(date_of(first + width * quarter / 4))}
        </span>
      }
    </div>
    <figcaption>
      <span class="key">"Accepted sea days in the rolling period"</span>
      if expected != accepted {
        <span class="key dashed">"With waiting and planned trips"</span>
      }
    </figcaption>
  </figure>
}

fn daily_counts(at_sea: SeaDays, required: Requirement, first: Int, last: Int) -> List<Int> {
  List.filled_by(last - first + 1, i => Int(days_counted(at_sea, required, first + i)))
}

// The ends of a line through these counts, and the points where it bends.
fn corners(counts: [Int], height: Int) -> Text {
  var points = List<Text>()
  for x, count in counts {
    is_straight = 0 < x < counts.size - 1 and count - counts[x - 1] == counts[x + 1] - count
    if not is_straight { points.push("{x},{height - count}") }
  }

  points.join(" ")
}
