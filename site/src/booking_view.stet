// How a booking is drawn. Its words come from share/booking_row.stet, where a search finds them.
import ../../share/booking { BookingSummary, Stage, Verdict }
import ../../share/booking_row { BookingRow, label_of }
import ./wording

pub fn row_of(summary: BookingSummary) -> BookingRow {
  BookingRow(summary, wording.date_range(summary.plan.dates))
}

table tone_of(stage: Stage) -> Literal {
  :booked or :cancelled => "muted"
  :at_sea               => "primary"
  :overdue              => "warning"
  :logged               => "success"
}

pub view StageBadge(stage: Stage) {
  <span class="badge {tone_of(stage)}">{stage.label()}</span>
}

table classes_of(verdict: Verdict?) -> Literal {
  some(:qualified)     => "badge success"
  some(:provisional)   => "badge warning"
  some(:not_qualified) => "badge danger"
  none                 => "muted"
}

pub view VerdictBadge(verdict: Verdict) {
  <span class={classes_of(verdict)}>{label_of(verdict)}</span>
}

// For an open booking.
pub view VerdictAndTraining(row: BookingRow) {
  <span class={classes_of(row.verdict)}>{row.verdict_label}</span>
  if row.training_mark != "" { " " <span class="badge">{row.training_mark}</span> }
}

pub table meaning_of(verdict: Verdict?) -> Str {
  some(:qualified)     => "Current on the sailing day, by accepted trips alone."
  some(:provisional)   => "Current on the sailing day only if waiting trips and other bookings count."
  some(:not_qualified) => "Not current on the sailing day, even with waiting trips and other bookings."
  none                 => "Its gear is retired."
}
