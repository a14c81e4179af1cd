// How a booking is put into words and colors.
import ../../share/booking { Stage, Verdict }

pub table look_of(stage: Stage) -> (Str, Literal) {
  :booked    => ("Booked", "muted")
  :at_sea    => ("At sea", "primary")
  :overdue   => ("Overdue", "warning")
  :logged    => ("Logged", "success")
  :cancelled => ("Cancelled", "muted")
}

pub view StageBadge(stage: Stage) {
  (label, tone) = look_of(stage)

  <span class="badge {tone}">{label}</span>
}

// With no verdict, an open booking's gear is retired.
table verdict_look(verdict: Verdict?) -> (Str, Literal) {
  some(:qualified)     => ("Qualified", "badge success")
  some(:provisional)   => ("Provisional", "badge warning")
  some(:not_qualified) => ("Not qualified", "badge danger")
  none                 => ("No verdict", "muted")
}

const training_mark = "Training"

pub view VerdictBadge(verdict: Verdict?, is_training: Bool = false) {
  (label, classes) = verdict_look(verdict)

  <span class={classes}>{label}</span>
  if is_training { " " <span class="badge">{training_mark}</span> }
}

// What `VerdictBadge` says, for a search to read.
pub fn verdict_words(verdict: Verdict?, is_training: Bool) -> Text {
  label = verdict_look(verdict).0
  if is_training { "{label} {training_mark}" } else { label }
}

pub table meaning_of(verdict: Verdict?) -> Str {
  some(:qualified)     => "Current on the sailing day, by accepted trips alone."
  some(:provisional)   => "Current on the sailing day only if waiting trips and other bookings count."
  some(:not_qualified) => "Not current on the sailing day, even with waiting trips and other bookings."
  none                 => "Its gear is retired."
}
