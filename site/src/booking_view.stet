// How a booking is put into words and colors.
import ../../src/schedule { Stage }
import ../../src/verdict { Verdict }

pub table look_of(stage: Stage) -> (Str, Literal) {
  :booked    => ("Booked", "muted")
  :at_sea    => ("At sea", "primary")
  :overdue   => ("Overdue", "warning")
  :logged    => ("Logged", "success")
  :cancelled => ("Cancelled", "muted")
}

pub view StageBadge(stage: Stage) {
  (label, tone) = look_of(stage)

  <span class="badge {tone}">{label}</span>
}

table verdict_look(verdict: Verdict) -> (Str, Literal) {
  :qualified     => ("Qualified", "success")
  :provisional   => ("Provisional", "warning")
  :not_qualified => ("Not qualified", "danger")
}

// With no verdict, an open booking's gear is retired.
pub view VerdictBadge(verdict: Verdict?, is_training: Bool = false) {
  if verdict is some(given) {
    (label, tone) = verdict_look(given)
    <span class="badge {tone}">{label}</span>
  } else {
    <span class="muted">"No verdict"</span>
  }
  if is_training { " " <span class="badge">"Training"</span> }
}

pub table meaning_of(verdict: Verdict?) -> Str {
  some(:qualified)     => "Current on the sailing day, by accepted trips alone."
  some(:provisional)   => "Current on the sailing day only if waiting trips and other bookings count."
  some(:not_qualified) => "Not current on the sailing day, even with waiting trips and other bookings."
  none                 => "Its gear is retired."
}
