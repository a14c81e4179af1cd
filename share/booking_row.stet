// All that a booking's row says, in any of the three lists of bookings. A cell draws only these
// fields, and a search reads the same ones, so anything new in a row needs a field here.
import fields
import time { Date }
import ./booking { BookingSummary, Stage, Verdict }
import ./typed_text { isolated }

pub data BookingRow {
  id: Text,
  observer: Text,
  vessel: Text,
  port: Text,
  from_port: Text,
  gear: Text,
  sailed: Date,  // what the dates are sorted by
  dates: Text,
  stage: Stage,

  // Only a cancelled booking has a reason, and only an open one has the rest.
  reason: Text,
  verdict: Verdict?,
  verdict_label: Text,
  training_mark: Text,
  warnings: List<Text> = [],  // why it needs attention, which only the board says
}

pub BookingRow is fields.Fields

// The caller words the dates, since the page does that for its reader's region.
pub fn BookingRow.new(take summary: BookingSummary, take dates: Text) -> BookingRow {
  BookingSummary { id, observer, gear, plan, status, stage, verdict, .. } = take summary
  is_open = status is :open
  BookingRow {
    id,
    observer,
    vessel: plan.vessel,
    port: plan.port,
    from_port: "from {isolated(plan.port)}",
    gear,
    sailed: plan.dates.sailed,
    dates,
    stage,
    reason: match take status {
      :cancelled(reason) => reason
      :open | :logged(_) => ""
    },
    verdict,
    verdict_label: if is_open { label_of(verdict) } else { "" },
    training_mark: if is_open and plan.is_training { "Training" } else { "" },
  }
}

// With no verdict, an open booking's gear is retired.
pub table label_of(verdict: Verdict?) -> Str {
  some(:qualified)     => "Qualified"
  some(:provisional)   => "Provisional"
  some(:not_qualified) => "Not qualified"
  none                 => "No verdict"
}

// The cells of the board's closed list, which the server searches because it sends that list a page
// at a time. The page searches the other two by their columns.
pub fn BookingRow.closed_text(self) -> Text {
  "{@observer} {@vessel} {@from_port} {@gear} {@dates} {@stage.label()} {@reason}"
}
