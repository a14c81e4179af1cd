// A booking, which puts an observer on a boat, as it's saved and as it's sent to the page.
import ./report { Dates, Name, Notes }

// All that a coordinator gives, and may change.
pub data Plan { vessel: Name, port: Name, gear_id: Text, dates: Dates, is_training: Bool = false }

pub type CancelReason = Notes where not it.is_blank(), "Say why it's cancelled."

pub type BookingStatus = open | logged(trip_id: Text) | cancelled(reason: CancelReason)

pub data Booking { plan: Plan, status: BookingStatus = :open }

// A booking that has been read from the store, with its key and its owner.
pub data SavedBooking { id: Text, observer_id: Text, booking: Booking }

// Someone can land and sail again on the same day.
pub fn clash(one: Dates, other: Dates) -> Bool {
  claim result == not (one.landed <= other.sailed or other.landed <= one.sailed)

  one.sailed < other.landed and other.sailed < one.landed
}

pub type Stage = booked | at_sea | overdue | logged | cancelled

pub table Stage.label(self) -> Str {
  :booked    => "Booked"
  :at_sea    => "At sea"
  :overdue   => "Overdue"
  :logged    => "Logged"
  :cancelled => "Cancelled"
}

// Whether an observer will be qualified when a booking sails. src/verdict.stet works that out.
pub type Verdict = qualified | provisional | not_qualified

pub data BookingSummary {
  key id: Text,
  observer_id: Text,
  observer: Text,
  gear: Text,
  plan: Plan,
  status: BookingStatus,
  stage: Stage,
  verdict: Verdict?,  // none if it's closed, or its gear is retired
}
