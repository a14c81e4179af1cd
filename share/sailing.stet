// When a booking may sail.
import time { Date }

pub const max_days_ahead = 730

pub fn may_sail_on(day: Date, today: Date) -> Bool {
  claim result == (today.day_number() <= day.day_number() <= today.day_number() + 730)

  0 <= day.day_number() - today.day_number() <= max_days_ahead
}
