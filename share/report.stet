// What an observer writes about a trip. A form shows the message that follows each `where`.
import time { Date }

pub const max_trip_days = 366
pub const max_species = 60

pub type Name = Text
  where not it.is_blank() and it.char_count() <= 60, "Enter a name of up to 60 characters."

pub type Notes = Text where it.char_count() <= 2_000, "Keep this to 2,000 characters."
pub type Kilograms = Int where 0 <= it <= 99_999_999, "Enter whole kilograms, or 0 for none."
pub type HaulCount = Int where 0 <= it <= 99_999, "Enter a number of hauls, or 0 for none."

// The limit catches a mistyped year.
pub type TripDate = Date where it.year >= 2000, "Check the year."

pub data Dates { sailed: TripDate, landed: TripDate }
  where 0 <= landed.day_number() - sailed.day_number() < max_trip_days,
    "A trip can't land before it sails, or last over 366 days."

pub fn Dates.first_day(self) -> Int { @sailed.day_number() }
pub fn Dates.last_day(self) -> Int { @landed.day_number() }
pub fn Dates.day_count(self) -> Int { @last_day() - @first_day() + 1 }
pub fn Dates.covers(self, day: Int) -> Bool { @first_day() <= day <= @last_day() }

pub fn Dates.days_shared_with(self, other: Dates) -> Int {
  max(0, min(@last_day(), other.last_day()) - max(@first_day(), other.first_day()) + 1)
}

pub data Hauls { total: HaulCount, sampled: HaulCount }
  where sampled <= total, "You can't have sampled more hauls than there were."

// The id only tells a form's rows apart.
pub data CatchLine { key id: Int, species: Name, kept: Kilograms, discarded: Kilograms = 0 }

pub type CatchLines = List<CatchLine> where it.size <= max_species, "List at most 60 species."

pub data Report {
  vessel: Name,
  port: Name,
  gear_id: Text,
  dates: Dates,
  hauls: Hauls,
  catch_lines: CatchLines = [],
  notes: Notes = "",
}

pub fn Report.kept(self) -> Int { @catch_lines.sum(line => Int(line.kept)) }
pub fn Report.discarded(self) -> Int { @catch_lines.sum(line => Int(line.discarded)) }
