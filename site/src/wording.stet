// Phrases that several screens use.
import locale
import ../../share/report { Dates }

pub fn days(count: Int) -> Text { count.with_noun("day", "days") }
pub fn sea_days(count: Int) -> Text { count.with_noun("sea day", "sea days") }

// As in "Feb 1 – Feb 5, 2027".
pub fn date_range(dates: Dates) -> Text {
  Dates { sailed, landed } = dates
  if sailed == landed { return locale.date(landed) }
  start = locale.date(sailed, if sailed.year == landed.year { :month_and_day } else { :medium })
  "{start} – {locale.date(landed)}"
}
