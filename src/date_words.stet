// How the server words dates. The page words its own, for its reader's region.
import time { Date }
import ../share/report { Dates }

// As in "Sep 9, 2027", or "Dec 28, 2027 – Jan 3, 2028".
pub fn for_message(dates: Dates) -> Text {
  landing = written(dates.landed, :shortest)
  if dates.sailed == dates.landed { return landing }
  "{written(dates.sailed, :shortest)} – {landing}"
}

// This contains each word that the page may show for these dates, in any region.
pub fn for_search(dates: Dates) -> Text {
  "{written(dates.sailed, :longest)} – {written(dates.landed, :longest)}"
}

// A region may shorten a month to "Sep" or to "Sept". The shortest is always three letters.
type Spelling = shortest | longest

const months: List<Text> = [
  "Jan", "Feb", "Mar", "Apr", "May", "June", "July", "Aug", "Sept", "Oct", "Nov", "Dec",
]

fn written(date: Date, spelling: Spelling) -> Text {
  longest: Str = months[date.month - 1]
  month = if spelling is :shortest { longest.first_bytes(3) } else { longest }
  "{month} {date.day}, {date.year}"
}
