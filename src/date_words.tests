import zone
import ../share/report { between }
import ../share/standing { date_of }

test "a message writes each day of a leap year as the standard format does" {
  year = between("2028-01-01", "2028-12-31")
  for day in year.first_day()..=year.last_day() {
    date = date_of(day)
    expect for_message(Dates { sailed: date, landed: date })
      == zone.format("%b %-d, %Y", date.start_of_day())
  }
}

expect for_search(between("2027-09-09", "2027-09-09")) == "Sept 9, 2027 – Sept 9, 2027"
