// Searching the three lists of bookings.
import test_tabs { BrowserTab, css, open_blank_tab }
import server/scenarios { wait }
import ../share/booking { Plan, sample_plan }
import ../share/report { sample_report }
import ./bookings
import ./crew { Crew }
import ./helpers { add_gear, call_off, id_of, retire, rows_in, search, sign_in_by_form }
import ./main { play }
import ./trips

with scenarios, test_tabs

// The link in each row that's found on the first page.
fn found_by(tab: BrowserTab, words: Str) -> List<Text> {
  search(tab, words)
  tab.texts(css("tbody a"))
}

test "a booking is found by its training mark, dates, status or reason, whichever page it's on" {
  set_time_limit(2m)
  play(() => {
    crew = Crew.with_sea_days()
    anns = crew.book("ann", "2027-04-10", "2027-04-17", is_training: true)
    _ = crew.book("cy", "2027-03-10", "2027-03-17")
    tab = crew.cora.open_tab("/board")
    expect found_by(tab, "Training") == ["ann"]

    call_off(crew.cora, anns, "Engine trouble")
    plan = Plan { ..sample_plan(crew.trawl, "2027-06-01", "2027-06-05", true), vessel: "Petrel" }
    booking_bo = Server.bookings.add(id_of(crew.admin, "bo"), plan)
    for _ in 0..30 { call_off(crew.cora, crew.cora.send(booking_bo), "No fuel") }
    tab.click("Logged and cancelled")
    for words in ["Apr 10", "Kestrel 2027", "Engine"] { expect found_by(tab, words) == ["ann"] }
    expect found_by(tab, "Engine Petrel") == [] and found_by(tab, "Training") == []
    expect found_by(tab, "Cancelled").size == 25 and tab.is_visible("1–25 of 31")
    tab.click("Next page")
    expect found_by(tab, "fuel").size == 25 and tab.is_visible("1–25 of 30")

    own = crew.ann.open_tab("/bookings")
    expect found_by(own, "Engine") == ["Kestrel"]
    expect found_by(own, "fuel") == [] and found_by(own, "Training") == []
  })
}

test "a closed booking is found only if its own row has every word, and passes the filter" {
  play(() => {
    crew = Crew.with_sea_days()
    report = sample_report(crew.trawl, "2027-03-01", "2027-03-01")
    anns = crew.book("ann", "2027-03-01", "2027-03-01")
    _ = crew.ann.send(Server.trips.log_booking(anns, report))
    call_off(crew.cora, crew.book("bo", "2027-09-09", "2027-09-11", is_training: true), "No fuel")
    tab = crew.cora.open_tab("/board?show=closed")
    expect found_by(tab, "Logged") == ["ann"]
    expect found_by(tab, "Sep 9") == ["bo"] and found_by(tab, "Sept") == ["bo"]
    expect found_by(tab, "from Kodiak") == ["bo", "ann"] and found_by(tab, "fuel Logged") == []

    search(tab, "")
    tab.click("Filter by Status")
    tab.click(css("label", showing: "Logged"))
    tab.press("escape")
    wait(2s)
    expect tab.texts(css("tbody a")) == ["ann"] and found_by(tab, "fuel") == []
  })
}

// Gives Cy a booking in each status, and with each verdict, mark and need for attention.
fn book_one_of_each(crew: Crew) {
  (cy_id, pots) = (id_of(crew.admin, "cy"), add_gear(crew.cora, "Pots", 1))
  logged = crew.book("cy", "2027-03-01", "2027-03-01", is_training: true)
  _ = crew.cy.send(Server.trips.log_booking(logged, sample_report(pots)))
  call_off(crew.cora, crew.book("cy", "2027-03-05", "2027-03-06"), "Moteur cassé")
  _ = crew.book("cy", "2027-03-01", "2027-03-01")
  _ = crew.book("cy", "2027-03-02", "2027-03-04")
  _ = crew.book("cy", "2027-12-28", "2028-01-03", is_training: true)
  _ = crew.book("cy", "2028-01-20", "2028-01-21", is_training: true)
  _ = crew.book("ann", "2027-03-10", "2027-03-17")
  plan = Plan { ..sample_plan(pots, "2027-04-01", "2027-04-02"), vessel: "Tern", port: "Homer" }
  _ = crew.cora.send(Server.bookings.add(cy_id, plan))
  retire(crew.cora, pots)
  training = crew.book("di", "2027-03-02", "2027-03-12", is_training: true)
  _ = crew.book("di", "2027-03-20", "2027-03-25")
  call_off(crew.cora, training)
  wait(24h)
}

// Searches for the text of each cell. That has to find every row that shows it, and no row that
// lacks one of its words. A row needn't show its numbers, since dates are searched in two forms.
fn search_each_cell(tab: BrowserTab) {
  rows = rows_in(tab)
  for cell in Set.of(tab.texts(css("tbody td")).filter(text => text != "")) {
    search(tab, cell)
    found = if tab.count(css("tbody a")) == 0 { [] } else { rows_in(tab) }
    expect rows.filter(row => row.contains(cell) and not found.has(row)) == []
    words = cell.words().list().filter(word => not word.chars.any(c => c.is_digit()))
    expect found.all(row => words.all(word => row.lower_ascii().contains(word.lower_ascii())))
  }
}

test "in each list, whatever a cell shows finds its row" {
  set_time_limit(5m)
  play(() => {
    crew = Crew.with_sea_days()
    book_one_of_each(crew)
    (reader, address) =
      each((crew.cora, "/board"), (crew.cora, "/board?show=closed"), (crew.cy, "/bookings"))
    search_each_cell(reader.open_tab(address))
  })
}

test "a closed booking is found by its dates in each month, however its reader spells them" {
  set_time_limit(5m)
  play(() => {
    crew = Crew.with_sea_days()
    for month in 1..=12 {
      start = "2028-{month.zero_pad(2)}"
      call_off(crew.cora, crew.book("di", "{start}-09", "{start}-11", is_training: true))
    }

    call_off(crew.cora, crew.book("di", "2027-12-28", "2028-01-03", is_training: true))
    tab = open_blank_tab(browser: "abroad")
    tab.set_language(each("en-US", "en-AU", "de"))
    tab.visit("/board?show=closed")
    sign_in_by_form(tab, "cora", "a-password")
    search_each_cell(tab)
  })
}
