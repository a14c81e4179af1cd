// Searching the three lists of bookings.
import test_tabs { BrowserTab, css }
import server/scenarios { wait }
import ./booking { Plan, sample_plan }
import ./bookings { Crew, call_off }
import ./main { play }
import ./people { id_of }

with scenarios, test_tabs

fn search(tab: BrowserTab, words: Str) {
  tab.type(css("input[type=search]"), words)
  wait(2s)
}

// The link in each row that's found on the first page.
fn found_by(tab: BrowserTab, words: Str) -> List<Text> {
  search(tab, words)
  tab.texts(css("tbody a"))
}

test "a booking is found by its training mark, dates, status or reason, whichever page it's on" {
  set_time_limit(2m)
  play(() => {
    crew = Crew()
    anns = crew.book("ann", "2027-04-10", "2027-04-17", is_training: true)
    _ = crew.book("cy", "2027-03-10", "2027-03-17")
    tab = crew.cora.open_tab("/board")
    expect found_by(tab, "Training") == ["ann"]

    call_off(crew.cora, anns, "Engine trouble")
    plan = Plan { ..sample_plan(crew.trawl, "2027-06-01", "2027-06-05", true), vessel: "Petrel" }
    booking_bo = Server.bookings.add(id_of(crew.admin, "bo"), plan)
    for _ in 0..30 { call_off(crew.cora, crew.cora.send(booking_bo), "No fuel") }
    tab.click("Logged and cancelled")
    for words in ["Apr 10", "Kestrel 2027", "Engine"] { expect found_by(tab, words) == ["ann"] }
    expect found_by(tab, "Engine Petrel") == [] and found_by(tab, "Training") == []
    expect found_by(tab, "Cancelled").size == 25 and tab.is_visible("1–25 of 31")
    tab.click("Next page")
    expect found_by(tab, "fuel").size == 25 and tab.is_visible("1–25 of 30")

    own = crew.ann.open_tab("/bookings")
    expect found_by(own, "Engine") == ["Kestrel"]
    expect found_by(own, "fuel") == [] and found_by(own, "Training") == []
  })
}
