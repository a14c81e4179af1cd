import test_tabs { BrowserTab, css }
import server/scenarios { wait }
import ./crew { Crew }
import ./helpers { add_gear, booking_seen_by, call_off, retire, rows_in }
import ./main { play }

with scenarios, test_tabs

test "an observer sees their own bookings, with verdicts and reasons for cancelling" {
  play(() => {
    crew = Crew.with_sea_days()
    anns = crew.book("ann", "2027-03-10", "2027-03-17")
    tab = crew.cy.open_tab("/")
    tab.click("Bookings")
    expect tab.is_visible("You haven't been booked yet.")

    call_off(crew.cora, crew.book("cy", "2027-03-02", "2027-03-04"), "The engine failed")
    _ = crew.book("cy", "2027-09-01", "2027-09-02", is_training: true)
    _ = crew.book("cy", "2027-03-01", "2027-03-06")
    tab.reload()
    expect rows_in(tab) == [
      "Kestrel; Mar 1 – Mar 6, 2027; Trawl; Kodiak; At sea; Provisional",
      "Kestrel; Sep 1 – Sep 2, 2027; Trawl; Kodiak; Booked; Not qualified Training",
      "Kestrel; Mar 2 – Mar 4, 2027; Trawl; Kodiak; Cancelled; The engine failed",
    ]
    tab.visit("/bookings/{anns}")
    expect tab.is_visible("There's no such booking.")
  })
}

test "a booking's form comes filled in from its sailing day, and can be corrected" {
  play(() => {
    crew = Crew.with_sea_days()
    id = crew.book("bo", "2027-03-10", "2027-03-17")
    wait(24h * 8)
    early = crew.bo.open_tab("/bookings/{id}")
    expect early.is_visible("Booked") and not early.is_visible("Log this trip")
    early.close()

    wait(24h * 6)
    tab = crew.bo.open_tab("/bookings")
    tab.click("Kestrel")
    tab.click("Log this trip")
    expect ["Vessel", "Port", "Kind of gear", "Sailed", "Landed"].map(field => tab.value(field))
      == ["Kestrel", "Kodiak", crew.trawl, "2027-03-10", "2027-03-17"]
    tab.type("Hauls", "12")
    tab.type("Hauls sampled", "0")
    tab.click("Send for review")
    expect tab.is_visible("That day hasn't come yet. Log the trip once you've landed.")
    expect booking_seen_by(crew.bo, id).status is :open

    tab.type("Landed", "2027-03-15")
    tab.click("Send for review")
    expect tab.is_visible("Waiting")
    expect tab.is_visible("It landed on Mar 15, 2027, and was booked to land on Mar 17, 2027.")
    tab.visit("/bookings/{id}")
    expect tab.is_visible("See the trip") and not tab.is_visible("Log this trip")
  })
}

test "a booking whose gear is retired has no verdict, and is logged only with other gear" {
  play(() => {
    crew = Crew.with_sea_days()
    (id, _) =
      (crew.book("di", "2027-03-01", "2027-03-01", is_training: true), add_gear(crew.cora, "Pots"))
    retire(crew.cora, crew.trawl)
    tab = crew.di.open_tab("/bookings/{id}")
    expect tab.texts(css(".outcome p"))[..2] == ["No verdict Training", "Its gear is retired."]
    tab.click("Log this trip")
    expect tab.is_visible("Trawl has been retired, so it takes no new trips.")
    expect tab.texts(css("option")) == ["Choose…", "Pots"]
    tab.type("Kind of gear", "Pots")
    tab.type("Hauls", "12")
    tab.type("Hauls sampled", "0")
    tab.click("Send for review")
    expect tab.is_visible("It used Pots, and was booked for Trawl.")
  })
}
