// What tells the three forms for a trip apart: the draft that each keeps, the gear that it offers,
// and where it leads. trips.tests and schedule.tests have what they save.
import test_tabs { BrowserTab, css }
import server/scenarios { wait }
import ./crew { Crew }
import ./helpers { look_at }
import ./logbook
import ./main { play }

with scenarios, test_tabs

const sent_notice = "Your trip has been sent for review."

test "each form keeps its own draft through a reload, until it's cancelled" {
  set_time_limit(2m)
  play(() => {
    crew = Crew.with_sea_days()
    booking = crew.book("ann", "2027-03-01", "2027-03-01")
    trip = crew.log(crew.ann, "2027-02-20", "2027-02-22")

    // Each has its address, what's typed there, where Cancel leads, and the vessel that it starts
    // with.
    forms: List<(Text, Text, Text, Text)> = [
      ("/trips/new", "Tern", "/trips", ""),
      ("/bookings/{booking}/log", "Auk", "/bookings/{booking}", "Kestrel"),
      ("/trips/{trip}/edit", "Petrel", "/trips/{trip}", "Kestrel"),
    ]
    tab = crew.ann.open_tab("/")
    for (address, typed, _, _) in forms {
      tab.visit(address)
      tab.type("Vessel", typed)
      wait(2s)
    }

    for (address, typed, way_out, at_first) in forms {
      tab.visit(address)
      tab.reload()
      expect tab.value("Vessel") == typed
      tab.click("Cancel")
      expect tab.address() == way_out
      tab.visit(address)
      expect tab.value("Vessel") == at_first
    }
  })
}

fn send_with_hauls(tab: BrowserTab, hauls: Str) {
  tab.type("Hauls", hauls)
  tab.type("Hauls sampled", "0")
  tab.click("Send for review")
}

test "each form leads to its trip, and only a new trip is announced" {
  set_time_limit(2m)
  play(() => {
    crew = Crew.with_sea_days()
    tab = crew.ann.open_tab("/bookings/{crew.book("ann", "2027-03-01", "2027-03-01")}/log")
    send_with_hauls(tab, "12")
    id = crew.ann.send(Server.logbook.list(none))[0].id
    expect tab.address() == "/trips/{id}" and tab.is_visible(sent_notice)

    wait(1m)
    tab.click("Edit")
    send_with_hauls(tab, "14")
    expect tab.address() == "/trips/{id}" and not tab.is_visible(sent_notice)
    expect look_at(crew.ann, id).report.hauls.total == 14

    typed = [
      ("Vessel", "Kestrel"),
      ("Port", "Kodiak"),
      ("Kind of gear", "Trawl"),
      ("Sailed", "2027-02-20"),
      ("Landed", "2027-02-22"),
    ]
    tab.click("Logbook")
    tab.click("Log a trip")
    for (field, text) in typed { tab.type(field, text) }
    send_with_hauls(tab, "3")
    expect tab.address() == "/trips/{crew.ann.send(Server.logbook.list(none))[1].id}"
    expect tab.is_visible(sent_notice)
    tab.click("Logbook")
    tab.click("Log a trip")
    expect typed.all(((field, _)) => tab.value(field) == "") and tab.value("Hauls") == ""
  })
}
