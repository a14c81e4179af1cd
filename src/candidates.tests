import test_tabs { BrowserTab, css, role }
import server/scenarios
import ../share/report { between, day, sample_report }
import ./account
import ./crew { Crew }
import ./helpers { move_booking, retire, rows_in, sail, signed_in, waiting, withdraw_trip }
import ./main { play }
import ./people
import ./trips

with scenarios

fn look_for(tab: BrowserTab, sailing: Str, landing: Str) {
  tab.type(role(:field, "Gear"), "Trawl")
  tab.type("Sailing on", sailing)
  tab.type("Landing on", landing)
}

fn Crew.candidates(self, sailing: Str, landing: Str) -> List<Candidate> {
  @cora.send(Server.candidates.list(@trawl, between(sailing, landing)))
}

test "the list has the qualified first, by who lapses soonest, and what the trip would do"
    with test_tabs {
  play(() => {
    tab = Crew.with_sea_days().cora.open_tab("/board")
    tab.click("Find someone")
    look_for(tab, "2027-03-10", "2027-03-17")
    expect rows_in(tab) == [
      "bo; Qualified; Lapses Mar 12, 2027; Lapses Mar 20, 2027; Book",
      "ann; Qualified; Lapses May 4, 2027; Lapses May 12, 2027; Book",
      "cy; Provisional; Lapses Apr 1, 2027; Lapses Apr 9, 2027; Book",
      "di; Not qualified; Not current on sailing; 2 sea days short on landing; Book",
    ]

    look_for(tab, "2027-03-12", "2027-03-19")
    expect tab.texts(css("tbody a")) == ["ann", "cy", "bo", "di"]
    expect rows_in(tab)[2] == "bo; Not qualified; Not current on sailing; Lapses Mar 20, 2027; Book"

    look_for(tab, "2027-03-12", "2027-03-11")
    expect tab.is_visible("A trip can't land before it sails, or last over 366 days.")
    look_for(tab, each("2027-02-28", "2029-03-01"), "2029-03-01")
    expect tab.is_visible("A booking sails from today to 730 days ahead.")
  })
}

test "a coordinator books from the list, and whoever then clashes comes last" with test_tabs {
  play(() => {
    tab = Crew.with_sea_days().cora.open_tab("/board/find")
    look_for(tab, "2027-03-10", "2027-03-17")
    for name in ["ann", "di"] {
      tab.click("Book {name}")
      tab.type("Vessel", "Kestrel")
      tab.type("Port", "Kodiak")
      tab.click("Make the booking")
    }

    expect tab.is_visible(
      "di isn't qualified on the sailing day, so this has to be marked as training."
    )
    tab.click("Training")
    tab.click("Make the booking")
    look_for(tab, "2027-03-12", "2027-03-12")
    expect rows_in(tab)[2..] == [
      "ann; Clash Booked on Kestrel, Mar 10 – Mar 17, 2027; ; ; ",
      "di; Clash Booked on Kestrel, Mar 10 – Mar 17, 2027; ; ; ",
    ]
    tab.visit("/board")
    expect rows_in(tab) == [
      "ann; Kestrel from Kodiak; Trawl; Mar 10 – Mar 17, 2027; Booked; Qualified",
      "di; Kestrel from Kodiak; Trawl; Mar 10 – Mar 17, 2027; Booked; Not qualified Training",
    ]
  })
}

test "someone whose booking clashes is last, even if they're the most qualified" {
  play(() => {
    crew = Crew.with_sea_days()
    _ = crew.book("ann", "2027-03-10", "2027-03-17")
    for (sailing, landing) in [("2027-03-16", "2027-03-20"), ("2027-03-12", "2027-03-12")] {
      expect crew.candidates(sailing, landing).map(it => it.name) == ["cy", "bo", "di", "ann"]
    }
  })
}

test "open bookings count toward the list's dates, and a day that two touch counts once" {
  play(() => {
    crew = Crew.with_sea_days()
    _ = crew.book("di", "2027-03-02", "2027-03-06", is_training: true)
    second = crew.book("di", "2027-03-06", "2027-03-10", is_training: true)
    expect crew.candidates("2027-03-20", "2027-03-25")[3].availability is :free(prospect)
      and prospect.verdict is :not_qualified
    move_booking(crew.cora, second, "2027-03-06", "2027-03-11")
    found = crew.candidates("2027-03-20", "2027-03-25")
    expect found.map(it => it.name) == ["ann", "cy", "di", "bo"]
    expect found[2].availability == :free(Prospect {
      verdict: :provisional,
      lapses_without: day("2027-05-31"),
      with_trip: :lapses_on(day("2027-06-06")),
    })
  })
}

test "a day that was withdrawn doesn't count in the forecast for a trip that sails on it" {
  play(() => {
    crew = Crew.with_sea_days()
    id = crew.di.send(Server.trips.log(sample_report(crew.trawl, "2027-03-01", "2027-03-01")))
    withdraw_trip(crew.di, id)
    expect crew.candidates("2027-03-01", "2027-03-10")[3].availability is :free(prospect)
      and prospect.with_trip == :short(1)
  })
}

test "ties go by name, whatever its case or accents" {
  play(() => {
    crew = Crew.with_sea_days()
    for (address, name) in [("zed", "Zed"), ("emile", "Émile"), ("abe", "Abe")] {
      crew.admin.send(Server.people.admit(waiting(address).send(Server.account.me()).id, name))
    }

    _ = sail(signed_in("abe"), crew.trawl, "2027-02-01", "2027-02-12")
    expect crew.candidates("2027-03-10", "2027-03-17").map(it => it.name)
      == ["bo", "Abe", "ann", "cy", "di", "Émile", "Zed"]
  })
}

test "only a coordinator gets the list, and only for what could be booked" {
  play(() => {
    crew = Crew.with_sea_days()
    expect crew.ann.send(
      Server.candidates.list(crew.trawl, between("2027-03-10", "2027-03-17"))
    ) fails e and e.kind is :forbidden
    expect crew.candidates("2027-02-28", "2027-03-05") fails e and e.field == "dates.sailed"
    retire(crew.cora, crew.trawl)
    expect crew.candidates("2027-03-10", "2027-03-17") fails e and e.field == "gear_id"
  })
}
