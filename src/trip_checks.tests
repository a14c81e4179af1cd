import test_tabs { css }
import server/scenarios
import ../share/report { Hauls, Report, sample_report }
import ./cards
import ./crew { Crew }
import ./helpers {
  accept_trip, add_gear, edit_gear, joined, reject_trip, retire, rewrite, sail, signed_in,
  withdraw_trip,
}
import ./main { play }
import ./trips

with scenarios, test_tabs

test "a coordinator sees a trip's overlaps, and what accepting it would do" {
  play(() => {
    (admin, ann) = (signed_in("admin"), joined("ann"))
    (trawl, pots) = (add_gear(admin, "Trawl", 8, 60), add_gear(admin, "Pots"))
    _ = sail(ann, trawl, "2027-02-01", "2027-02-05")
    _ = sail(ann, pots, "2027-02-10", "2027-02-12")
    _ = sail(ann, pots, "2027-02-11", "2027-02-12")
    withdrawn = sail(ann, trawl, "2027-02-07", "2027-02-08")
    withdraw_trip(ann, withdrawn)
    report = Report { ..sample_report(trawl, "2027-02-04", "2027-02-10"), catch_lines: [] }

    tab = admin.open_tab("/review/{ann.send(Server.trips.log(report))}")
    expect tab.texts(css(".checks li")) == [
      "If it's accepted, it adds 5 sea days, and Trawl is current until it lapses on Apr 4, 2027.",
      "It shares 2 days with Kestrel, Feb 1 – Feb 5, 2027 (Trawl, accepted).",
      "It shares 1 day with Kestrel, Feb 10 – Feb 12, 2027 (Pots, accepted).",
      "Hauls were sampled, but no catch is listed.",
    ]
  })
}

test "an old trip that moves no date says so" {
  play(() => {
    (trawl, ann) = (add_gear(signed_in("admin"), "Trawl", 5, 60), joined("ann"))
    _ = sail(ann, trawl, "2027-02-01", "2027-02-05")
    report = Report {
      ..sample_report(trawl, "2026-02-01", "2026-02-02"),
      hauls: Hauls { total: 3, sampled: 0 },
    }

    expect ann.open_tab("/trips/{ann.send(Server.trips.log(report))}").texts(css(".checks li")) == [
      "If it's accepted, it adds 2 sea days, which changes no date on the card.",
      "It overlaps no trip that's accepted or waiting.",
      "No hauls were sampled.",
    ]
  })
}

test "an accepted trip isn't compared with itself" {
  play(() => {
    ann = joined("ann")
    id = sail(ann, add_gear(signed_in("admin"), "Trawl", 8, 60), "2027-02-01", "2027-02-05")
    expect ann.open_tab("/trips/{id}").texts(css(".checks li")) == [
      "It adds 5 sea days, and Trawl is 3 sea days short.",
      "It overlaps no trip that's accepted or waiting.",
    ]
  })
}

test "a waiting trip is an overlap and a rejected one isn't, and neither one's days are counted" {
  play(() => {
    (admin, ann) = (signed_in("admin"), joined("ann"))
    trawl = add_gear(admin, "Trawl", 8, 60)
    _ = ann.send(Server.trips.log(sample_report(trawl, "2027-01-25", "2027-02-02", "Tern")))
    rejected = ann.send(Server.trips.log(sample_report(trawl, "2027-02-05", "2027-02-12")))
    reject_trip(admin, rejected, "Wrong vessel")

    tab = admin.open_tab("/review/{ann.send(Server.trips.log(sample_report(trawl)))}")
    expect tab.texts(css(".checks li")) == [
      "If it's accepted, it adds 5 sea days, and Trawl is 3 sea days short.",
      "It shares 2 days with Tern, Jan 25 – Feb 2, 2027 (Trawl, waiting).",
    ]
  })
}

test "a trip with retired gear adds its days and gives no date, until the gear is brought back" {
  play(() => {
    (admin, ann) = (signed_in("admin"), joined("ann"))
    trawl = add_gear(admin, "Trawl")
    id = ann.send(Server.trips.log(sample_report(trawl, landed: "2027-02-15")))
    retire(admin, trawl)
    tab = admin.open_tab("/review/{id}")
    expect tab.texts(css(".checks li"))[0]
      == "If it's accepted, it adds 15 sea days. Trawl is retired, so it's on no card."
    edit_gear(admin, trawl, gear => { gear.is_retired = false })
    tab.reload()
    expect tab.texts(css(".checks li"))[0]
      == "If it's accepted, it adds 15 sea days, and Trawl is current until it lapses on May 7, 2027."
  })
}

// The trips would leave her current, short, lapsed, and as she was.
test "the checks give a date or a shortfall only for gear that's on the card" {
  set_time_limit(2m)
  (is_retired, is_accepted) = (each(true, false), each(true, false))
  play(() => {
    (admin, ann) = (signed_in("admin"), joined("ann"))
    trips: List<(Text, Text, Int)> = [
      ("2027-02-01", "2027-02-15", 15),
      ("2027-02-01", "2027-02-03", 3),
      ("2026-02-01", "2026-02-15", 15),
      ("2026-02-01", "2026-02-03", 3),
    ]
    tab = ann.open_tab("/account")
    for i, (sailed, landed, days) in trips {
      gear_id = add_gear(admin, "Net {i}")
      id = ann.send(Server.trips.log(sample_report(gear_id, sailed, landed)))
      if is_accepted { accept_trip(admin, id) }
      if is_retired { retire(admin, gear_id) }
      tab.visit("/trips/{id}")
      some(rest) = tab.texts(css(".checks li"))[0].cut_text("adds {days} sea days").1
        else panic("it gives the days")
      is_on_card = ann.send(Server.cards.one(none)).qualifications.any(it => it.kind.id == gear_id)
      expect (rest == ". Net {i} is retired, so it's on no card.") == not is_on_card
    }
  })
}

test "the checks show where a trip differs from its booking, as it's edited" {
  play(() => {
    crew = Crew.with_sea_days()
    booking_id = crew.book("ann", "2027-03-01", "2027-03-01")
    as_booked = sample_report(crew.trawl, "2027-03-01", "2027-03-01")
    id = crew.ann.send(Server.trips.log_booking(booking_id, as_booked))
    tab = crew.cora.open_tab("/review/{id}")
    expect tab.texts(css(".checks li"))[1..] == [
      "Its vessel, port, gear and dates are as booked.",
      "It overlaps no trip that's accepted or waiting.",
    ]

    other = sample_report(add_gear(crew.cora, "Pots"), "2027-02-26", "2027-02-28", "Petrel")
    rewrite(crew.ann, id, Report { ..other, port: "Homer" })
    tab.reload()
    expect tab.texts(css(".checks li"))[1..] == [
      "It was on Petrel, and was booked on Kestrel.",
      "It was from Homer, and was booked from Kodiak.",
      "It used Pots, and was booked for Trawl.",
      "It sailed on Feb 26, 2027, and was booked to sail on Mar 1, 2027.",
      "It landed on Feb 28, 2027, and was booked to land on Mar 1, 2027.",
      "It overlaps no trip that's accepted or waiting.",
    ]
  })
}
