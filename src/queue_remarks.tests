// The remarks in the queue, and the overlaps that accepting together asks about.
import test_tabs { BrowserTab, css }
import server/scenarios { becomes_true, wait }
import ../share/forecast { SmallNumber }
import ../share/report { Dates, Report, day, sample_report }
import ../share/standing { date_of }
import ./crew { Crew }
import ./helpers {
  accept_trip, add_gear, call_off, first_cells, invited, reject_trip, sail, search, signed_in,
  withdraw_trip,
}
import ./main { play }
import ./trip { Status, Trip }
import ./trip_checks
import ./trips

with scenarios, test_tabs

test "the queue and the confirmation show overlaps at either width, and they stop nothing" {
  set_time_limit(2m)
  play(() => {
    Crew { cora, ann, bo, cy, di, trawl, .. } = Crew()
    pots = add_gear(cora, "Pots")
    _ = sail(di, trawl, "2027-02-01", "2027-02-12")
    _ = sail(cy, trawl, "2027-01-01", "2027-01-04")
    _ = sail(cy, trawl, "2027-01-03", "2027-01-06")
    bos = sample_report(trawl, "2027-01-10", "2027-01-21")
    reject_trip(cora, bo.send(Server.trips.log(bos)))
    _ = di.send(Server.trips.log(sample_report(pots, "2027-02-01", "2027-02-12")))
    _ = ann.send(Server.trips.log(sample_report(trawl, "2027-02-01", "2027-02-06")))
    _ = ann.send(Server.trips.log(sample_report(trawl, "2027-02-06", "2027-02-10")))
    _ = cy.send(Server.trips.log(sample_report(trawl, "2027-01-01", "2027-01-10")))
    _ = bo.send(Server.trips.log(bos))

    tab = cora.open_tab("/review")
    tab.resize(each(1_280, 390), 800)
    expect first_cells(tab) == [
      "di Shares 12 days with other trips",
      "ann Shares 1 day with other trips",
      "ann Shares 1 day with other trips",
      "cy Shares 6 days with other trips",
      "bo",
    ]
    expect not tab.overflows_horizontally(css("html, main, :has(> table), td:first-child"))
    tab.click("Tick all on this page")
    tab.click("Accept ticked")
    expect tab.texts(css("dialog p"))
      == ["4 of the 5 overlap other trips that are waiting or accepted."]
    expect not tab.overflows_horizontally(css("html, dialog, dialog p"))
    tab.click("Accept")
    expect tab.is_visible("5 trips were accepted.")
  })
}

test "the confirmation has the overlaps as they are now, even of a trip that isn't showing" {
  play(() => {
    (admin, ann) = (signed_in("admin"), invited("ann").0)
    (trawl, pots) = (add_gear(admin, "Trawl"), add_gear(admin, "Pots"))
    _ = ann.send(Server.trips.log(sample_report(trawl)))
    tab = admin.open_tab("/review")
    tab.click("Tick all on this page")
    search(tab, "Petrel")
    tab.click("Accept ticked")
    expect tab.count(css("dialog p")) == 0

    other = ann.send(Server.trips.log(sample_report(pots, vessel: "Petrel")))
    expect becomes_true(15s, () => tab.is_visible("It overlaps a trip that's waiting or accepted."))
    withdraw_trip(ann, other)
    expect becomes_true(15s, () => tab.count(css("dialog p")) == 0)
  })
}

type Start = Int where 1 <= it <= 9
type Nights = Int where 0 <= it <= 5

// With no status, it's waiting, so that most are.
data Outing { is_anns: Bool, is_trawl: Bool, start: Start, nights: Nights, status: Status? }

type Outings = List<Outing> where 4 <= it.size <= 8

fn Outing.is_waiting(self) -> Bool { @status is none | some(:waiting) }

fn Outing.has_on_calendar(self, day: Int) -> Bool {
  @start <= day <= @start + @nights and (@is_waiting() or @status == :accepted)
}

test "whatever is logged, the queue and the confirmation agree with a calendar" (outings: Outings) {
  set_time_limit(5m)
  play(() => {
    (admin, ann, bo) = (signed_in("admin"), invited("ann").0, invited("bo").0)
    (trawl, pots) = (add_gear(admin, "Trawl"), add_gear(admin, "Pots"))
    ids = outings.map(outing => {
      (observer, gear_id) =
        (if outing.is_anns { ann } else { bo }, if outing.is_trawl { trawl } else { pots })
      sailed = "2027-02-{outing.start.zero_pad(2)}"
      landed = "2027-02-{(outing.start + outing.nights).zero_pad(2)}"
      id = observer.send(Server.trips.log(sample_report(gear_id, sailed, landed)))
      match outing.status {
        some(:accepted) => accept_trip(admin, id)
        some(:rejected) => reject_trip(admin, id)
        some(:withdrawn) => withdraw_trip(observer, id)
        else => {}
      }

      id
    })

    var rows = List<Text>(), overlapping = 0
    for i, outing in outings {
      if not outing.is_waiting() { continue }
      others = (outings[..i] + outings[i + 1..]).filter(other => other.is_anns == outing.is_anns)
      shared = List
        .filled_by(outing.nights + 1, night => outing.start + night)
        .count(day => others.any(other => other.has_on_calendar(day)))
      remark = if shared == 0 {
        ""
      } else {
        " Shares {shared.with_noun("day", "days")} with other trips"
      }

      rows.push("{if outing.is_anns { "ann" } else { "bo" }}{remark}")
      overlapping += Int(shared > 0)

      // Nothing that its own screen warns of is hidden by ticking it.
      expect admin.send(Server.trip_checks.one(ids[i])).overlaps.is_empty() == (shared == 0)
    }

    if rows.is_empty() { return }
    tab = admin.open_tab("/review")
    expect first_cells(tab) == rows
    tab.click("Tick all on this page")
    tab.click("Accept ticked")
    opening = if rows.size == 1 {
      "It overlaps"
    } else {
      "{overlapping} of the {rows.size} overlap"
    }

    expect tab.texts(css("dialog p")).map(it => it.starts_with(opening))
      == if overlapping > 0 { [true] } else { [] }
  })
}

test "the days logged twice are those that two trips have on a calendar" (
  drawn: List<(SmallNumber, SmallNumber, Status)>,
) {
  start = day("2027-01-01")
  trips = drawn.map(((offset, nights, status)) => {
    first = start.day_number() + offset
    dates = Dates { sailed: date_of(first), landed: date_of(first + nights) }
    report = Report { ..sample_report("trawl"), dates }
    LoggedTrip {
      id: "trip",
      observer_id: "ann",
      trip: Trip { report, status, sent_at: start.start_of_day() },
    }
  })

  counting = trips.filter(it => it.trip.status is :waiting | :accepted)
  expect days_logged_twice(trips).days == List
    .filled_by(366, i => start.day_number() + i)
    .filter(date => counting.count(it => it.trip.report.dates.covers(date)) >= 2)
}

test "the queue marks a waiting trip while its observer has a Provisional booking with its gear" {
  play(() => {
    crew = Crew.with_sea_days()
    _ = crew.cy.send(Server.trips.log(sample_report(add_gear(crew.cora, "Pots"))))
    _ = crew.ann.send(Server.trips.log(sample_report(crew.trawl)))
    (id, _) =
      (crew.book("cy", "2027-03-10", "2027-03-17"), crew.book("ann", "2027-03-10", "2027-03-17"))
    tab = crew.cora.open_tab("/review")
    (cys, anns) = ("cy Shares 1 day with other trips", "ann Shares 5 days with other trips")
    expect first_cells(tab) == ["{cys} cy has a Provisional booking", "cy", anns]
    call_off(crew.cora, id)
    tab.reload()
    expect first_cells(tab) == [cys, "cy", anns]
  })
}
