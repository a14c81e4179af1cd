// Every scene starts on March 1, 2027, when a period of 30 days goes back to January 31.
import calls { Edit }
import test_tabs { BrowserTab, css }
import server/scenarios { TestClient, anonymous, kill, start, wait }
import ../share/booking { sample_plan }
import ../share/report { day, sample_report }
import ../share/requirement { Requirement }
import ../share/standing { CatchUp, Standing }
import ./account
import ./bookings
import ./crew { Crew, seasoned_observer }
import ./gear { Gear }
import ./helpers {
  accept_trip, add_gear, edit_gear, invited, joined, reject_trip, rename_vessel, retire, sail,
  set_requirement, signed_in, withdraw_trip,
}
import ./main { play }
import ./program_time
import ./roster
import ./trips

with scenarios

fn qualifications(observer: TestClient) -> List<Qualification> {
  observer.send(Server.cards.one(none)).qualifications
}

test "a day counts once for each kind of gear, however many trips touch it" {
  play(() => {
    (admin, ann) = (signed_in("admin"), joined("ann"))
    (trawl, pots) = (add_gear(admin, "Trawl", 10, 30), add_gear(admin, "Pots", 10, 30))
    _ = sail(ann, trawl, "2027-02-01", "2027-02-05")
    _ = sail(ann, trawl, "2027-02-05", "2027-02-09")
    _ = sail(ann, trawl, "2027-02-02", "2027-02-03")
    _ = sail(ann, pots, "2027-02-09", "2027-02-10")
    _ = sail(joined("bo"), trawl, "2027-02-20", "2027-02-25")
    expect qualifications(ann).map(it => it.days_counted) == [2, 9]
    expect qualifications(ann)[1].standing
      == :unearned(CatchUp { days: 1, done_on: day("2027-03-01") })
  })
}

test "a trip's days count only while it's accepted" {
  play(() => {
    (admin, ann) = (signed_in("admin"), joined("ann"))
    id = sail(ann, add_gear(admin, "Trawl", 5, 30), "2027-02-01", "2027-02-05")
    kill()
    start([])
    expect qualifications(ann)[0].standing == :current(day("2027-03-03"))
    rename_vessel(ann, id, "Petrel")
    expect qualifications(ann).map(it => (it.days_counted, it.days_waiting)) == [(0, 5)]
    expect qualifications(ann)[0].standing is :unearned(_)
    reject_trip(admin, id, "Wrong vessel")
    expect qualifications(ann).map(it => (it.days_counted, it.days_waiting)) == [(0, 0)]
    accept_trip(admin, id)
    expect qualifications(ann).map(it => (it.days_counted, it.days_waiting)) == [(5, 0)]
    withdraw_trip(ann, id)
    expect qualifications(ann).map(it => (it.days_counted, it.days_waiting)) == [(0, 0)]
  })
}

test "a qualification lapses at midnight in the program's time zone" {
  play(() => {
    (admin, ann) = (signed_in("admin"), joined("ann"))
    _ = admin.send(Server.program_time.set_zone(Edit<Text?>.of("UTC", "Pacific/Auckland")))
    _ = sail(ann, add_gear(admin, "Trawl", 3, 30), "2027-01-31", "2027-02-02")
    wait(118m)
    expect qualifications(ann)[0].standing == :current(day("2027-03-02"))
    wait(2m)
    expect qualifications(ann)[0].standing
      == :lapsed(day("2027-03-02"), CatchUp { days: 1, done_on: day("2027-03-02") })
  })
}

test "someone who landed today can't earn today again" {
  play(() => {
    ann = joined("ann")
    _ = sail(ann, add_gear(signed_in("admin"), "Trawl", 5, 30), "2027-02-27", "2027-03-01")
    expect qualifications(ann)[0].standing
      == :unearned(CatchUp { days: 2, done_on: day("2027-03-03") })
  })
}

test "a card follows a changed requirement at once, and drops retired gear" {
  play(() => {
    (admin, ann) = (signed_in("admin"), joined("ann"))
    trawl = add_gear(admin, "Trawl", 5, 30)
    _ = sail(ann, trawl, "2027-02-01", "2027-02-05")
    was = qualifications(ann)[0].kind.gear
    stricter = Gear { ..was, requirement: Requirement { days: 5, period: 20 } }
    _ = admin.send(Server.gear.update(trawl, Edit.of(was, stricter)))
    expect qualifications(ann)[0].standing is :lapsed(date, _) and date == day("2027-02-21")
    retire(admin, trawl)
    expect qualifications(ann).is_empty()
  })
}

test "a card is for its observer and for coordinators" {
  play(() => {
    reading = Server.cards.one(joined("ann").send(Server.account.me()).id)
    expect signed_in("admin").send(reading).name == "ann"
    expect joined("bo").send(reading) fails e and e.kind is :not_found
    expect anonymous().send(reading) fails e and e.kind is :signed_out
  })
}

fn lapsed(lapsed_on: Str, days: Int, done_on: Str) -> Standing {
  :lapsed(day(lapsed_on), CatchUp { days, done_on: day(done_on) })
}

test "a changed requirement leaves earlier days as they were" {
  play(() => {
    (admin, (cora, _)) = (signed_in("admin"), invited("cora", :coordinator))
    (trawl, ann, bo) = (add_gear(admin, "Trawl"), joined("ann"), joined("bo"))
    _ = sail(ann, trawl, "2027-02-01", "2027-02-12")
    _ = sail(bo, trawl, "2026-11-01", "2026-11-12")
    expect qualifications(ann)[0].standing == :current(day("2027-05-04"))
    expect qualifications(bo)[0].standing == lapsed("2027-02-01", 10, "2027-03-10")

    wait(48h)
    set_requirement(cora, trawl, 15)
    both = [lapsed("2027-03-03", 3, "2027-03-05"), lapsed("2027-02-01", 15, "2027-03-17")]
    expect [ann, bo].map(observer => qualifications(observer)[0].standing) == both
    expect cora.send(Server.roster.everyone()).entries.map(it => it.standings[0])
      == both.map(it => some(it))

    wait(24h)
    kill()
    start([])
    expect qualifications(ann)[0].standing == lapsed("2027-03-03", 3, "2027-03-06")
    expect qualifications(bo)[0].standing == lapsed("2027-02-01", 15, "2027-03-18")

    wait(24h)
    set_requirement(admin, trawl, 5)
    expect qualifications(ann)[0].standing == :current(day("2027-05-09"))
    expect qualifications(bo)[0].standing == lapsed("2027-02-01", 5, "2027-03-09")
  })
}

test "days before a kind was added go by what it required at the end of its first day" {
  play(() => {
    (admin, bo) = (signed_in("admin"), joined("bo"))
    pots = add_gear(admin, "Pots", 50)
    set_requirement(admin, pots, 5)
    _ = sail(bo, pots, "2026-11-01", "2026-11-12")
    wait(24h)
    expect qualifications(bo)[0].standing == lapsed("2027-02-06", 5, "2027-03-06")
    expect bo.send(Server.gear.records())[0].entries.map(it => Int(it.requirement.days)) == [5, 50]
  })
}

// ## Through the page

test "a card shows what's current, when it lapses, and the days to regain the rest" with test_tabs {
  play(() => {
    tab = seasoned_observer().open_tab("/")
    expect tab.is_visible("2 of 5 current") and tab.is_visible("on March 1, 2027")
    expect tab.texts(css("h3")) == ["Gillnet", "Longline", "Pots", "Trawl", "Dredge"]
    expect tab.texts(css(".qualification .badge"))
      == ["Current", "Lapsing soon", "Lapsed", "Not yet earned", "Not yet earned"]
    expect tab.texts(css(".progress p")) == [
      "7 of 5 sea days in the last 90 days",
      "5 of 5 sea days in the last 90 days",
      "4 of 10 sea days in the last 30 days",
      "3 of 10 sea days in the last 30 days",
      "0 of 4 sea days in the last 30 days",
    ]

    // Pots is 6 days short, but its 4 days leave the period before 6 more could be sailed.
    expect tab.texts(css(".outlook strong")) == [
      "Lapses Apr 2, 2027",
      "Lapses Mar 31, 2027",
      "10 sea days to regain",
      "7 sea days to earn",
      "4 sea days to earn",
    ]
    expect tab.texts(css(".outlook p")) == [
      "In 32 days, without more sea days.",
      "In 30 days, without more sea days.",
      "Lapsed Feb 24, 2027. Sailing now without a break, it's current on Mar 10, 2027.",
      "Sailing now without a break, it's current on Mar 7, 2027.",
    ]
    expect tab.texts(css(".remark")) == [
      "It takes more than today's shortfall, since older days leave the period meanwhile.",
      "With the 7 sea days waiting for review, it would be current until it lapses on Mar 3, 2027.",
    ]
    expect tab.attribute(css(".lapsed .counted"), "style") is some(style) and style.contains("40%")
    expect tab.attribute(css(".lapsed .waiting"), "style") is some(style) and style.contains("60%")
  })
}

test "a card that's left open overnight shows the lapse" with test_tabs {
  play(() => {
    ann = joined("ann")
    _ = sail(ann, add_gear(signed_in("admin"), "Trawl", 3, 30), "2027-01-31", "2027-02-02")
    wait(14h + 55m)
    tab = ann.open_tab("/")
    expect tab.is_visible("1 of 1 current")
    wait(11m)
    expect tab.is_visible("0 of 1 current")
  })
}

// It's March 1 in UTC, but still February 28 in Honolulu.
test "after the time zone is put back, a card doesn't ask for a day that's accepted"
    with test_tabs {
  play(() => {
    (admin, ann) = (signed_in("admin"), joined("ann"))
    enough = sail(ann, add_gear(admin, "Pots", 3, 30), "2027-02-27", "2027-03-01")
    _ = sail(ann, add_gear(admin, "Trawl", 5, 30), "2027-02-27", "2027-03-01")
    _ = admin.send(Server.program_time.set_zone(Edit<Text?>.of("UTC", "Pacific/Honolulu")))
    tab = ann.open_tab("/")
    expect tab.is_visible("0 of 2 current")
    expect tab.texts(css(".outlook strong")) == ["No more sea days needed", "2 sea days to earn"]
    expect tab.texts(css(".outlook p")) == [
      "With the days already accepted, it's current on Mar 1, 2027.",
      "Sailing now without a break, it's current on Mar 3, 2027.",
    ]
    tab.visit("/trips/{enough}")
    expect tab.is_visible("It adds 3 sea days, and Pots is current from Mar 1, 2027.")
  })
}

test "the first screen points to what's waiting for its user" with test_tabs {
  play(() => {
    (admin, ann) = (signed_in("admin"), joined("ann"))
    admins_tab = admin.open_tab("/")
    expect admins_tab.is_visible("Set up the kinds of gear")
    id = ann.send(Server.trips.log(sample_report(add_gear(admin, "Trawl"))))
    admins_tab.reload()
    expect admins_tab.texts(css(".alert")) == ["1 trip is waiting for a decision. Start reviewing"]
    reject_trip(admin, id, "Wrong vessel")
    expect ann.open_tab("/").texts(css(".alert"))
      == ["Your trip on Kestrel (Feb 1 – Feb 5, 2027) was rejected. Correct or withdraw it"]
  })
}

// The chart runs from January 30 to March 31, and is 13 sea days high.
test "the chart rises with a trip and falls a period later, and a plan extends it" with test_tabs {
  play(() => {
    tab = seasoned_observer().open_tab("/")
    tab.click("Trawl")
    expect tab.texts(css(".plot span")) == ["10 required", "Today: 3"]
      and tab.count(css("tbody tr")) == 1
    expect tab.texts(css(".axis span"))
      == ["Jan 30, 2027", "Feb 14, 2027", "Mar 1, 2027", "Mar 16, 2027", "Mar 31, 2027"]
    expect tab.attribute(css(".plot .required"), "style") is some(style)
      and style.contains("top: 23.07")
    expect tab.attribute(css("polyline"), "points") == "0,13 20,13 23,10 50,10 53,13 60,13"

    tab.type("Days at sea", "6")
    expect tab.texts(css(".plan p"))
      == ["After landing on Mar 6, 2027, it would be 1 sea day short."]
    tab.type("Days at sea", "7")
    expect tab.texts(css(".plan p"))
      == ["After landing on Mar 7, 2027, it would be current until it lapses on Mar 22, 2027."]
    expect tab.attribute(css("polyline.waiting-or-planned"), "points")
      == "0,13 26,13 29,10 35,10 42,3 56,3 59,6 65,6 72,13"
    tab.type("Sailing on", "2027-02-28")
    expect tab.has_text(css(".plan"), "Try a trip") and tab.count(css("polyline")) == 1
  })
}

test "the planner warns of a lapse before landing, and keeps waiting trips apart" with test_tabs {
  play(() => {
    tab = seasoned_observer().open_tab("/")
    tab.click("Longline")
    tab.type("Sailing on", "2027-03-29")
    tab.type("Days at sea", "5")
    expect tab.texts(css(".plan p")) == [
      "After landing on Apr 2, 2027, it would be current until it lapses on Jun 27, 2027.",
      "It lapses on Mar 31, 2027, before this trip could be accepted.",
    ]

    tab.type("Days at sea", "3")
    expect tab.has_text(css(".plan"), "It lapses on Mar 31, 2027, before")
    tab.type("Days at sea", "2")
    expect not tab.has_text(css(".plan"), "before this trip")

    tab.click("My card")
    tab.click("Pots")
    tab.type("Days at sea", "3")
    expect tab.texts(css(".plan p")) == [
      "After landing on Mar 3, 2027, it would be 7 sea days short.",
      "With the trips waiting for review, it would be current until it lapses on Mar 6, 2027.",
    ]
  })
}

test "the planner takes a trip of 1 to 366 days that sails up to 730 days ahead" with test_tabs {
  play(() => {
    tab = Crew.with_sea_days().ann.open_tab("/")
    tab.click("Trawl")
    warning = "It lapses on May 4, 2027, before this trip could be accepted."
    hint = "Try a trip of up to 366 days that sails in the next two years. Nothing is saved."
    trials: List<(Text, Text, List<Text>)> = [
      (
        "2029-02-28",
        "10",
        [
          "After landing on Mar 9, 2029, it would be current until it lapses on May 29, 2029.",
          warning,
        ],
      ),
      (
        "2027-03-01",
        "366",
        [
          "After landing on Feb 29, 2028, it would be current until it lapses on May 20, 2028.",
          warning,
        ],
      ),
      ("2029-03-01", "10", [hint]),
      ("2027-03-01", "0", [hint]),
      ("2027-03-01", "367", [hint]),
    ]
    for (sailing, days, shown) in trials {
      tab.type("Sailing on", sailing)
      tab.type("Days at sea", days)
      expect tab.texts(css(".plan p")) == shown
    }
  })
}

// Her waiting trip would make Pots current.
test "a qualification's own screen counts only accepted trips" with test_tabs {
  play(() => {
    tab = seasoned_observer().open_tab("/")
    tab.click("Pots")
    expect tab.texts(css(".standing .badge")) == ["Lapsed"]
    expect tab.has_text(css(".standing"), "10 sea days to regain")
    expect tab.texts(css(".plot span")) == ["10 required", "Today: 4"]
  })
}

test "a retired kind's chart says only that it's retired, and still lists the trips"
    with test_tabs {
  play(() => {
    ((cora, _), ann) = (invited("cora", :coordinator), joined("ann"))
    trawl = add_gear(cora, "Trawl")
    _ = sail(ann, trawl, "2027-02-01", "2027-02-12")
    tab = ann.open_tab("/")
    tab.click("Trawl")
    retire(cora, trawl)
    wait(5s)
    for is_reloaded in [false, true] {
      if is_reloaded { tab.reload() }
      expect tab.texts(css("main p"))[0] == "Trawl is retired, so it isn't on ann's card."
      expect ["Current", "Lapses", "Plan a trip", "needs"].all(it => not tab.screen().contains(it))
      expect tab.count(css(".plot, .plan")) == 0
      expect tab.texts(css("tbody td"))[..2] == ["Kestrel", "Feb 1 – Feb 12, 2027"]
    }

    edit_gear(cora, trawl, kind => { kind.is_retired = false })
    wait(5s)
    expect tab.has_text(css(".standing"), "Current Lapses May 4, 2027.")
    expect tab.value("Sailing on") == "2027-03-01"
  })
}

// The words in which a screen gives a standing, a verdict or a forecast.
const judgments: List<Text> = [
  "Current", "is current", "be current", "Lapses ", "Lapsing", "Lapsed", "Not yet earned",
  "to regain", "to earn", " short", "Qualified", "Provisional", "Not qualified", "Plan a trip",
  "would lose",
]

fn expect_no_judgment(tab: BrowserTab) {
  // The line under the heading of Find someone is always there, and is about nobody.
  shown = tab.screen().replace("Lapses and shortfalls here count", "")
  expect judgments.filter(words => shown.contains(words)) == []
}

test "however someone stood, no screen judges them by gear that's retired" with test_tabs {
  set_time_limit(5m)
  play(() => {
    (ann, admin) = (seasoned_observer(), signed_in("admin"))
    ann_id = ann.send(Server.account.me()).id
    var addresses: List<Text> = [
      "/roster",
      "/roster?show=lapses",
      "/roster/{ann_id}",
      "/review",
      "/board",
    ]
    for i, kind in admin.send(Server.gear.list()) {
      plan = sample_plan(kind.id, "2027-03-1{i}", "2027-03-1{i}", is_training: true)
      addresses.push("/board/{admin.send(Server.bookings.add(ann_id, plan))}")
      addresses.push("/board/find?gear_id={kind.id}&sails=2027-03-02&lands=2027-03-03")
      addresses.push("/roster/{ann_id}/{kind.id}")
      retire(admin, kind.id)
    }

    for trip in ann.send(Server.logbook.list(none)) { addresses.push("/trips/{trip.id}") }
    for address in ["/", "/bookings"] { expect_no_judgment(ann.open_tab(address)) }
    tab = admin.open_tab("/gear")
    tab.click("Edit Gillnet")
    tab.type("Sea days required", "30")
    wait(2s)
    expect_no_judgment(tab)
    tab.click("Retired")
    wait(2s)
    expect tab.is_visible("ann would lose this qualification today.")
    tab.click("Cancel")
    for address in addresses {
      tab.visit(address)
      expect_no_judgment(tab)
    }
  })
}

// On March 21 the chart runs from February 19 to April 20, and is 16 sea days high. Until March 11
// the period was 20 days, so her count fell to 0 on March 8. The longer one then brought 2 days
// back.
test "the chart and the planner judge each day by what it required" with test_tabs {
  play(() => {
    (admin, ann) = (signed_in("admin"), joined("ann"))
    trawl = add_gear(admin, "Trawl", 4, 20)
    _ = sail(ann, trawl, "2027-02-01", "2027-02-05")
    _ = sail(ann, trawl, "2027-02-15", "2027-02-16")
    wait(240h)
    set_requirement(admin, trawl, 12, 30)
    wait(240h)
    tab = ann.open_tab("/")
    tab.click("Trawl")
    expect tab.has_text(css(".standing"), "Lapsed Feb 24, 2027.")
    expect tab.texts(css(".plot span")) == ["4 required", "12 required", "Today: 0"]
    expect tab.attribute(css("polyline"), "points")
      == "0,9 1,9 6,14 15,14 17,16 19,16 20,14 25,14 27,16 60,16"
    expect tab.attribute(css(".required", text: "4 required"), "style") is some(earlier)
      and earlier.contains("top: 75%; left: 0%; right: 66.66")
    tab.type("Days at sea", "11")
    expect tab.texts(css(".plan p"))
      == ["After landing on Mar 31, 2027, it would be 1 sea day short."]
  })
}
