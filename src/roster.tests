import test_tabs { css }
import server/scenarios { wait }
import ../share/report { day, sample_report }
import ./crew { Crew, seasoned_observer }
import ./gear
import ./helpers { add_gear, first_cells, invited, joined, rows_in, sail, signed_in }
import ./main { play }
import ./people
import ./trips

with scenarios

test "the roster shows each standing, who lapses next, and how many are left" with test_tabs {
  play(() => {
    (_, bo, admin) = (seasoned_observer(), joined("bo"), signed_in("admin"))
    longline = copy admin.send(Server.gear.list())[2].id
    _ = sail(bo, longline, "2027-02-25", "2027-03-01")
    _ = sail(bo, add_gear(admin, "Weir", 2, 120), "2027-02-01", "2027-02-02")
    tab = admin.open_tab("/roster")
    expect tab.texts(css(".coverage :is(h3, strong)")).chunks(5).map(tile => tile.join(" ")) == [
      "Dredge 0 0 0 0", "Gillnet 1 1 0 0", "Longline 2 1 0 0", "Pots 0 0 0 0", "Trawl 0 0 0 0",
      "Weir 1 1 1 0",
    ]
    expect tab.texts(css("tbody td"))[..8] == [
      "ann", "No sea days", "Current Lapses Apr 2, 2027", "Lapsing soon Lapses Mar 31, 2027",
      "Lapsed 10 sea days to regain", "Not yet earned 7 sea days to earn", "No sea days", "bo",
    ]

    tab.click("By lapse date")
    expect rows_in(tab) == [
      "ann; Longline; Mar 31, 2027; 30; Lapsing soon",
      "ann; Gillnet; Apr 2, 2027; 32; Current",
      "bo; Longline; May 26, 2027; 86; Current",
      "bo; Weir; Jun 1, 2027; 92; Current",
    ]

    tab.click("By observer")
    tab.click("bo")
    expect tab.is_visible("bo's card") and tab.is_visible("2 of 6 current")
    expect tab.count(css("tbody tr")) == 2
  })
}

test "the roster has those who go to sea and can sign in, and only coordinators see it" {
  play(() => {
    (admin, ann, (_, leaver_id)) = (signed_in("admin"), joined("ann"), invited("bo"))
    admin.send(Server.people.set_disabled(leaver_id, true))
    admin.send(Server.people.invite("di", "di@example.com", :observer))
    _ = sail(invited("cora", :coordinator).0, add_gear(admin, "Trawl"), "2027-02-01", "2027-02-05")
    expect admin.send(Server.roster.everyone()).entries.map(it => it.name) == ["ann", "cora"]
    expect ann.send(Server.roster.everyone()) fails e and e.kind is :forbidden
  })
}

test "before a requirement is changed, the form names those whom it would affect" with test_tabs {
  play(() => {
    admin = signed_in("admin")
    trawl = add_gear(admin, "Trawl", 5, 90)
    _ = sail(joined("ann"), trawl, "2027-01-01", "2027-01-05")
    _ = sail(joined("bo"), trawl, "2027-02-20", "2027-02-23")
    tab = admin.open_tab("/gear")
    tab.click("Edit Trawl")
    tab.type("Rolling period, in days", "60")
    expect tab.is_visible("Nobody would lose this qualification today.")
    tab.type("Rolling period, in days", "58")
    tab.type("Sea days required", "4")
    expect tab.is_visible("ann would lose this qualification today, and bo would gain it.")
  })
}

test "the roster has someone at sea from a booking's sailing day, until it lands or is logged"
    with test_tabs {
  play(() => {
    crew = Crew.with_sea_days()
    id = crew.book("bo", "2027-03-10", "2027-03-17")
    for (sailing, landing) in [("2027-03-15", "2027-03-20"), ("2027-03-11", "2027-03-15")] {
      _ = crew.book("ann", sailing, landing)
    }

    _ = crew.book("cy", "2027-03-10", "2027-03-14")
    _ = crew.book("di", "2027-03-16", "2027-03-20", is_training: true)
    wait(24h * 14)
    tab = crew.cora.open_tab("/roster")
    expect first_cells(tab)
      == ["ann At sea until Mar 20, 2027", "bo At sea until Mar 17, 2027", "cy", "di"]

    _ = crew.bo.send(
      Server.trips.log_booking(id, sample_report(crew.trawl, "2027-03-10", "2027-03-15"))
    )
    tab.reload()
    expect first_cells(tab)[1] == "bo"
  })
}

test "with five kinds of gear, the observers are in view, and the counts say what they mean"
    with test_tabs {
  play(() => {
    crew = Crew.with_sea_days()
    for name in ["Dredge", "Gillnet", "Longline", "Pots"] { _ = add_gear(crew.cora, name) }
    _ = crew.book("ann", "2027-03-01", "2027-03-05")
    tab = crew.cora.open_tab("/roster")
    expect tab.texts(css(".coverage li:last-child :is(h3, p)")) == [
      "Trawl",
      "2 qualified today",
      "1 would still be in 30 days",
      "0 would still be in 90 days",
      "0 would still be in 180 days",
    ]

    tab.resize(1_280, 800)
    rows = tab.bounding_boxes(css("tbody tr"))
    expect rows.size == 4 and rows.all(row => row.y + row.height <= 800.0)

    // On a phone, the navigation is along the bottom.
    tab.resize(390, 800)
    first = tab.bounding_boxes(css("tbody tr"))[0]
    expect first.y + first.height <= tab.bounding_box(css("header nav")).y
  })
}
