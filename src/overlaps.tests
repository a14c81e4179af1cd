// The overlaps that the queue shows, and that accepting together asks about.
import test_tabs { BrowserTab, css }
import server/scenarios { becomes_true, wait }
import ../share/report { sample_report }
import ./account { signed_in }
import ./cards { sail }
import ./gear { add_gear }
import ./main { play }
import ./people { invited }
import ./reviews
import ./trips { as_seen }

with scenarios, test_tabs

fn first_cells(tab: BrowserTab) -> List<Text> { tab.texts(css("tbody td:first-child")) }

test "the queue and the confirmation show overlaps at either width, and they stop nothing" {
  set_time_limit(2m)
  play(() => {
    cora = invited("cora", :coordinator).0
    (ann, bo, cy, di) = (invited("ann").0, invited("bo").0, invited("cy").0, invited("di").0)
    (trawl, pots) = (add_gear(cora, "Trawl"), add_gear(cora, "Pots"))
    _ = sail(di, trawl, "2027-02-01", "2027-02-12")
    _ = sail(cy, trawl, "2027-01-01", "2027-01-04")
    _ = sail(cy, trawl, "2027-01-03", "2027-01-06")
    bos = sample_report(trawl, "2027-01-10", "2027-01-21")
    cora.send(Server.reviews.reject(as_seen(cora, bo.send(Server.trips.log(bos))), "No"))
    _ = di.send(Server.trips.log(sample_report(pots, "2027-02-01", "2027-02-12")))
    _ = ann.send(Server.trips.log(sample_report(trawl, "2027-02-01", "2027-02-06")))
    _ = ann.send(Server.trips.log(sample_report(trawl, "2027-02-06", "2027-02-10")))
    _ = cy.send(Server.trips.log(sample_report(trawl, "2027-01-01", "2027-01-10")))
    _ = bo.send(Server.trips.log(bos))

    tab = cora.open_tab("/review")
    tab.resize(each(1_280, 390), 800)
    expect first_cells(tab) == [
      "di Shares 12 days with other trips",
      "ann Shares 1 day with other trips",
      "ann Shares 1 day with other trips",
      "cy Shares 6 days with other trips",
      "bo",
    ]
    expect not tab.overflows_horizontally(css("html, main, :has(> table), td:first-child"))
    tab.click("Tick all on this page")
    tab.click("Accept ticked")
    expect tab.texts(css("dialog p"))
      == ["4 of the 5 overlap other trips that are waiting or accepted."]
    expect not tab.overflows_horizontally(css("html, dialog, dialog p"))
    tab.click("Accept")
    expect tab.is_visible("5 trips were accepted.")
  })
}

test "the confirmation has the overlaps as they are now, even of a trip that isn't showing" {
  play(() => {
    (admin, ann) = (signed_in("admin"), invited("ann").0)
    (trawl, pots) = (add_gear(admin, "Trawl"), add_gear(admin, "Pots"))
    _ = ann.send(Server.trips.log(sample_report(trawl)))
    tab = admin.open_tab("/review")
    tab.click("Tick all on this page")
    tab.type("Search", "Petrel")
    wait(1s)
    tab.click("Accept ticked")
    expect tab.count(css("dialog p")) == 0

    other = ann.send(Server.trips.log(sample_report(pots, vessel: "Petrel")))
    expect becomes_true(15s, () => tab.is_visible("It overlaps a trip that's waiting or accepted."))
    ann.send(Server.trips.withdraw(as_seen(ann, other)))
    expect becomes_true(15s, () => tab.count(css("dialog p")) == 0)
  })
}
