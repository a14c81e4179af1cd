import test_tabs { css }
import server/scenarios
import ../share/report { CatchLine, Report, sample_report }
import ./helpers { add_gear, joined, rewrite, rows_in, signed_in }
import ./main { play }
import ./trips

with scenarios, test_tabs

test "a logbook lists its observer's own trips, with the latest first" {
  play(() => {
    (trawl, ann) = (add_gear(signed_in("admin"), "Trawl"), joined("ann"))
    _ = joined("bo").send(Server.trips.log(sample_report(trawl, vessel: "Puffin")))
    tab = ann.open_tab("/trips")
    expect tab.is_visible("You haven't logged a trip yet.")

    _ = ann.send(Server.trips.log(sample_report(trawl)))
    _ = ann.send(Server.trips.log(sample_report(trawl, "2027-02-20", "2027-02-20", "Tern")))
    _ = ann.send(Server.trips.log(sample_report(trawl, "2026-12-30", "2027-01-02", "Petrel")))
    tab.reload()
    expect rows_in(tab) == [
      "Tern; Feb 20, 2027; Trawl; Kodiak; 1; Waiting",
      "Kestrel; Feb 1 – Feb 5, 2027; Trawl; Kodiak; 5; Waiting",
      "Petrel; Dec 30, 2026 – Jan 2, 2027; Trawl; Kodiak; 4; Waiting",
    ]
  })
}

test "a trip's screen adds up its catch, and lets its observer withdraw it" {
  play(() => {
    ann = joined("ann")
    var report = sample_report(add_gear(signed_in("admin"), "Trawl"))
    report.catch_lines =
      report.catch_lines + [CatchLine { id: 2, species: "Cod", kept: 350, discarded: 7 }]
    tab = ann.open_tab("/trips/{ann.send(Server.trips.log(report))}")
    expect tab.texts(css("hgroup p")) == ["ann · Trawl from Kodiak · Feb 1 – Feb 5, 2027"]
    expect tab.texts(css(".stats dd")) == ["5", "9 of 12", "1,250 kg", "107 kg"]
    expect tab.texts(css("tbody td")) == ["Pollock", "900", "100", "Cod", "350", "7"]

    tab.click("Withdraw")
    tab.click("Withdraw it")
    expect tab.is_visible("Withdrawn") and not tab.is_visible("Withdraw")
  })
}

test "a trip's history shows a change of port, gear or dates" {
  play(() => {
    (admin, ann) = (signed_in("admin"), joined("ann"))
    id = ann.send(Server.trips.log(sample_report(add_gear(admin, "Trawl"))))
    moved = sample_report(add_gear(admin, "Pots"), "2027-02-02", "2027-02-06")
    rewrite(ann, id, Report { ..moved, port: "Homer" })
    expect admin.open_tab("/trips/{id}").texts(css(".history p")) == [
      "Port: Kodiak → Homer",
      "Gear: Trawl → Pots",
      "Dates: Feb 1 – Feb 5, 2027 → Feb 2 – Feb 6, 2027",
    ]
  })
}

test "an override in a port's name is closed before the dates beside it" {
  play(() => {
    (trawl, ann) = (add_gear(signed_in("admin"), "Trawl"), joined("ann"))
    report = Report { ..sample_report(trawl, landed: "2027-02-15"), port: "Kod\u{202e}iak" }
    expect ann.open_tab("/trips/{ann.send(Server.trips.log(report))}").texts(css("hgroup p"))
      == ["ann · Trawl from \u{2068}Kod\u{202e}iak\u{2069} · Feb 1 – Feb 15, 2027"]
  })
}

test "the whole of a vessel's longest name is in view on its trip's screen" {
  play(() => {
    (trawl, ann) = (add_gear(signed_in("admin"), "Trawl"), joined("ann"))
    tab = ann.open_tab(
      "/trips/{ann.send(Server.trips.log(sample_report(trawl, vessel: "W".repeat(60))))}"
    )
    for width in [390, 1_280] {
      tab.resize(width, 800)
      expect not tab.overflows_horizontally(css("html, h1"))
    }
  })
}
