import test_tabs { BrowserTab, css }
import server/scenarios { TestClient, anonymous, kill, start, wait }
import ../share/report { sample_report }
import ./helpers {
  accept_trip, add_gear, as_seen, joined, look_at, retire, rewrite, signed_in, withdraw_trip,
}
import ./logbook { TripDetail }
import ./main { play }

with scenarios

// ## Calling the server directly, as anyone could

test "a trip is logged once, even if the server crashes or its disk fails" {
  play(() => {
    (trawl, ann) = (add_gear(signed_in("admin"), "Trawl"), joined("ann"))
    (same_call, logging) =
      (ann.with_header("idempotency-key", "k1"), Server.trips.log(sample_report(trawl)))
    _ = simulate(() => same_call.post_call(logging))
    id = same_call.send(logging)
    kill()
    start([])
    expect ann.send(Server.logbook.list(none)).size == 1
    expect look_at(ann, id).report == sample_report(trawl) and look_at(ann, id).history.size == 1
  })
}

test "a trip can't be logged or edited to land on a day that hasn't come" {
  play(() => {
    (trawl, ann) = (add_gear(signed_in("admin"), "Trawl"), joined("ann"))
    id = ann.send(Server.trips.log(sample_report(trawl, landed: "2027-03-01")))
    too_soon = sample_report(trawl, landed: "2027-03-02")
    expect ann.send(Server.trips.log(too_soon)) fails e and e.field == "dates.landed"
    expect rewrite(ann, id, too_soon) fails e and e.field == "dates.landed"
    wait(15h)
    rewrite(ann, id, too_soon)
  })
}

test "a report that the form would refuse is refused by the server too" {
  play(() => {
    (trawl, ann) = (add_gear(signed_in("admin"), "Trawl"), joined("ann"))
    call = Server.trips.log(sample_report(trawl))
    mistakes = [
      ("2027-02-01", "2027-02-06"),
      ("2027-02-01", "2026-02-04"),
      ("2027-", "0027-"),
      (`"sampled":9`, `"sampled":13`),
      (`"kept":900`, `"kept":-1`),
      ("Kestrel", " "),
      (`"gear_id":"`, `"gear_id":"x`),
    ]
    for (right, wrong) in mistakes {
      var mistaken = copy call
      mistaken.body = call.body.replace(right, wrong)
      expect ann.send(mistaken) fails e and e.kind is :invalid
    }

    expect ann.send(Server.logbook.list(none)).is_empty()
  })
}

test "a species can't be listed twice" {
  play(() => {
    var report = sample_report(add_gear(signed_in("admin"), "Trawl"))
    report.catch_lines = report.catch_lines + [CatchLine { id: 2, species: "pollock ", kept: 1 }]
    expect joined("ann").send(Server.trips.log(report)) fails e
      and e.field == "catch_lines[1].species"
  })
}

test "an edit can't repeat a species either, or a row's id" {
  play(() => {
    (report, ann) = (sample_report(add_gear(signed_in("admin"), "Trawl")), joined("ann"))
    id = ann.send(Server.trips.log(report))
    for (row_id, species) in [(2, "POLLOCK"), (1, "Cod")] {
      catch_lines = report.catch_lines + [CatchLine { id: row_id, species, kept: 1 }]
      expect rewrite(ann, id, Report { ..report, catch_lines }) fails e
        and e.field == "catch_lines[1].species"
    }
  })
}

test "a retired kind of gear takes no new trips, but its old ones can be corrected" {
  play(() => {
    (admin, ann) = (signed_in("admin"), joined("ann"))
    (trawl, pots) = (add_gear(admin, "Trawl"), add_gear(admin, "Pots"))
    trawling = ann.send(Server.trips.log(sample_report(trawl)))
    potting = ann.send(Server.trips.log(sample_report(pots)))
    retire(admin, trawl)
    expect ann.send(Server.trips.log(sample_report(trawl))) fails e and e.field == "gear_id"
    expect rewrite(ann, potting, sample_report(trawl)) fails e and e.field == "gear_id"
    rewrite(ann, trawling, sample_report(trawl, vessel: "Petrel"))
  })
}

test "a coordinator can read someone's trip but not change it, and nobody else can find it" {
  play(() => {
    (admin, ann, bo) = (signed_in("admin"), joined("ann"), joined("bo"))
    report = sample_report(add_gear(admin, "Trawl"))
    id = ann.send(Server.trips.log(report))
    editing = Server.trips.update(id, Edit.of(report, Report { ..report, vessel: "Petrel" }))
    withdrawing = Server.trips.withdraw(as_seen(admin, id))
    expect admin.send(editing) fails e and e.kind is :forbidden
    expect admin.send(withdrawing) fails e and e.kind is :forbidden

    expect bo.send(editing) fails e and e.kind is :not_found
    expect bo.send(withdrawing) fails e and e.kind is :not_found
    expect look_at(bo, id) fails e and e.kind is :not_found
    expect bo.send(Server.logbook.list(look_at(ann, id).summary.observer_id)) fails e
      and e.kind is :not_found
    expect look_at(anonymous(), id) fails e and e.kind is :signed_out
  })
}

test "a screen that's behind can't overwrite or withdraw a newer edit" {
  play(() => {
    (trawl, ann) = (add_gear(signed_in("admin"), "Trawl"), joined("ann"))
    id = ann.send(Server.trips.log(sample_report(trawl)))
    seen = as_seen(ann, id)
    rewrite(ann, id, sample_report(trawl, vessel: "Petrel"))
    stale = Edit.of(sample_report(trawl), sample_report(trawl, vessel: "Tern"))
    expect ann.send(Server.trips.update(id, stale)) fails e and e.code == "changed_elsewhere"
    expect ann.send(Server.trips.withdraw(seen)) fails e and e.code == "changed_elsewhere"
  })
}

test "a withdrawn trip stays in the logbook, and can be sent again" {
  play(() => {
    (trawl, ann) = (add_gear(signed_in("admin"), "Trawl"), joined("ann"))
    id = ann.send(Server.trips.log(sample_report(trawl)))
    withdraw_trip(ann, id)
    expect ann.send(Server.logbook.list(none)).map(it => it.status) == [:withdrawn]
    expect withdraw_trip(ann, id) fails e and e.message == "This trip has been withdrawn."
    rewrite(ann, id, sample_report(trawl))
    expect look_at(ann, id).summary.status is :waiting
  })
}

test "one account can't pile up more than 1,000 trips that nobody has accepted" {
  set_time_limit(5m)
  play(() => {
    (admin, ann) = (signed_in("admin"), joined("ann"))
    trawl = add_gear(admin, "Trawl")
    logging = Server.trips.log(sample_report(trawl))
    first = ann.send(logging)
    for _ in 1..1_000 { _ = ann.send(logging) }
    expect ann.send(logging) fails e and e.kind is :forbidden
    expect rewrite(ann, first, sample_report(trawl, vessel: "Petrel")) fails e
      and e.kind is :forbidden
    expect ann.send(Server.logbook.list(none)).size == 1_000
    expect look_at(ann, first).history.size == 1
    _ = joined("bo").send(logging)

    accept_trip(admin, first)
    _ = ann.send(logging)
    withdraw_trip(ann, first)
  })
}

// ## Through the page

fn fill_in_a_trip(tab: BrowserTab) {
  tab.type("Vessel", "Kestrel")
  tab.type("Port", "Kodiak")
  tab.type("Kind of gear", "Trawl")
  tab.type("Sailed", "2027-02-01")
  tab.type("Landed", "2027-02-05")
  tab.type("Hauls", "12")
  tab.type("Hauls sampled", "9")
  tab.click("Add a species")
  tab.type("Species 1", "Pollock")
  tab.type("Kept, kg, of species 1", "900")
  tab.type("Discarded, kg, of species 1", "100")
}

test "a trip's form lasts through a reload, and is saved once whatever the network does"
    with test_tabs {
  set_time_limit(5m)
  play(() => {
    (_, ann) = (add_gear(signed_in("admin"), "Trawl"), joined("ann"))
    tab = ann.open_tab("/trips/new")
    fill_in_a_trip(tab)
    wait(2s)
    tab.reload()
    expect tab.is_visible("That makes 5 days at sea.")
    tab.set_network(each(:ok, :lost_reply(1), :repeat(5s)))
    tab.click("Send for review")
    wait(45s)
    expect tab.texts(css(".stats dd")) == ["5", "9 of 12", "900 kg", "100 kg"]
    expect ann.send(Server.logbook.list(none)).size == 1
  })
}

test "each mistake in the form is explained, and what was typed stays" with test_tabs {
  play(() => {
    (_, ann) = (add_gear(signed_in("admin"), "Trawl"), joined("ann"))
    tab = ann.open_tab("/trips/new")
    fill_in_a_trip(tab)
    for (field, wrong, message) in [
      ("Landed", "2027-01-31", "A trip can't land before it sails"),
      ("Landed", "2027-03-02", "That day hasn't come yet."),
      ("Sailed", "0027-02-01", "Enter the year in full."),
      ("Sailed", "1027-02-01", "Check the year."),
      ("Hauls sampled", "13", "You can't have sampled more hauls than there were."),
      ("Species 1", " ", "Enter a name of up to 60 characters."),
    ] {
      right = tab.value(field)
      tab.type(field, wrong)
      tab.click("Send for review")
      expect tab.has_text(css("form .card"), message)
      tab.type(field, right)
    }

    expect ann.send(Server.logbook.list(none)).is_empty()
  })
}

test "an observer edits a trip, and is offered only names that they've used themselves"
    with test_tabs {
  play(() => {
    (trawl, ann) = (add_gear(signed_in("admin"), "Trawl"), joined("ann"))
    _ = joined("bo").send(Server.trips.log(sample_report(trawl, vessel: "Pelican")))
    _ = ann.send(Server.trips.log(sample_report(trawl, vessel: "Petrel")))
    id = ann.send(Server.trips.log(sample_report(trawl)))
    tab = ann.open_tab("/trips/{id}")
    tab.click("Edit")
    tab.type("Vessel", "pe")
    expect tab.texts(css("[role=option]")) == ["Petrel"]
    tab.click("Petrel")
    tab.click("Remove species 1")
    tab.click("Send for review")
    expect look_at(ann, id).report
      == Report { ..sample_report(trawl), vessel: "Petrel", catch_lines: [] }
  })
}

test "removing a species leaves the others, even on a trip whose gear is retired" with test_tabs {
  play(() => {
    (admin, ann) = (signed_in("admin"), joined("ann"))
    trawl = add_gear(admin, "Trawl")
    id = ann.send(Server.trips.log(sample_report(trawl)))
    retire(admin, trawl)
    tab = ann.open_tab("/trips/{id}/edit")
    tab.click("Add a species")
    tab.type("Species 2", "Cod")
    tab.type("Kept, kg, of species 2", "1200")
    tab.click("Remove species 1")
    tab.click("Send for review")
    expect tab.texts(css("tbody td")) == ["Cod", "1,200", "0"]
  })
}

test "the form for a new trip doesn't offer retired gear" with test_tabs {
  play(() => {
    admin = signed_in("admin")
    retire(admin, add_gear(admin, "Pots"))
    _ = add_gear(admin, "Trawl")
    expect joined("ann").open_tab("/trips/new").texts(css("select option")) == ["Choose…", "Trawl"]
  })
}
