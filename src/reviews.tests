import calls { Edit }
import tasks
import test_tabs { BrowserTab, css }
import server/scenarios { TestClient, anonymous, becomes_true, wait }
import ../share/report { Report, sample_report }
import ./crew { with_a_waiting_trip }
import ./helpers {
  accept_trip, add_gear, as_seen, invited, joined, look_at, reject_trip, rename_vessel, rewrite,
  signed_in, withdraw_trip,
}
import ./main { play }
import ./trips

with scenarios

// ## Calling the server directly, as anyone could

test "nobody decides their own trip, not even an admin, and no observer decides any" {
  play(() => {
    (admin, (cora, _)) = (signed_in("admin"), invited("cora", :coordinator))
    id = admin.send(Server.trips.log(sample_report(add_gear(admin, "Trawl"))))
    (seen, ann) = (as_seen(admin, id), joined("ann"))
    for deciding in [Server.reviews.accept(seen, ""), Server.reviews.reject(seen, "No")] {
      expect admin.send(deciding) fails e
        and e.message == "Nobody can accept or reject their own trip."
      expect ann.send(deciding) fails e and e.kind is :not_found
      expect anonymous().send(deciding) fails e and e.kind is :signed_out
    }

    expect [copy admin, copy cora].map(it => it.send(Server.reviews.count_to_decide())) == [0, 1]
    cora.send(Server.reviews.accept(seen, ""))
  })
}

test "a trip that's edited after it was opened can't be decided, even if it's changed back" {
  play(() => {
    (admin, ann, id) = with_a_waiting_trip()
    seen = as_seen(admin, id)
    for vessel in ["Petrel", "Kestrel"] {
      rename_vessel(ann, id, vessel)
      for deciding in [Server.reviews.accept(seen, ""), Server.reviews.reject(seen, "No")] {
        expect admin.send(deciding) fails e and e.message.contains("Look at it again")
      }
    }

    accept_trip(admin, id)
  })
}

test "editing an accepted trip takes back its acceptance, but saving it as it was doesn't" {
  play(() => {
    (admin, ann, id) = with_a_waiting_trip()
    accept_trip(admin, id)
    rename_vessel(ann, id, "Kestrel")
    expect look_at(ann, id).summary.status is :accepted
    rename_vessel(ann, id, "Petrel")
    expect admin.send(Server.reviews.queue()).map(it => it.is_edited) == [true]
  })
}

test "a decision can be reversed, but a withdrawn trip can't be decided" {
  play(() => {
    (admin, ann, id) = with_a_waiting_trip()
    accept_trip(admin, id)
    expect look_at(admin, id).allowed == [:reject]
    reject_trip(admin, id, "Wrong vessel")
    expect look_at(admin, id).allowed == [:accept]
    accept_trip(admin, id)
    withdraw_trip(ann, id)
    expect accept_trip(admin, id) fails e and e.message == "This trip has been withdrawn."
  })
}

test "the server refuses a rejection that has no reason" {
  play(() => {
    (admin, ann, id) = with_a_waiting_trip()
    var call = Server.reviews.reject(as_seen(admin, id), "Wrong vessel")
    call.body = call.body.replace("Wrong vessel", " ")
    expect admin.send(call) fails e and e.kind is :invalid
    expect look_at(ann, id).summary.status is :waiting
  })
}

test "the queue is in the order that its trips were last sent" {
  play(() => {
    (admin, ann, first) = with_a_waiting_trip()
    wait(1m)
    second = ann.send(Server.trips.log(look_at(ann, first).report))
    expect admin.send(Server.reviews.queue()).map(it => it.summary.id) == [first, second]
    wait(1m)
    rename_vessel(ann, first, "Petrel")
    expect admin.send(Server.reviews.queue()).map(it => it.summary.id) == [second, first]
  })
}

test "when two coordinators decide at once, exactly one decision is saved" {
  play(() => {
    ((admin, ann, id), (cora, _)) = (with_a_waiting_trip(), invited("cora", :coordinator))
    seen = as_seen(admin, id)
    racing = [(admin, Server.reviews.accept(seen, "")), (cora, Server.reviews.reject(seen, "No"))]
    simulate(only: [], () => {
      is_saved = tasks.map_index(2, i => racing[i].0.post_call(racing[i].1).status() == 200)
      trip = look_at(ann, id)
      expect is_saved[0] != is_saved[1] and trip.history.size == 2
      expect trip.summary.status == if is_saved[0] { :accepted } else { :rejected }
    })
  })
}

test "when an edit races an acceptance, the edited trip always ends up waiting" {
  play(() => {
    (admin, ann, id) = with_a_waiting_trip()
    (seen, report) = (as_seen(admin, id), look_at(ann, id).report)
    editing = Server.trips.update(id, Edit.of(report, Report { ..report, vessel: "Petrel" }))
    editor = each(0, 1)
    simulate(only: [], () => {
      _ = tasks.map_index(2, i => {
        if i == editor {
          ann.post_call(editing)
        } else {
          admin.post_call(Server.reviews.accept(seen, ""))
        }
      })

      summary = look_at(ann, id).summary
      expect summary.vessel == "Petrel" and summary.status is :waiting
    })
  })
}

// ## Through the page

test "a trip is rejected with a reason, corrected, and then accepted" with test_tabs {
  set_time_limit(2m)
  play(() => {
    (admin, ann, id) = with_a_waiting_trip()
    admins_tab = admin.open_tab("/review")
    expect admins_tab.texts(css("tbody td"))[..5]
      == ["ann", "Kestrel", "Trawl", "Feb 1 – Feb 5, 2027", "5"]
    expect admins_tab.texts(css("nav .badge")) == ["1"]
    admins_tab.click("ann")
    admins_tab.click("Reject")
    expect admins_tab.is_visible("Say what's wrong, so that it can be corrected.")
    admins_tab.type("Note to the observer", "The skipper reported 14 hauls.")
    admins_tab.click("Reject")
    expect admins_tab.is_visible("All caught up. No trips are waiting.")

    anns_tab = ann.open_tab("/trips/{id}")
    expect anns_tab.is_visible("Admin rejected this trip: The skipper reported 14 hauls.")
    anns_tab.click("Edit and send again")
    anns_tab.type("Hauls", "14")
    anns_tab.click("Send for review")
    expect becomes_true(15s, () => admins_tab.is_visible("Sent again"))
    wait(1s)
    admins_tab.click("ann")
    admins_tab.click("Accept")
    anns_tab.reload()
    expect anns_tab.texts(css(".history strong"))
      == ["Admin accepted it", "ann revised it", "Admin rejected it", "ann logged it"]
    expect anns_tab.texts(css(".history p"))
      == ["Hauls sampled: 9 of 12 → 9 of 14", "The skipper reported 14 hauls."]
  })
}

test "a coordinator is shown what changed under them, and has to look again" with test_tabs {
  play(() => {
    (admin, ann, id) = with_a_waiting_trip()
    rename_vessel(ann, id, "Tern")
    tab = admin.open_tab("/trips/{id}")
    rewrite(ann, id, Report {
      ..look_at(ann, id).report,
      vessel: "Petrel",
      catch_lines: [],
      notes: "Gale",
    })

    expect becomes_true(15s, () => tab.is_disabled("Accept")) and tab.is_disabled("Reject")
    expect tab.texts(css(".review .history p")) == [
      "Vessel: Tern → Petrel",
      "Catch of Pollock: 900 kg kept, 100 kg discarded → none",
      "Notes: none → Gale",
    ]
    wait(1s)
    tab.click("I've looked again")
    tab.set_network(:lost_reply(1))
    tab.click("Accept")
    expect becomes_true(45s, () => tab.address() == "/review")
    expect look_at(ann, id).summary.status is :accepted and look_at(ann, id).history.size == 4
  })
}

test "a trip that's edited while a coordinator glances at the card has to be looked at again"
    with test_tabs {
  set_time_limit(2m)
  play(() => {
    (admin, ann, id) = with_a_waiting_trip()
    tab = admin.open_tab("/review/{id}")
    tab.type("Note to the observer", "The skipper confirms these dates.")
    tab.click("ann")
    rewrite(ann, id, sample_report(look_at(ann, id).report.gear_id, sailed: "2027-01-01"))
    tab.back()

    expect becomes_true(15s, () => tab.texts(css(".stats dd")).first() == "36")
    expect tab.is_disabled("Accept")
    expect tab.texts(css(".review .history p"))
      == ["Dates: Feb 1 – Feb 5, 2027 → Jan 1 – Feb 5, 2027"]
    expect tab.value("Note to the observer") == "The skipper confirms these dates."
  })
}

// The ways to leave a trip's screen and come back to it.
type Detour = back | reload | by_the_queue | by_the_logbook | by_its_address | in_a_new_tab

fn take_detour(edit tab: BrowserTab, coordinator: TestClient, detour: Detour, while_away: fn()) {
  address = tab.address()
  match detour {
    :back | :by_the_logbook => tab.click("ann")
    :reload => tab.hide()
    :by_the_queue | :by_its_address => tab.click(css("nav a[href='/review']"))
    :in_a_new_tab => tab.close()
  }

  while_away()
  wait(5s)
  match detour {
    :back => tab.back()
    :reload => {
      tab.reload()
      tab.show()
    }
    :by_the_queue => tab.click("ann")
    :by_the_logbook => tab.click("Kestrel")
    :by_its_address => tab.visit(address)
    :in_a_new_tab => tab = coordinator.open_tab(address)
  }

  wait(5s)
}

type EditTime = not_at_all | before_leaving | while_away

test "however a coordinator comes back to a trip, they look again exactly if it was edited"
    with test_tabs {
  set_time_limit(5m)
  play(() => {
    (admin, ann, id) = with_a_waiting_trip()
    (detour, report) = (Detour.all[each(0..Detour.all.size)], look_at(ann, id).report)
    var tab = admin.open_tab("/review/{id}")
    for edited in [EditTime.not_at_all, :before_leaving, :while_away, :not_at_all] {
      new_report = Report { ..report, notes: edited.name }
      if edited is :before_leaving { rewrite(ann, id, new_report) }
      wait(5s)
      take_detour(edit tab, admin, detour, () => {
        if edited is :while_away { rewrite(ann, id, new_report) }
      })

      must_look = edited is not :not_at_all
      expect tab.is_disabled("Accept") == must_look and tab.is_disabled("Reject") == must_look
      expect tab.count(css(".review .history li")) == Int(must_look)
      if must_look { tab.click("I've looked again") }
    }

    tab.click("Accept")
    expect look_at(ann, id).summary.status is :accepted
  })
}

test "an acceptance that an edit overtakes on its way is refused" with test_tabs {
  play(() => {
    (admin, ann, id) = with_a_waiting_trip()
    tab = admin.open_tab("/trips/{id}")
    tab.set_network(:late_request(1s))
    tab.click("Accept")
    rename_vessel(ann, id, "Petrel")
    expect becomes_true(15s, () => tab.has_text(css("body"), "Look at it again before you decide."))
    expect look_at(ann, id).summary.status is :waiting
  })
}

test "a coordinator isn't offered a decision on their own trip" with test_tabs {
  play(() => {
    admin = signed_in("admin")
    id = admin.send(Server.trips.log(sample_report(add_gear(admin, "Trawl"))))
    tab = admin.open_tab("/review")
    expect tab.is_visible("For another coordinator") and tab.count(css("nav .badge")) == 0
    tab.visit("/trips/{id}")
    expect tab.is_visible("Edit") and not tab.is_visible("Accept") and not tab.is_visible("Reject")
  })
}
