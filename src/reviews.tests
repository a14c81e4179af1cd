import calls { Edit }
import tasks
import server/scenarios { TestClient, anonymous, wait }
import ../share/report { Report, sample_report }
import ./account { joined, signed_in }
import ./gear { add_gear }
import ./main { play }
import ./people { invited }
import ./trips { as_seen, look_at, rewrite }

with scenarios

pub fn accept_trip(coordinator: TestClient, id: Str) {
  coordinator.send(Server.reviews.accept(as_seen(coordinator, id), ""))
}

// Returns the admin, Ann, and the id of a trip of hers that's waiting.
pub fn with_a_waiting_trip() -> (TestClient, TestClient, Text) {
  (admin, ann) = (signed_in("admin"), joined("ann"))
  id = ann.send(Server.trips.log(sample_report(add_gear(admin, "Trawl"))))
  (admin, ann, id)
}

pub fn rename_vessel(observer: TestClient, id: Str, vessel: Str) {
  rewrite(observer, id, Report { ..look_at(observer, id).report, vessel })
}

test "nobody decides their own trip, not even an admin, and no observer decides any" {
  play(() => {
    (admin, (cora, _)) = (signed_in("admin"), invited("cora", :coordinator))
    id = admin.send(Server.trips.log(sample_report(add_gear(admin, "Trawl"))))
    (seen, ann) = (as_seen(admin, id), joined("ann"))
    for deciding in [Server.reviews.accept(seen, ""), Server.reviews.reject(seen, "No")] {
      expect admin.send(deciding) fails e
        and e.message == "Nobody can accept or reject their own trip."
      expect ann.send(deciding) fails e and e.kind is :not_found
      expect anonymous().send(deciding) fails e and e.kind is :signed_out
    }

    expect [copy admin, copy cora].map(it => it.send(Server.reviews.count_to_decide())) == [0, 1]
    cora.send(Server.reviews.accept(seen, ""))
  })
}

test "a trip that's edited after it was opened can't be decided, even if it's changed back" {
  play(() => {
    (admin, ann, id) = with_a_waiting_trip()
    seen = as_seen(admin, id)
    for vessel in ["Petrel", "Kestrel"] {
      rename_vessel(ann, id, vessel)
      for deciding in [Server.reviews.accept(seen, ""), Server.reviews.reject(seen, "No")] {
        expect admin.send(deciding) fails e and e.message.contains("Look at it again")
      }
    }

    accept_trip(admin, id)
  })
}

test "editing an accepted trip takes back its acceptance, but saving it as it was doesn't" {
  play(() => {
    (admin, ann, id) = with_a_waiting_trip()
    accept_trip(admin, id)
    rename_vessel(ann, id, "Kestrel")
    expect look_at(ann, id).summary.status is :accepted
    rename_vessel(ann, id, "Petrel")
    expect admin.send(Server.reviews.queue()).map(it => it.is_edited) == [true]
  })
}

test "a decision can be reversed, but a withdrawn trip can't be decided" {
  play(() => {
    (admin, ann, id) = with_a_waiting_trip()
    accept_trip(admin, id)
    expect look_at(admin, id).allowed == [:reject]
    admin.send(Server.reviews.reject(as_seen(admin, id), "Wrong vessel"))
    expect look_at(admin, id).allowed == [:accept]
    accept_trip(admin, id)
    ann.send(Server.trips.withdraw(as_seen(ann, id)))
    expect accept_trip(admin, id) fails e and e.message == "This trip has been withdrawn."
  })
}

test "the queue is in the order that its trips were last sent" {
  play(() => {
    (admin, ann, first) = with_a_waiting_trip()
    wait(1m)
    second = ann.send(Server.trips.log(look_at(ann, first).report))
    expect admin.send(Server.reviews.queue()).map(it => it.summary.id) == [first, second]
    wait(1m)
    rename_vessel(ann, first, "Petrel")
    expect admin.send(Server.reviews.queue()).map(it => it.summary.id) == [second, first]
  })
}

test "when two coordinators decide at once, exactly one decision is saved" {
  play(() => {
    ((admin, ann, id), (cora, _)) = (with_a_waiting_trip(), invited("cora", :coordinator))
    seen = as_seen(admin, id)
    racing = [(admin, Server.reviews.accept(seen, "")), (cora, Server.reviews.reject(seen, "No"))]
    simulate(only: [], () => {
      is_saved = tasks.map_index(2, i => racing[i].0.post_call(racing[i].1).status() == 200)
      trip = look_at(ann, id)
      expect is_saved[0] != is_saved[1] and trip.history.size == 2
      expect trip.summary.status == if is_saved[0] { :accepted } else { :rejected }
    })
  })
}

test "when an edit races an acceptance, the edited trip always ends up waiting" {
  play(() => {
    (admin, ann, id) = with_a_waiting_trip()
    (seen, report) = (as_seen(admin, id), look_at(ann, id).report)
    editing = Server.trips.update(id, Edit.of(report, Report { ..report, vessel: "Petrel" }))
    editor = each(0, 1)
    simulate(only: [], () => {
      _ = tasks.map_index(2, i => {
        if i == editor {
          ann.post_call(editing)
        } else {
          admin.post_call(Server.reviews.accept(seen, ""))
        }
      })

      summary = look_at(ann, id).summary
      expect summary.vessel == "Petrel" and summary.status is :waiting
    })
  })
}
