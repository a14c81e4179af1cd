// The people whom scenes start with, and the trips that they already have.
import server/scenarios { TestClient }
import ../share/booking { sample_plan }
import ../share/report { sample_report }
import ./bookings
import ./helpers { add_gear, id_of, invited, joined, sail, signed_in }
import ./trips

// The people in the owner's cases. Cora is a coordinator, and the other four are observers. Trawl
// needs 10 sea days in 90.
pub data Crew {
  admin: TestClient,
  cora: TestClient,
  ann: TestClient,
  bo: TestClient,
  cy: TestClient,
  di: TestClient,
  trawl: Text,
  waiting: List<Text> = [],  // the ids of the trips that are waiting at first
}

// Nobody has a trip. They're invited against the order of their names, so that no list is in that
// order by chance.
pub fn Crew.new() -> Crew {
  (admin, cora) = (signed_in("admin"), invited("cora", :coordinator).0)
  (di, cy, bo, ann) = (invited("di").0, invited("cy").0, invited("bo").0, invited("ann").0)
  Crew { admin, cora, ann, bo, cy, di, trawl: add_gear(cora, "Trawl", 10, 90) }
}

// Ann is current, Bo is about to lapse, and Cy would be current with the one trip that's waiting.
pub fn Crew.with_sea_days() -> Crew {
  var crew = Crew()
  _ = sail(crew.ann, crew.trawl, "2027-02-01", "2027-02-12")
  _ = sail(crew.bo, crew.trawl, "2026-12-10", "2026-12-21")
  _ = sail(crew.cy, crew.trawl, "2027-01-01", "2027-01-06")
  crew.waiting = [crew.log(crew.cy, "2027-01-06", "2027-01-10")]
  crew
}

// No trip has been decided yet.
pub fn Crew.with_waiting_trips() -> Crew {
  var crew = Crew()
  crew.waiting = [
    crew.log(crew.ann, "2027-02-01", "2027-02-06"),
    crew.log(crew.ann, "2027-02-06", "2027-02-10"),
    crew.log(crew.bo, "2027-01-10", "2027-01-21"),
    crew.log(crew.cy, "2027-02-15", "2027-02-18"),
  ]
  crew
}

// Has someone log a trip with Trawl, and returns its id.
pub fn Crew.log(self, observer: TestClient, sailed: Str, landed: Str) -> Text {
  observer.send(Server.trips.log(sample_report(@trawl, sailed, landed)))
}

// Has Cora book someone, and returns the booking's id.
pub fn Crew.book(self, name: Str, sailing: Str, landing: Str, is_training: Bool = false) -> Text {
  plan = sample_plan(@trawl, sailing, landing, is_training)
  @cora.send(Server.bookings.add(id_of(@admin, name), plan))
}

// Returns the admin, Ann, and the id of a trip of hers that's waiting.
pub fn with_a_waiting_trip() -> (TestClient, TestClient, Text) {
  (admin, ann) = (signed_in("admin"), joined("ann"))
  id = ann.send(Server.trips.log(sample_report(add_gear(admin, "Trawl"))))
  (admin, ann, id)
}

// Returns Ann, who stands differently with each of five kinds of gear.
pub fn seasoned_observer() -> TestClient {
  (admin, ann) = (signed_in("admin"), joined("ann"))
  _ = add_gear(admin, "Dredge", 4, 30)
  _ = sail(ann, add_gear(admin, "Gillnet", 5, 90), "2026-12-31", "2027-01-06")
  _ = sail(ann, add_gear(admin, "Longline", 5, 90), "2026-12-31", "2027-01-04")
  pots = add_gear(admin, "Pots", 10, 30)
  _ = sail(ann, pots, "2027-01-24", "2027-02-03")
  _ = ann.send(Server.trips.log(sample_report(pots, "2027-02-03", "2027-02-10")))
  _ = sail(ann, add_gear(admin, "Trawl", 10, 30), "2027-02-20", "2027-02-22")
  ann
}
