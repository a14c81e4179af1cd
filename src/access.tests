import calls { Edit, Seen }
import server/access_test { Customer }
import server/scenarios { TestClient, anonymous }
import server/two_worlds
import ../share/booking { Plan, sample_plan }
import ../share/report { Report, between, sample_report }
import ./account { UserName }
import ./bookings { SeenBooking }
import ./candidates
import ./cards
import ./gear
import ./helpers {
  add_gear, as_seen, as_ticked, call_off, change_booking, id_of, invited, joined, rewrite,
  signed_in, waiting, withdraw_trip,
}
import ./logbook
import ./main { play }
import ./people
import ./program_time
import ./reviews
import ./schedule
import ./trip { Version }
import ./trips

// This fails if a user can see or change what's another's, or use what's only for staff. It finds
// each export by itself. If the app is meant to share something, list that here.
test "each route keeps users apart" with scenarios {
  set_time_limit(5m)
  access_test.run(play_with_gear, set_up_users, [
    :shared("/_calls/account/join"),
    :shared("/_calls/reset/*"),
    :shared("/_calls/gear/list"),
    :shared("/_calls/gear/records"),
    :shared("/_calls/program_time/current"),
    // The kinds of gear are one catalog, which every observer picks from.
    :shared_input("POST /_calls/cards/forecast", "gear_id"),
    :shared_input("POST /_calls/trips/log", "gear_id"),
    :shared_input("POST /_calls/trips/log_booking", "gear_id"),
    :shared_input("POST /_calls/trips/update", "gear_id"),
  ])
}

// The test above lets a `:shared` route send anything. The next three play a scene twice, changing
// only a secret, and fail if any route then sends an outsider something different.
test "only coordinators can tell what an observer's email address is" with scenarios {
  set_time_limit(5m)
  two_worlds.run(play, worlds => {
    (admin, (bo, _)) = (signed_in("admin"), invited("bo"))
    _ = worlds.secretly_either(
      owner: admin,
      outsiders: [bo, anonymous()],
      () => admin.post_call(Server.people.invite("Ann", "ann@example.com", :observer)),
      () => admin.post_call(Server.people.invite("Ann", "amy@example.com", :observer)),
    )
    try_coordinating([bo, anonymous()])
  })
}

test "no other observer can tell what's in a trip, or how it was decided" with scenarios {
  set_time_limit(5m)
  two_worlds.run(play, worlds => {
    (admin, ann, (bo, _)) = (signed_in("admin"), joined("ann"), invited("bo"))
    trawl = add_gear(admin, "Trawl", days: 5)
    (short, long) = (sample_report(trawl), sample_report(trawl, "2027-01-05", vessel: "Petrel"))
    _ = worlds.secretly_either(
      owner: ann,
      outsiders: [bo, anonymous()],
      () => ann.post_call(Server.trips.log(short)),
      () => ann.post_call(Server.trips.log(long)),
    )
    seen = as_seen(ann, ann.send(Server.logbook.list(none))[0].id)
    _ = worlds.secretly_either(
      owner: admin,
      outsiders: [bo, anonymous()],
      () => admin.post_call(Server.reviews.accept(seen, "Thanks")),
      () => admin.post_call(Server.reviews.reject(seen, "Wrong vessel")),
    )
    try_reaching_the_trip([bo, anonymous()], ann, seen.value.id, short)
  })
}

// A trip's owner and whether it's waiting or accepted are in indexes, which any query can read.
test "no other observer can tell how many trips someone has, or which are waiting" with scenarios {
  set_time_limit(5m)
  two_worlds.run(play, worlds => {
    (admin, ann, (bo, _)) = (signed_in("admin"), joined("ann"), invited("bo"))
    report = sample_report(add_gear(admin, "Trawl", days: 5))
    seen = as_seen(ann, ann.send(Server.trips.log(report)))
    _ = worlds.secretly(
      owner: admin,
      outsiders: [bo, anonymous()],
      () => admin.post_call(Server.reviews.accept(seen, "")),
    )
    _ = worlds.secretly(
      owner: ann,
      outsiders: [bo, anonymous()],
      () => ann.post_call(Server.trips.log(report)),
    )
    try_reaching_the_trip([bo, anonymous()], ann, seen.value.id, report)
  })
}

// A booking's owner and whether it's open are in indexes, which any query can read.
test "no other observer can tell that someone is booked, or what became of it" with scenarios {
  set_time_limit(5m)
  two_worlds.run(play, worlds => {
    (admin, (ann, ann_id), (bo, _)) = (signed_in("admin"), invited("ann"), invited("bo"))
    trawl = add_gear(admin, "Trawl")
    plan = sample_plan(trawl, "2027-03-01", "2027-03-01", is_training: true)
    id = admin.send(Server.bookings.add(ann_id, plan))
    _ = worlds.secretly(
      owner: admin,
      outsiders: [bo, anonymous()],
      () => admin.post_call(Server.bookings.add(ann_id, Plan { ..plan, vessel: "Petrel" })),
    )
    _ = worlds.secretly(
      owner: admin,
      outsiders: [bo, anonymous()],
      () => admin.post_call(Server.bookings.cancel(Seen.of(SeenBooking { id, plan }), "No fuel")),
    )
    for outsider in [bo, anonymous()] { _ = outsider.post_call(Server.schedule.one(id)) }
    try_reaching_the_trip([bo, anonymous()], ann, id, sample_report(trawl))
  })
}

// Makes the calls whose arguments have to agree with one another.
fn try_reaching_the_trip(outsiders: [TestClient], owner: TestClient, id: Str, report: Report) {
  seen = Seen.of(Version { id, revision: 1 })
  for outsider in outsiders {
    _ = outsider.post_call(
      Server.cards.forecast(owner.send(Server.account.me()).id, report.gear_id)
    )
    _ = outsider.post_call(
      Server.candidates.list(report.gear_id, between("2027-03-01", "2027-03-05"))
    )
    _ = outsider.post_call(Server.trips.log(report))
    _ = outsider.post_call(Server.trips.log_booking(id, report))
    _ = outsider.post_call(
      Server.trips.update(
        id,
        Edit.of(report, sample_report(report.gear_id, "2027-01-05", vessel: "Petrel")),
      )
    )
    _ = outsider.post_call(Server.trips.withdraw(seen))
    _ = outsider.post_call(Server.reviews.accept(seen, ""))
    _ = outsider.post_call(Server.reviews.accept_together(as_ticked([seen.value]), ""))
    _ = outsider.post_call(Server.reviews.reject(seen, "No"))
  }

  try_coordinating(outsiders)
}

// two_worlds can't make up these calls' arguments.
fn try_coordinating(outsiders: [TestClient]) {
  plan = sample_plan("trawl", "2027-03-01", "2027-03-01")
  for outsider in outsiders {
    _ = outsider.post_call(Server.bookings.add("ann", plan))
    _ = outsider.post_call(Server.bookings.cancel(Seen.of(SeenBooking { id: "any", plan }), "No"))
    _ = outsider.post_call(Server.program_time.set_zone(Edit<Text?>.of("UTC", "Europe/Oslo")))
  }
}

// List what a lower role may use after `except`, so that a route that's added later is refused too.
const only_for_admins = """
  /_calls/people/* except /_calls/people/list /_calls/people/invite /_calls/people/withdraw
  /_calls/people/set_disabled
  """

const only_once_admitted = """
  /_calls/* except /_calls/account/* /_calls/reset/* /_calls/session /_calls/sign_out
  """

fn play_with_gear(scene: fn()) {
  play(() => {
    _ = add_gear(signed_in("admin"), "Trawl")
    scene()
  })
}

// This is called for each of two users, on one server. If the test can't make an export work, it
// prints a line to add here, and a release waits for that.
fn set_up_users(name: Str) -> Customer {
  (newcomer, signed_out, admin) = (waiting("new-{name}"), waiting("old-{name}"), signed_in("admin"))
  _ = newcomer.send(Server.account.rename(Edit<UserName>.of("new-{name}", "newer-{name}")))
  expect signed_out.post("/_calls/sign_out", "").status() == 204
  ((user, _), (clerk, _), (leaver, leaver_id)) =
    (invited(name), invited("clerk-{name}", :coordinator), invited("left-{name}", :coordinator))
  gear_id = admin.send(Server.gear.list()).first_where(it => it.gear.name == "Trawl")?.id
    else panic("it was added")
  log_trips(user, gear_id, name)
  book_trips(clerk, user, gear_id, name)
  ticked = as_seen(clerk, user.send(Server.trips.log(sample_report(gear_id, vessel: "{name} IV"))))
  _ = clerk.send(Server.reviews.accept_together(as_ticked([ticked.value]), name))
  clerk.send(Server.people.invite("Unsure", "unsure-{name}@example.com", :observer))
  unsure_id = id_of(admin, "unsure-{name}")
  admin.send(Server.people.admit(unsure_id, "Unsure"))
  admin.send(Server.people.withdraw(unsure_id))
  Customer {
    people: [user],
    staff: [copy admin, copy clerk],  // They may see every user's data.
    staff_only: [
      "/_calls/people/*", "/_calls/gear/add", "/_calls/gear/update",
      "/_calls/program_time/zone_names", "/_calls/program_time/set_zone", "/_calls/reviews/*",
      "/_calls/roster/*", "/_calls/bookings/*", "/_calls/board/*", "/_calls/candidates/*",
    ],
    refused: [
      (signed_out, "/_calls/account/me"),
      (clerk, only_for_admins),
      (newcomer, only_once_admitted),
    ],
    leavers: [(leaver, admin.new_call(Server.people.set_disabled(leaver_id, true)))],
  }
}

// Logs two trips that have the observer's name in them, and edits and withdraws one.
fn log_trips(observer: TestClient, gear_id: Str, name: Str) {
  id = observer.send(Server.trips.log(sample_report(gear_id, vessel: name)))
  rewrite(observer, id, sample_report(gear_id, vessel: "{name} II"))
  withdraw_trip(observer, id)
  _ = observer.send(Server.trips.log(sample_report(gear_id, vessel: "{name} III")))
}

// Makes three bookings that have the observer's name in them. One is changed and cancelled, and one
// is logged with enough days that the last needn't be training.
fn book_trips(coordinator: TestClient, observer: TestClient, gear_id: Str, name: Str) {
  observer_id = observer.send(Server.account.me()).id
  plan = Plan { ..sample_plan(gear_id, "2027-03-01", "2027-03-01"), vessel: name }
  training = Server.bookings.add(observer_id, Plan { ..plan, is_training: true })
  id = coordinator.send(training)
  change_booking(coordinator, id, it => { it.port = "Port {name}" })
  call_off(coordinator, id, "Not {name}")
  report = sample_report(gear_id, landed: "2027-02-15", vessel: name)
  _ = observer.send(Server.trips.log_booking(coordinator.send(training), report))
  _ = coordinator.send(Server.bookings.add(observer_id, plan))
}
