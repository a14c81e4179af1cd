// What the scenes share: getting a user, having them act, and reading what comes back.
//
// `Server.FILE.NAME(…)` makes the call that the page would. A client's `send` sends it and returns
// the result, or fails as it would on the page. `post_call` returns the whole reply.
import calls { Edit, Seen }
import test_tabs { BrowserTab, css }
import server/scenarios {
  Checkpoint, Reply, TestClient, anonymous, as_user, becomes_true, checkpoint, last_as_reply, wait,
}
import ../share/booking { BookingSummary, Plan }
import ../share/joining { anyone_may_join }
import ../share/report { Report, between, sample_report }
import ../share/requirement { Requirement }
import ./account
import ./bookings { SeenBooking }
import ./gear { Gear }
import ./logbook { TripDetail }
import ./people
import ./reset
import ./reviews
import ./roles { Role }
import ./schedule
import ./trip { Ticks, Version }
import ./trips

// ## Accounts

// The settings in `play` add an admin, who is `signed_in("admin")`.
pub fn signed_in(name: Str) -> TestClient {
  signing_in = Server.account.sign_in("{name}@example.com", "a-password")
  as_user(name).with_login(anonymous().post_call(signing_in))
}

pub fn joined(name: Str) -> TestClient {
  if not anyone_may_join { return invited(name).0 }
  (client, admin) = (waiting(name), signed_in("admin"))
  admin.send(Server.people.admit(id_of(admin, name), name))
  client
}

// Returns someone who has joined, and whom no admin has admitted.
pub fn waiting(name: Str) -> TestClient {
  since = checkpoint()
  _ = post_join(name, none)
  as_user(name).with_login(post_join(name, mailed_code(name, since)))
}

pub fn post_join(name: Str, code: Text?) -> Reply {
  anonymous().post_call(Server.account.join(name, "{name}@example.com", "a-password", code))
}

// Returns the code in the newest mail to them, which starts with that or with a link that ends in
// it.
pub fn mailed_code(name: Str, since: Checkpoint) -> Text {
  to_them: Text = "MAIL {name.lower_ascii()}@example.com"
  expect becomes_true(20s, () => not since.outgoing_calls(to_them).is_empty())
  line = copy last_as_reply(since.outgoing_calls(to_them)).body.lines()[0]
  Text(line.cut('#').1 else line)
}

// Returns someone whom the admin has invited, and their account's id.
pub fn invited(name: Str, role: Role = :observer) -> (TestClient, Text) {
  admin = signed_in("admin")
  (accept_invitation(name, send_invitation(admin, name, role)), id_of(admin, name))
}

// Returns the code in their link.
pub fn send_invitation(sender: TestClient, name: Str, role: Role = :observer) -> Text {
  since = checkpoint()
  sender.send(Server.people.invite(name, "{name}@example.com", role))
  mailed_code(name, since)
}

pub fn accept_invitation(name: Str, code: Str) -> TestClient {
  anonymous().send(Server.reset.set_password(code, "a-password"))
  signed_in(name)
}

pub fn id_of(staff: TestClient, name: Str) -> Text {
  everyone = staff.send(Server.people.list())
  copy (everyone.first_where(it => it.email == "{name}@example.com") else panic("not listed")).id
}

pub fn join_by_form(tab: BrowserTab, name: Str) {
  if not anyone_may_join {
    _ = invited(name)
    return sign_in_by_form(tab, name, "a-password")
  }

  tab.click("Create an account")
  tab.type("Email", "{name}@example.com")
  tab.type("Name", name)
  tab.type("Password", "a-password")
  since = checkpoint()
  tab.click("Join")
  tab.type("Code", mailed_code(name, since))
  tab.click("Join")
}

pub fn sign_in_by_form(tab: BrowserTab, name: Str, password: Str) {
  tab.type("Email", "{name}@example.com")
  tab.type("Password", password)
  tab.click("Sign in")
}

// ## Gear

// Returns the new kind's id.
pub fn add_gear(coordinator: TestClient, name: Str, days: Int = 10, period: Int = 90) -> Text {
  coordinator.send(Server.gear.add(Gear { name, requirement: Requirement { days, period } }))
}

pub fn edit_gear(coordinator: TestClient, id: Str, change: fn(edit Gear)) {
  kinds = coordinator.send(Server.gear.list())
  was = kinds.first_where(kind => kind.id == id)?.gear else panic("it isn't listed")
  var gear = copy was
  change(edit gear)
  _ = coordinator.send(Server.gear.update(id, Edit.of(was, gear)))
}

pub fn retire(coordinator: TestClient, id: Str) {
  edit_gear(coordinator, id, gear => { gear.is_retired = true })
}

pub fn set_requirement(coordinator: TestClient, id: Str, days: Int, period: Int = 90) {
  edit_gear(coordinator, id, gear => { gear.requirement = Requirement { days, period } })
}

// ## Trips

pub fn look_at(client: TestClient, id: Str) -> TripDetail { client.send(Server.logbook.one(id)) }

pub fn as_seen(client: TestClient, id: Str) -> Seen<Version> {
  Seen.of(look_at(client, id).version)
}

pub fn as_ticked(versions: List<Version>) -> Seen<Ticks> {
  Seen.of(Ticks.of(versions) else panic("that's too few or too many"))
}

pub fn rewrite(client: TestClient, id: Str, report: Report) {
  _ = client.send(Server.trips.update(id, Edit.of(look_at(client, id).report, report)))
}

pub fn rename_vessel(observer: TestClient, id: Str, vessel: Str) {
  rewrite(observer, id, Report { ..look_at(observer, id).report, vessel })
}

pub fn accept_trip(coordinator: TestClient, id: Str) {
  coordinator.send(Server.reviews.accept(as_seen(coordinator, id), ""))
}

pub fn reject_trip(coordinator: TestClient, id: Str, reason: Str = "No") {
  coordinator.send(Server.reviews.reject(as_seen(coordinator, id), reason))
}

pub fn withdraw_trip(observer: TestClient, id: Str) {
  observer.send(Server.trips.withdraw(as_seen(observer, id)))
}

// Logs a trip, has the admin accept it, and returns its id.
pub fn sail(observer: TestClient, gear_id: Str, sailed: Str, landed: Str) -> Text {
  id = observer.send(Server.trips.log(sample_report(gear_id, sailed, landed)))
  accept_trip(signed_in("admin"), id)
  id
}

// ## Bookings

pub fn booking_seen_by(client: TestClient, id: Str) -> BookingSummary {
  client.send(Server.schedule.one(id)).summary
}

pub fn change_booking(client: TestClient, id: Str, change: fn(edit Plan)) {
  was = booking_seen_by(client, id).plan
  var plan = copy was
  change(edit plan)
  _ = client.send(Server.bookings.update(id, Edit.of(was, plan)))
}

pub fn move_booking(client: TestClient, id: Str, sailing: Str, landing: Str) {
  change_booking(client, id, plan => { plan.dates = between(sailing, landing) })
}

pub fn call_off(client: TestClient, id: Str, reason: Str = "No fuel") {
  seen = Seen.of(SeenBooking { id, plan: booking_seen_by(client, id).plan })
  client.send(Server.bookings.cancel(seen, reason))
}

// ## Reading replies and screens

// A refusal has to be the mutation's own, and not the 500 of a broken rule.
pub fn expect_reply(status: Int, is_allowed: Bool) {
  if is_allowed { expect status == 200 } else { expect status is 400 | 403 | 404 | 409 | 422 }
}

// What a table shows, with a line for each row.
pub fn rows_in(tab: BrowserTab) -> List<Text> {
  cells = tab.texts(css("tbody td"))
  cells.chunks(cells.size / tab.count(css("tbody tr"))).map(row => row.join("; "))
}

pub fn first_cells(tab: BrowserTab) -> List<Text> { tab.texts(css("tbody td:first-child")) }

pub fn search(tab: BrowserTab, words: Str) {
  tab.type(css("input[type=search]"), words)
  wait(2s)
}
