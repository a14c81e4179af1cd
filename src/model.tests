// Has several people take generated steps on the real server and in a plain model of NOTES.md. A
// step has to succeed exactly when the model allows it, which the proved rules don't say.
import calls { Edit, Seen }
import server/scenarios { TestClient, kill, start, wait }
import ../share/report { Dates, Report, day, sample_report }
import ../share/requirement { Requirement }
import ../share/standing { Standing, date_of, standing_by_hand }
import ./account { joined, signed_in }
import ./cards
import ./gear { Author, Gear, RecordEntry, add_gear }
import ./main { play }
import ./people { invited }
import ./program_time
import ./reviews
import ./roster
import ./trip { Action, Status, Version }
import ./trip_checks
import ./trips { look_at }

type Person = ann | cora | admin  // an observer, a coordinator and an admin
type Kind = pots | trawl
type Few = Int where 0 <= it <= 4

table Zone | id: Str              | hours_ahead: Int {
  utc      | "UTC"                | 0
  east     | "Pacific/Kiritimati" | 14
  west     | "Pacific/Pago_Pago"  | -11
}

// It lands `ago` days before tomorrow, so 0 is too soon.
data Voyage { kind: Kind, ago: Few, nights: Few }

type Verdict = accept | reject | withdraw

type Step =
  | log(Person, Voyage)
  | correct(Person, trip: Few, Voyage?)  // With no voyage, it's sent as it was.
  | settle(Person, trip: Few, Verdict, is_stale: Bool)
  | set_gear(Person, Kind, days: Few, slack: Few, is_retired: Bool)
  | set_zone(Person, Zone)
  | pass_time
  | crash

type Steps = List<Step> where it.size <= 16

data ModelTrip {
  id: Text,
  owner: Person,
  report: Report,
  status: Status,
  history: List<(Text, Action)>,
}

// The lists of people and of gear are in the order of their cases.
data Model {
  clients: List<TestClient>,
  user_ids: List<Text>,
  gear_ids: List<Text>,
  kinds: List<Gear>,
  records: List<List<(Text, Int, Requirement)>>,  // who set each requirement, and on which day
  logged: List<ModelTrip> = [],
  zone: Zone = :utc,
  hour: Int = 9,  // since March 1 began in UTC
}

fn Person.shown(self) -> Text {
  if self is :admin { "Admin" } else { @name }
}

fn Model.new() -> Model {
  clients: List<TestClient> = [joined("ann"), invited("cora", :coordinator).0, signed_in("admin")]
  Model {
    user_ids: clients.map(client => client.send(Server.account.me()).id),
    gear_ids: Kind.all.map(kind => add_gear(clients[2], kind.name, 3, 5)),
    kinds: Kind.all.map(kind => Gear {
      name: kind.name,
      requirement: Requirement { days: 3, period: 5 },
    }),
    records: Kind.all.map(_ => [
      ("Admin", day("2027-03-01").day_number(), Requirement { days: 3, period: 5 }),
    ]),
    clients,
  }
}

fn Model.today(self) -> Int {
  day("2027-03-01").day_number() + (@hour + @zone.hours_ahead).floor_div(24)
}

fn Model.report_of(self, voyage: Voyage) -> Report {
  landed = @today() + 1 - voyage.ago
  dates = Dates { sailed: date_of(landed - voyage.nights), landed: date_of(landed) }
  Report { ..sample_report(@gear_ids[Int(voyage.kind)]), dates }
}

fn Model.is_retired(self, gear_id: Str) -> Bool {
  Kind.all.any(kind => @gear_ids[Int(kind)] == gear_id and @kinds[Int(kind)].is_retired)
}

// A refusal has to be the mutation's own, and not the 500 of a broken rule.
pub fn expect_reply(status: Int, is_allowed: Bool) {
  if is_allowed { expect status == 200 } else { expect status is 400 | 403 | 404 | 409 | 422 }
}

fn Model.log(edit self, who: Person, voyage: Voyage) {
  (client, report) = (@clients[Int(who)], @report_of(voyage))
  if voyage.ago == 0 or @is_retired(report.gear_id) {
    return expect_reply(client.post_call(Server.trips.log(report)).status(), false)
  }

  id = client.send(Server.trips.log(report))
  @logged.push(ModelTrip {
    id,
    owner: who,
    report,
    status: :waiting,
    history: [(who.shown(), :logged(report))],
  })
}

fn Model.correct(edit self, who: Person, position: Int, voyage: Voyage?) {
  trip = copy @logged[position]
  report = voyage.map(it => @report_of(it)) else trip.report
  is_allowed = who == trip.owner
    and report.dates.landed.day_number() <= @today()
    and (report.gear_id == trip.report.gear_id or not @is_retired(report.gear_id))
  is_left_alone =
    who == trip.owner and report == trip.report and trip.status is :waiting | :accepted
  call = Server.trips.update(trip.id, Edit.of(trip.report, report))
  expect_reply(@clients[Int(who)].post_call(call).status(), is_allowed or is_left_alone)
  if is_allowed and not is_left_alone {
    @logged[position].report = report
    @record(position, who, :edited(report), :waiting)
  }
}

fn Model.settle(edit self, who: Person, position: Int, verdict: Verdict, is_stale: Bool) {
  trip = copy @logged[position]
  seen = Seen.of(Version { id: trip.id, revision: trip.history.size - Int(is_stale) })
  (call, action, status) = match verdict {
    :accept => (Server.reviews.accept(seen, "Fine"), Action.accepted("Fine"), Status.accepted)
    :reject => (Server.reviews.reject(seen, "No"), Action.rejected("No"), Status.rejected)
    :withdraw => (Server.trips.withdraw(seen), Action.withdrew, Status.withdrawn)
  }

  is_theirs_to_do = if verdict is :withdraw {
    who == trip.owner
  } else {
    who != trip.owner and who != :ann
  }

  is_allowed =
    is_theirs_to_do and not is_stale and trip.status != :withdrawn and trip.status != status
  expect_reply(@clients[Int(who)].post_call(call).status(), is_allowed)
  if is_allowed { @record(position, who, action, status) }
}

fn Model.record(edit self, position: Int, who: Person, action: Action, status: Status) {
  @logged[position].status = status
  @logged[position].history.push((who.shown(), action))
}

fn Model.take_step(edit self, step: Step) {
  match step {
    :log(who, voyage) => @log(who, voyage)
    :correct(who, trip, voyage) => @correct(who, trip % @logged.size, voyage)
    :settle(who, trip, verdict, is_stale) => @settle(who, trip % @logged.size, verdict, is_stale)
    :set_gear(who, kind, days, slack, is_retired) => {
      requirement = Requirement { days: days + 1, period: days + 1 + slack }
      wanted = Gear { name: kind.name, requirement, is_retired }
      call = Server.gear.update(@gear_ids[Int(kind)], Edit.of(@kinds[Int(kind)], wanted))
      expect_reply(@clients[Int(who)].post_call(call).status(), who != :ann)
      if who == :ann { return }
      if requirement != @kinds[Int(kind)].requirement {
        @records[Int(kind)].push((who.shown(), @today(), requirement))
      }

      @kinds[Int(kind)] = wanted
    }
    :set_zone(who, zone) => {
      call = Server.program_time.set_zone(Edit<Text?>.of(Text(@zone.id), Text(zone.id)))
      expect_reply(@clients[Int(who)].post_call(call).status(), who != :ann)
      if who != :ann { @zone = zone }
    }
    :pass_time => {
      wait(25h)
      @hour += 25
    }
    :crash => {
      kill()
      start([])
    }
  }
}

// Its first and last days.
fn ModelTrip.span(self) -> (Int, Int) {
  (@report.dates.sailed.day_number(), @report.dates.landed.day_number())
}

// Those of their trips that have this gear and one of these statuses.
fn Model.spans(self, who: Person, kind: Kind, statuses: [Status]) -> List<(Int, Int)> {
  @logged
    .filter(
      it => it.owner == who
        and it.report.gear_id == @gear_ids[Int(kind)]
        and statuses.has(it.status)
    )
    .map(it => it.span())
}

fn Model.record_of(self, kind: Kind) -> List<(Int?, Requirement)> {
  @records[Int(kind)].map(((_, set_on, requirement)) => (some(set_on), requirement))
}

fn Model.standing(self, who: Person, kind: Kind, statuses: [Status] = [:accepted]) -> Standing {
  standing_by_hand(@spans(who, kind, statuses), @record_of(kind), @today())
}

fn Model.compare_trips(self) {
  office = @clients[Int(Person.admin)]
  for trip in @logged {
    shown = look_at(@clients[Int(trip.owner)], trip.id)
    expect shown.report == trip.report and shown.summary.status == trip.status
    expect shown.history.map(entry => (entry.by, entry.action)) == trip.history

    // What a coordinator is told that accepting it would do.
    kind = if trip.report.gear_id == @gear_ids[Int(Kind.pots)] { Kind.pots } else { Kind.trawl }
    with_it = @spans(trip.owner, kind, [:accepted]) + [trip.span()]
    standing = standing_by_hand(with_it, @record_of(kind), @today())
    expect office.send(Server.trip_checks.one(trip.id)).effect?.with_it
      == if @kinds[Int(kind)].is_retired { none } else { some(standing) }
  }

  expect Set.of(office.send(Server.reviews.queue()).map(it => it.summary.id))
    == Set.of(@logged.filter(it => it.status is :waiting).map(it => it.id))
}

fn Model.compare_standings(self) {
  office = @clients[Int(Person.admin)]
  in_use = Kind.all.filter(kind => not @kinds[Int(kind)].is_retired)
  entries = office.send(Server.roster.everyone()).entries
  for who in Person.all {
    held = @clients[Int(who)].send(Server.cards.one(none)).qualifications
    expect held.map(it => it.standing) == in_use.map(kind => @standing(who, kind))
    expect held.map(it => it.if_accepted)
      == in_use.map(kind => @standing(who, kind, statuses: [:accepted, :waiting]))
    expect held.map(it => it.has_sailed)
      == in_use.map(kind => not @spans(who, kind, [:accepted, :waiting]).is_empty())

    listed = entries.first_where(entry => entry.id == @user_ids[Int(who)])
    expect (listed is not none) == (who == :ann or @logged.any(trip => trip.owner == who))
    row = listed else continue
    expect row.standings == in_use.map(kind => {
      if @spans(who, kind, [:accepted]).is_empty() { none } else { some(@standing(who, kind)) }
    })
  }
}

fn Model.compare_records(self) {
  for i, shown in @clients[Int(Person.ann)].send(Server.gear.records()) {
    expect shown.entries.reversed() == @records[i].map(((name, set_on, requirement)) => {
      RecordEntry { requirement, set_by: Author { name, on: date_of(set_on) } }
    })
  }
}

fn Model.compare_forecasts(self, kind: Kind) {
  (office, gear_id) = (@clients[Int(Person.admin)], @gear_ids[Int(kind)])
  proposed = Requirement { days: 2, period: 2 }
  impact = office.send(Server.roster.impact(gear_id, proposed))
  for who in Person.all {
    spans = @spans(who, kind, [:accepted])
    is_held = @standing(who, kind) is :current(_)
    would_be_held = standing_by_hand(spans, [(none, proposed)], @today()) is :current(_)
    expect impact.losing.has(who.shown()) == (is_held and not would_be_held)
    expect impact.gaining.has(who.shown()) == (would_be_held and not is_held)

    found = office.send(Server.cards.forecast(@user_ids[Int(who)], gear_id))
    expect found.today == date_of(@today())
    expect Set.of(found.accepted_days)
      == Set.of(spans.flat_map(((first, last)) => List.filled_by(last - first + 1, i => first + i)))
  }
}

// Every run starts with a trip that's accepted for Ann and for Cora, and one that's waiting.
const opening: List<Step> = [
  :log(:ann, Voyage { kind: :trawl, ago: 1, nights: 1 }),
  :log(:cora, Voyage { kind: :pots, ago: 2, nights: 2 }),
  :log(:ann, Voyage { kind: :trawl, ago: 2, nights: 2 }),
  :settle(:cora, 0, :accept, false),
  :settle(:admin, 1, :accept, false),
]

fn run_both(steps: [Step]) {
  play(() => {
    var model = Model()
    for step in opening { model.take_step(step) }
    for step in steps {
      model.take_step(step)
      model.compare_trips()
      model.compare_standings()
      model.compare_records()
      for kind in Kind.all { model.compare_forecasts(kind) }
    }
  })
}

test "the server agrees with a plain model" (steps: Steps) with scenarios {
  set_time_limit(5m)
  run_both(steps)
}

test "each person tries each change on a trip in each status" with scenarios {
  set_time_limit(5m)
  first: Step = each(
    :correct(:ann, 2, none),
    :settle(:cora, 2, :accept, false),
    :settle(:cora, 2, :reject, false),
    :settle(:ann, 2, :withdraw, false),
  )
  who = each(Person.ann, Person.admin)
  second: Step = each(
    :correct(who, 2, none),
    :correct(who, 2, Voyage { kind: :pots, ago: 1, nights: 0 }),
    :settle(who, 2, :accept, false),
    :settle(who, 2, :reject, false),
    :settle(who, 2, :withdraw, false),
  )
  run_both([first, second])
}

// At 10:00 UTC, the date in Kiritimati is a day after UTC's, and in Pago Pago it's a day before.
test "everything follows the time zone, even when today is put back two days" with scenarios {
  (to_today, to_tomorrow) =
    (Voyage { kind: :pots, ago: 1, nights: 2 }, Voyage { kind: :pots, ago: 0, nights: 2 })
  run_both([
    :pass_time,
    :set_zone(:cora, :east),
    :log(:ann, to_today),
    :settle(:cora, 3, :accept, false),
    :set_zone(:cora, :west),
    :log(:ann, to_tomorrow),
    :settle(:cora, 3, :reject, false),
    :settle(:admin, 3, :accept, false),
    :set_gear(:cora, :trawl, 1, 1, true),
    :pass_time,
  ])
}

// Cora has 3 accepted days with Pots, which needs 3 in 5 at first.
test "two changes of requirement, on any days and in either order, agree with the model"
    with scenarios {
  set_time_limit(5m)
  (stricter, looser) =
    (Step.set_gear(:cora, :pots, 3, 1, false), Step.set_gear(:admin, :pots, 0, 0, false))
  (first, second) = each((stricter, looser), (looser, stricter))
  before_first = each(Step.crash, Step.pass_time, Step.set_zone(:cora, :west))
  between = each(Step.crash, Step.pass_time, Step.set_zone(:admin, :west))
  run_both([before_first, first, between, second, :pass_time])
}
