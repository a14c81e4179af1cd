// Has several people take generated steps on the real server and in a plain model of NOTES.md. A
// step has to succeed exactly when the model allows it, which the proved rules don't say.
import calls { Edit, Seen }
import time
import server/scenarios { TestClient, kill, start, wait }
import ../share/forecast { is_current_by_hand }
import ../share/report { Dates, Report, day, sample_report }
import ../share/requirement { Requirement }
import ../share/standing { Standing, date_of, required_by_hand, standing_by_hand }
import ./account
import ./board { Concern }
import ./booking { BookingStatus, Plan, sample_plan }
import ./bookings { SeenBooking }
import ./candidates { Availability, Landing, Prospect }
import ./cards
import ./gear { Author, Gear, RecordEntry }
import ./helpers { add_gear, as_ticked, expect_reply, invited, joined, look_at, signed_in }
import ./main { play }
import ./program_time
import ./reviews
import ./roster
import ./schedule { Stage }
import ./trip { Action, Status, Version }
import ./trip_checks
import ./trips
import ./verdict as verdicts

type Person = ann | cora | admin  // an observer, a coordinator and an admin
type Kind = pots | trawl
type Few = Int where 0 <= it <= 4

table Zone | id: Str              | hours_ahead: Int {
  utc      | "UTC"                | 0
  east     | "Pacific/Kiritimati" | 14
  west     | "Pacific/Pago_Pago"  | -11
}

// It lands `ago` days before tomorrow, so 0 is too soon.
data Voyage { kind: Kind, ago: Few, nights: Few }

type Verdict = accept | reject | withdraw

// It sails `ahead` days after yesterday, so 0 is too soon.
data Berth { kind: Kind, ahead: Few, nights: Few, is_training: Bool }

// A trip that's stale was ticked before its latest change.
data Tick { trip: Few, is_stale: Bool = false }

type FewTicks = List<Tick> where it.size <= 4

// The first person is whoever tries it.
type BookingStep =
  | book(Person, observer: Person, Berth)
  | change(Person, booking: Few, Berth, keeps_sailing: Bool)
  | cancel(Person, booking: Few)
  | log(Person, booking: Few, Voyage)

type Step =
  | booking(BookingStep)
  | log(Person, Voyage)
  | correct(Person, trip: Few, Voyage?)  // With no voyage, it's sent as it was.
  | settle(Person, trip: Few, Verdict, is_stale: Bool)
  | accept_together(Person, Tick, others: FewTicks)
  | set_gear(Person, Kind, days: Few, slack: Few, is_retired: Bool)
  | set_zone(Person, Zone)
  | pass_time
  | crash

type Steps = List<Step> where it.size <= 16

data ModelTrip {
  id: Text,
  owner: Person,
  report: Report,
  status: Status,
  history: List<(Text, Action)>,
}

data ModelBooking { id: Text, owner: Person, plan: Plan, status: BookingStatus = :open }

// The lists of people and of gear are in the order of their cases.
data Model {
  clients: List<TestClient>,
  user_ids: List<Text>,
  gear_ids: List<Text>,
  kinds: List<Gear>,
  records: List<List<(Text, Int, Requirement)>>,  // who set each requirement, and on which day
  logged: List<ModelTrip> = [],
  booked: List<ModelBooking> = [],
  zone: Zone = :utc,
  hour: Int = 9,  // since March 1 began in UTC
}

fn Person.shown(self) -> Text {
  if self is :admin { "Admin" } else { @name }
}

fn Model.new() -> Model {
  clients: List<TestClient> = [joined("ann"), invited("cora", :coordinator).0, signed_in("admin")]
  Model {
    user_ids: clients.map(client => client.send(Server.account.me()).id),
    gear_ids: Kind.all.map(kind => add_gear(clients[2], kind.name, 3, 5)),
    kinds: Kind.all.map(kind => Gear {
      name: kind.name,
      requirement: Requirement { days: 3, period: 5 },
    }),
    records: Kind.all.map(_ => [
      ("Admin", day("2027-03-01").day_number(), Requirement { days: 3, period: 5 }),
    ]),
    clients,
  }
}

fn Model.today(self) -> Int {
  day("2027-03-01").day_number() + (@hour + @zone.hours_ahead).floor_div(24)
}

fn Model.report_of(self, voyage: Voyage) -> Report {
  landed = @today() + 1 - voyage.ago
  dates = Dates { sailed: date_of(landed - voyage.nights), landed: date_of(landed) }
  Report { ..sample_report(@gear_ids[Int(voyage.kind)]), dates }
}

fn Model.is_retired(self, gear_id: Str) -> Bool {
  Kind.all.any(kind => @gear_ids[Int(kind)] == gear_id and @kinds[Int(kind)].is_retired)
}

fn Model.log(edit self, who: Person, voyage: Voyage) {
  (client, report) = (@clients[Int(who)], @report_of(voyage))
  if voyage.ago == 0 or @is_retired(report.gear_id) {
    return expect_reply(client.post_call(Server.trips.log(report)).status(), false)
  }

  @add_trip(client.send(Server.trips.log(report)), who, report)
}

fn Model.add_trip(edit self, id: Text, who: Person, report: Report) {
  @logged.push(ModelTrip {
    id,
    owner: who,
    report,
    status: :waiting,
    history: [(who.shown(), :logged(report))],
  })
}

fn Model.correct(edit self, who: Person, position: Int, voyage: Voyage?) {
  trip = copy @logged[position]
  report = voyage.map(it => @report_of(it)) else trip.report
  is_allowed = who == trip.owner
    and report.dates.landed.day_number() <= @today()
    and (report.gear_id == trip.report.gear_id or not @is_retired(report.gear_id))
  is_left_alone =
    who == trip.owner and report == trip.report and trip.status is :waiting | :accepted
  call = Server.trips.update(trip.id, Edit.of(trip.report, report))
  expect_reply(@clients[Int(who)].post_call(call).status(), is_allowed or is_left_alone)
  if is_allowed and not is_left_alone {
    @logged[position].report = report
    @record(position, who, :edited(report), :waiting)
  }
}

fn Model.settle(edit self, who: Person, position: Int, verdict: Verdict, is_stale: Bool) {
  trip = copy @logged[position]
  seen = Seen.of(Version { id: trip.id, revision: trip.history.size - Int(is_stale) })
  (call, action, status) = match verdict {
    :accept => (Server.reviews.accept(seen, "Fine"), Action.accepted("Fine"), Status.accepted)
    :reject => (Server.reviews.reject(seen, "No"), Action.rejected("No"), Status.rejected)
    :withdraw => (Server.trips.withdraw(seen), Action.withdrew, Status.withdrawn)
  }

  is_theirs_to_do = if verdict is :withdraw {
    who == trip.owner
  } else {
    who != trip.owner and who != :ann
  }

  is_allowed =
    is_theirs_to_do and not is_stale and trip.status != :withdrawn and trip.status != status
  expect_reply(@clients[Int(who)].post_call(call).status(), is_allowed)
  if is_allowed { @record(position, who, action, status) }
}

fn Model.accept_together(edit self, who: Person, ticks: [Tick]) {
  versions = ticks.map(tick => {
    trip = @logged[tick.trip % @logged.size]
    Version { id: trip.id, revision: trip.history.size - Int(tick.is_stale) }
  })

  call = Server.reviews.accept_together(as_ticked(versions), "Checked")
  if who == :ann {
    return expect_reply(@clients[Int(who)].post_call(call).status(), false)
  }

  outcomes = @clients[Int(who)].send(call)
  expect outcomes.size == ticks.size
  for i, tick in ticks {
    position = tick.trip % @logged.size
    ModelTrip { owner, status, history, .. } = copy @logged[position]
    was_edited = history.any(entry => entry.1 is :edited(_))
    is_allowed = owner != who and status is :waiting and not was_edited and not tick.is_stale
    expect (outcomes[i] is :accepted) == is_allowed
    if is_allowed { @record(position, who, :accepted("Checked"), :accepted) }
  }
}

fn Model.record(edit self, position: Int, who: Person, action: Action, status: Status) {
  @logged[position].status = status
  @logged[position].history.push((who.shown(), action))
}

fn Model.take_step(edit self, step: Step) {
  match step {
    :booking(booking_step) => @take_booking_step(booking_step)
    :log(who, voyage) => @log(who, voyage)
    :correct(who, trip, voyage) => @correct(who, trip % @logged.size, voyage)
    :settle(who, trip, verdict, is_stale) => @settle(who, trip % @logged.size, verdict, is_stale)
    :accept_together(who, first, others) => @accept_together(who, [first] + others)
    :set_gear(who, kind, days, slack, is_retired) => {
      requirement = Requirement { days: days + 1, period: days + 1 + slack }
      wanted = Gear { name: kind.name, requirement, is_retired }
      call = Server.gear.update(@gear_ids[Int(kind)], Edit.of(@kinds[Int(kind)], wanted))
      expect_reply(@clients[Int(who)].post_call(call).status(), who != :ann)
      if who == :ann { return }
      if requirement != @kinds[Int(kind)].requirement {
        @records[Int(kind)].push((who.shown(), @today(), requirement))
      }

      @kinds[Int(kind)] = wanted
    }
    :set_zone(who, zone) => {
      call = Server.program_time.set_zone(Edit<Text?>.of(Text(@zone.id), Text(zone.id)))
      expect_reply(@clients[Int(who)].post_call(call).status(), who != :ann)
      if who != :ann { @zone = zone }
    }
    :pass_time => {
      wait(25h)
      @hour += 25
    }
    :crash => {
      kill()
      start([])
    }
  }
}

// Its first and last days.
fn ModelTrip.span(self) -> (Int, Int) {
  (@report.dates.sailed.day_number(), @report.dates.landed.day_number())
}

// Those of their trips that have this gear and one of these statuses.
fn Model.spans(self, who: Person, kind: Kind, statuses: [Status]) -> List<(Int, Int)> {
  @logged
    .filter(
      it => it.owner == who
        and it.report.gear_id == @gear_ids[Int(kind)]
        and statuses.has(it.status)
    )
    .map(it => it.span())
}

fn Model.record_of(self, kind: Kind) -> List<(Int?, Requirement)> {
  @records[Int(kind)].map(((_, set_on, requirement)) => (some(set_on), requirement))
}

fn Model.standing(self, who: Person, kind: Kind, statuses: [Status] = [:accepted]) -> Standing {
  standing_by_hand(@spans(who, kind, statuses), @record_of(kind), @today())
}

fn Model.compare_trips(self) {
  admin = @clients[Int(Person.admin)]
  for trip in @logged {
    shown = look_at(@clients[Int(trip.owner)], trip.id)
    expect shown.report == trip.report and shown.summary.status == trip.status
    expect shown.history.map(entry => (entry.by, entry.action)) == trip.history

    // What a coordinator is told that accepting it would do.
    kind = if trip.report.gear_id == @gear_ids[Int(Kind.pots)] { Kind.pots } else { Kind.trawl }
    with_it = @spans(trip.owner, kind, [:accepted]) + [trip.span()]
    standing = standing_by_hand(with_it, @record_of(kind), @today())
    expect admin.send(Server.trip_checks.one(trip.id)).effect?.with_it
      == if @kinds[Int(kind)].is_retired { none } else { some(standing) }
  }

  expect Set.of(admin.send(Server.reviews.queue()).map(it => it.summary.id))
    == Set.of(@logged.filter(it => it.status is :waiting).map(it => it.id))
}

fn Model.compare_standings(self) {
  admin = @clients[Int(Person.admin)]
  in_use = Kind.all.filter(kind => not @kinds[Int(kind)].is_retired)
  entries = admin.send(Server.roster.everyone()).entries
  for who in Person.all {
    held = @clients[Int(who)].send(Server.cards.one(none)).qualifications
    expect held.map(it => it.standing) == in_use.map(kind => @standing(who, kind))
    expect held.map(it => it.if_accepted)
      == in_use.map(kind => @standing(who, kind, statuses: [:accepted, :waiting]))
    expect held.map(it => it.has_sailed)
      == in_use.map(kind => not @spans(who, kind, [:accepted, :waiting]).is_empty())

    listed = entries.first_where(entry => entry.id == @user_ids[Int(who)])
    expect (listed is not none) == (who == :ann or @logged.any(trip => trip.owner == who))
    row = listed else continue
    expect row.standings == in_use.map(kind => {
      if @spans(who, kind, [:accepted]).is_empty() { none } else { some(@standing(who, kind)) }
    })
  }
}

fn Model.compare_records(self) {
  for i, shown in @clients[Int(Person.ann)].send(Server.gear.records()) {
    expect shown.entries.reversed() == @records[i].map(((name, set_on, requirement)) => {
      RecordEntry { requirement, set_by: Author { name, on: date_of(set_on) } }
    })
  }
}

fn Model.compare_forecasts(self, kind: Kind) {
  (admin, gear_id) = (@clients[Int(Person.admin)], @gear_ids[Int(kind)])
  proposed = Requirement { days: 2, period: 2 }
  impact = admin.send(Server.roster.impact(gear_id, proposed))
  for who in Person.all {
    spans = @spans(who, kind, [:accepted])
    is_held = @standing(who, kind) is :current(_)
    would_be_held = standing_by_hand(spans, [(none, proposed)], @today()) is :current(_)
    expect impact.losing.has(who.shown()) == (is_held and not would_be_held)
    expect impact.gaining.has(who.shown()) == (would_be_held and not is_held)

    found = admin.send(Server.cards.forecast(@user_ids[Int(who)], gear_id))
    expect found.today == date_of(@today())
    expect Set.of(found.accepted_days)
      == Set.of(spans.flat_map(((first, last)) => List.filled_by(last - first + 1, i => first + i)))
  }
}

// ## Bookings

fn span_of(dates: Dates) -> (Int, Int) { (dates.sailed.day_number(), dates.landed.day_number()) }

fn Model.kind_of(self, gear_id: Str) -> Kind {
  if gear_id == @gear_ids[Int(Kind.pots)] { :pots } else { :trawl }
}

fn Model.plan_of(self, berth: Berth, sailing: Int) -> Plan {
  sample = sample_plan(@gear_ids[Int(berth.kind)], "2027-03-01", "2027-03-01", berth.is_training)
  Plan {
    ..sample,
    dates: Dates { sailed: date_of(sailing), landed: date_of(sailing + berth.nights) },
  }
}

fn Model.is_on_roster(self, who: Person) -> Bool {
  who == :ann or @logged.any(trip => trip.owner == who)
}

// The plans of their open bookings, other than `own_id`.
fn Model.open_plans(self, who: Person, own_id: Str = "") -> List<Plan> {
  @booked
    .filter(it => it.owner == who and it.status is :open and it.id != own_id)
    .map(it => it.plan)
}

fn Model.clashing(self, who: Person, dates: Dates, own_id: Str = "") -> List<Plan> {
  @open_plans(who, own_id)
    .filter(other => not (other.dates.landed <= dates.sailed or dates.landed <= other.dates.sailed))
}

fn Model.unless_void(self, who: Person, kind: Kind, booked: [(Int, Int)]) -> List<(Int, Int)> {
  verdicts.booked_by_hand(booked, @spans(who, kind, [:rejected, :withdrawn]))
}

// Their waiting trips, and the days that count from their other open bookings with this gear.
fn Model.unsure_spans(self, who: Person, kind: Kind, own_id: Str = "") -> List<(Int, Int)> {
  with_gear = @open_plans(who, own_id).filter(plan => @kind_of(plan.gear_id) == kind)
  @spans(who, kind, [:waiting])
    + @unless_void(who, kind, with_gear.map(plan => span_of(plan.dates)))
}

fn Model.verdict_on(self, booked: ModelBooking) -> verdicts.Verdict? {
  (kind, sailing) = (@kind_of(booked.plan.gear_id), span_of(booked.plan.dates).0)
  if booked.status is not :open or @kinds[Int(kind)].is_retired { return none }
  required = if sailing < @today() {
    required_by_hand(@record_of(kind), sailing)
  } else {
    @kinds[Int(kind)].requirement
  }

  unsure = @unsure_spans(booked.owner, kind, booked.id)
  verdicts.verdict_by_hand(@spans(booked.owner, kind, [:accepted]), unsure, required, sailing)
}

fn Model.may_save(self, who: Person, booked: ModelBooking) -> Bool {
  who != :ann
    and booked.status is :open
    and @is_on_roster(booked.owner)
    and not @is_retired(booked.plan.gear_id)
    and @clashing(booked.owner, booked.plan.dates, booked.id).is_empty()
    and (booked.plan.is_training or @verdict_on(booked) != :not_qualified)
}

fn Model.take_booking_step(edit self, step: BookingStep) {
  match step {
    :book(who, owner, berth) => {
      plan = @plan_of(berth, @today() - 1 + berth.ahead)
      call = Server.bookings.add(@user_ids[Int(owner)], plan)
      if berth.ahead == 0 or not @may_save(who, ModelBooking { id: "", owner, plan }) {
        return expect_reply(@clients[Int(who)].post_call(call).status(), false)
      }

      @booked.push(ModelBooking { id: @clients[Int(who)].send(call), owner, plan })
    }
    :change(who, position, berth, keeps_sailing) => {
      was = copy @booked[position % @booked.size]
      old_sailing = span_of(was.plan.dates).0
      sailing = if keeps_sailing { old_sailing } else { @today() - 1 + berth.ahead }
      changed = ModelBooking { ..was, plan: @plan_of(berth, sailing) }
      is_allowed = @may_save(who, changed) and (sailing == old_sailing or sailing >= @today())
      call = Server.bookings.update(was.id, Edit.of(was.plan, changed.plan))
      expect_reply(@clients[Int(who)].post_call(call).status(), is_allowed)
      if is_allowed { @booked[position % @booked.size] = changed }
    }
    :cancel(who, position) => {
      ModelBooking { id, plan, status, .. } = copy @booked[position % @booked.size]
      is_allowed = who != :ann and status is :open
      call = Server.bookings.cancel(Seen.of(SeenBooking { id, plan }), "No fuel")
      expect_reply(@clients[Int(who)].post_call(call).status(), is_allowed)
      if is_allowed {
        @booked[position % @booked.size].status = :cancelled("No fuel")
      }
    }
    :log(who, position, voyage) => @log_booking(who, position % @booked.size, voyage)
  }
}

fn Model.log_booking(edit self, who: Person, position: Int, voyage: Voyage) {
  (booked, report) = (copy @booked[position], @report_of(voyage))
  call = Server.trips.log_booking(booked.id, report)
  is_allowed = who == booked.owner
    and booked.status is :open
    and span_of(booked.plan.dates).0 <= @today()
    and voyage.ago > 0
    and not @is_retired(report.gear_id)
  if not is_allowed {
    return expect_reply(@clients[Int(who)].post_call(call).status(), false)
  }

  id = @clients[Int(who)].send(call)
  @add_trip(id, who, report)
  @booked[position].status = :logged(id)
}

fn Model.stage_of(self, booked: ModelBooking) -> Stage {
  (first, last) = span_of(booked.plan.dates)
  match booked.status {
    :logged(_) => :logged
    :cancelled(_) => :cancelled
    :open if first <= @today() <= last => :at_sea
    :open => if @today() > last { :overdue } else { :booked }
  }
}

fn Model.concerns_about(self, booked: ModelBooking) -> List<Concern> {
  if @is_retired(booked.plan.gear_id) { return [:gear_retired] }
  if @verdict_on(booked) == :not_qualified and not booked.plan.is_training {
    [:not_qualified]
  } else {
    []
  }
}

fn Model.compare_bookings(self) {
  admin = @clients[Int(Person.admin)]
  entries = admin.send(Server.roster.everyone()).entries
  for who in Person.all {
    shown = @clients[Int(who)].send(Server.schedule.mine()).sorted_by(it => it.id[..])
    expect shown.map(it => (it.id, it.plan, it.status, it.stage, it.verdict))
      == @booked
        .filter(it => it.owner == who)
        .sorted_by(it => it.id[..])
        .map(it => (it.id, it.plan, it.status, @stage_of(it), @verdict_on(it)))

    at_sea = @booked.filter(it => it.owner == who and @stage_of(it) is :at_sea)
    expect entries.first_where(it => it.id == @user_ids[Int(who)])?.at_sea_until
      == at_sea.map(it => span_of(it.plan.dates).1).max().map(last => date_of(last))
  }

  open =
    @booked.filter(it => it.status is :open).sorted_by(it => (span_of(it.plan.dates).0, it.id[..]))
  needing = open.filter(it => not @concerns_about(it).is_empty())
  in_order = needing + open.filter(it => @concerns_about(it).is_empty())
  expect admin.send(Server.board.open()).map(it => (it.summary.id, it.concerns))
    == in_order.map(it => (it.id, @concerns_about(it)))
  expect admin.send(Server.board.count_needing_attention()) == needing.size

  provisional = open.filter(it => @verdict_on(it) == :provisional)
  marked = @logged.filter(trip => {
    trip.status is :waiting
      and provisional.any(it => it.owner == trip.owner and it.plan.gear_id == trip.report.gear_id)
  })

  queue = admin.send(Server.reviews.queue())
  expect Set.of(queue.filter(it => it.has_provisional_booking).map(it => it.summary.id))
    == Set.of(marked.map(it => it.id))
}

fn first_lapse(spans: [(Int, Int)], required: Requirement, from: Int) -> time.Date {
  var lapse = from
  while is_current_by_hand(spans, required, lapse) { lapse += 1 }
  date_of(lapse)
}

fn Model.availability(self, who: Person, kind: Kind, dates: Dates) -> Availability {
  if @clashing(who, dates).min_by(it => span_of(it.dates).0) is some(other) {
    return :clashes_with(other)
  }

  ((sailing, landing), required) = (span_of(dates), @kinds[Int(kind)].requirement)
  (accepted, unsure) = (@spans(who, kind, [:accepted]), @unsure_spans(who, kind))
  verdict = verdicts.verdict_by_hand(accepted, unsure, required, sailing)
  with_it = accepted + unsure + @unless_void(who, kind, [(sailing, landing)])
  period = List.filled_by(required.period, ago => landing - ago)
  short = required.days - period.count(it => with_it.any(((first, last)) => first <= it <= last))
  :free(Prospect {
    verdict,
    lapses_without: if verdict is :not_qualified {
      none
    } else {
      first_lapse(accepted + unsure, required, sailing)
    },
    with_trip: if short > 0 {
      :short(short)
    } else {
      :lapses_on(first_lapse(with_it, required, landing))
    },
  })
}

fn Model.compare_candidates(self, kind: Kind, ahead: Int) {
  if @kinds[Int(kind)].is_retired { return }
  dates = Dates { sailed: date_of(@today() + ahead), landed: date_of(@today() + ahead + 1) }
  found = @clients[Int(Person.admin)].send(Server.candidates.list(@gear_ids[Int(kind)], dates))
  expect Map.of(found, it => (it.name, it.availability)) == Map.of(
    Person.all.filter(who => @is_on_roster(who)),
    who => (who.shown(), @availability(who, kind, dates)),
  )
}

// ## The runs

// Every run starts with a trip that's accepted for Ann and for Cora, one that's waiting, and a
// booking.
const opening: List<Step> = [
  :log(:ann, Voyage { kind: :trawl, ago: 1, nights: 1 }),
  :log(:cora, Voyage { kind: :pots, ago: 2, nights: 2 }),
  :log(:ann, Voyage { kind: :trawl, ago: 2, nights: 2 }),
  :settle(:cora, 0, :accept, false),
  :settle(:admin, 1, :accept, false),
  :booking(:book(:cora, :ann, Berth { kind: :trawl, ahead: 1, nights: 1, is_training: false })),
]

fn run_both(steps: [Step]) {
  play(() => {
    var model = Model()
    for step in opening { model.take_step(step) }
    for step in steps {
      model.take_step(step)
      model.compare_trips()
      model.compare_standings()
      model.compare_records()
      model.compare_bookings()
      for kind in Kind.all {
        model.compare_forecasts(kind)
        for ahead in 0..=1 { model.compare_candidates(kind, ahead) }
      }
    }
  })
}

test "the server agrees with a plain model" (steps: Steps) with scenarios {
  set_time_limit(5m)
  run_both(steps)
}

type MixedSteps = List<(BookingStep, Step?)> where it.size <= 10

test "the server agrees with the model when most steps are about bookings" (steps: MixedSteps)
    with scenarios {
  set_time_limit(5m)
  run_both(steps.flat_map(((first, second)) => [Step.booking(first), second else :pass_time]))
}

test "each person tries each change on a booking in each status" with scenarios {
  set_time_limit(5m)
  voyage = Voyage { kind: :trawl, ago: 1, nights: 0 }
  first = each(Step.pass_time, Step.booking(:cancel(:cora, 0)), Step.booking(:log(:ann, 0, voyage)))
  who = each(Person.ann, Person.cora)
  second: BookingStep = each(
    :change(who, 0, Berth { kind: :pots, ahead: 0, nights: 3, is_training: true }, true),
    :cancel(who, 0),
    :log(who, 0, voyage),
  )
  run_both([first, :booking(second)])
}

test "each person tries each change on a trip in each status" with scenarios {
  set_time_limit(5m)
  first: Step = each(
    :correct(:ann, 2, none),
    :settle(:cora, 2, :accept, false),
    :settle(:cora, 2, :reject, false),
    :settle(:ann, 2, :withdraw, false),
  )
  who = each(Person.ann, Person.admin)
  second: Step = each(
    :correct(who, 2, none),
    :correct(who, 2, Voyage { kind: :pots, ago: 1, nights: 0 }),
    :settle(who, 2, :accept, false),
    :settle(who, 2, :reject, false),
    :settle(who, 2, :withdraw, false),
    :accept_together(who, Tick { trip: 2 }, [Tick { trip: 1 }, Tick { trip: 2 }]),
  )
  run_both([first, second])
}

test "whatever has happened to a trip, it's only accepted together as it was logged"
    with scenarios {
  set_time_limit(5m)
  first: Step = each(
    :correct(:ann, 2, none),
    :correct(:ann, 2, Voyage { kind: :pots, ago: 1, nights: 0 }),
    :settle(:cora, 2, :accept, false),
    :settle(:cora, 2, :reject, false),
    :settle(:ann, 2, :withdraw, false),
  )
  sent_as = each(none, some(Voyage { kind: :trawl, ago: 2, nights: 2 }))
  run_both([first, :correct(:ann, 2, sent_as), :accept_together(:admin, Tick { trip: 2 }, [])])
}

// Ann's first booking is for March 1 and 2, and she needs March 2 for one on March 3.
test "whatever becomes of a trip on booked days, the other bookings agree with the model"
    with scenarios {
  set_time_limit(5m)
  voyage = Voyage { kind: each(Kind.trawl, Kind.pots), ago: 1, nights: 0 }
  settling: Step = each(:settle(:cora, 3, :reject, false), :settle(:ann, 3, :withdraw, false))
  run_both([
    :settle(:cora, 2, :reject, false),
    :booking(:book(:cora, :ann, Berth { kind: :trawl, ahead: 3, nights: 1, is_training: false })),
    :pass_time,
    :log(:ann, voyage),
    settling,
    :log(:ann, voyage),
    :booking(:cancel(:cora, 0)),
  ])
}

// At 10:00 UTC, the date in Kiritimati is a day after UTC's, and in Pago Pago it's a day before.
test "everything follows the time zone, even when today is put back two days" with scenarios {
  (to_today, to_tomorrow) =
    (Voyage { kind: :pots, ago: 1, nights: 2 }, Voyage { kind: :pots, ago: 0, nights: 2 })
  run_both([
    :pass_time,
    :set_zone(:cora, :east),
    :log(:ann, to_today),
    :settle(:cora, 3, :accept, false),
    :set_zone(:cora, :west),
    :log(:ann, to_tomorrow),
    :settle(:cora, 3, :reject, false),
    :settle(:admin, 3, :accept, false),
    :set_gear(:cora, :trawl, 1, 1, true),
    :pass_time,
  ])
}

// Cora has 3 accepted days with Pots, which needs 3 in 5 at first.
test "two changes of requirement, on any days and in either order, agree with the model"
    with scenarios {
  set_time_limit(5m)
  (stricter, looser) =
    (Step.set_gear(:cora, :pots, 3, 1, false), Step.set_gear(:admin, :pots, 0, 0, false))
  (first, second) = each((stricter, looser), (looser, stricter))
  before_first = each(Step.crash, Step.pass_time, Step.set_zone(:cora, :west))
  between = each(Step.crash, Step.pass_time, Step.set_zone(:admin, :west))
  run_both([before_first, first, between, second, :pass_time])
}
