// The plain model's steps with trips, and what it expects of their screens and the queue.
import calls { Edit, Seen }
import ../share/report { Dates, Report, sample_report }
import ../share/standing { date_of, standing_by_hand }
import ./helpers { as_ticked, expect_reply, look_at }
import ./model_state { Few, Kind, Model, ModelTrip, Person, span_of }
import ./reviews
import ./trip { Action, Status, Version }
import ./trip_checks
import ./trips

// It lands `ago` days before tomorrow, so 0 is too soon.
pub data Voyage { kind: Kind, ago: Few, nights: Few }

pub type Settlement = accept | reject | withdraw

// A trip that's stale was ticked before its latest change.
pub data Tick { trip: Few, is_stale: Bool = false }

pub fn report_of(model: Model, voyage: Voyage) -> Report {
  landed = model.today() + 1 - voyage.ago
  dates = Dates { sailed: date_of(landed - voyage.nights), landed: date_of(landed) }
  Report { ..sample_report(model.gear_ids[Int(voyage.kind)]), dates }
}

pub fn log_trip(edit model: Model, who: Person, voyage: Voyage) {
  (client, report) = (model.clients[Int(who)], report_of(model, voyage))
  if voyage.ago == 0 or model.is_retired(report.gear_id) {
    return expect_reply(client.post_call(Server.trips.log(report)).status(), false)
  }

  add_trip(edit model, client.send(Server.trips.log(report)), who, report)
}

pub fn add_trip(edit model: Model, id: Text, who: Person, report: Report) {
  model.logged.push(ModelTrip {
    id,
    owner: who,
    report,
    status: :waiting,
    history: [(who.shown(), :logged(report))],
  })
}

pub fn correct_trip(edit model: Model, who: Person, position: Int, voyage: Voyage?) {
  trip = copy model.logged[position]
  report = voyage.map(it => report_of(model, it)) else trip.report
  is_allowed = who == trip.owner
    and report.dates.landed.day_number() <= model.today()
    and (report.gear_id == trip.report.gear_id or not model.is_retired(report.gear_id))
  is_left_alone =
    who == trip.owner and report == trip.report and trip.status is :waiting | :accepted
  call = Server.trips.update(trip.id, Edit.of(trip.report, report))
  expect_reply(model.clients[Int(who)].post_call(call).status(), is_allowed or is_left_alone)
  if is_allowed and not is_left_alone {
    model.logged[position].report = report
    model.record(position, who, :edited(report), :waiting)
  }
}

pub fn settle_trip(
  edit model: Model,
  who: Person,
  position: Int,
  settlement: Settlement,
  is_stale: Bool,
) {
  trip = copy model.logged[position]
  seen = Seen.of(Version { id: trip.id, revision: trip.history.size - Int(is_stale) })
  (call, action, status) = match settlement {
    :accept => (Server.reviews.accept(seen, "Fine"), Action.accepted("Fine"), Status.accepted)
    :reject => (Server.reviews.reject(seen, "No"), Action.rejected("No"), Status.rejected)
    :withdraw => (Server.trips.withdraw(seen), Action.withdrew, Status.withdrawn)
  }

  is_theirs_to_do = if settlement is :withdraw {
    who == trip.owner
  } else {
    who != trip.owner and who != :ann
  }

  is_allowed =
    is_theirs_to_do and not is_stale and trip.status != :withdrawn and trip.status != status
  expect_reply(model.clients[Int(who)].post_call(call).status(), is_allowed)
  if is_allowed { model.record(position, who, action, status) }
}

pub fn accept_together(edit model: Model, who: Person, ticks: [Tick]) {
  versions = ticks.map(tick => {
    trip = model.logged[tick.trip % model.logged.size]
    Version { id: trip.id, revision: trip.history.size - Int(tick.is_stale) }
  })

  call = Server.reviews.accept_together(as_ticked(versions), "Checked")
  if who == :ann {
    return expect_reply(model.clients[Int(who)].post_call(call).status(), false)
  }

  outcomes = model.clients[Int(who)].send(call)
  expect outcomes.size == ticks.size
  for i, tick in ticks {
    position = tick.trip % model.logged.size
    ModelTrip { owner, status, history, .. } = copy model.logged[position]
    was_edited = history.any(entry => entry.1 is :edited(_))
    is_allowed = owner != who and status is :waiting and not was_edited and not tick.is_stale
    expect (outcomes[i] is :accepted) == is_allowed
    if is_allowed { model.record(position, who, :accepted("Checked"), :accepted) }
  }
}

fn Model.record(edit self, position: Int, who: Person, action: Action, status: Status) {
  @logged[position].status = status
  @logged[position].history.push((who.shown(), action))
}

pub fn compare_trips(model: Model) {
  admin = model.clients[Int(Person.admin)]
  for trip in model.logged {
    shown = look_at(model.clients[Int(trip.owner)], trip.id)
    expect shown.report == trip.report and shown.summary.status == trip.status
    expect shown.history.map(entry => (entry.by, entry.action)) == trip.history

    // What a coordinator is told that accepting it would do.
    kind = model.kind_of(trip.report.gear_id)
    with_it = model.spans(trip.owner, kind, [:accepted]) + [span_of(trip.report.dates)]
    standing = standing_by_hand(with_it, model.record_of(kind), model.today())
    expect admin.send(Server.trip_checks.one(trip.id)).effect?.with_it
      == if model.kinds[Int(kind)].is_retired { none } else { some(standing) }
  }

  expect Set.of(admin.send(Server.reviews.queue()).map(it => it.summary.id))
    == Set.of(model.logged.filter(it => it.status is :waiting).map(it => it.id))
}
