// The plain model's steps with bookings, and what it expects of their lists and of who could go.
import calls { Edit, Seen }
import time
import ../share/booking { Plan, Stage, Verdict, sample_plan }
import ../share/forecast { is_current_by_hand }
import ../share/report { Dates }
import ../share/requirement { Requirement }
import ../share/standing { date_of, required_by_hand }
import ./board { Concern }
import ./bookings { SeenBooking }
import ./candidates { Availability, Prospect }
import ./helpers { expect_reply }
import ./model_state { Few, Kind, Model, ModelBooking, Person, span_of }
import ./model_trips { Voyage, add_trip, report_of }
import ./reviews
import ./roster
import ./schedule
import ./trips
import ./verdict { booked_by_hand, verdict_by_hand }

// It sails `ahead` days after yesterday, so 0 is too soon.
pub data Berth { kind: Kind, ahead: Few, nights: Few, is_training: Bool }

// The first person is whoever tries it.
pub type BookingStep =
  | book(Person, observer: Person, Berth)
  | change(Person, booking: Few, Berth, keeps_sailing: Bool)
  | cancel(Person, booking: Few)
  | log(Person, booking: Few, Voyage)

fn Model.plan_of(self, berth: Berth, sailing: Int) -> Plan {
  sample = sample_plan(@gear_ids[Int(berth.kind)], "2027-03-01", "2027-03-01", berth.is_training)
  Plan {
    ..sample,
    dates: Dates { sailed: date_of(sailing), landed: date_of(sailing + berth.nights) },
  }
}

// The plans of their open bookings, other than `own_id`.
fn Model.open_plans(self, who: Person, own_id: Str = "") -> List<Plan> {
  @bookings
    .filter(it => it.owner == who and it.status is :open and it.id != own_id)
    .map(it => it.plan)
}

fn Model.clashing(self, who: Person, dates: Dates, own_id: Str = "") -> List<Plan> {
  @open_plans(who, own_id)
    .filter(other => not (other.dates.landed <= dates.sailed or dates.landed <= other.dates.sailed))
}

fn Model.unless_rejected_or_withdrawn(
  self,
  who: Person,
  kind: Kind,
  spans: [(Int, Int)],
) -> List<(Int, Int)> {
  booked_by_hand(spans, @spans(who, kind, [:rejected, :withdrawn]))
}

// Their waiting trips, and the days that count from their other open bookings with this gear.
fn Model.unsure_spans(self, who: Person, kind: Kind, own_id: Str = "") -> List<(Int, Int)> {
  with_gear = @open_plans(who, own_id).filter(plan => @kind_of(plan.gear_id) == kind)
  @spans(who, kind, [:waiting])
    + @unless_rejected_or_withdrawn(who, kind, with_gear.map(plan => span_of(plan.dates)))
}

fn Model.verdict_on(self, booking: ModelBooking) -> Verdict? {
  (kind, sailing) = (@kind_of(booking.plan.gear_id), span_of(booking.plan.dates).0)
  if booking.status is not :open or @kinds[Int(kind)].is_retired { return none }
  required = if sailing < @today() {
    required_by_hand(@record_of(kind), sailing)
  } else {
    @kinds[Int(kind)].requirement
  }

  unsure = @unsure_spans(booking.owner, kind, booking.id)
  verdict_by_hand(@spans(booking.owner, kind, [:accepted]), unsure, required, sailing)
}

fn Model.may_save(self, who: Person, booking: ModelBooking) -> Bool {
  who != :ann
    and booking.status is :open
    and @is_on_roster(booking.owner)
    and not @is_retired(booking.plan.gear_id)
    and @clashing(booking.owner, booking.plan.dates, booking.id).is_empty()
    and (booking.plan.is_training or @verdict_on(booking) != :not_qualified)
}

pub fn take_booking_step(edit model: Model, step: BookingStep) {
  match step {
    :book(who, owner, berth) => {
      plan = model.plan_of(berth, model.today() - 1 + berth.ahead)
      call = Server.bookings.add(model.user_ids[Int(owner)], plan)
      if berth.ahead == 0 or not model.may_save(who, ModelBooking { id: "", owner, plan }) {
        return expect_reply(model.clients[Int(who)].post_call(call).status(), false)
      }

      model.bookings.push(ModelBooking { id: model.clients[Int(who)].send(call), owner, plan })
    }
    :change(who, position, berth, keeps_sailing) => {
      was = copy model.bookings[position % model.bookings.size]
      old_sailing = span_of(was.plan.dates).0
      sailing = if keeps_sailing { old_sailing } else { model.today() - 1 + berth.ahead }
      changed = ModelBooking { ..was, plan: model.plan_of(berth, sailing) }
      is_allowed =
        model.may_save(who, changed) and (sailing == old_sailing or sailing >= model.today())
      call = Server.bookings.update(was.id, Edit.of(was.plan, changed.plan))
      expect_reply(model.clients[Int(who)].post_call(call).status(), is_allowed)
      if is_allowed { model.bookings[position % model.bookings.size] = changed }
    }
    :cancel(who, position) => {
      ModelBooking { id, plan, status, .. } = copy model.bookings[position % model.bookings.size]
      is_allowed = who != :ann and status is :open
      call = Server.bookings.cancel(Seen.of(SeenBooking { id, plan }), "No fuel")
      expect_reply(model.clients[Int(who)].post_call(call).status(), is_allowed)
      if is_allowed {
        model.bookings[position % model.bookings.size].status = :cancelled("No fuel")
      }
    }
    :log(who, position, voyage) => model.log_booking(who, position % model.bookings.size, voyage)
  }
}

fn Model.log_booking(edit self, who: Person, position: Int, voyage: Voyage) {
  (booking, report) = (copy @bookings[position], report_of(self, voyage))
  call = Server.trips.log_booking(booking.id, report)
  is_allowed = who == booking.owner
    and booking.status is :open
    and span_of(booking.plan.dates).0 <= @today()
    and voyage.ago > 0
    and not @is_retired(report.gear_id)
  if not is_allowed {
    return expect_reply(@clients[Int(who)].post_call(call).status(), false)
  }

  id = @clients[Int(who)].send(call)
  add_trip(edit self, id, who, report)
  @bookings[position].status = :logged(id)
}

fn Model.stage_of(self, booking: ModelBooking) -> Stage {
  (first, last) = span_of(booking.plan.dates)
  match booking.status {
    :logged(_) => :logged
    :cancelled(_) => :cancelled
    :open if first <= @today() <= last => :at_sea
    :open => if @today() > last { :overdue } else { :booked }
  }
}

fn Model.concerns_about(self, booking: ModelBooking) -> List<Concern> {
  if @is_retired(booking.plan.gear_id) { return [:gear_retired] }
  if @verdict_on(booking) == :not_qualified and not booking.plan.is_training {
    [:not_qualified]
  } else {
    []
  }
}

pub fn compare_bookings(model: Model) {
  admin = model.clients[Int(Person.admin)]
  entries = admin.send(Server.roster.everyone()).entries
  for who in Person.all {
    shown = model.clients[Int(who)].send(Server.schedule.mine()).sorted_by(it => it.id[..])
    expect shown.map(it => (it.id, it.plan, it.status, it.stage, it.verdict))
      == model.bookings
        .filter(it => it.owner == who)
        .sorted_by(it => it.id[..])
        .map(it => (it.id, it.plan, it.status, model.stage_of(it), model.verdict_on(it)))

    at_sea = model.bookings.filter(it => it.owner == who and model.stage_of(it) is :at_sea)
    expect entries.first_where(it => it.id == model.user_ids[Int(who)])?.at_sea_until
      == at_sea.map(it => span_of(it.plan.dates).1).max().map(last => date_of(last))
  }

  open = model.bookings
    .filter(it => it.status is :open)
    .sorted_by(it => (span_of(it.plan.dates).0, it.id[..]))
  needing = open.filter(it => not model.concerns_about(it).is_empty())
  in_order = needing + open.filter(it => model.concerns_about(it).is_empty())
  expect admin.send(Server.board.open()).map(it => (it.summary.id, it.concerns))
    == in_order.map(it => (it.id, model.concerns_about(it)))
  expect admin.send(Server.board.count_needing_attention()) == needing.size

  provisional = open.filter(it => model.verdict_on(it) == :provisional)
  marked = model.logged.filter(trip => {
    trip.status is :waiting
      and provisional.any(it => it.owner == trip.owner and it.plan.gear_id == trip.report.gear_id)
  })

  queue = admin.send(Server.reviews.queue())
  expect Set.of(queue.filter(it => it.has_provisional_booking).map(it => it.summary.id))
    == Set.of(marked.map(it => it.id))
}

fn first_lapse(spans: [(Int, Int)], required: Requirement, from: Int) -> time.Date {
  var lapse = from
  while is_current_by_hand(spans, required, lapse) { lapse += 1 }
  date_of(lapse)
}

fn Model.availability(self, who: Person, kind: Kind, dates: Dates) -> Availability {
  if @clashing(who, dates).min_by(it => span_of(it.dates).0) is some(other) {
    return :clashes_with(other)
  }

  ((sailing, landing), required) = (span_of(dates), @kinds[Int(kind)].requirement)
  (accepted, unsure) = (@spans(who, kind, [:accepted]), @unsure_spans(who, kind))
  verdict = verdict_by_hand(accepted, unsure, required, sailing)
  with_it = accepted + unsure + @unless_rejected_or_withdrawn(who, kind, [(sailing, landing)])
  period = List.filled_by(required.period, ago => landing - ago)
  short = required.days - period.count(it => with_it.any(((first, last)) => first <= it <= last))
  :free(Prospect {
    verdict,
    lapses_without: if verdict is :not_qualified {
      none
    } else {
      first_lapse(accepted + unsure, required, sailing)
    },
    with_trip: if short > 0 {
      :short(short)
    } else {
      :lapses_on(first_lapse(with_it, required, landing))
    },
  })
}

pub fn compare_candidates(model: Model, kind: Kind, ahead: Int) {
  if model.kinds[Int(kind)].is_retired { return }
  dates = Dates {
    sailed: date_of(model.today() + ahead),
    landed: date_of(model.today() + ahead + 1),
  }

  found =
    model.clients[Int(Person.admin)].send(Server.candidates.list(model.gear_ids[Int(kind)], dates))
  expect Map.of(found, it => (it.name, it.availability)) == Map.of(
    Person.all.filter(who => model.is_on_roster(who)),
    who => (who.shown(), model.availability(who, kind, dates)),
  )
}
