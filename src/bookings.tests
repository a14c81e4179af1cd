import tasks
import server/scenarios { TestClient, kill, start, wait }
import ../share/booking { BookingSummary, sample_plan }
import ../share/report { between, day, sample_report }
import ./cards
import ./crew { Crew }
import ./helpers {
  accept_trip, booking_seen_by, call_off, change_booking, id_of, look_at, move_booking, retire,
  set_requirement, waiting, withdraw_trip,
}
import ./logbook
import ./main { play }
import ./people
import ./schedule
import ./trips

with scenarios

test "a clash is refused, naming the other booking, until that's cancelled" {
  play(() => {
    crew = Crew.with_sea_days()
    first = crew.book("ann", "2027-03-10", "2027-03-17")
    for (sailing, landing) in [("2027-03-16", "2027-03-20"), ("2027-03-12", "2027-03-12")] {
      expect crew.book("ann", sailing, landing) fails e
        and e.message == "That clashes with ann's booking on Kestrel, Mar 10, 2027 – Mar 17, 2027."
    }

    _ = crew.book("ann", "2027-03-05", "2027-03-10")
    last = crew.book("ann", "2027-03-17", "2027-03-20")
    expect move_booking(crew.cora, first, "2027-03-10", "2027-03-18") fails e
      and e.message == "That clashes with ann's booking on Kestrel, Mar 17, 2027 – Mar 20, 2027."
    call_off(crew.cora, last)
    move_booking(crew.cora, first, "2027-03-10", "2027-03-18")

    shown = crew.ann.send(Server.schedule.mine())
    expect shown.map(it => (it.plan.dates, it.status, it.verdict)) == [
      (between("2027-03-05", "2027-03-10"), :open, some(:qualified)),
      (between("2027-03-10", "2027-03-18"), :open, some(:qualified)),
      (between("2027-03-17", "2027-03-20"), :cancelled("No fuel"), none),
    ]
    kill()
    start([])
    expect crew.ann.send(Server.schedule.mine()) == shown
  })
}

test "a clash gives one date for a booking of one day, and otherwise both with their years" {
  play(() => {
    crew = Crew.with_sea_days()
    _ = crew.book("di", "2027-09-09", "2027-09-09", is_training: true)
    _ = crew.book("di", "2027-12-28", "2028-01-03", is_training: true)
    expect crew.book("di", "2027-09-08", "2027-09-10", is_training: true) fails e
      and e.message == "That clashes with di's booking on Kestrel, Sep 9, 2027."
    expect crew.book("di", "2028-01-01", "2028-01-05", is_training: true) fails e
      and e.message == "That clashes with di's booking on Kestrel, Dec 28, 2027 – Jan 3, 2028."
  })
}

test "a booking sails from today to 730 days ahead, and keeps a sailing day that has passed" {
  play(() => {
    crew = Crew.with_sea_days()
    _ = crew.book("ann", "2029-02-28", "2029-03-05", is_training: true)
    for sailing in ["2029-03-01", "2027-02-28"] {
      expect crew.book("bo", sailing, sailing, is_training: true) fails e
        and e.field == "dates.sailed"
    }

    id = crew.book("ann", "2027-03-01", "2027-03-06")
    wait(72h)
    move_booking(crew.cora, id, "2027-03-01", "2027-03-02")
    expect move_booking(crew.cora, id, "2027-03-03", "2027-03-06") fails e
      and e.field == "dates.sailed"
    move_booking(crew.cora, id, "2027-03-04", "2027-03-06")
  })
}

test "when two coordinators book someone at once, exactly one succeeds" {
  play(() => {
    crew = Crew.with_sea_days()
    plan = sample_plan(crew.trawl, "2027-03-02", "2027-03-06")
    (racing, call) = ([crew.cora, crew.admin], Server.bookings.add(id_of(crew.admin, "bo"), plan))
    simulate(only: [], () => {
      statuses = tasks.map_index(2, i => racing[i].post_call(call).status())
      expect statuses.sorted() == [200, 400] and crew.bo.send(Server.schedule.mine()).size == 1
    })
  })
}

test "someone who isn't qualified is booked only for training, and no booking is a sea day" {
  play(() => {
    crew = Crew.with_sea_days()
    card = crew.di.send(Server.cards.one(none))
    expect crew.book("di", "2027-03-02", "2027-03-06") fails e and e.field == "is_training"
    first = crew.book("di", "2027-03-02", "2027-03-06", is_training: true)
    second = crew.book("di", "2027-03-06", "2027-03-10", is_training: true)
    expect crew.book("di", "2027-03-20", "2027-03-25") fails e and e.field == "is_training"
    move_booking(crew.cora, second, "2027-03-06", "2027-03-11")
    third = crew.book("di", "2027-03-20", "2027-03-25")
    expect booking_seen_by(crew.di, third).verdict == :provisional
    expect crew.di.send(Server.cards.one(none)) == card
    expect card.qualifications[0].standing is :unearned(_)
      and card.qualifications[0].days_counted == 0

    call_off(crew.cora, first)
    expect booking_seen_by(crew.di, third).verdict == :not_qualified
  })
}

test "a booking that's moved isn't qualified by the days that it had" {
  play(() => {
    crew = Crew.with_sea_days()
    id = crew.book("di", "2027-03-02", "2027-03-15", is_training: true)
    later = sample_plan(crew.trawl, "2027-03-20", "2027-03-25")
    expect change_booking(crew.cora, id, plan => { plan = later }) fails e
      and e.field == "is_training"
  })
}

test "a booking is judged by what its sailing day required" {
  play(() => {
    crew = Crew.with_sea_days()
    (sailed, later) =
      (crew.book("ann", "2027-03-02", "2027-03-06"), crew.book("bo", "2027-03-10", "2027-03-17"))
    wait(48h)
    set_requirement(crew.cora, crew.trawl, 15)
    shown = [sailed, later].map(id => booking_seen_by(crew.cora, id))
    expect shown.map(it => (it.stage, it.verdict))
      == [(:at_sea, some(:qualified)), (:booked, some(:not_qualified))]
    move_booking(crew.cora, sailed, "2027-03-02", "2027-03-07")
    expect change_booking(crew.cora, later, plan => { plan.port = "Homer" }) fails e
      and e.field == "is_training"

    wait(96h)
    expect booking_seen_by(crew.cora, sailed).stage is :at_sea
    wait(24h)
    expect booking_seen_by(crew.cora, sailed).stage is :overdue
  })
}

test "only someone on the roster is booked, and only with gear that's in use" {
  play(() => {
    (crew, _) = (Crew.with_sea_days(), waiting("wes"))
    (bos, anns) =
      (crew.book("bo", "2027-03-02", "2027-03-06"), crew.book("ann", "2027-03-02", "2027-03-06"))
    crew.cora.send(Server.people.set_disabled(id_of(crew.admin, "bo"), true))
    crew.admin.send(Server.people.invite("Eve", "eve@example.com", :observer))
    for name in ["bo", "wes", "eve", "cora"] {
      expect crew.book(name, "2027-04-01", "2027-04-05", is_training: true) fails e
        and e.message == "Only someone who is on the roster can be booked."
    }

    expect move_booking(crew.cora, bos, "2027-03-02", "2027-03-07") fails e and e.kind is :forbidden

    retire(crew.cora, crew.trawl)
    expect crew.book("ann", "2027-04-01", "2027-04-05", is_training: true) fails e
      and e.field == "gear_id"
    expect move_booking(crew.cora, anns, "2027-03-02", "2027-03-07") fails e
      and e.field == "gear_id"
    for id in [bos, anns] { call_off(crew.cora, id) }
  })
}

test "an observer makes, changes and cancels no booking, and sees nobody else's" {
  play(() => {
    crew = Crew.with_sea_days()
    id = crew.book("ann", "2027-03-01", "2027-03-01")
    expect booking_seen_by(crew.bo, id) fails e and e.kind is :not_found
    expect crew.bo.send(Server.schedule.mine()) == []
    expect move_booking(crew.ann, id, "2027-03-01", "2027-03-02") fails e and e.kind is :forbidden
    expect call_off(crew.ann, id) fails e and e.kind is :forbidden
    plan = sample_plan(crew.trawl, "2027-03-10", "2027-03-17")
    expect crew.ann.send(Server.bookings.add(id_of(crew.admin, "ann"), plan)) fails e
      and e.kind is :forbidden
  })
}

test "a booking isn't changed or cancelled from a screen that's out of date, or once it's cancelled" {
  play(() => {
    crew = Crew.with_sea_days()
    id = crew.book("ann", "2027-03-10", "2027-03-17")
    plan = booking_seen_by(crew.cora, id).plan
    move_booking(crew.admin, id, "2027-03-11", "2027-03-17")
    cancelling = Server.bookings.cancel(Seen.of(SeenBooking { id, plan }), "No fuel")
    expect crew.cora.send(cancelling) fails e and e.code == "changed_elsewhere"
    changing = Server.bookings.update(id, Edit.of(plan, Plan { ..plan, port: "Homer" }))
    expect crew.cora.send(changing) fails e and e.code == "changed_elsewhere"

    call_off(crew.cora, id)
    expect call_off(crew.cora, id) fails e and e.message == "This booking has been cancelled."
    expect move_booking(crew.cora, id, "2027-03-10", "2027-03-17") fails e and e.kind is :forbidden
  })
}

// ## Logging

test "a booking is logged from its sailing day, by a trip's rules, and is then closed for good" {
  play(() => {
    crew = Crew.with_sea_days()
    id = crew.book("bo", "2027-03-10", "2027-03-17")
    logging = Server.trips.log_booking(id, sample_report(crew.trawl, "2027-03-08", "2027-03-09"))
    wait(24h * 8)
    expect crew.bo.send(logging) fails e
      and e.message == "A booking can't be logged before it sails."

    wait(24h * 6)
    expect crew.bo.send(Server.cards.one(none)).qualifications[0].standing is :lapsed(lapsed_on, _)
      and lapsed_on == day("2027-03-12")
    as_booked = sample_report(crew.trawl, "2027-03-10", "2027-03-17")
    expect crew.bo.send(Server.trips.log_booking(id, as_booked)) fails e
      and e.field == "dates.landed"
    expect booking_seen_by(crew.bo, id).status is :open

    corrected = sample_report(crew.trawl, "2027-03-10", "2027-03-15")
    trip_id = crew.bo.send(Server.trips.log_booking(id, corrected))
    expect look_at(crew.bo, trip_id).summary.status is :waiting
    next = crew.book("bo", "2027-03-16", "2027-03-20")
    expect booking_seen_by(crew.bo, next).verdict == :provisional
    accept_trip(crew.cora, trip_id)
    expect crew.bo.send(Server.cards.one(none)).qualifications[0].standing
      == :current(day("2027-03-18"))

    for is_withdrawn in [false, true] {
      if is_withdrawn { withdraw_trip(crew.bo, trip_id) }

      closed = "This booking has already been logged."
      expect move_booking(crew.cora, id, "2027-03-10", "2027-03-15") fails e and e.message == closed
      expect call_off(crew.cora, id) fails e and e.message == closed
      expect crew.bo.send(logging) fails e and e.message == closed
      expect booking_seen_by(crew.bo, id).status == :logged(trip_id)
    }
  })
}

test "only its observer logs a booking, and from two tabs at once that makes one trip" {
  play(() => {
    crew = Crew.with_sea_days()
    id = crew.book("ann", "2027-03-01", "2027-03-01")
    logging = Server.trips.log_booking(id, sample_report(crew.trawl, "2027-03-01", "2027-03-01"))
    expect crew.bo.send(logging) fails e and e.kind is :not_found
    expect crew.cora.send(logging) fails e and e.kind is :forbidden
    simulate(only: [], () => {
      expect tasks.map_index(2, _ => crew.ann.post_call(logging).status()).sorted() == [200, 403]
      expect crew.ann.send(Server.logbook.list(none)).size == 2
    })
  })
}

test "when logging races a cancellation, there's a trip exactly if the booking is logged" {
  play(() => {
    crew = Crew.with_sea_days()
    id = crew.book("ann", "2027-03-01", "2027-03-01")
    seen = Seen.of(SeenBooking { id, plan: booking_seen_by(crew.cora, id).plan })
    logging = Server.trips.log_booking(id, sample_report(crew.trawl, "2027-03-01", "2027-03-01"))
    logger = each(0, 1)
    simulate(only: [], () => {
      statuses = tasks.map_index(2, i => {
        if i == logger { return crew.ann.post_call(logging).status() }
        crew.cora.post_call(Server.bookings.cancel(seen, "No fuel")).status()
      })

      is_logged = statuses[logger] == 200
      expect statuses.sorted() == [200, 403]
      expect booking_seen_by(crew.ann, id).stage == if is_logged { :logged } else { :cancelled }
      expect crew.ann.send(Server.logbook.list(none)).size == 1 + Int(is_logged)
    })
  })
}

test "a crash or a failing disk never parts a logged booking from its trip" {
  play(() => {
    crew = Crew.with_sea_days()
    id = crew.book("di", "2027-03-01", "2027-03-01", is_training: true)
    logging = Server.trips.log_booking(id, sample_report(crew.trawl, "2027-03-01", "2027-03-01"))
    _ = simulate(() => crew.di.post_call(logging))
    _ = crew.di.post_call(logging)
    kill()
    start([])
    [trip] = crew.di.send(Server.logbook.list(none)) else panic("there's exactly one trip")
    expect booking_seen_by(crew.di, id).status == :logged(trip.id)
  })
}
