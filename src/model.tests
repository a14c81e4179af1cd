// Has several people take generated steps on the real server and in a plain model of NOTES.md. A
// step has to succeed exactly when the model allows it, which the proved rules don't say. The
// model is in the four model_ files beside this one.
import server/scenarios { kill, start, wait }
import ../share/requirement { Requirement }
import ./gear { Gear }
import ./main { play }
import ./model_bookings {
  Berth, BookingStep, compare_bookings, compare_candidates, take_booking_step,
}
import ./model_cards { compare_forecasts, compare_records, compare_standings, set_gear, set_zone }
import ./model_state { Few, Kind, Model, Person, Zone }
import ./model_trips {
  Settlement, Tick, Voyage, accept_together, compare_trips, correct_trip, log_trip, settle_trip,
}

type FewTicks = List<Tick> where it.size <= 4

type Step =
  | booking(BookingStep)
  | log(Person, Voyage)
  | correct(Person, trip: Few, Voyage?)  // With no voyage, it's sent as it was.
  | settle(Person, trip: Few, Settlement, is_stale: Bool)
  | accept_together(Person, Tick, others: FewTicks)
  | set_gear(Person, Kind, days: Few, slack: Few, is_retired: Bool)
  | set_zone(Person, Zone)
  | pass_time
  | crash

type Steps = List<Step> where it.size <= 16

fn Model.take_step(edit self, step: Step) {
  match step {
    :booking(booking_step) => take_booking_step(edit self, booking_step)
    :log(who, voyage) => log_trip(edit self, who, voyage)
    :correct(who, trip, voyage) => correct_trip(edit self, who, trip % @logged.size, voyage)
    :settle(who, trip, how, is_stale) =>
      settle_trip(edit self, who, trip % @logged.size, how, is_stale)
    :accept_together(who, first, others) => accept_together(edit self, who, [first] + others)
    :set_gear(who, kind, days, slack, is_retired) => {
      requirement = Requirement { days: days + 1, period: days + 1 + slack }
      set_gear(edit self, who, kind, Gear { name: kind.name, requirement, is_retired })
    }
    :set_zone(who, zone) => set_zone(edit self, who, zone)
    :pass_time => {
      wait(25h)
      @hour += 25
    }
    :crash => {
      kill()
      start([])
    }
  }
}

// Every run starts with a trip that's accepted for Ann and for Cora, one that's waiting, and a
// booking.
const opening: List<Step> = [
  :log(:ann, Voyage { kind: :trawl, ago: 1, nights: 1 }),
  :log(:cora, Voyage { kind: :pots, ago: 2, nights: 2 }),
  :log(:ann, Voyage { kind: :trawl, ago: 2, nights: 2 }),
  :settle(:cora, 0, :accept, false),
  :settle(:admin, 1, :accept, false),
  :booking(:book(:cora, :ann, Berth { kind: :trawl, ahead: 1, nights: 1, is_training: false })),
]

fn run_both(steps: [Step]) {
  play(() => {
    var model = Model()
    for step in opening { model.take_step(step) }
    for step in steps {
      model.take_step(step)
      compare_trips(model)
      compare_standings(model)
      compare_records(model)
      compare_bookings(model)
      for kind in Kind.all {
        compare_forecasts(model, kind)
        for ahead in 0..=1 { compare_candidates(model, kind, ahead) }
      }
    }
  })
}

test "the server agrees with a plain model" (steps: Steps) with scenarios {
  set_time_limit(5m)
  run_both(steps)
}

type MixedSteps = List<(BookingStep, Step?)> where it.size <= 10

test "the server agrees with the model when most steps are about bookings" (steps: MixedSteps)
    with scenarios {
  set_time_limit(5m)
  run_both(steps.flat_map(((first, second)) => [Step.booking(first), second else :pass_time]))
}

test "each person tries each change on a booking in each status" with scenarios {
  set_time_limit(5m)
  voyage = Voyage { kind: :trawl, ago: 1, nights: 0 }
  first = each(Step.pass_time, Step.booking(:cancel(:cora, 0)), Step.booking(:log(:ann, 0, voyage)))
  who = each(Person.ann, Person.cora)
  second: BookingStep = each(
    :change(who, 0, Berth { kind: :pots, ahead: 0, nights: 3, is_training: true }, true),
    :cancel(who, 0),
    :log(who, 0, voyage),
  )
  run_both([first, :booking(second)])
}

test "each person tries each change on a trip in each status" with scenarios {
  set_time_limit(5m)
  first: Step = each(
    :correct(:ann, 2, none),
    :settle(:cora, 2, :accept, false),
    :settle(:cora, 2, :reject, false),
    :settle(:ann, 2, :withdraw, false),
  )
  who = each(Person.ann, Person.admin)
  second: Step = each(
    :correct(who, 2, none),
    :correct(who, 2, Voyage { kind: :pots, ago: 1, nights: 0 }),
    :settle(who, 2, :accept, false),
    :settle(who, 2, :reject, false),
    :settle(who, 2, :withdraw, false),
    :accept_together(who, Tick { trip: 2 }, [Tick { trip: 1 }, Tick { trip: 2 }]),
  )
  run_both([first, second])
}

test "whatever has happened to a trip, it's only accepted together as it was logged"
    with scenarios {
  set_time_limit(5m)
  first: Step = each(
    :correct(:ann, 2, none),
    :correct(:ann, 2, Voyage { kind: :pots, ago: 1, nights: 0 }),
    :settle(:cora, 2, :accept, false),
    :settle(:cora, 2, :reject, false),
    :settle(:ann, 2, :withdraw, false),
  )
  sent_as = each(none, some(Voyage { kind: :trawl, ago: 2, nights: 2 }))
  run_both([first, :correct(:ann, 2, sent_as), :accept_together(:admin, Tick { trip: 2 }, [])])
}

// Ann's first booking is for March 1 and 2, and she needs March 2 for one on March 3.
test "whatever becomes of a trip on booked days, the other bookings agree with the model"
    with scenarios {
  set_time_limit(5m)
  voyage = Voyage { kind: each(Kind.trawl, Kind.pots), ago: 1, nights: 0 }
  settling: Step = each(:settle(:cora, 3, :reject, false), :settle(:ann, 3, :withdraw, false))
  run_both([
    :settle(:cora, 2, :reject, false),
    :booking(:book(:cora, :ann, Berth { kind: :trawl, ahead: 3, nights: 1, is_training: false })),
    :pass_time,
    :log(:ann, voyage),
    settling,
    :log(:ann, voyage),
    :booking(:cancel(:cora, 0)),
  ])
}

// At 10:00 UTC, the date in Kiritimati is a day after UTC's, and in Pago Pago it's a day before.
test "everything follows the time zone, even when today is put back two days" with scenarios {
  (to_today, to_tomorrow) =
    (Voyage { kind: :pots, ago: 1, nights: 2 }, Voyage { kind: :pots, ago: 0, nights: 2 })
  run_both([
    :pass_time,
    :set_zone(:cora, :east),
    :log(:ann, to_today),
    :settle(:cora, 3, :accept, false),
    :set_zone(:cora, :west),
    :log(:ann, to_tomorrow),
    :settle(:cora, 3, :reject, false),
    :settle(:admin, 3, :accept, false),
    :set_gear(:cora, :trawl, 1, 1, true),
    :pass_time,
  ])
}

// Cora has 3 accepted days with Pots, which needs 3 in 5 at first.
test "two changes of requirement, on any days and in either order, agree with the model"
    with scenarios {
  set_time_limit(5m)
  (stricter, looser) =
    (Step.set_gear(:cora, :pots, 3, 1, false), Step.set_gear(:admin, :pots, 0, 0, false))
  (first, second) = each((stricter, looser), (looser, stricter))
  before_first = each(Step.crash, Step.pass_time, Step.set_zone(:cora, :west))
  between = each(Step.crash, Step.pass_time, Step.set_zone(:admin, :west))
  run_both([before_first, first, between, second, :pass_time])
}
