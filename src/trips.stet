// What an observer does to their own trips: log one, edit it, and withdraw it.
import calls { Edit, Seen }
import server/backend { Tx, User }
import ../share/booking { Booking, SavedBooking }
import ../share/report { CatchLine, Report }
import ./access
import ./gear
import ./names
import ./state { State, max_unaccepted_entries }
import ./trip { Version }

export mutation log(user: User, edit db: State, edit tx: Tx, report: Report) -> Text {
  access.check_admitted(db, user)
  add_checked_trip(edit db, edit tx, report)
}

// Logs a trip, and closes the booking for it. The report may differ from what was booked.
export mutation log_booking(
  user: User,
  edit db: State,
  edit tx: Tx,
  booking_id: Text,
  report: Report,
) -> Text {
  saved = access.open_booking(db, user, booking_id)
  if access.refusal_to_log(user, saved, db.today(tx.now)) is some(reason) {
    fail calls.forbidden(reason)
  }

  id = add_checked_trip(edit db, edit tx, report)
  db.save_booking(SavedBooking {
    ..saved,
    booking: Booking { ..saved.booking, status: :logged(id) },
  })

  id
}

fn add_checked_trip(edit db: State, edit tx: Tx, report: Report) -> Text {
  gear.check_in_use(db, report.gear_id, :trip)
  check_landing(db, report, tx.now)
  check_catch(report.catch_lines)
  id = tx.new_id()
  db.add_trip(tx, id, report)
  check_allowance(db, tx.user_id)
  id
}

// This also sends a rejected or a withdrawn trip again, whether or not anything in it has changed.
export mutation update(
  user: User,
  edit db: State,
  edit tx: Tx,
  id: Text,
  change: Edit<Report>,
) -> Report {
  logged = access.trip_to_change(db, user, id, :update)
  saved = logged.trip
  report = change.over(saved.report)
  if report == saved.report and saved.status is :waiting | :accepted { return report }

  // A trip may keep a kind of gear that has been retired since it was logged.
  if report.gear_id != saved.report.gear_id { gear.check_in_use(db, report.gear_id, :trip) }
  check_landing(db, report, tx.now)

  // It may also keep two species that look alike, which an earlier release allowed.
  if report.catch_lines != saved.report.catch_lines { check_catch(report.catch_lines) }
  db.change_trip(tx, logged, :edited(report))
  check_allowance(db, logged.observer_id)
  report
}

export mutation withdraw(user: User, edit db: State, edit tx: Tx, seen: Seen<Version>) {
  logged = access.trip_to_change(db, user, seen.value.id, :withdraw)
  seen.check_unchanged(Version(logged))
  db.change_trip(tx, logged, :withdrew)
}

// This is given the State with the trip already in it. If it fails, none of that is saved.
fn check_allowance(db: State, observer_id: Str) {
  claim succeeds == (db.unaccepted_entries(observer_id) <= max_unaccepted_entries)

  if db.unaccepted_entries(observer_id) > max_unaccepted_entries {
    fail calls.forbidden("You can send more once a coordinator has accepted some of your trips.")
  }
}

fn check_landing(db: State, report: Report, now: Moment) {
  claim if succeeds { db.has_come(report.dates.landed, now) }

  if not db.has_come(report.dates.landed, now) {
    fail calls.invalid(
      "That day hasn't come yet. Log the trip once you've landed.",
      field: "dates.landed",
    )
  }
}

fn check_catch(lines: [CatchLine]) {
  var species = Set<Text>(), ids = Set<Int>()
  for i, line in lines {
    name = names.key_of(line.species)
    if species.has(name) or ids.has(line.id) {
      fail calls.invalid("This is already in the list.", field: "catch_lines[{i}].species")
    }

    species.add(name)
    ids.add(line.id)
  }
}
