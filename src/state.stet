// The server's tables. Rows are held in memory, and each change is synced to a log on disk before
// the reply is sent. Every change has to pass `State.rules`, whose rules are all in the four parts
// that end in _rules.
part account_rules
part booking_rules
part gear_rules
part state_specs
part state_writers
part trip_rules

import calls { Seen }
import time { Date }
import tzdata
import server/members
import server/private_rows { Private }
import server/saved_state
import server/store
import ../share/booking { Booking, SavedBooking, clash }
import ../share/report { Dates, Report }
import ../share/sailing { may_sail_on }
import ./roles { Role }
import ./saved_gear { SavedGear, Signature }
import ./trip { Action, Event, LoggedTrip, Ticks, Trip, Version }

// A form shows the message that follows `where`.
pub type UserName = Text
  where not it.is_blank() and it.char_count() <= 100, "Enter a name of up to 100 characters."

pub data TripIndexes {
  owner: store.Index<Text>,
  waiting: store.Index<Moment>,   // the trips that wait for a decision, by when they were sent
  unaccepted: store.Index<Text>,  // by owner, with the length of each one's history
}

pub TripIndexes is store.Indexes<Text, Private<Trip>> {
  fn add_keys(edit self, _id: Text, stored: Private<Trip>) {
    @owner.add(stored.owner)
    trip = stored.read_for_index(@waiting)
    if trip.status is :waiting { @waiting.add(trip.sent_at) }
    if trip.status is not :accepted { @unaccepted.add_amount(stored.owner, Size(trip.revision)) }
  }
}

pub data BookingIndexes {
  owner: store.Index<Text>,
  open: store.Index<Text>,  // by owner
  trip: store.Index<Text>,  // those that are logged, by their trip's id
}

pub BookingIndexes is store.Indexes<Text, Private<Booking>> {
  fn add_keys(edit self, _id: Text, stored: Private<Booking>) {
    @owner.add(stored.owner)
    match stored.read_for_index(@open).status {
      :open => @open.add(stored.owner)
      :logged(trip_id) => @trip.add_unique(trip_id)
      :cancelled(_) => {}
    }
  }
}

pub type State {
  // By user id. Show these to others, and not email addresses.
  pub names: store.Table<Text, UserName> = store.Table(),

  // The accounts that no admin has admitted, by user id. Any other account counts as admitted.
  pub unadmitted: store.Table<Text, ()> = store.Table(),

  // Who last sent each invitation, by the id of the account that it made. Those from before this
  // was kept aren't here.
  pub invited_by: store.Table<Text, Text> = store.Table(),

  pub gear: store.Table<Text, SavedGear> = store.Table(),  // by id
  pub time_zone: Text = "UTC",

  // A trip and its history are private to its observer. access.stet lets coordinators in too.
  pub readonly trips: store.Table<Text, Private<Trip>, store.InMemory, TripIndexes> = store.Table(),

  // By trip and revision.
  pub readonly history: store.Table<(Text, Int), Private<Event>> = store.Table(),

  // By id. A booking is private to its observer, as a trip is.
  pub readonly bookings: store.Table<Text, Private<Booking>, store.InMemory, BookingIndexes> =
    store.Table(),
}

pub State is store.Tables

pub fn State.is_admitted(self, user_id: Str) -> Bool { not @unadmitted.has(user_id) }

// The date in the program's time zone.
pub fn State.today(self, now: Moment) -> Date { date_in(@time_zone, now) }

pub fn State.has_come(self, day: Date, now: Moment) -> Bool { day <= @today(now) }

fn date_in(zone_name: Str, now: Moment) -> Date {
  zone = tzdata.load(zone_name) else panic("only a known time zone is saved")
  zone.to_local(now).date
}

// Anyone can join and no trip is deleted, so there's a limit to what one account can save without a
// coordinator's say.
pub const max_unaccepted_entries = 1_000

// How many history entries an observer has, leaving out those of their accepted trips.
pub fn State.unaccepted_entries(self, observer_id: Str) -> Size {
  @trips.sum_by(it => it.unaccepted, observer_id)
}

// Looks inside anyone's private row. A claim in main.stet lets no code but the rules call this.
fn contents_of<T: Copy>(stored: Private<T>) -> T {
  stored.read(private_rows.read_as(stored.owner)) else panic("its owner can read a row")
}

pub const database = saved_state.Database<State>.new()

// Users sign in with an email address that they've shown is theirs. Their session is in a cookie.
pub const store_options: saved_state.Options = saved_state.Options {
  members: members.Options {
    token_transport: :cookie,
    names: :confirmed_emails,
    // So that an admin who leaves can be removed by another. Any admin can then demote or disable
    // the rest, so say that in your README.
    top_role: Role.admin.rank(),
  },
}

pub State is saved_state.Stored {
  keeps_members = true
  keeps_jobs = true
  staff_role = Role.coordinator.rank()  // The lowest rank for an export that takes `Staff`.

  // This runs after every change, whichever mutation, job or sign-up made it. If a rule is broken,
  // nothing is saved. Each `proved require` has `stet prove` show that no mutation breaks its rule.
  fn rules(before: State, after: State, edit tx: saved_state.Tx) {
    // A new table won't compile until it's listed here, as a reminder to give it rules.
    State {
      names: _,
      unadmitted: _,
      invited_by: _,
      gear: _,
      time_zone: _,
      trips: _,
      history: _,
      bookings: _,
    } = after

    check_gear(before, after, edit tx)
    check_time_zone(before, after, edit tx)
    check_admissions(before, after, edit tx)
    check_names(before, after, edit tx)
    check_decisions(before, after, edit tx)
    check_who_changes_trips(before, after, edit tx)
    check_reports(before, after, edit tx)
    check_history(before, after, edit tx)
    check_new_entries(before, after, edit tx)
    check_allowances(before, after, edit tx)
    check_who_changes_bookings(before, after, edit tx)
    check_closings(before, after, edit tx)
    check_plans(before, after, edit tx)

    // A function passes its helpers' `proved require` lines on to its callers, here the mutations,
    // only if it has such a line itself.
    proved require true
  }
}
