// What the server saves, and the rules that it follows. Rows are held in memory, and each change is
// synced to a log on disk before the reply is sent.
part account_rules
part booking_rules
part state_specs
part state_writers
part trip_rules

import calls { Seen }
import time { Date }
import tzdata
import server/members
import server/private_rows { Private }
import server/saved_state
import server/store
import ../share/report { Dates, Report }
import ../share/sailing { may_sail_on }
import ./booking { Booked, Booking, clash }
import ./roles { Role }
import ./saved_gear { SavedGear, Signature }
import ./trip { Action, Event, LoggedTrip, Ticks, Trip, Version }

// A form shows the message that follows `where`.
pub type UserName = Text
  where not it.is_blank() and it.char_count() <= 100, "Enter a name of up to 100 characters."

// Whether the record is as it was, apart from one signed entry if the requirement is new.
pub fn keeps_record(was: SavedGear?, kind: SavedGear, signature: Signature) -> Bool {
  match was {
    none => kind.earlier.is_empty() and kind.signed == signature
    some(same) if same.requirement == kind.requirement =>
      kind.earlier == same.earlier and kind.signed == same.signed
    some(other) => kind.earlier == other.record() and kind.signed == signature
  }
}

// After a kind's first day, no change that the rules allow alters what an earlier day is judged by.
pub proof fn earlier_days_stay(was: SavedGear, kind: SavedGear, signature: Signature, day: Int) {
  spec today = signature.on.day_number()

  require keeps_record(was, kind, signature)
  require if was.record()[0].signed is some(added) { added.on.day_number() < today }
  require day < today

  claim kind.requirements().on_earlier_day(day) == was.requirements().on_earlier_day(day)
}

pub data TripIndexes {
  owner: store.Index<Text>,
  waiting: store.Index<Moment>,   // the trips that wait for a decision, by when they were sent
  unaccepted: store.Index<Text>,  // by owner, with the length of each one's history
}

pub TripIndexes is store.Indexes<Text, Private<Trip>> {
  fn add_keys(edit self, _id: Text, stored: Private<Trip>) {
    @owner.add(stored.owner)
    trip = stored.read_for_index(@waiting)
    if trip.status is :waiting { @waiting.add(trip.sent_at) }
    if trip.status is not :accepted { @unaccepted.add_amount(stored.owner, Size(trip.revision)) }
  }
}

pub data BookingIndexes {
  owner: store.Index<Text>,
  open: store.Index<Text>,  // by owner
  trip: store.Index<Text>,  // those that are logged, by their trip's id
}

pub BookingIndexes is store.Indexes<Text, Private<Booking>> {
  fn add_keys(edit self, _id: Text, stored: Private<Booking>) {
    @owner.add(stored.owner)
    match stored.read_for_index(@open).status {
      :open => @open.add(stored.owner)
      :logged(trip_id) => @trip.add_unique(trip_id)
      :cancelled(_) => {}
    }
  }
}

pub type State {
  // By user id. Show these to others, and not email addresses.
  pub names: store.Table<Text, UserName> = store.Table(),

  // The accounts that no admin has admitted, by user id. Any other account counts as admitted.
  pub unadmitted: store.Table<Text, ()> = store.Table(),

  // Who last sent each invitation, by the id of the account that it made. Those from before this
  // was kept aren't here.
  pub invited_by: store.Table<Text, Text> = store.Table(),

  pub gear: store.Table<Text, SavedGear> = store.Table(),  // by id
  pub time_zone: Text = "UTC",

  // A trip and its history are private to its observer. access.stet lets coordinators in too.
  pub readonly trips: store.Table<Text, Private<Trip>, store.InMemory, TripIndexes> = store.Table(),

  // By trip and revision.
  pub readonly history: store.Table<(Text, Int), Private<Event>> = store.Table(),

  // By id. A booking is private to its observer, as a trip is.
  pub readonly bookings: store.Table<Text, Private<Booking>, store.InMemory, BookingIndexes> =
    store.Table(),
}

pub State is store.Tables

pub fn State.is_admitted(self, user_id: Str) -> Bool { not @unadmitted.has(user_id) }

// The date in the program's time zone.
pub fn State.today(self, now: Moment) -> Date { date_in(@time_zone, now) }

pub fn State.has_come(self, day: Date, now: Moment) -> Bool { day <= @today(now) }

fn date_in(zone_name: Str, now: Moment) -> Date {
  zone = tzdata.load(zone_name) else panic("only a known time zone is saved")
  zone.to_local(now).date
}

// Anyone can join and no trip is deleted, so there's a limit to what one account can save without a
// coordinator's say.
pub const max_unaccepted_entries = 1_000

// How many history entries an observer has, leaving out those of their accepted trips.
pub fn State.unaccepted_entries(self, observer_id: Str) -> Size {
  @trips.sum_by(it => it.unaccepted, observer_id)
}

pub const database = saved_state.Database<State>.new()

// Users sign in with an email address that they've shown is theirs. Their session is in a cookie.
pub const store_options: saved_state.Options = saved_state.Options {
  members: members.Options {
    token_transport: :cookie,
    names: :confirmed_emails,
    // So that an admin who leaves can be removed by another. Any admin can then demote or disable
    // the rest, so say that in your README.
    top_role: Role.admin.rank(),
  },
}

pub State is saved_state.Stored {
  keeps_members = true
  keeps_jobs = true
  staff_role = Role.coordinator.rank()  // The lowest rank for an export that takes `Staff`.

  // This runs after every change, whichever mutation, job or sign-up made it. If a rule is broken,
  // nothing is saved. Each `proved require` has `stet prove` show that no mutation breaks its rule.
  fn rules(before: State, after: State, edit tx: saved_state.Tx) {
    State {
      names: _,
      unadmitted: _,
      invited_by: _,
      gear,
      time_zone,
      trips: _,
      history: _,
      bookings: _,
    } = after

    is_coordinator = tx.role >= Role.coordinator.rank()

    is_same_gear = gear.all_changes(before.gear, (_, _, _) => false)
    kept_requirements =
      tx.keeps_rule("only a coordinator sets a requirement", is_coordinator or is_same_gear)
    proved require kept_requirements

    is_same_zone = time_zone == before.time_zone
    kept_zone =
      tx.keeps_rule("only a coordinator sets the time zone", is_coordinator or is_same_zone)
    proved require kept_zone

    // Without one there's no today, and so no card.
    has_known_zone = is_same_zone or tzdata.load(time_zone) is not none
    kept_known_zone = tx.keeps_rule("the time zone is one that exists", has_known_zone)
    proved require kept_known_zone

    gear_stays = gear.all_changes(before.gear, (_, _, kind) => kind is not none)
    kept_gear = tx.keeps_rule("a kind of gear is never deleted", gear_stays)
    proved require kept_gear

    (user_id, now) = (copy tx.user_id, tx.now)
    is_on_record = gear.all_changes(before.gear, (_, was, kind) => {
      keeps_record(was, kind else return true, Signature { by_id: user_id, on: before.today(now) })
    })

    kept_record = tx.keeps_rule(
      "each new requirement is added to a record that's never rewritten",
      is_on_record,
    )
    proved require kept_record

    check_admissions(before, after, edit tx)
    check_names(before, after, edit tx)
    check_who_changes_trips(before, after, edit tx)
    check_decisions(before, after, edit tx)
    check_reports(before, after, edit tx)
    check_history(before, after, edit tx)
    check_new_entries(before, after, edit tx)
    check_allowances(before, after, edit tx)
    check_who_changes_bookings(before, after, edit tx)
    check_closings(before, after, edit tx)
    check_plans(before, after, edit tx)
  }
}
