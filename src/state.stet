// What the server saves, and the rules that it follows. Rows are held in memory, and each change is
// synced to a log on disk before the reply is sent.
part account_rules
part booking_rules
part trip_rules

import calls { Seen }
import time { Date }
import tzdata
import server/members
import server/private_rows { Private }
import server/saved_state
import server/store
import ../share/report { Dates, Report }
import ../share/requirement { Requirement }
import ../share/requirements { Requirements, Setting }
import ../share/sailing { may_sail_on }
import ./booking { Booked, Booking, clash }
import ./roles { Role }
import ./trip { Action, Event, LoggedTrip, Ticks, Trip, Version }

// A form shows the message that follows each `where`.
pub type UserName = Text
  where not it.is_blank() and it.char_count() <= 100, "Enter a name of up to 100 characters."

pub type GearName = Text
  where not it.is_blank() and it.char_count() <= 40, "Enter a name of up to 40 characters."

// Who set a requirement, and the program's date when they did.
pub data Signature { by_id: Text, on: Date }

// A requirement from before the record was kept has no signature.
pub data SavedRequirement { requirement: Requirement, signed: Signature? }

pub data SavedGear {
  name: GearName,
  requirement: Requirement,
  is_retired: Bool = false,
  signed: Signature? = none,
  earlier: List<SavedRequirement> = [],
}

// Every requirement that it has had, in the order that they were set.
pub fn SavedGear.record(self) -> List<SavedRequirement> {
  claim result.size == @earlier.size + 1 and result[..@earlier.size] == @earlier
  claim result.last()?.requirement == @requirement and result.last()?.signed == @signed

  @earlier + [SavedRequirement { requirement: @requirement, signed: @signed }]
}

pub fn SavedGear.requirements(self) -> Requirements {
  settings =
    @record().map(it => Setting { requirement: it.requirement, set_on: it.signed?.on.day_number() })
  Requirements { settings }
}

// Whether the record is as it was, apart from one signed entry if the requirement is new.
pub fn keeps_record(was: SavedGear?, kind: SavedGear, signature: Signature) -> Bool {
  match was {
    none => kind.earlier.is_empty() and kind.signed == signature
    some(same) if same.requirement == kind.requirement =>
      kind.earlier == same.earlier and kind.signed == same.signed
    some(other) => kind.earlier == other.record() and kind.signed == signature
  }
}

// After a kind's first day, no change that the rules allow alters what an earlier day is judged by.
pub proof fn earlier_days_stay(was: SavedGear, kind: SavedGear, signature: Signature, day: Int) {
  spec today = signature.on.day_number()

  require keeps_record(was, kind, signature)
  require if was.record()[0].signed is some(added) { added.on.day_number() < today }
  require day < today

  claim kind.requirements().on_earlier_day(day) == was.requirements().on_earlier_day(day)
}

pub data TripIndexes {
  owner: store.Index<Text>,
  waiting: store.Index<Moment>,   // the trips that wait for a decision, by when they were sent
  unaccepted: store.Index<Text>,  // by owner, with the length of each one's history
}

pub TripIndexes is store.Indexes<Text, Private<Trip>> {
  fn add_keys(edit self, _id: Text, stored: Private<Trip>) {
    @owner.add(stored.owner)
    trip = stored.read_for_index(@waiting)
    if trip.status is :waiting { @waiting.add(trip.sent_at) }
    if trip.status is not :accepted { @unaccepted.add_amount(stored.owner, Size(trip.revision)) }
  }
}

pub data BookingIndexes {
  owner: store.Index<Text>,
  open: store.Index<Text>,  // by owner
  trip: store.Index<Text>,  // those that are logged, by their trip's id
}

pub BookingIndexes is store.Indexes<Text, Private<Booking>> {
  fn add_keys(edit self, _id: Text, stored: Private<Booking>) {
    @owner.add(stored.owner)
    match stored.read_for_index(@open).status {
      :open => @open.add(stored.owner)
      :logged(trip_id) => @trip.add_unique(trip_id)
      :cancelled(_) => {}
    }
  }
}

pub type State {
  // By user id. Show these to others, and not email addresses.
  pub names: store.Table<Text, UserName> = store.Table(),

  // The accounts that no admin has admitted, by user id. Any other account counts as admitted.
  pub unadmitted: store.Table<Text, ()> = store.Table(),

  // Who last sent each invitation, by the id of the account that it made. Those from before this
  // was kept aren't here.
  pub invited_by: store.Table<Text, Text> = store.Table(),

  pub gear: store.Table<Text, SavedGear> = store.Table(),  // by id
  pub time_zone: Text = "UTC",

  // A trip and its history are private to its observer. access.stet lets coordinators in too.
  pub readonly trips: store.Table<Text, Private<Trip>, store.InMemory, TripIndexes> = store.Table(),

  // By trip and revision.
  pub readonly history: store.Table<(Text, Int), Private<Event>> = store.Table(),

  // By id. A booking is private to its observer, as a trip is.
  pub readonly bookings: store.Table<Text, Private<Booking>, store.InMemory, BookingIndexes> =
    store.Table(),
}

pub State is store.Tables

pub fn State.is_admitted(self, user_id: Str) -> Bool { not @unadmitted.has(user_id) }

pub fn State.add_waiting(edit self, user_id: Str, name: UserName) {
  @names.insert(user_id, name)
  @unadmitted.insert(user_id, ())
}

pub fn State.admit(edit self, user_id: Str, name: UserName) {
  @names.put(user_id, name)
  @unadmitted.remove(user_id)
}

// The date in the program's time zone.
pub fn State.today(self, now: Moment) -> Date { date_in(@time_zone, now) }

pub fn State.has_come(self, day: Date, now: Moment) -> Bool { day <= @today(now) }

fn date_in(zone_name: Str, now: Moment) -> Date {
  zone = tzdata.load(zone_name) else panic("only a known time zone is saved")
  zone.to_local(now).date
}

// Anyone can join and no trip is deleted, so there's a limit to what one account can save without a
// coordinator's say.
pub const max_unaccepted_entries = 1_000

// How many history entries an observer has, leaving out those of their accepted trips.
pub fn State.unaccepted_entries(self, observer_id: Str) -> Size {
  @trips.sum_by(it => it.unaccepted, observer_id)
}

pub fn State.add_trip(edit self, tx: saved_state.Tx, id: Str, report: Report) {
  @trips.insert(id, Private(tx.user_id, Trip { report, sent_at: tx.now }))
  @history.insert((id, 1), Private(tx.user_id, event_for(tx, :logged(report))))
}

// What a coordinator had in front of them when they decided.
pub type Look = opened(Seen<Version>) | ticked(Seen<Ticks>)

// Saves a trip's next revision, and the action that led to it.
pub fn State.change_trip(
  edit self,
  tx: saved_state.Tx,
  logged: LoggedTrip,
  action: Action,
  look: Look? = none,
) {
  // The rules' proofs know only these claims about it, which keeps them short.
  spec entry_key = (logged.id, logged.trip.revision + 1)
  claim identical(self, State { ..old self, trips: @trips, history: @history })
  claim @trips.differs_only_at(old @trips, logged.id)
  claim @trips.row(logged.id) is some(stored)
    and stored.owner == logged.observer_id
    and follows(opened(stored), logged.trip, action)
  claim @history.differs_only_at(old @history, entry_key) and (old @history).row(entry_key) is none
  claim @history.row(entry_key) is some(entry)
    and entry.owner == logged.observer_id
    and identical(opened(entry).action, action)
    and opened(entry).by_id == tx.user_id
    and opened(entry).at == tx.now

  // Whichever mutation makes a decision, it's about the revision that the coordinator saw. A tick
  // only accepts a trip, and only one that's waiting and has had no change since it was logged.
  proved require if action is :accepted(_) | :rejected(_) {
    match look {
      some(:opened(seen)) =>
        seen.value.id == logged.id and seen.value.revision == logged.trip.revision
      some(:ticked(seen)) => action is :accepted(_)
        and logged.trip.status is :waiting
        and logged.trip.revision == 1
        and any tick in seen.value {
          tick.id == logged.id and tick.revision == logged.trip.revision
        }
      none => false
    }
  }

  trip = logged.trip.after(action, tx.now)
  @trips.put(logged.id, Private(logged.observer_id, trip))
  @history.insert((logged.id, trip.revision), Private(logged.observer_id, event_for(tx, action)))
}

spec fn follows(trip: Trip, was: Trip, action: Action) -> Bool {
  trip.revision == was.revision + 1 and match action {
    :logged(report) | :edited(report) => trip.status is :waiting and identical(trip.report, report)
    :accepted(_) => trip.status is :accepted and identical(trip.report, was.report)
    :rejected(_) => trip.status is :rejected and identical(trip.report, was.report)
    :withdrew => trip.status is :withdrawn and identical(trip.report, was.report)
  }
}

// Whether the trip is waiting as it was first logged, at this revision, and isn't the user's own.
pub spec fn State.awaits(self, version: Version, user_id: Str) -> Bool {
  @trips.row(version.id) is some(stored)
    and stored.owner != user_id
    and opened(stored).status is :waiting
    and opened(stored).revision == version.revision == 1
}

// Whether the trip has gone on by one revision since `before`, with this new entry in its history.
spec fn State.has_stepped(self, before: State, id: Str, event: Event) -> Bool {
  before.trips.row(id) is some(was)
    and @trips.row(id) is some(stored)
    and stored.owner == was.owner
    and follows(opened(stored), opened(was), event.action)
    and before.history.row((id, opened(stored).revision)) is none
    and @history.row((id, opened(stored).revision)) is some(entry)
    and entry.owner == was.owner
    and identical(opened(entry), event)
}

// Each ticked trip that was waiting as it was logged gains this entry, and nothing else changes.
pub spec fn State.has_accepted_just(
  self,
  before: State,
  ticks: [Version],
  user_id: Str,
  event: Event,
) -> Bool {
  identical(self, State { ..before, trips: @trips, history: @history })
    and (every id: Text {
      if any tick in ticks { tick.id == id and before.awaits(tick, user_id) } {
        @has_stepped(before, id, event)
      } else {
        identical(@trips.row(id), before.trips.row(id))
      }
    })
    and every id: Text {
      every revision: Int {
        identical(@history.row((id, revision)), before.history.row((id, revision)))
          or any tick in ticks {
            tick.id == id and tick.revision + 1 == revision and before.awaits(tick, user_id)
          }
      }
    }
}

fn event_for(tx: saved_state.Tx, action: Action) -> Event {
  Event { action, by_id: tx.user_id, at: tx.now }
}

// Whether this is what's saved under the booking's id.
pub spec fn State.holds(self, booked: Booked) -> Bool {
  @bookings.row(booked.id) is some(stored)
    and stored.owner == booked.observer_id
    and identical(opened(stored), booked.booking)
}

pub spec fn State.is_open_booking(self, id: Str, observer_id: Str) -> Bool {
  @bookings.row(id) is some(stored)
    and stored.owner == observer_id
    and opened(stored).status is :open
}

// Whether the observer has no open booking, other than `own_id`, that clashes with these dates.
pub spec fn State.is_free(self, observer_id: Str, own_id: Str, dates: Dates) -> Bool {
  every id: Text {
    if id != own_id and @is_open_booking(id, observer_id) and @bookings.row(id) is some(stored) {
      not clash(dates, opened(stored).plan.dates)
    }
  }
}

pub fn State.save_booking(edit self, booked: Booked) {
  // main.stet lets this make a private row, so it mustn't be a way to save a trip.
  claim identical(self, State { ..old self, bookings: @bookings })
  claim @bookings.differs_only_at(old @bookings, booked.id) and @holds(booked)

  @bookings.put(booked.id, Private(booked.observer_id, booked.booking))
}

pub const database = saved_state.Database<State>.new()

// Users sign in with an email address that they've shown is theirs. Their session is in a cookie.
pub const store_options: saved_state.Options = saved_state.Options {
  members: members.Options {
    token_transport: :cookie,
    names: :confirmed_emails,
    // So that an admin who leaves can be removed by another. Any admin can then demote or disable
    // the rest, so say that in your README.
    top_role: Role.admin.rank(),
  },
}

pub State is saved_state.Stored {
  keeps_members = true
  keeps_jobs = true
  staff_role = Role.coordinator.rank()  // The lowest rank for an export that takes `Staff`.

  // This runs after every change, whichever mutation, job or sign-up made it. If a rule is broken,
  // nothing is saved. Each `proved require` has `stet prove` show that no mutation breaks its rule.
  fn rules(before: State, after: State, edit tx: saved_state.Tx) {
    State {
      names: _,
      unadmitted: _,
      invited_by: _,
      gear,
      time_zone,
      trips: _,
      history: _,
      bookings: _,
    } = after

    is_coordinator = tx.role >= Role.coordinator.rank()

    is_same_gear = gear.all_changes(before.gear, (_, _, _) => false)
    kept_requirements =
      tx.keeps_rule("only a coordinator sets a requirement", is_coordinator or is_same_gear)
    proved require kept_requirements

    is_same_zone = time_zone == before.time_zone
    kept_zone =
      tx.keeps_rule("only a coordinator sets the time zone", is_coordinator or is_same_zone)
    proved require kept_zone

    // Without one there's no today, and so no card.
    has_known_zone = is_same_zone or tzdata.load(time_zone) is not none
    kept_known_zone = tx.keeps_rule("the time zone is one that exists", has_known_zone)
    proved require kept_known_zone

    gear_stays = gear.all_changes(before.gear, (_, _, kind) => kind is not none)
    kept_gear = tx.keeps_rule("a kind of gear is never deleted", gear_stays)
    proved require kept_gear

    (user_id, now) = (copy tx.user_id, tx.now)
    is_on_record = gear.all_changes(before.gear, (_, was, kind) => {
      keeps_record(was, kind else return true, Signature { by_id: user_id, on: before.today(now) })
    })

    kept_record = tx.keeps_rule(
      "each new requirement is added to a record that's never rewritten",
      is_on_record,
    )
    proved require kept_record

    check_admissions(before, after, edit tx)
    check_names(before, after, edit tx)
    check_who_changes_trips(before, after, edit tx)
    check_decisions(before, after, edit tx)
    check_reports(before, after, edit tx)
    check_history(before, after, edit tx)
    check_new_entries(before, after, edit tx)
    check_allowances(before, after, edit tx)
    check_who_changes_bookings(before, after, edit tx)
    check_closings(before, after, edit tx)
    check_plans(before, after, edit tx)
  }
}
