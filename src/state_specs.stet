// What the claims about saved trips and bookings are written in. None of this runs. It's kept apart
// from the code that it checks, so that one slip can't change both.
part of state

// ## Changing a trip, and accepting several together

spec fn follows(trip: Trip, was: Trip, action: Action) -> Bool {
  trip.revision == was.revision + 1 and match action {
    :logged(report) | :edited(report) => trip.status is :waiting and identical(trip.report, report)
    :accepted(_) => trip.status is :accepted and identical(trip.report, was.report)
    :rejected(_) => trip.status is :rejected and identical(trip.report, was.report)
    :withdrew => trip.status is :withdrawn and identical(trip.report, was.report)
  }
}

// Whether the trip is waiting as it was first logged, at this revision, and isn't the user's own.
pub spec fn State.awaits(self, version: Version, user_id: Str) -> Bool {
  @trips.row(version.id) is some(stored)
    and stored.owner != user_id
    and contents_of(stored).status is :waiting
    and contents_of(stored).revision == version.revision == 1
}

// Whether the trip has gone on by one revision since `before`, with this new entry in its history.
spec fn State.has_stepped(self, before: State, id: Str, event: Event) -> Bool {
  before.trips.row(id) is some(was)
    and @trips.row(id) is some(stored)
    and stored.owner == was.owner
    and follows(contents_of(stored), contents_of(was), event.action)
    and before.history.row((id, contents_of(stored).revision)) is none
    and @history.row((id, contents_of(stored).revision)) is some(entry)
    and entry.owner == was.owner
    and identical(contents_of(entry), event)
}

// Each ticked trip that was waiting as it was logged gains this entry, and nothing else changes.
pub spec fn State.has_accepted_just(
  self,
  before: State,
  ticks: [Version],
  user_id: Str,
  event: Event,
) -> Bool {
  identical(self, State { ..before, trips: @trips, history: @history })
    and (every id: Text {
      if any tick in ticks { tick.id == id and before.awaits(tick, user_id) } {
        @has_stepped(before, id, event)
      } else {
        identical(@trips.row(id), before.trips.row(id))
      }
    })
    and every id: Text {
      every revision: Int {
        identical(@history.row((id, revision)), before.history.row((id, revision)))
          or any tick in ticks {
            tick.id == id and tick.revision + 1 == revision and before.awaits(tick, user_id)
          }
      }
    }
}

// ## Bookings

// Whether this is what's saved under the booking's id.
pub spec fn State.holds(self, saved: SavedBooking) -> Bool {
  @bookings.row(saved.id) is some(stored)
    and stored.owner == saved.observer_id
    and identical(contents_of(stored), saved.booking)
}

pub spec fn State.is_open_booking(self, id: Str, observer_id: Str) -> Bool {
  @bookings.row(id) is some(stored)
    and stored.owner == observer_id
    and contents_of(stored).status is :open
}

// Whether the observer has no open booking, other than `own_id`, that clashes with these dates.
pub spec fn State.is_free(self, observer_id: Str, own_id: Str, dates: Dates) -> Bool {
  every id: Text {
    if id != own_id and @is_open_booking(id, observer_id) and @bookings.row(id) is some(stored) {
      not clash(dates, contents_of(stored).plan.dates)
    }
  }
}
