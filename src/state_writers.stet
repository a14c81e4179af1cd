// The methods through which mutations save accounts, trips and bookings. Nothing else can write a
// trip, its history or a booking.
part of state

pub fn State.add_waiting(edit self, user_id: Str, name: UserName) {
  @names.insert(user_id, name)
  @unadmitted.insert(user_id, ())
}

pub fn State.admit(edit self, user_id: Str, name: UserName) {
  @names.put(user_id, name)
  @unadmitted.remove(user_id)
}

pub fn State.add_trip(edit self, tx: saved_state.Tx, id: Str, report: Report) {
  @trips.insert(id, Private(tx.user_id, Trip { report, sent_at: tx.now }))
  @history.insert((id, 1), Private(tx.user_id, event_for(tx, :logged(report))))
}

// What a coordinator had in front of them when they decided.
pub type Look = opened(Seen<Version>) | ticked(Seen<Ticks>)

// Saves a trip's next revision, and the action that led to it.
pub fn State.change_trip(
  edit self,
  tx: saved_state.Tx,
  logged: LoggedTrip,
  action: Action,
  look: Look? = none,
) {
  // The rules' proofs know only these claims about it, which keeps them short.
  spec entry_key = (logged.id, logged.trip.revision + 1)
  claim identical(self, State { ..old self, trips: @trips, history: @history })
  claim @trips.differs_only_at(old @trips, logged.id)
  claim @trips.row(logged.id) is some(stored)
    and stored.owner == logged.observer_id
    and follows(contents_of(stored), logged.trip, action)
  claim @history.differs_only_at(old @history, entry_key) and (old @history).row(entry_key) is none
  claim @history.row(entry_key) is some(entry)
    and entry.owner == logged.observer_id
    and identical(contents_of(entry).action, action)
    and contents_of(entry).by_id == tx.user_id
    and contents_of(entry).at == tx.now

  // Whichever mutation makes a decision, it's about the revision that the coordinator saw. A tick
  // only accepts a trip, and only one that's waiting and has had no change since it was logged.
  proved require if action is :accepted(_) | :rejected(_) {
    match look {
      some(:opened(seen)) =>
        seen.value.id == logged.id and seen.value.revision == logged.trip.revision
      some(:ticked(seen)) => action is :accepted(_)
        and logged.trip.status is :waiting
        and logged.trip.revision == 1
        and any tick in seen.value {
          tick.id == logged.id and tick.revision == logged.trip.revision
        }
      none => false
    }
  }

  trip = logged.trip.after(action, tx.now)
  @trips.put(logged.id, Private(logged.observer_id, trip))
  @history.insert((logged.id, trip.revision), Private(logged.observer_id, event_for(tx, action)))
}

fn event_for(tx: saved_state.Tx, action: Action) -> Event {
  Event { action, by_id: tx.user_id, at: tx.now }
}

pub fn State.save_booking(edit self, saved: SavedBooking) {
  // main.stet lets this make a private row, so it mustn't be a way to save a trip.
  claim identical(self, State { ..old self, bookings: @bookings })
  claim @bookings.differs_only_at(old @bookings, saved.id) and @holds(saved)

  @bookings.put(saved.id, Private(saved.observer_id, saved.booking))
}
