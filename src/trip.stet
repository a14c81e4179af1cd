// A saved trip, and the events in its history.
import ../share/report { Notes, Report }
import ../share/ticks { max_ticks }

pub type Status = waiting | accepted | rejected | withdrawn

pub fn Status.is_decided(self) -> Bool { self is :accepted | :rejected }

pub fn Status.is_rejected_or_withdrawn(self) -> Bool { self is :rejected | :withdrawn }

// `revision` is the number of events so far. `sent_at` is when its observer last sent it in.
pub data Trip { report: Report, status: Status = :waiting, revision: Int = 1, sent_at: Moment }

// Whether a waiting trip has been edited or sent again. Nothing else leaves one waiting at a later
// revision.
pub fn Trip.is_edited(self) -> Bool { @revision != 1 }

// A trip that has been read from the store, with its key and its owner.
pub data LoggedTrip { id: Text, observer_id: Text, trip: Trip }

pub type Action = logged(Report) | edited(Report) | accepted(Notes) | rejected(Notes) | withdrew

pub data Event { action: Action, by_id: Text, at: Moment }

pub fn Trip.after(self, action: Action, now: Moment) -> Trip {
  claim if action is :edited(report) { identical(result.report, report) }
  claim if action is :accepted(_) | :rejected(_) | :withdrew { identical(result.report, @report) }

  revision = @revision + 1
  match action {
    :logged(report) | :edited(report) => Trip { report, status: :waiting, revision, sent_at: now }
    :accepted(_) => Trip { ..self, status: :accepted, revision }
    :rejected(_) => Trip { ..self, status: :rejected, revision }
    :withdrew => Trip { ..self, status: :withdrawn, revision }
  }
}

// A trip as someone saw it. Every change makes a new revision, even one that undoes the last.
pub data Version { id: Text, revision: Int }

pub fn Version.new(logged: LoggedTrip) -> Version {
  Version { id: logged.id, revision: logged.trip.revision }
}

// The trips that a coordinator ticked in the queue, to accept together.
pub type Ticks = List<Version> where 1 <= it.size <= max_ticks, "Tick from 1 to 100 trips."
