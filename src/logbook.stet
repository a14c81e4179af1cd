// Reading trips: an observer's logbook, and one trip with its history.
import server/backend { User }
import ../share/report { Dates, Report }
import ./access { Change }
import ./account
import ./names
import ./state { State }
import ./trip { Action, LoggedTrip, Status, Version }

pub data TripSummary {
  key id: Text,
  observer_id: Text,
  observer: Text,
  vessel: Text,
  port: Text,
  gear: Text,
  dates: Dates,
  status: Status,
  sent_at: Moment,
}

pub fn TripSummary.new(db: State, logged: LoggedTrip) -> TripSummary {
  report = logged.trip.report
  TripSummary {
    id: logged.id,
    observer_id: logged.observer_id,
    observer: account.name_of(db, logged.observer_id),
    vessel: report.vessel,
    port: report.port,
    gear: db.gear.get(report.gear_id)?.name else panic("a trip's gear exists"),
    dates: report.dates,
    status: logged.trip.status,
    sent_at: logged.trip.sent_at,
  }
}

pub data HistoryEntry { action: Action, by: Text, at: Moment }

pub data TripDetail {
  version: Version,
  summary: TripSummary,
  report: Report,
  history: List<HistoryEntry>,  // oldest first
  is_own: Bool,
  allowed: List<Change>,
}

// The trip that sailed last comes first.
export query list(user: User, db: State, observer_id: Text?) -> List<TripSummary> {
  trips = access.trips_of(db, user, observer_id else user.id)
  trips
    .map(logged => TripSummary(db, logged))
    .sorted_by(summary => summary.dates.first_day())
    .reversed()
}

export query one(user: User, db: State, id: Text) -> TripDetail {
  logged = access.visible_trip(db, user, id)
  TripDetail {
    version: Version(logged),
    summary: TripSummary(db, logged),
    report: logged.trip.report,
    history: access.history_of(db, user, logged).map(event => {
      HistoryEntry { action: event.action, by: account.name_of(db, event.by_id), at: event.at }
    }),
    is_own: logged.observer_id == user.id,
    allowed: Change.all.filter(change => access.refusal(user, logged, change) is none),
  }
}

pub data NamesUsed { vessels: List<Text>, ports: List<Text>, species: List<Text> }

// The names in the user's own trips, for a form to suggest.
export query names_used(user: User, db: State) -> NamesUsed {
  reports = access.trips_of(db, user, user.id).map(logged => logged.trip.report)
  NamesUsed {
    vessels: distinct(reports.map(it => Text(it.vessel))),
    ports: distinct(reports.map(it => Text(it.port))),
    species: distinct(reports.flat_map(it => it.catch_lines.map(line => Text(line.species)))),
  }
}

fn distinct(typed: [Text]) -> List<Text> {
  Map.of(typed, name => (names.key_of(name), name)).values().sorted()
}
