// Everyone's qualifications at once, for coordinators.
import time { Date }
import server/backend { Now, Request, Staff, User }
import server/members { Member }
import ../share/forecast { is_current }
import ../share/requirement { Requirement }
import ../share/standing { Standing }
import ./access
import ./account
import ./gear { GearKind }
import ./qualification { accepted_days, is_qualified }
import ./roles
import ./state { State, database }
import ./trip { LoggedTrip }

// There's a standing for each of the roster's kinds. It's none if no trip with it is accepted.
pub data RosterEntry { id: Text, name: Text, standings: List<Standing?> }

pub data Roster { today: Date, kinds: List<GearKind>, entries: List<RosterEntry> }

export query everyone(staff: Staff, request: Request, now: Now) -> Roster {
  accounts = database.members().list().items
  database.read(request, db => Roster(db, observers(db, User.of_staff(staff), accounts), now))
}

fn Roster.new(db: State, listed: [Observer], now: Moment) -> Roster {
  claim result.today == db.today(now) and result.kinds == gear.kinds_in_use(db)
  claim result.entries.size == listed.size

  // Each standing is in its own observer's row, and its own kind's column.
  claim every i, entry in result.entries {
    entry.id == listed[i].id
      and entry.name == listed[i].name
      and entry.standings.size == result.kinds.size
      and every j, kind in result.kinds {
        entry.standings[j] == standing_with(kind, listed[i].trips, result.today)
      }
  }

  (kinds, today) = (gear.kinds_in_use(db), db.today(now))
  entries = listed.map(observer => RosterEntry {
    id: observer.id,
    name: observer.name,
    standings: kinds.map(kind => standing_with(kind, observer.trips, today)),
  })

  Roster { today, kinds, entries }
}

fn standing_with(kind: GearKind, trips: [LoggedTrip], today: Date) -> Standing? {
  spec required = kind.gear.requirement
  claim (result is none) == accepted_days(trips, kind.id).days.is_empty()
  claim if result is some(standing) {
    standing == Standing(accepted_days(trips, kind.id), required, today)
  }

  claim (result is some(:current(_))) == is_qualified(trips, kind.id, required, today.day_number())

  at_sea = accepted_days(trips, kind.id)
  proof qualification.current_means_qualified(at_sea, trips, kind.id, required, today.day_number())
  if at_sea.days.is_empty() { return none }
  Standing(at_sea, kind.gear.requirement, today)
}

pub data Impact { losing: List<Text> = [], gaining: List<Text> = [] }

// Names those whose qualification would change today if a kind of gear required this.
export query impact(
  staff: Staff,
  request: Request,
  now: Now,
  gear_id: Text,
  proposed: Requirement,
) -> Impact {
  accounts = database.members().list().items
  database.read(request, db => {
    (required, today) = (gear.find(db, gear_id).requirement, db.today(now).day_number())
    var affected = Impact {}
    for observer in observers(db, User.of_staff(staff), accounts) {
      at_sea = accepted_days(observer.trips, gear_id)
      match (is_current(at_sea, required, today), is_current(at_sea, proposed, today)) {
        (true, false) => affected.losing.push(observer.name)
        (false, true) => affected.gaining.push(observer.name)
        else => {}
      }
    }

    affected
  })
}

data Observer { id: Text, name: Text, trips: List<LoggedTrip> }

// Those who can sign in, apart from coordinators and admins who don't go to sea.
fn observers(db: State, user: User, accounts: [Member]) -> List<Observer> {
  claim if succeeds {
    every observer in result { access.is_logbook(db, observer.id, observer.trips) }
  }

  var found = List<Observer>()
  for member in accounts {
    if member.disabled or member.invited { continue }
    trips = access.trips_of(db, user, member.id)
    if trips.is_empty() and roles.with_rank(member.role) is not :observer { continue }
    found.push(Observer { id: member.id, name: account.name_of(db, member.id), trips })
  }

  found
}
