// Everyone's qualifications at once, for coordinators.
import time { Date }
import server/backend { Now, Request, Staff, User }
import server/members { Member }
import ../share/standing { Standing }
import ./access
import ./account
import ./gear { GearKind }
import ./qualification { accepted_days }
import ./roles
import ./state { State, database }
import ./trip { LoggedTrip }

// There's a standing for each of the roster's kinds. It's none if no trip with it is accepted.
pub data RosterEntry { id: Text, name: Text, standings: List<Standing?> }

pub data Roster { today: Date, kinds: List<GearKind>, entries: List<RosterEntry> }

export query everyone(staff: Staff, request: Request, now: Now) -> Roster {
  accounts = database.members().list().items
  database.read(
    request,
    db => Roster(observers(db, staff, accounts), gear.kinds_in_use(db), db.today(now)),
  )
}

fn Roster.new(listed: [Observer], kinds: [GearKind], today: Date) -> Roster {
  entries = listed.map(observer => RosterEntry {
    id: observer.id,
    name: observer.name,
    standings: kinds.map(kind => standing_with(kind, observer.trips, today)),
  })

  Roster { today, kinds, entries }
}

fn standing_with(kind: GearKind, trips: [LoggedTrip], today: Date) -> Standing? {
  at_sea = accepted_days(trips, kind.id)
  if at_sea.days.is_empty() { return none }
  Standing(at_sea, kind.gear.requirement, today)
}

data Observer { id: Text, name: Text, trips: List<LoggedTrip> }

// Those who can sign in, apart from coordinators and admins who don't go to sea.
fn observers(db: State, staff: Staff, accounts: [Member]) -> List<Observer> {
  var found = List<Observer>()
  for member in accounts {
    if member.disabled or member.invited { continue }
    trips = access.trips_of(db, User.of_staff(staff), member.id)
    if trips.is_empty() and roles.with_rank(member.role) is not :observer { continue }
    found.push(Observer { id: member.id, name: account.name_of(db, member.id), trips })
  }

  found
}
