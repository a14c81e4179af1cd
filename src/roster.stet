// Everyone's qualifications at once, for coordinators.
import time { Date }
import server/backend { Now, Request, Staff, User }
import server/members { Member }
import ../share/booking { SavedBooking }
import ../share/forecast { is_current }
import ../share/requirement { Requirement }
import ../share/standing { Standing }
import ./access
import ./account
import ./gear { GearKind }
import ./qualification { accepted_days, is_qualified }
import ./roles
import ./state { State, database }
import ./trip { LoggedTrip }

// There's a standing for each of the roster's kinds. It's none if no trip with it is accepted.
pub data RosterEntry { id: Text, name: Text, standings: List<Standing?>, at_sea_until: Date? }

pub data Roster { today: Date, kinds: List<GearKind>, entries: List<RosterEntry> }

export query everyone(staff: Staff, request: Request, now: Now) -> Roster {
  accounts = database.members().list().items
  database.read(request, db => Roster(db, User.of_staff(staff), observer_ids(db, accounts), now))
}

// Everyone's trips may not fit in a request's memory, so this holds one observer's at a time.
fn Roster.new(db: State, user: User, ids: [Text], now: Moment) -> Roster {
  claim if succeeds {
    result.today == db.today(now)
      and result.kinds == gear.kinds_in_use(db)
      and result.entries.size == ids.size
      and every i, id in ids {
        result.entries[i] == RosterEntry(db, user, id, result.kinds, result.today)
      }
  }

  (kinds, today) = (gear.kinds_in_use(db), db.today(now))
  Roster { today, kinds, entries: ids.map(id => RosterEntry(db, user, id, kinds, today)) }
}

fn RosterEntry.new(db: State, user: User, id: Str, kinds: [GearKind], today: Date) -> RosterEntry {
  // Each standing is beside its own observer's name, and in its own kind's column.
  claim if succeeds {
    result.id == id
      and result.name == db.names.row(id)
      and result.standings.size == kinds.size
      and every i, kind in kinds {
        result.standings[i] == standing_with(kind, access.trips_of(db, user, id), today)
      }
  }

  trips = access.trips_of(db, user, id)
  standings = kinds.map(kind => standing_with(kind, trips, today))
  at_sea_until = landing_due(access.open_bookings_of(db, user, id), today)
  RosterEntry { id, name: account.name_of(db, id), standings, at_sea_until }
}

// It's none if no booking is at sea. Two can be, if one lands on the day that the other sails.
fn landing_due(open: [SavedBooking], today: Date) -> Date? {
  spans = open.map(saved => saved.booking.plan.dates)
  at_sea = spans.filter(dates => dates.covers(today.day_number()))
  at_sea.max_by(dates => dates.last_day())?.landed
}

fn standing_with(kind: GearKind, trips: [LoggedTrip], today: Date) -> Standing? {
  spec required = kind.requirements.latest()
  claim (result is none) == accepted_days(trips, kind.id).days.is_empty()
  claim if result is some(standing) {
    standing == Standing(accepted_days(trips, kind.id), kind.requirements, today)
  }

  claim (result is some(:current(_))) == is_qualified(trips, kind.id, required, today.day_number())

  at_sea = accepted_days(trips, kind.id)
  proof qualification.current_means_qualified(at_sea, trips, kind.id, required, today.day_number())
  if at_sea.days.is_empty() { return none }
  Standing(at_sea, kind.requirements, today)
}

pub data Impact { losing: List<Text> = [], gaining: List<Text> = [] }

// Names those whose qualification would change today if a kind of gear required this.
export query impact(
  staff: Staff,
  request: Request,
  now: Now,
  gear_id: Text,
  proposed: Requirement,
) -> Impact {
  accounts = database.members().list().items
  database.read(request, db => {
    (required, today) = (gear.find(db, gear_id).gear.requirement, db.today(now).day_number())
    var affected = Impact {}
    for id in observer_ids(db, accounts) {
      at_sea = accepted_days(access.trips_of(db, User.of_staff(staff), id), gear_id)
      match (is_current(at_sea, required, today), is_current(at_sea, proposed, today)) {
        (true, false) => affected.losing.push(account.name_of(db, id))
        (false, true) => affected.gaining.push(account.name_of(db, id))
        else => {}
      }
    }

    affected
  })
}

pub fn observer_ids(db: State, accounts: [Member]) -> List<Text> {
  accounts.filter(member => is_listed(db, member)).map(member => member.id)
}

// Those who are admitted and can sign in, apart from coordinators and admins who don't go to sea.
pub fn is_listed(db: State, member: Member) -> Bool {
  if member.disabled or member.invited or not db.is_admitted(member.id) { return false }
  db.trips.count_by(it => it.owner, member.id) > 0 or roles.with_rank(member.role) is :observer
}
