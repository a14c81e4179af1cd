// What the plain model remembers. model.tests runs it beside the server.
import server/scenarios { TestClient }
import ../share/booking { BookingStatus, Plan }
import ../share/report { Dates, Report, day }
import ../share/requirement { Requirement }
import ./account
import ./gear { Gear }
import ./helpers { add_gear, invited, joined, signed_in }
import ./trip { Action, Status }

pub type Person = ann | cora | admin  // an observer, a coordinator and an admin
pub type Kind = pots | trawl
pub type Few = Int where 0 <= it <= 4

pub table Zone | id: Str              | hours_ahead: Int {
  utc          | "UTC"                | 0
  east         | "Pacific/Kiritimati" | 14
  west         | "Pacific/Pago_Pago"  | -11
}

pub data ModelTrip {
  id: Text,
  owner: Person,
  report: Report,
  status: Status,
  history: List<(Text, Action)>,
}

pub data ModelBooking { id: Text, owner: Person, plan: Plan, status: BookingStatus = :open }

// The lists of people and of gear are in the order of their cases.
pub data Model {
  clients: List<TestClient>,
  user_ids: List<Text>,
  gear_ids: List<Text>,
  kinds: List<Gear>,
  records: List<List<(Text, Int, Requirement)>>,  // who set each requirement, and on which day
  logged: List<ModelTrip> = [],
  bookings: List<ModelBooking> = [],
  zone: Zone = :utc,
  hour: Int = 9,  // since March 1 began in UTC
}

pub fn Person.shown(self) -> Text {
  if self is :admin { "Admin" } else { @name }
}

pub fn Model.new() -> Model {
  clients: List<TestClient> = [joined("ann"), invited("cora", :coordinator).0, signed_in("admin")]
  Model {
    user_ids: clients.map(client => client.send(Server.account.me()).id),
    gear_ids: Kind.all.map(kind => add_gear(clients[2], kind.name, 3, 5)),
    kinds: Kind.all.map(kind => Gear {
      name: kind.name,
      requirement: Requirement { days: 3, period: 5 },
    }),
    records: Kind.all.map(_ => [
      ("Admin", day("2027-03-01").day_number(), Requirement { days: 3, period: 5 }),
    ]),
    clients,
  }
}

pub fn Model.today(self) -> Int {
  day("2027-03-01").day_number() + (@hour + @zone.hours_ahead).floor_div(24)
}

pub fn Model.kind_of(self, gear_id: Str) -> Kind {
  if gear_id == @gear_ids[Int(Kind.pots)] { :pots } else { :trawl }
}

pub fn Model.is_retired(self, gear_id: Str) -> Bool {
  Kind.all.any(kind => @gear_ids[Int(kind)] == gear_id and @kinds[Int(kind)].is_retired)
}

pub fn Model.is_on_roster(self, who: Person) -> Bool {
  who == :ann or @logged.any(trip => trip.owner == who)
}

// Its first and last days.
pub fn span_of(dates: Dates) -> (Int, Int) {
  (dates.sailed.day_number(), dates.landed.day_number())
}

// Those of their trips that have this gear and one of these statuses.
pub fn Model.spans(self, who: Person, kind: Kind, statuses: [Status]) -> List<(Int, Int)> {
  @logged
    .filter(
      it => it.owner == who
        and it.report.gear_id == @gear_ids[Int(kind)]
        and statuses.has(it.status)
    )
    .map(it => span_of(it.report.dates))
}

pub fn Model.record_of(self, kind: Kind) -> List<(Int?, Requirement)> {
  @records[Int(kind)].map(((_, set_on, requirement)) => (some(set_on), requirement))
}
