// Which kinds of gear a form offers.
import ../../src/gear { GearKind }

// Those that are in use. A form that changes a trip or a booking passes the kind that it already
// has, which is offered even if it's retired.
pub fn offered(kinds: [GearKind], already_has: Text? = none) -> List<GearKind> {
  kinds.filter(kind => not kind.gear.is_retired or kind.id == already_has)
}
