// An observer's card. It's worked out from their trips whenever it's read, so it can't go stale.
import time { Date }
import server/backend { Now, User }
import ./access
import ./account
import ./gear
import ./qualification { Qualification }
import ./state { State }

pub data Card { observer_id: Text, name: Text, today: Date, qualifications: List<Qualification> }

// With no id, this gives the user's own card.
export query one(user: User, db: State, now: Now, observer_id: Text?) -> Card {
  id = observer_id else user.id
  (trips, today) = (access.trips_of(db, user, id), db.today(now))
  Card {
    observer_id: id,
    name: account.name_of(db, id),
    today,
    qualifications: gear.kinds_in_use(db).map(kind => Qualification(trips, kind, today)),
  }
}
