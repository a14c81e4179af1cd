// The program's time zone. It decides what day it is, so that a card says the same to everyone.
import calls { Edit }
import time { Date }
import tzdata
import server/backend { Now, Staff, User }
import ./access
import ./state { State }

pub data ProgramTime { zone: Text, today: Date }

export query current(user: User, db: State, now: Now) -> ProgramTime {
  access.check_admitted(db, user)
  ProgramTime { zone: db.time_zone, today: db.today(now) }
}

export query zone_names(_: Staff) -> List<Text> { tzdata.names() }

export mutation set_zone(_: Staff, edit db: State, change: Edit<Text?>) -> Text? {
  zone = change.over(db.time_zone) else ""
  if tzdata.load(zone) is none { fail calls.invalid("Choose a time zone from the list.") }
  db.time_zone = zone
  zone
}
