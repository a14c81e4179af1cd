// What a kind of gear has required over time, and which requirement each day is judged by.
import ./requirement { Requirement }

// `set_on` is a day number. It's none for a requirement from before the record was kept.
pub data Setting { requirement: Requirement, set_on: Int? }

// In the order that they were set, which isn't that of their days if the time zone was put back.
pub data Requirements { settings: List<Setting> } where settings.size > 0

pub fn Requirements.latest(self) -> Requirement { @settings[@settings.size - 1].requirement }

pub fn Requirements.on(self, day: Int, today: Int) -> Requirement {
  if day >= today { @latest() } else { @on_earlier_day(day) }
}

// The last one that was set on or before the day. Days before the kind was added go by its first
// day, so that a slip can be corrected on that day.
pub fn Requirements.on_earlier_day(self, day: Int) -> Requirement {
  spec judged = if @settings[0].set_on is some(added) and day < added { added } else { day }
  claim any i, setting in @settings {
    result == setting.requirement
      and (setting.set_on else judged) <= judged
      and every j in i + 1..@settings.size { @settings[j].set_on is some(later) and later > judged }
  }

  through = max(day, @settings[0].set_on else day)
  @settings.last_where(it => (it.set_on else through) <= through)?.requirement
    else panic("the first was set")
}
