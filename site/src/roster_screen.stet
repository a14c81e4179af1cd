// Who is qualified for what, and how that will thin out if nobody sails.
import widgets/tabs
import ../../src/roster { Roster }
import ./layout { Heading, Shell }
import ./roster_tables { LapseTable, ObserverTable }
import ./standing_view { days_until }

table Arrangement | label: Str {
  observers       | "By observer"
  lapses          | "By lapse date"
}

view RosterScreen(edit show: Arrangement = :observers) at "/roster" in Shell {
  live everyone = await Server.roster.everyone()

  <Heading
    title="Roster"
    detail="Who is qualified today, and who still would be without more sea days."
  />
  <tabs.Tabs
    id="roster"
    aria-label="Arrangement"
    items={Arrangement.all}
    selected={@show}
    on.select={@show = value}
  >
    view label(tab) { "{tab.label}" }
  </tabs.Tabs>
  <tabs.Panel id="roster">
    match @show {
      :observers => <ObserverTable everyone={@everyone}/>
      :lapses => <LapseTable everyone={@everyone}/>
    }
  </tabs.Panel>
  if not @everyone.kinds.is_empty() { <Coverage everyone={@everyone}/> }
}

view Coverage(everyone: Roster) {
  <h2>"How many are qualified, without more sea days"</h2>
  <ul class="coverage">
    for position, kind in everyone.kinds {
      <li class="card">
        <h3>{kind.gear.name}</h3>
        <p><strong>"{qualified_after(everyone, position, 0)}"</strong> " qualified today"</p>
        for days in [30, 90, 180] {
          left = qualified_after(everyone, position, days)
          <p><strong class.danger={left == 0}>"{left}"</strong> " would still be in {days} days"</p>
        }
      </li>
    }
  </ul>
}

// How many will still be current in `days`, with the kind of gear at this position.
fn qualified_after(everyone: Roster, position: Int, days: Int) -> Int {
  everyone.entries.count(entry => {
    entry.standings[position] is some(:current(lapses_on))
      and days_until(lapses_on, everyone.today) > days
  })
}
