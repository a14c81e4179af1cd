// One qualification over time, with a planner for trying out a trip before signing on to it.
import locale
import time { Date }
import ../../share/report { max_trip_days }
import ../../share/sailing { may_sail_on }
import ../../share/sea_days { SeaDays }
import ../../share/standing { Standing, date_of }
import ../../share/typed_text { isolated }
import ../../src/cards
import ./forecast_chart { ForecastChart }
import ./layout { Field, Heading, Shell }
import ./standing_view { HealthBadge, explanation, headline, health_of, outcome }
import ./trip_table { TripTable }

// The trip that's being tried out in the planner. It's never saved.
data TrialTrip { first_day: Int, last_day: Int }

view ForecastScreen(
  observer_id: Text,
  gear_id: Text,
) at "/roster/{observer_id}/{gear_id}" in Shell {
  live found = await Server.cards.forecast(observer_id, gear_id)

  <Heading title={@found.kind.gear.name} detail={what_it_asks(@found)}>
    <a class="button" href="/roster/{observer_id}">"See the whole card"</a>
  </Heading>
  if not @found.kind.gear.is_retired { <ChartAndPlanner found={@found}/> }
  <h2>"Trips with this gear"</h2>
  <TripTable trips={@found.trips} empty="None has been logged yet."/>
}

fn what_it_asks(found: cards.Forecast) -> Text {
  (name, gear) = (isolated(found.name), found.kind.gear)
  if gear.is_retired {
    return "{isolated(gear.name)} is retired, so it isn't on {name}'s card."
  }

  "{name} needs {gear.requirement.describe()}."
}

view ChartAndPlanner(found: cards.Forecast) {
  var sails_on: Date? = found.today
  var length: Int? = none
  live requirements = found.kind.requirements
  live accepted = SeaDays.on(found.accepted_days)
  live standing = Standing(@accepted, @requirements, found.today)
  live trial = trial_for(@sails_on, @length, found.today)

  <p class="standing">
    <HealthBadge health={health_of(@standing, found.today)}/>
    <strong>" {headline(@standing)}. "</strong>
    {explanation(@standing, found.today)}
  </p>
  <div class="with-aside">
    <ForecastChart
      accepted={@accepted}
      accepted_waiting_or_planned={with_trial(SeaDays.on(found.accepted_or_waiting_days), @trial)}
      requirements={@requirements}
      today={found.today.day_number()}
    />
    <aside class="card stack">
      <h2>"Plan a trip"</h2>
      <Field label="Sailing on" type="date" value={edit @sails_on}/>
      <Field label="Days at sea" inputmode="numeric" value={edit @length}/>
      <div class="stack plan" role="status">
        if @trial is some(trial) {
          <TrialOutcome trial={trial} found={found}/>
        } else {
          <p class="muted">
            "Try a trip of up to {max_trip_days} days that sails in the next two years. Nothing is saved."
          </p>
        }
      </div>
    </aside>
  </div>
}

view TrialOutcome(trial: TrialTrip, found: cards.Forecast) {
  (requirements, landing) = (found.kind.requirements, date_of(trial.last_day))
  accepted = SeaDays.on(found.accepted_days)
  certain = Standing(with_trial(accepted, trial), requirements, landing)
  with_waiting =
    Standing(with_trial(SeaDays.on(found.accepted_or_waiting_days), trial), requirements, landing)

  <p class="alert" class.success={certain is :current(_)}>
    "After landing on {locale.date(landing)}, it would be {outcome(certain)}."
  </p>
  if outcome(with_waiting) != outcome(certain) {
    <p>"With the trips waiting for review, it would be {outcome(with_waiting)}."</p>
  }
  if Standing(accepted, requirements, found.today) is :current(lapses_on) and lapses_on <= landing {
    <p class="warning">
      "It lapses on {locale.date(lapses_on)}, before this trip could be accepted."
    </p>
  }
}

// It may sail on any day that a booking could.
fn trial_for(sails_on: Date?, length: Int?, today: Date) -> TrialTrip? {
  (start, days) = (try sails_on, try length)
  if not (may_sail_on(start, today) and 1 <= days <= max_trip_days) { return none }

  TrialTrip { first_day: start.day_number(), last_day: start.day_number() + days - 1 }
}

fn with_trial(at_sea: SeaDays, trial: TrialTrip?) -> SeaDays {
  var planned = copy at_sea
  if trial is some(trip) { planned.add(trip.first_day, trip.last_day) }
  planned
}
