// The card itself.
import icons { Icon }
import locale
import ../../src/cards { Card }
import ../../src/qualification { Qualification }
import ./standing_view { HealthBadge, explanation, headline, health_of, outcome }
import ./wording

pub view SeaCard(card: Card) {
  live current_count = card.qualifications.count(it => it.standing is :current(_))
  live sailed_first = card.qualifications.sorted_by(it => not it.has_sailed)

  <div class="sea-card">
    <header>
      <Icon name={icons.ship_wheel} class="emblem"/>
      <div class="holder">
        <p>"Fisheries observer"</p>
        <h2>{card.name}</h2>
      </div>
      <div class="tally">
        <strong>"{@current_count} of {card.qualifications.size} current"</strong>
        <p>"on {locale.date(card.today, :long)}"</p>
      </div>
    </header>
    if card.qualifications.is_empty() {
      <p class="no-gear">
        "Qualifications will appear here once a coordinator has set up the kinds of gear."
      </p>
    }
    <ul>
      for held in @sailed_first key held.kind.id { <QualificationRow held={held} card={card}/> }
    </ul>
  </div>
}

view QualificationRow(held: Qualification, card: Card) {
  live health = health_of(held.standing, card.today)

  <li class="qualification {@health.name}">
    <div>
      <h3>
        <a href="/roster/{card.observer_id}/{held.kind.id}">
          {held.kind.gear.name}<Icon name={icons.chevron_right}/>
        </a>
      </h3>
      <HealthBadge health={@health}/>
    </div>
    <Progress held={held}/>
    <div class="outlook">
      <strong>{headline(held.standing)}</strong>
      if held.has_sailed { <p>{explanation(held.standing, card.today)}</p> }
    </div>
    if needs_more_than_the_shortfall(held) {
      <p class="remark">
        <Icon name={icons.info}/>
        "It takes more than today's shortfall, since older days leave the period meanwhile."
      </p>
    }
    if held.days_waiting > 0 {
      <p class="remark">
        <Icon name={icons.hourglass}/>
        "With the {wording.sea_days(held.days_waiting)} waiting for review, it would be {outcome(held.if_accepted)}."
      </p>
    }
  </li>
}

fn needs_more_than_the_shortfall(held: Qualification) -> Bool {
  held.standing is :lapsed(_, needs) | :unearned(needs)
    and needs.days > held.kind.gear.requirement.days - held.days_counted
}

view Progress(held: Qualification) {
  required = held.kind.gear.requirement
  counted = min(100, held.days_counted * 100 / required.days)
  with_waiting = min(100, (held.days_counted + held.days_waiting) * 100 / required.days)

  <div class="progress">
    <p>
      <strong>"{held.days_counted}"</strong>
      " of {wording.sea_days(required.days)} in the last {wording.days(required.period)}"
    </p>
    <div class="gauge" aria-hidden="true">
      <span class="counted" style.width="{counted}%"></span>
      <span class="waiting" style.width="{with_waiting - counted}%"></span>
    </div>
  </div>
}
