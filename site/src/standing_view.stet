// How a qualification's standing is put into words and colors.
import locale
import time { Date }
import ../../share/standing { CatchUp, Standing }
import ./wording

const warning_days = 30

pub table Health | label: Str       | tone: Literal {
  current        | "Current"        | "success"
  lapsing        | "Lapsing soon"   | "warning"
  lapsed         | "Lapsed"         | "danger"
  unearned       | "Not yet earned" | "muted"
}

pub fn health_of(standing: Standing, today: Date) -> Health {
  match standing {
    :current(lapses_on) if days_until(lapses_on, today) <= warning_days => :lapsing
    :current(_) => :current
    :lapsed(_, _) => :lapsed
    :unearned(_) => :unearned
  }
}

pub fn days_until(date: Date, today: Date) -> Int { date.day_number() - today.day_number() }

pub view HealthBadge(health: Health) { <span class="badge {health.tone}">{health.label}</span> }

// The one thing to know.
pub fn headline(standing: Standing) -> Text {
  match standing {
    :current(lapses_on) => "Lapses {locale.date(lapses_on)}"
    :lapsed(_, needs) | :unearned(needs) if needs.days == 0 => "No more sea days needed"
    :lapsed(_, needs) => "{wording.sea_days(needs.days)} to regain"
    :unearned(needs) => "{wording.sea_days(needs.days)} to earn"
  }
}

pub fn explanation(standing: Standing, today: Date) -> Text {
  match standing {
    :current(lapses_on) => "In {wording.days(days_until(lapses_on, today))}, without more sea days."
    :lapsed(lapsed_on, needs) => "Lapsed {locale.date(lapsed_on)}. {soonest(needs)}"
    :unearned(needs) => soonest(needs)
  }
}

fn soonest(needs: CatchUp) -> Text {
  how = if needs.days == 0 {
    "With the days already accepted"
  } else {
    "Sailing now without a break"
  }

  "{how}, it's current on {locale.date(needs.done_on)}."
}

// Ends a sentence about what would happen, as in "it would be …".
pub fn outcome(standing: Standing) -> Text {
  match standing {
    :current(lapses_on) => "current until it lapses on {locale.date(lapses_on)}"
    :lapsed(_, needs) | :unearned(needs) if needs.days == 0 =>
      "current from {locale.date(needs.done_on)}"
    :lapsed(_, needs) | :unearned(needs) => "{wording.sea_days(needs.days)} short"
  }
}
