// The plain model's steps with gear and the time zone, and what it expects of cards, the roster and
// the record.
import calls { Edit }
import ../share/requirement { Requirement }
import ../share/standing { Standing, date_of, standing_by_hand }
import ./cards
import ./gear { Author, Gear, RecordEntry }
import ./helpers { expect_reply }
import ./model_state { Kind, Model, Person, Zone }
import ./program_time
import ./roster
import ./trip { Status }

pub fn set_gear(edit model: Model, who: Person, kind: Kind, wanted: Gear) {
  call = Server.gear.update(model.gear_ids[Int(kind)], Edit.of(model.kinds[Int(kind)], wanted))
  expect_reply(model.clients[Int(who)].post_call(call).status(), who != :ann)
  if who == :ann { return }
  if wanted.requirement != model.kinds[Int(kind)].requirement {
    model.records[Int(kind)].push((who.shown(), model.today(), wanted.requirement))
  }

  model.kinds[Int(kind)] = wanted
}

pub fn set_zone(edit model: Model, who: Person, zone: Zone) {
  call = Server.program_time.set_zone(Edit<Text?>.of(Text(model.zone.id), Text(zone.id)))
  expect_reply(model.clients[Int(who)].post_call(call).status(), who != :ann)
  if who != :ann { model.zone = zone }
}

fn Model.standing(self, who: Person, kind: Kind, statuses: [Status] = [:accepted]) -> Standing {
  standing_by_hand(@spans(who, kind, statuses), @record_of(kind), @today())
}

pub fn compare_standings(model: Model) {
  admin = model.clients[Int(Person.admin)]
  in_use = Kind.all.filter(kind => not model.kinds[Int(kind)].is_retired)
  entries = admin.send(Server.roster.everyone()).entries
  for who in Person.all {
    held = model.clients[Int(who)].send(Server.cards.one(none)).qualifications
    expect held.map(it => it.standing) == in_use.map(kind => model.standing(who, kind))
    expect held.map(it => it.if_accepted)
      == in_use.map(kind => model.standing(who, kind, statuses: [:accepted, :waiting]))
    expect held.map(it => it.has_sailed)
      == in_use.map(kind => not model.spans(who, kind, [:accepted, :waiting]).is_empty())

    listed = entries.first_where(entry => entry.id == model.user_ids[Int(who)])
    expect (listed is not none) == model.is_on_roster(who)
    row = listed else continue
    expect row.standings == in_use.map(kind => {
      if model.spans(who, kind, [:accepted]).is_empty() {
        none
      } else {
        some(model.standing(who, kind))
      }
    })
  }
}

pub fn compare_records(model: Model) {
  for i, shown in model.clients[Int(Person.ann)].send(Server.gear.records()) {
    expect shown.entries.reversed() == model.records[i].map(((name, set_on, requirement)) => {
      RecordEntry { requirement, set_by: Author { name, on: date_of(set_on) } }
    })
  }
}

pub fn compare_forecasts(model: Model, kind: Kind) {
  (admin, gear_id) = (model.clients[Int(Person.admin)], model.gear_ids[Int(kind)])
  proposed = Requirement { days: 2, period: 2 }
  impact = admin.send(Server.roster.impact(gear_id, proposed))
  for who in Person.all {
    spans = model.spans(who, kind, [:accepted])
    is_held = model.standing(who, kind) is :current(_)
    would_be_held = standing_by_hand(spans, [(none, proposed)], model.today()) is :current(_)
    expect impact.losing.has(who.shown()) == (is_held and not would_be_held)
    expect impact.gaining.has(who.shown()) == (would_be_held and not is_held)

    found = admin.send(Server.cards.forecast(model.user_ids[Int(who)], gear_id))
    expect found.today == date_of(model.today())
    expect Set.of(found.accepted_days)
      == Set.of(spans.flat_map(((first, last)) => List.filled_by(last - first + 1, i => first + i)))
  }
}
