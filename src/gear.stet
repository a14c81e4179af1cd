// The kinds of fishing gear. Everyone sees what each requires, and coordinators set that.
import calls { Edit }
import time { Date }
import server/backend { Staff, Tx, User }
import ../share/requirement { Requirement }
import ../share/requirements { Requirements }
import ../share/typed_text { isolated }
import ./access
import ./account
import ./names
import ./saved_gear { GearName, SavedGear, Signature }
import ./state { State }

pub data Gear { name: GearName, requirement: Requirement, is_retired: Bool = false }
pub data GearKind { key id: Text, gear: Gear, requirements: Requirements }

fn Gear.new(saved: SavedGear) -> Gear {
  Gear { name: saved.name, requirement: saved.requirement, is_retired: saved.is_retired }
}

// `was` is the kind as it's saved now, unless it's new.
fn Gear.to_save(self, was: SavedGear?, signature: Signature) -> SavedGear {
  if was is some(saved) and saved.requirement == @requirement {
    return SavedGear { ..saved, name: @name, is_retired: @is_retired }
  }

  SavedGear {
    name: @name,
    requirement: @requirement,
    is_retired: @is_retired,
    signed: signature,
    earlier: was?.record() else [],
  }
}

fn signature_for(db: State, tx: Tx) -> Signature {
  Signature { by_id: tx.user_id, on: db.today(tx.now) }
}

fn GearKind.new(id: Str, saved: SavedGear) -> GearKind {
  GearKind { id, gear: Gear(saved), requirements: saved.requirements() }
}

pub fn find(db: State, id: Str) -> GearKind {
  GearKind(id, db.gear.get(id) else fail calls.not_found("There's no such kind of gear."))
}

spec fn is_saved(db: State, kind: GearKind) -> Bool {
  db.gear.row(kind.id) is some(saved)
    and kind.gear.name == saved.name
    and kind.gear.requirement == saved.requirement
    and kind.requirements == saved.requirements()
    and kind.requirements.latest() == saved.requirement
    and kind.gear.is_retired == saved.is_retired
}

// Every kind, including those that are retired, in order of name.
fn all_kinds(db: State) -> List<GearKind> {
  claim every kind in result { is_saved(db, kind) }
  claim every id: Text {
    if db.gear.row(id) is not none {
      any kind in result { kind.id == id }
    }
  }

  kinds = db.gear.all().to_list().map(((id, saved)) => GearKind(id, saved))
  kinds.sorted_by(kind => names.key_of(kind.gear.name))
}

pub fn kinds_in_use(db: State) -> List<GearKind> {
  claim every kind in result { is_saved(db, kind) and not kind.gear.is_retired }
  claim every id: Text {
    if db.gear.row(id)?.is_retired == false {
      any kind in result { kind.id == id }
    }
  }

  all_kinds(db).filter(kind => not kind.gear.is_retired)
}

pub type WantedFor = trip | booking

// Refuses gear that's retired or doesn't exist.
pub fn check_in_use(db: State, gear_id: Str, wanted_for: WantedFor) {
  claim succeeds == (db.gear.row(gear_id)?.is_retired == false)

  kind = db.gear.get(gear_id) else fail calls.invalid("Choose a kind of gear.", field: "gear_id")
  if not kind.is_retired { return }
  message = match wanted_for {
    :trip => "{isolated(kind.name)} has been retired, so it takes no new trips."
    :booking => "{isolated(kind.name)} has been retired. Choose gear that's in use."
  }

  fail calls.invalid(message, field: "gear_id")
}

export query list(user: User, db: State) -> List<GearKind> {
  access.check_admitted(db, user)
  all_kinds(db)
}

pub data Author { name: Text, on: Date }
pub data RecordEntry { requirement: Requirement, set_by: Author? }
pub data GearRecord { key id: Text, name: GearName, entries: List<RecordEntry> }

// What each kind has required, with the newest first.
export query records(user: User, db: State) -> List<GearRecord> {
  access.check_admitted(db, user)
  all_kinds(db).map(kind => {
    record = db.gear.get(kind.id)?.record() else panic("it has just been listed")
    entries = record.reversed().map(entry => RecordEntry {
      requirement: entry.requirement,
      set_by: entry.signed.map(it => Author { name: account.name_of(db, it.by_id), on: it.on }),
    })

    GearRecord { id: kind.id, name: kind.gear.name, entries }
  })
}

export mutation add(_: Staff, edit db: State, edit tx: Tx, gear: Gear) -> Text {
  id = tx.new_id()
  check_name_is_free(db, id, gear.name)
  db.gear.insert(id, gear.to_save(none, signature_for(db, tx)))
  id
}

export mutation update(
  _: Staff,
  edit db: State,
  edit tx: Tx,
  id: Text,
  change: Edit<Gear>,
) -> Gear {
  was = find(db, id).gear
  gear = change.over(was)

  // An earlier release may have saved two names that look alike, and each may keep its own.
  if gear.name != was.name { check_name_is_free(db, id, gear.name) }
  db.gear.put(id, gear.to_save(db.gear.get(id), signature_for(db, tx)))
  gear
}

fn check_name_is_free(db: State, id: Str, name: Str) {
  wanted = names.key_of(name)
  if all_kinds(db).any(kind => kind.id != id and names.key_of(kind.gear.name) == wanted) {
    fail calls.invalid("There's already a kind of gear with that name.", field: "name")
  }
}
