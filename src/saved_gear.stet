// A saved kind of gear, and its record of requirements.
import time { Date }
import ../share/requirement { Requirement }
import ../share/requirements { Requirements, Setting }

pub type GearName = Text
  where not it.is_blank() and it.char_count() <= 40, "Enter a name of up to 40 characters."

// Who set a requirement, and the program's date when they did.
pub data Signature { by_id: Text, on: Date }

// A requirement from before the record was kept has no signature.
pub data SavedRequirement { requirement: Requirement, signed: Signature? }

pub data SavedGear {
  name: GearName,
  requirement: Requirement,
  is_retired: Bool = false,
  signed: Signature? = none,
  earlier: List<SavedRequirement> = [],
}

// Every requirement that it has had, in the order that they were set.
pub fn SavedGear.record(self) -> List<SavedRequirement> {
  claim result.size == @earlier.size + 1 and result[..@earlier.size] == @earlier
  claim result.last()?.requirement == @requirement and result.last()?.signed == @signed

  @earlier + [SavedRequirement { requirement: @requirement, signed: @signed }]
}

pub fn SavedGear.requirements(self) -> Requirements {
  settings =
    @record().map(it => Setting { requirement: it.requirement, set_on: it.signed?.on.day_number() })
  Requirements { settings }
}
