// Names that can't be told apart on a screen.
import server/scenarios
import ../share/report { CatchLine, Report, sample_report }
import ./helpers { add_gear, edit_gear, joined, rewrite, signed_in }
import ./logbook
import ./main { play }
import ./trips

with scenarios

test "a name that differs from another only by an invisible character is taken" {
  play(() => {
    admin = signed_in("admin")
    (_, pots) = (add_gear(admin, "Trawl"), add_gear(admin, "Pots"))
    taken = "There's already a kind of gear with that name."
    for name in ["Tr\u{200b}awl", "Tr\u{ad}awl", "Trawl\u{2060}"] {
      expect add_gear(admin, name) fails e and e.message == taken
      expect edit_gear(admin, pots, gear => { gear.name = name }) fails e and e.message == taken
    }

    _ = add_gear(admin, "Pair trawl")
  })
}

// One from each block of Unicode's Default_Ignorable_Code_Point, and others that draw nothing.
const invisible = "\u{ad}\u{34f}\u{61c}\u{115f}\u{17b4}\u{180e}\u{200b}\u{200d}\u{202e}\u{2060}"
  + "\u{2068}\u{3164}\u{fe0f}\u{feff}\u{ffa0}\u{1bca0}\u{1d173}\u{e0041}\u{e0100}"
  + "\u{1}\u{7f}\u{85}\u{fff9}\u{fffc}"

// A page draws any run of these as one gap, or at the end of a name as nothing.
const blank = " \t\u{a0}\u{2009}\u{3000}\u{2800}"

// An accent that's typed after its letter still joins it, across an invisible character.
const pieces: List<Text> = ["P", "a", "i", "r", " ", "d", "e", "\u{301}", "r", "i", "v", "e"]
const plain = "Pair dérive"

data Insertion { place: u8, pick: u8 }

type Insertions = List<Insertion> where 1 <= it.size <= 6

fn disguised(insertions: [Insertion]) -> Text {
  var parts = [""] + pieces
  for insertion in insertions {
    at = Int(insertion.place) % parts.size
    choices = (if at is 0 | 4 | 5 | 12 { blank + invisible } else { invisible }).chars.list()
    parts[at].push_char(choices[Int(insertion.pick) % choices.size])
  }

  parts.join("")
}

test "whatever invisible characters two names have, they're one kind and one species" (
  first: Insertions,
  second: Insertions,
) {
  (one, other) = (disguised(first), disguised(second))
  play(() => {
    (admin, ann) = (signed_in("admin"), joined("ann"))
    (_, pots) = (add_gear(admin, one), add_gear(admin, "Pots"))
    for name in [Text(plain), other] {
      expect add_gear(admin, name) fails e and e.field == "name"
      expect edit_gear(admin, pots, gear => { gear.name = name }) fails e and e.field == "name"
    }

    // A difference that shows is still enough.
    for name in ["Pairdérive", "Pair derive", "Pair dérives"] { _ = add_gear(admin, name) }

    lines = [
      CatchLine { id: 1, species: one, kept: 1 },
      CatchLine { id: 2, species: other, kept: 1 },
    ]
    with_both = Report { ..sample_report(pots), catch_lines: lines }
    expect ann.send(Server.trips.log(with_both)) fails e and e.field == "catch_lines[1].species"
    for line in lines {
      id = ann.send(Server.trips.log(Report { ..with_both, catch_lines: [line] }))
      expect rewrite(ann, id, with_both) fails e and e.field == "catch_lines[1].species"
    }

    expect ann.send(Server.logbook.names_used()).species.size == 1
  })
}
