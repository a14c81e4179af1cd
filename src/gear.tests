import test_tabs { css }
import server/scenarios { TestClient, anonymous, wait }
import ../share/requirement { Requirement }
import ./crew { Crew }
import ./helpers { add_gear, edit_gear, invited, joined, retire, set_requirement, signed_in }
import ./main { play }

with scenarios

fn requiring(name: Str, days: Int, period: Int) -> Gear {
  Gear { name, requirement: Requirement { days, period } }
}

test "a coordinator adds a kind of gear, changes what it requires, and retires it" with test_tabs {
  play(() => {
    tab = signed_in("admin").open_tab("/gear")
    tab.click("Add gear")
    tab.type("Name", "Trawl")
    tab.type("Sea days required", "30")
    tab.click("Save")
    expect tab.texts(css("tbody td")) == ["Trawl", "30", "365 days", "In use", "Edit"]

    tab.click("Edit Trawl")
    tab.type("Rolling period, in days", "20")
    tab.click("Save")
    expect tab.has_text(css("dialog"), "The period can't be shorter than the sea days")
    tab.type("Rolling period, in days", "180")
    tab.click("Retired")
    tab.click("Save")
    expect tab.texts(css("tbody td")) == ["Trawl", "30", "180 days", "Retired", "Edit"]
  })
}

test "an observer sees the requirements, and can't set them" with test_tabs {
  play(() => {
    (id, ann) = (add_gear(signed_in("admin"), "Trawl"), joined("ann"))
    tab = ann.open_tab("/gear")
    expect tab.texts(css("tbody td")) == ["Trawl", "10", "90 days", "In use"]
    expect not tab.is_visible("Add gear")

    easier = Edit.of(requiring("Trawl", 10, 90), requiring("Trawl", 1, 90))
    expect ann.send(Server.gear.update(id, easier)) fails e and e.kind is :forbidden
    expect ann.send(Server.gear.add(requiring("Pots", 1, 90))) fails e and e.kind is :forbidden
    expect anonymous().send(Server.gear.list()) fails e and e.kind is :signed_out
  })
}

test "two kinds can't share a name, and a stale form can't undo a newer requirement" {
  play(() => {
    admin = signed_in("admin")
    (id, _) = (add_gear(admin, "Trawl"), add_gear(admin, "Pots"))
    first = requiring("Trawl", 10, 90)
    expect admin.send(Server.gear.add(requiring(" TRAWL ", 5, 90))) fails e and e.field == "name"
    expect admin.send(Server.gear.update(id, Edit.of(first, requiring("pots", 10, 90)))) fails e
      and e.field == "name"

    _ = admin.send(Server.gear.update(id, Edit.of(first, requiring("Trawl", 20, 90))))
    expect admin.send(Server.gear.update(id, Edit.of(first, requiring("Trawl", 10, 60)))) fails e
      and e.code == "changed_elsewhere"
  })
}

test "a retired kind keeps its name, since it may be brought back" {
  play(() => {
    admin = signed_in("admin")
    retire(admin, add_gear(admin, "Trawl"))
    expect add_gear(admin, "Trawl") fails e and e.field == "name"
  })
}

test "an observer sees who set each requirement and when, with the newest first" with test_tabs {
  play(() => {
    (admin, (cora, _), ann) = (signed_in("admin"), invited("cora", :coordinator), joined("ann"))
    (trawl, pots) = (add_gear(admin, "Trawl"), add_gear(cora, "Pots", 50))
    set_requirement(cora, pots, 5)
    wait(48h)
    set_requirement(cora, trawl, 15)
    wait(48h)
    set_requirement(admin, trawl, 5)
    edit_gear(cora, trawl, gear => { gear.name = "Bottom trawl" })
    retire(cora, trawl)
    expect ann.open_tab("/gear").texts(css(".records :is(h3, li)")) == [
      "Bottom trawl",
      "5 sea days in 90 days Set by Admin on Mar 5, 2027",
      "15 sea days in 90 days Set by cora on Mar 3, 2027",
      "10 sea days in 90 days Set by Admin on Mar 1, 2027",
      "Pots",
      "5 sea days in 90 days Set by cora on Mar 1, 2027",
      "50 sea days in 90 days Set by cora on Mar 1, 2027",
    ]
  })
}

test "a form offers retired gear only to what already has it, and each refusal says why"
    with test_tabs {
  play(() => {
    crew = Crew.with_sea_days()
    (_, weir) = (add_gear(crew.cora, "Pots"), add_gear(crew.cora, "Weir"))
    booking = crew.book("ann", "2027-03-10", "2027-03-17")
    for id in [crew.trawl, weir] { retire(crew.cora, id) }

    tab = crew.cora.open_tab("/board/{booking}")
    tab.click("Change")
    expect tab.texts(css("option")) == ["Pots", "Trawl"]
    tab.type("Port", "Homer")
    tab.click("Save")
    expect tab.is_visible("Trawl has been retired. Choose gear that's in use.")
    expect crew.cora.open_tab("/board/find").texts(css("option")) == ["Choose…", "Pots"]
    expect crew.cy.open_tab("/trips/{crew.waiting[0]}/edit").texts(css("option"))
      == ["Choose…", "Pots", "Trawl"]

    expect crew.log(crew.ann, "2027-02-20", "2027-02-22") fails e
      and e.message == "Trawl has been retired, so it takes no new trips."
    unknown = Crew { ..crew, trawl: "harpoon" }
    expect unknown.log(crew.ann, "2027-02-20", "2027-02-22") fails e
      and e.message == "Choose a kind of gear."
    expect unknown.book("ann", "2027-04-01", "2027-04-02") fails e
      and e.message == "Choose a kind of gear."
  })
}
