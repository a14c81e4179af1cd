import calls { Edit }
import tasks
import test_tabs { css, open_tab }
import server/scenarios { TestClient, anonymous, becomes_true, checkpoint, wait }
import ../share/report { sample_report }
import ./account
import ./cards
import ./gear
import ./helpers {
  accept_invitation, add_gear, id_of, invited, join_by_form, mailed_code, rows_in, send_invitation,
  signed_in, waiting,
}
import ./main { play }
import ./people
import ./reset
import ./roster
import ./trips

test "an admin invites someone as a coordinator, demotes them, and disables them"
    with scenarios, test_tabs {
  play(() => {
    (admins_tab, since) = (signed_in("admin").open_tab("/account"), checkpoint())
    admins_tab.click("People")
    admins_tab.click("Invite someone")
    admins_tab.type("Their name", "ann")
    admins_tab.type("Their email", "ann@example.com")
    admins_tab.type("Their role", "coordinator")
    admins_tab.click("Invite")
    anonymous().send(Server.reset.set_password(mailed_code("ann", since), "a-password"))

    ann = signed_in("ann")
    expect ann.send(Server.people.list()).size == 2
    admins_tab.click("Manage ann@example.com")
    admins_tab.click("Make observer")
    expect ann.send(Server.people.list()) fails e and e.kind is :forbidden
    admins_tab.click("Manage ann@example.com")
    admins_tab.click("Disable")
    expect admins_tab.texts(css("tbody td"))[5..9]
      == ["ann", "ann@example.com", "Observer", "Disabled"]
    expect ann.send(Server.people.list()) fails e and e.kind is :signed_out
  })
}

test "a coordinator can't give a role, or change their equals or an admin" with scenarios {
  play(() => {
    ((ann, _), _) = (invited("ann", :coordinator), invited("bo", :coordinator))
    inviting = Server.people.invite("cy", "cy@example.com", :coordinator)
    expect ann.send(inviting) fails e and e.kind is :forbidden
    for person in ann.send(Server.people.list()) {
      expect ann.send(Server.people.set_disabled(person.id, true)) fails e and e.kind is :forbidden
    }
  })
}

test "an admin can disable another, even the first, but not themselves" with scenarios {
  play(() => {
    ((ann, ann_id), first) = (invited("ann", :admin), signed_in("admin"))
    ann.send(Server.people.set_disabled(id_of(ann, "admin"), true))
    expect first.send(Server.people.list()) fails e and e.kind is :signed_out
    expect ann.send(Server.people.set_disabled(ann_id, true)) fails e and e.kind is :forbidden
  })
}

test "a coordinator who joins again has no trip of her own to accept" with scenarios {
  play(() => {
    (trawl, _) = (add_gear(signed_in("admin"), "Trawl"), invited("cora", :coordinator))
    logging = Server.trips.log(sample_report(trawl, "2027-02-01", "2027-02-12"))
    expect waiting("cora2").send(logging) fails e and e.kind is :forbidden
  })
}

// ## Admitting people

fn roster_names(staff: TestClient) -> List<Text> {
  staff.send(Server.roster.everyone()).entries.map(it => it.name)
}

test "someone who joins waits until an admin admits them, and then only an admin renames them"
    with scenarios {
  play(() => {
    (admin, (cora, _), second) =
      (signed_in("admin"), invited("cora", :coordinator), waiting("cora2"))
    (id, logging) =
      (id_of(admin, "cora2"), Server.trips.log(sample_report(add_gear(admin, "Trawl"))))
    _ = second.send(Server.account.rename(Edit<UserName>.of("cora2", "Cora")))
    second.send(Server.account.change_password("a-password", "another-password"))
    again = anonymous().post_call(Server.account.sign_in("cora2@example.com", "another-password"))
    lind = second.with_login(again)
    expect not lind.send(Server.account.me()).is_admitted
    expect lind.send(logging) fails e and e.kind is :forbidden
    expect lind.send(Server.gear.list()) fails e and e.kind is :forbidden
    expect roster_names(cora).is_empty()
    expect cora.send(Server.people.admit(id, "Cora")) fails e and e.kind is :forbidden
    expect admin.send(Server.people.set_role(id, :coordinator)) fails e and e.kind is :forbidden
    expect admin.send(Server.people.count_waiting()) == 1

    admin.send(Server.people.admit(id, "Cora Lind"))
    _ = lind.send(logging)
    expect roster_names(cora) == ["Cora Lind"] and admin.send(Server.people.count_waiting()) == 0
    shorter = Edit<UserName>.of("Cora Lind", "Cora")
    expect lind.send(Server.account.rename(shorter)) fails e and e.kind is :forbidden
    expect cora.send(Server.people.rename(id, shorter)) fails e and e.kind is :forbidden
    _ = admin.send(Server.people.rename(id, shorter))
    expect roster_names(cora) == ["Cora"]
  })
}

test "someone whom a coordinator invites waits, and someone whom an admin invites doesn't"
    with scenarios {
  play(() => {
    (admin, (cora, _)) = (signed_in("admin"), invited("cora", :coordinator))
    logging = Server.trips.log(sample_report(add_gear(admin, "Trawl")))
    eve = accept_invitation("eve", send_invitation(cora, "eve"))
    expect eve.send(logging) fails e and e.kind is :forbidden
    _ = invited("flo").0.send(logging)
    expect admin.send(Server.people.list()).filter(it => it.is_waiting).map(it => it.name)
      == ["eve"]
  })
}

test "a coordinator can't rename someone by inviting them again" with scenarios {
  play(() => {
    (admin, (cora, _)) = (signed_in("admin"), invited("cora", :coordinator))
    _ = send_invitation(admin, "flo")
    since = checkpoint()
    cora.send(Server.people.invite("Cora", "flo@example.com", :observer))
    me = accept_invitation("flo", mailed_code("flo", since)).send(Server.account.me())
    expect me.name == "flo" and me.is_admitted
  })
}

test "disabling an account turns it away, and enabling it doesn't admit it" with scenarios {
  play(() => {
    (admin, _) = (signed_in("admin"), waiting("wes"))
    id = id_of(admin, "wes")
    admin.send(Server.people.set_disabled(id, true))
    expect admin.send(Server.people.count_waiting()) == 0
    expect admin.send(Server.people.admit(id, "Wes")) fails e and e.kind is :forbidden
    expect admin.send(Server.people.set_role(id, :admin)) fails e and e.kind is :forbidden
    admin.send(Server.people.set_disabled(id, false))
    expect admin.send(Server.people.count_waiting()) == 1
  })
}

test "only an admin enables an account, whoever disabled it" with scenarios, test_tabs {
  play(() => {
    (admin, (cora, _)) = (signed_in("admin"), invited("cora", :coordinator))
    logging = Server.trips.log(sample_report(add_gear(admin, "Trawl")))
    ((_, ann_id), (_, bo_id)) = (invited("ann"), invited("bo"))
    admin.send(Server.people.set_disabled(ann_id, true))
    coras_tab = cora.open_tab("/people")
    coras_tab.click("Manage bo@example.com")
    coras_tab.click("Disable")

    admins_tab = admin.open_tab("/people")
    for (name, id) in [("ann", ann_id), ("bo", bo_id)] {
      expect cora.send(Server.people.set_disabled(id, false)) fails e and e.kind is :forbidden
      expect not coras_tab.is_visible("Manage {name}@example.com")
      expect anonymous().send(Server.account.sign_in("{name}@example.com", "a-password")) fails e
        and e.kind is :forbidden
      admins_tab.click("Manage {name}@example.com")
      admins_tab.click("Enable")
      _ = signed_in(name).send(logging)
    }
  })
}

test "someone whom a coordinator invited and who was turned away waits again only by an admin"
    with scenarios, test_tabs {
  play(() => {
    (admin, (cora, _)) = (signed_in("admin"), invited("cora", :coordinator))
    _ = send_invitation(cora, "eve")
    id = id_of(admin, "eve")
    admin.send(Server.people.set_disabled(id, true))
    tab = cora.open_tab("/people")
    tab.click("Manage eve@example.com")
    expect tab.texts(css("[role=menuitem]")) == ["Withdraw the invitation"]
    expect cora.send(Server.people.set_disabled(id, false)) fails e and e.kind is :forbidden
    expect cora.send(Server.people.invite("eve", "eve@example.com", :observer)) fails _
    expect admin.send(Server.people.count_waiting()) == 0

    admin.send(Server.people.set_disabled(id, false))
    expect admin.send(Server.people.count_waiting()) == 1
  })
}

const waiting_notice = "Your account is waiting for an admin to admit it."

test "someone joins on the page and sees only that they're waiting, until they're admitted"
    with scenarios, test_tabs {
  play(() => {
    tab = open_tab("/")
    join_by_form(tab, "wes")
    for address in ["/gear", "/trips/new", "/roster", "/"] {
      tab.visit(address)
      expect tab.texts(css("h1")) == [waiting_notice] and tab.count(css("nav a")) == 0
    }

    admin = signed_in("admin")
    admin.send(Server.people.admit(id_of(admin, "wes"), "Wes Lind"))
    expect becomes_true(5s, () => tab.texts(css(".sea-card h2")) == ["Wes Lind"])
    tab.visit("/account")
    expect tab.is_visible("Only an admin can change your name.")
      and not tab.is_visible("Change name")
  })
}

test "someone who is waiting corrects their name, and signs out" with scenarios, test_tabs {
  play(() => {
    tab = waiting("wes").open_tab("/")
    tab.click("Change your name or password")
    tab.type("Name", "Wes Lind")
    tab.click("Change name")
    expect tab.is_visible(waiting_notice) and tab.is_visible("Your name has been changed.")
    tab.click("Sign out")
    expect tab.is_visible("Sign in")
  })
}

test "an admin sees who waits, admits one under the name that was shown, and renames them"
    with scenarios, test_tabs {
  play(() => {
    (_, wes, _) = (invited("ann"), waiting("wes"), waiting("zed"))
    admins_tab = signed_in("admin").open_tab("/account")
    expect admins_tab.texts(css("nav a[href='/people'] .badge")) == ["2"]
    admins_tab.click(css("nav a[href='/people']"))
    expect rows_in(admins_tab) == [
      "wes; wes@example.com; Observer; Waiting; ",
      "zed; zed@example.com; Observer; Waiting; ",
      "Admin; admin@example.com; Admin; Active; ",
      "ann; ann@example.com; Observer; Active; ",
    ]

    admins_tab.click("Manage wes@example.com")
    expect admins_tab.texts(css("[role=menuitem]")) == ["Admit…", "Disable"]
    admins_tab.click("Admit…")
    _ = wes.send(Server.account.rename(Edit<UserName>.of("wes", "ann")))
    wait(5s)
    admins_tab.click("Admit")
    expect wes.send(Server.account.me()).name == "wes"
    expect admins_tab.texts(css("nav a[href='/people'] .badge")) == ["1"]

    admins_tab.click("Manage wes@example.com")
    admins_tab.click("Rename…")
    admins_tab.type("Their name", "Wes Lind")
    admins_tab.click("Rename")
    expect wes.send(Server.account.me()).name == "Wes Lind"
  })
}

// ## Invitations from someone who has lost their place

test "an admin who is disabled or demoted can't come back by an invitation" with scenarios {
  is_disabled = each(true, false)
  play(() => {
    (admin, (dan, dan_id)) = (signed_in("admin"), invited("dan", :admin))
    (link, gus) =
      (send_invitation(dan, "dee", :admin), accept_invitation("gus", send_invitation(dan, "gus")))
    (take_away, restore) = if is_disabled {
      (Server.people.set_disabled(dan_id, true), Server.people.set_disabled(dan_id, false))
    } else {
      (Server.people.set_role(dan_id, :coordinator), Server.people.set_role(dan_id, :admin))
    }

    for change in [take_away, restore] {
      admin.send(change)
      expect accept_invitation("dee", link) fails e and e.code == "bad-link"
      wait(11m)
      since = checkpoint()
      anonymous().send(Server.reset.send_link("dee@example.com"))
      wait(1m)
      expect since.outgoing_calls("MAIL").is_empty()
      expect admin.send(Server.people.list()).map(it => it.name) == ["Admin", "dan", "gus"]
      expect gus.send(Server.cards.one(none)).name == "gus"
    }

    expect not invited("dee").0.send(Server.account.me()).is_admin
  })
}

test "an invitation that's sent just as its sender loses their place doesn't outlast them"
    with scenarios {
  play(() => {
    (admin, (dan, dan_id)) = (signed_in("admin"), invited("dan", :admin))
    inviting = Server.people.invite("dee", "dee@example.com", :observer)
    removing =
      each(Server.people.set_disabled(dan_id, true), Server.people.set_role(dan_id, :observer))
    (racing, first) = ([(dan, inviting), (copy admin, removing)], each(0, 1))
    simulate(only: [], () => {
      _ = tasks.map_index(2, i => {
        (client, call) = racing[(first + i) % 2]
        client.post_call(call).status()
      })

      expect admin.send(Server.people.list()).map(it => it.name) == ["Admin", "dan"]
    })
  })
}
