// The example in README.md, step by step.
import test_tabs { css, open_tab }
import server/scenarios { wait }
import ./helpers { join_by_form, sign_in_by_form }
import ./main { play }

test "a new program gets from its first sign-in to an accepted trip on a card"
    with scenarios, test_tabs {
  set_time_limit(2m)
  play(() => {
    admins_tab = open_tab("/")
    sign_in_by_form(admins_tab, "admin", "a-password")
    admins_tab.click("Gear")
    admins_tab.click("Add gear")
    admins_tab.type("Name", "Trawl")
    admins_tab.type("Sea days required", "10")
    admins_tab.type("Rolling period, in days", "90")
    admins_tab.click("Save")

    anns_tab = open_tab("/", browser: "private window")
    join_by_form(anns_tab, "ann")
    admins_tab.click(css("nav a[href='/people']"))
    admins_tab.click("Manage ann@example.com")
    admins_tab.click("Admit…")
    admins_tab.click("Admit")

    wait(5s)
    anns_tab.click("Log a trip")
    for (field, text) in [
      ("Vessel", "Kestrel"),
      ("Port", "Kodiak"),
      ("Kind of gear", "Trawl"),
      ("Sailed", "2027-02-17"),
      ("Landed", "2027-02-28"),
      ("Hauls", "12"),
      ("Hauls sampled", "9"),
    ] {
      anns_tab.type(field, text)
    }

    anns_tab.click("Send for review")
    admins_tab.click(css("nav a[href='/review']"))
    admins_tab.click("ann")
    admins_tab.click("Accept")

    anns_tab.click("My card")
    expect anns_tab.texts(css(".qualification :is(h3, .badge, .progress p, .outlook > *)")) == [
      "Trawl",
      "Current",
      "12 of 10 sea days in the last 90 days",
      "Lapses May 20, 2027",
      "In 80 days, without more sea days.",
    ]
  })
}
