import test_tabs { css }
import server/scenarios
import ./helpers { joined, signed_in }
import ./main { play }

with scenarios

// A scene starts at 09:00 UTC on March 1, which is 23:00 the day before in Honolulu.
test "the time zone that a coordinator sets decides what day it is" with test_tabs {
  play(() => {
    tab = signed_in("admin").open_tab("/gear")
    expect tab.has_text(css("main"), "Today is March 1, 2027 in UTC.")
    tab.type("Time zone", "honol")
    tab.click("Pacific/Honolulu")
    tab.click("Set time zone")
    expect tab.has_text(css("main"), "Today is February 28, 2027 in Pacific/Honolulu.")
  })
}

test "only a coordinator sets the time zone, and only to one that exists" {
  play(() => {
    to_oslo = Server.program_time.set_zone(Edit<Text?>.of("UTC", "Europe/Oslo"))
    expect joined("ann").send(to_oslo) fails e and e.kind is :forbidden
    to_atlantis = Server.program_time.set_zone(Edit<Text?>.of("UTC", "Atlantis"))
    expect signed_in("admin").send(to_atlantis) fails e
      and e.message == "Choose a time zone from the list."
  })
}
