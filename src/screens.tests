// Goes through every screen that shows what someone typed, with awkward text in every field.
import calls { Edit }
import test_tabs { BrowserTab, css }
import unicode
import server/scenarios
import ../share/booking { Plan, sample_plan }
import ../share/report { CatchLine, Report, sample_report }
import ../share/typed_text { isolated }
import ./account { UserName }
import ./bookings
import ./crew { Crew }
import ./gear
import ./helpers {
  add_gear, as_seen, call_off, id_of, invited, reject_trip, retire, rewrite, signed_in, waiting,
}
import ./main { play }
import ./people
import ./reviews
import ./trips

with scenarios, test_tabs

// Fills every name and note from `typed`, which is given a length that the field allows, and calls
// `check` on each screen.
fn tour(typed: fn(Int) -> Text, check: fn(BrowserTab)) {
  (admin, (ann, ann_id), (cora, cora_id), _) =
    (signed_in("admin"), invited("ann"), invited("cora", :coordinator), waiting("wes"))
  for (id, name) in [(ann_id, "ann"), (cora_id, "cora"), (id_of(admin, "wes"), "wes")] {
    _ = admin.send(Server.people.rename(id, Edit<UserName>.of(name, typed(100))))
  }

  gear_id = add_gear(cora, typed(40), 5)
  catch_lines = [CatchLine { id: 1, species: typed(60), kept: 1 }]
  report = Report {
    ..sample_report(gear_id),
    vessel: typed(60),
    port: typed(60),
    catch_lines,
    notes: typed(200),
  }

  (accepted, rejected, edited) = (
    ann.send(Server.trips.log(report)),
    ann.send(Server.trips.log(report)),
    ann.send(Server.trips.log(sample_report(gear_id))),
  )
  cora.send(Server.reviews.accept(as_seen(cora, accepted), typed(200)))
  reject_trip(cora, rejected, typed(200))
  rewrite(ann, edited, report)
  _ = cora.send(Server.trips.log(report))

  tab = ann.open_tab("/account")
  for address in [
    "/account",
    "/",
    "/trips",
    "/trips/{rejected}",
    "/trips/{rejected}/edit",
    "/gear",
  ] {
    tab.visit(address)
    check(tab)
  }

  coras_tab = cora.open_tab("/account")
  for address in [
    "/roster",
    "/roster?show=lapses",
    "/roster/{ann_id}",
    "/roster/{ann_id}/{gear_id}",
    "/review",
    "/review/{edited}",
  ] {
    coras_tab.visit(address)
    check(coras_tab)
  }

  coras_tab.click("Accept")
  check(coras_tab)

  // Only her own trip is still waiting, so it's listed as left.
  for button in ["Tick all on this page", "Accept ticked", "Accept"] { coras_tab.click(button) }
  expect coras_tab.count(css(".receipt li")) == 1
  check(coras_tab)

  coras_tab.visit("/gear")
  coras_tab.click(css("tbody button"))
  coras_tab.type("Sea days required", "6")
  check(coras_tab)

  admins_tab = admin.open_tab("/people")
  admins_tab.click("Manage wes@example.com")
  admins_tab.click("Admit…")
  check(admins_tab)

  retire(cora, gear_id)
  for address in ["/trips/{rejected}", "/roster/{ann_id}/{gear_id}"] {
    tab.visit(address)
    check(tab)
  }
}

// Does the same for the screens that show bookings.
fn tour_bookings(typed: fn(Int) -> Text, check: fn(BrowserTab)) {
  (admin, (bo, bo_id)) = (signed_in("admin"), invited("bo"))
  _ = admin.send(Server.people.rename(bo_id, Edit<UserName>.of("bo", typed(100))))
  gear_id = add_gear(admin, typed(40), 5)
  _ = bo.send(Server.trips.log(sample_report(gear_id)))
  plan = Plan {
    ..sample_plan(gear_id, "2027-03-01", "2027-03-05"),
    vessel: typed(60),
    port: typed(60),
  }

  cancelled = admin.send(Server.bookings.add(bo_id, plan))
  call_off(admin, cancelled, typed(200))
  logged = admin.send(Server.bookings.add(bo_id, plan))
  trip_id = bo.send(Server.trips.log_booking(logged, sample_report(add_gear(admin, "Pots"))))
  open = admin.send(Server.bookings.add(bo_id, plan))

  admins_tab = admin.open_tab("/account")
  finding = "/board/find?gear_id={gear_id}&lands=2027-03-09&sails="
  for address in ["/roster", "/review", "/board", "/board?show=closed", "{finding}2027-03-02"] {
    admins_tab.visit(address)
    check(admins_tab)
  }

  admins_tab.visit("{finding}2027-03-05")
  admins_tab.click(css("tbody button"))
  admins_tab.type("Vessel", "Tern")
  admins_tab.type("Port", "Homer")
  for (sailing, landing) in [("2027-03-02", "2027-03-09"), ("2027-09-01", "2027-09-01")] {
    admins_tab.type("Sails", sailing)
    admins_tab.type("Lands", landing)
    admins_tab.click("Make the booking")
    check(admins_tab)
  }

  admins_tab.click("Training")
  admins_tab.click("Make the booking")
  check(admins_tab)
  for button in ["Change", "Cancel booking"] {
    admins_tab.visit("/board/{open}")
    admins_tab.click(button)
    check(admins_tab)
  }

  retire(admin, gear_id)
  admins_tab.visit("/board")
  check(admins_tab)
  tab = bo.open_tab("/account")
  for address in [
    "/bookings",
    "/bookings/{cancelled}",
    "/bookings/{open}/log",
    "/trips/{trip_id}",
  ] {
    tab.visit(address)
    check(tab)
  }
}

// Whether anything here could reorder what's beside it. By Unicode's rules for direction, that's a
// control or a right-to-left letter outside an isolate, or an isolate that's left open.
fn can_reorder(text: Str) -> Bool {
  var depth = 0
  for c in text.chars {
    match c {
      '\u{2066}'..='\u{2068}' => depth += 1
      '\u{2069}' => depth = max(0, depth - 1)
      '\n' | '\u{2029}' => depth = 0
      '\u{202a}'..='\u{202e}' | '\u{200f}' | '\u{5d0}'..='\u{6ff}' if depth == 0 => return true
      else => {}
    }
  }

  depth > 0
}

test "no mix of direction controls gets out of an isolate, and no letter is lost" (
  picks: List<u8>,
) {
  pieces = "a1 \n\u{5d0}\u{200f}\u{2029}\u{202b}\u{202c}\u{202e}\u{2066}\u{2067}\u{2068}\u{2069}".chars.list()
  text = picks.map(pick => "{pieces[Int(pick) % pieces.size]}").join("")
  expect not can_reorder(isolated(text))
  expect isolated(text).chars.list().filter(unicode.is_letter)
    == text.chars.list().filter(unicode.is_letter)
}

// The elements whose text runs on together, since they hold no block.
const runs = "body *:not(:has(div, p, li, td, th, h1, h2, h3, time, option))"

const awkward = "a\u{5d0}\u{2069}\u{202e}b\u{2067}c"

fn check_order(tab: BrowserTab) {
  shown = tab.texts(css(runs)) + [tab.title()]
  expect shown.filter(text => text != awkward and can_reorder(text)) == []
}

test "on every screen, typed text is alone or can't reorder what's beside it" {
  set_time_limit(5m)
  play(() => {
    tour(_ => awkward, tab => check_order(tab))

    gear_id = signed_in("admin").send(Server.gear.list())[0].id
    expect signed_in("ann").send(Server.trips.log(sample_report(gear_id))) fails e
      and e.field == "gear_id"
      and not can_reorder(e.message)
  })
}

test "on every screen for bookings, typed text is alone or can't reorder what's beside it" {
  set_time_limit(5m)
  play(() => tour_bookings(_ => awkward, tab => check_order(tab)))
}

// A cell that holds a button has no typed text, and the button overhangs it.
const text_boxes =
  "html, main, dialog, :is(main, dialog) :is(h1, h2, h3, p, li, td:not(:has(button)))"

fn check_widths(tab: BrowserTab) {
  tab.resize(390, 800)
  expect not tab.overflows_horizontally(css(text_boxes))

  // A table may scroll sideways on a phone, whatever is in it.
  tab.resize(1_280, 800)
  expect not tab.overflows_horizontally(css("{text_boxes}, :has(> table)"))
}

test "on every screen, the longest unbroken text stays in view" {
  set_time_limit(5m)
  play(() => tour(length => "W".repeat(length), tab => check_widths(tab)))
}

test "on every screen for bookings, the longest unbroken text stays in view" {
  set_time_limit(5m)
  play(() => tour_bookings(length => "W".repeat(length), tab => check_widths(tab)))
}

test "a trip and a booking each have two addresses, which differ only in what the navigation marks" {
  play(() => {
    crew = Crew.with_sea_days()
    (trip, booking) = (crew.waiting[0], crew.book("ann", "2027-03-10", "2027-03-17"))
    screens: List<(Text, List<Text>, List<Text>)> = [
      ("/review/{trip}", ["Reject", "Accept"], ["Review 1"]),
      ("/trips/{trip}", ["Reject", "Accept"], ["Logbook"]),
      ("/board/{booking}", ["Cancel booking", "Change"], ["Board"]),
      ("/bookings/{booking}", ["Cancel booking", "Change"], []),
    ]
    for (address, buttons, marked) in screens {
      tab = crew.cora.open_tab(address)
      expect buttons.all(button => tab.is_enabled(button))
      expect tab.texts(css("nav [aria-current=page]")) == marked
    }
  })
}
