// Accepting the trips that are ticked in the queue.
import calls { Edit, Seen }
import tasks
import test_tabs { BrowserTab, css }
import server/scenarios { TestClient, anonymous, becomes_true, kill, start, wait }
import ../share/booking { sample_plan }
import ../share/report { Report, day, sample_report }
import ../share/standing { Standing }
import ./bookings
import ./cards
import ./crew { Crew }
import ./helpers {
  accept_trip, as_ticked, booking_seen_by, first_cells, id_of, look_at, reject_trip, rename_vessel,
  rewrite, rows_in, search, sign_in_by_form, withdraw_trip,
}
import ./main { play }
import ./reviews
import ./trip { Ticks, Version }
import ./trips

with scenarios

fn Crew.versions(self, ids: [Text]) -> List<Version> { ids.map(id => look_at(@cora, id).version) }
fn Crew.seen(self, ids: [Text]) -> Seen<Ticks> { as_ticked(@versions(ids)) }

// What has happened to each of the trips that were waiting at first.
fn Crew.histories(self) -> List<List<Text>> { @waiting.map(id => @history(id)) }

fn Crew.history(self, id: Str) -> List<Text> {
  look_at(@cora, id).history[1..].map(entry => match entry.action {
    :accepted(note) => "{entry.by} accepted: {note}"
    :rejected(_) => "{entry.by} rejected"
    :withdrew => "{entry.by} withdrew"
    :logged(_) | :edited(_) => "{entry.by} edited"
  })
}

const needs_a_look = "This trip has been edited or sent again. Decide it from its own screen."

// ## Calling the server directly, as anyone could

test "only a coordinator accepts trips together" {
  play(() => {
    crew = Crew.with_waiting_trips()
    accepting = Server.reviews.accept_together(crew.seen(crew.waiting[2..]), "")
    expect crew.ann.send(accepting) fails e and e.kind is :forbidden
    expect anonymous().send(accepting) fails e and e.kind is :signed_out
    expect crew.histories() == [[], [], [], []]
  })
}

test "a trip that can't be accepted is left, with why, and the rest go through" {
  play(() => {
    crew = Crew.with_waiting_trips()
    own = crew.cora.send(Server.trips.log(sample_report(crew.trawl)))
    fair = crew.bo.send(Server.trips.log(sample_report(crew.trawl)))
    edited = crew.versions(crew.waiting[..1])
    for vessel in ["Petrel", "Kestrel"] { rename_vessel(crew.ann, crew.waiting[0], vessel) }
    accept_trip(crew.admin, crew.waiting[1])
    reject_trip(crew.admin, crew.waiting[2])
    withdraw_trip(crew.cy, crew.waiting[3])

    // All but the first are the latest revisions, so only their status or owner holds them back.
    ticks = as_ticked(edited + crew.versions(crew.waiting[1..] + [own, fair, fair]))
    before = crew.histories()
    expect crew.cora.send(Server.reviews.accept_together(ticks, "Checked")) == [
      :left(needs_a_look),
      :left("This trip has already been accepted."),
      :left("This trip has already been rejected."),
      :left("This trip has been withdrawn."),
      :left("Nobody can accept or reject their own trip."),
      :accepted,
      :left("This trip has already been accepted."),
    ]
    expect crew.histories() == before and crew.history(own) == []
    expect crew.history(fair) == ["cora accepted: Checked"]
  })
}

test "the server refuses no trips, over 100, or one that doesn't exist" {
  play(() => {
    crew = Crew.with_waiting_trips()
    tick = `{"id":"` + crew.waiting[0] + `","revision":1}`
    for count in [0, 101] {
      var call = Server.reviews.accept_together(crew.seen(crew.waiting[..1]), "")
      call.body = call.body.replace(tick, List.filled(count, tick).join(","))
      expect crew.cora.send(call) fails e and e.kind is :invalid
    }

    ticks = as_ticked(crew.versions(crew.waiting) + [Version { id: "unknown", revision: 1 }])
    expect crew.cora.send(Server.reviews.accept_together(ticks, "")) fails e
      and e.kind is :not_found
    expect crew.histories() == [[], [], [], []]
  })
}

test "trips are accepted once and the answer is the same, even if the server crashes" {
  play(() => {
    crew = Crew.with_waiting_trips()
    same_call = crew.cora.with_header("idempotency-key", "k1")
    accepting = Server.reviews.accept_together(crew.seen(crew.waiting[..2]), "Once")
    _ = simulate(() => same_call.post_call(accepting))
    expect same_call.send(accepting) == [:accepted, :accepted]
    kill()
    start([])
    expect same_call.send(accepting) == [:accepted, :accepted]

    // Without the key it's a new request, which finds nothing to do.
    expect crew.cora.send(accepting).all(outcome => outcome is :left(_))
    expect crew.histories() == [["cora accepted: Once"], ["cora accepted: Once"], [], []]
  })
}

test "when two coordinators accept the same trips at once, each is accepted by one of them" {
  play(() => {
    crew = Crew.with_waiting_trips()
    racing = [
      (crew.cora, Server.reviews.accept_together(crew.seen(crew.waiting[..3]), "")),
      (crew.admin, Server.reviews.accept_together(crew.seen(crew.waiting[1..].reversed()), "")),
    ]
    simulate(only: [], () => {
      told = tasks.map_index(2, i => racing[i].0.send(racing[i].1).count(it => it is :accepted))
      histories = crew.histories()
      expect histories.all(entries => entries.size == 1)
      expect told == ["cora", "Admin"].map(name => histories.count(it => it[0].starts_with(name)))
    })
  })
}

test "when an edit races accepting together, the edited trip always ends up waiting" {
  play(() => {
    crew = Crew.with_waiting_trips()
    accepting = Server.reviews.accept_together(crew.seen(crew.waiting), "")
    report = look_at(crew.ann, crew.waiting[1]).report
    editing =
      Server.trips.update(crew.waiting[1], Edit.of(report, Report { ..report, vessel: "Petrel" }))
    editor = each(0, 1)
    simulate(only: [], () => {
      _ = tasks.map_index(2, i => {
        if i == editor { crew.ann.post_call(editing) } else { crew.cora.post_call(accepting) }
      })

      queue = crew.cora.send(Server.reviews.queue())
      expect queue.map(it => (it.summary.id, it.summary.vessel)) == [(crew.waiting[1], "Petrel")]
    })
  })
}

// ## Through the page

const anns_first = "ann, Kestrel, Feb 1 – Feb 6, 2027"
const anns_second = "ann, Kestrel, Feb 6 – Feb 10, 2027"
const bos = "bo, Kestrel, Jan 10 – Jan 21, 2027"
const cys = "cy, Kestrel, Feb 15 – Feb 18, 2027"

fn tick(tab: BrowserTab, labels: [Str]) {
  for label in labels { tab.click("Tick {label}") }
}

fn accept_ticked(tab: BrowserTab, question: Str) {
  tab.click("Accept ticked")
  expect tab.is_visible(question)
  tab.click("Accept")
}

fn in_queue(tab: BrowserTab) -> List<Text> { tab.texts(css("tbody a")) }

// The sea days that their card counts, and how they stand.
fn card_of(observer: TestClient) -> (Int, Standing) {
  trawl = observer.send(Server.cards.one(none)).qualifications[0]
  (trawl.days_counted, trawl.standing)
}

test "three trips are accepted unopened, with a note, and count on their cards" with test_tabs {
  play(() => {
    crew = Crew.with_waiting_trips()
    tab = crew.cora.open_tab("/review")
    tick(tab, [anns_first, anns_second, bos])
    tab.click("Accept ticked")
    expect tab.is_visible("Accept 3 trips?")
    tab.type("Note to the observers", "Checked against the paper log")
    tab.click("Accept")
    expect tab.is_visible("3 trips were accepted.") and tab.count(css(".receipt li")) == 0

    entry: List<Text> = ["cora accepted: Checked against the paper log"]
    for is_restarted in [false, true] {
      if is_restarted {
        kill()
        start([])
        tab.reload()
      }

      expect in_queue(tab) == ["cy"] and not tab.is_checked("Tick {cys}")
      expect tab.is_visible("0 ticked") and tab.texts(css("nav .badge")) == ["1"]
      expect card_of(crew.ann) is (10, :current(lapse)) and lapse == day("2027-05-02")
      expect card_of(crew.bo) is (12, :current(lapse)) and lapse == day("2027-04-12")
      expect crew.histories() == [entry, entry, entry, []]
    }
  })
}

test "backing out keeps the ticks, and leaving the queue clears them" with test_tabs {
  play(() => {
    crew = Crew.with_waiting_trips()
    tab = crew.cora.open_tab("/review")
    expect tab.is_disabled("Accept ticked")
    tick(tab, [bos])
    tab.click("Accept ticked")
    expect tab.is_visible("Accept 1 trip?")
    tab.click("Cancel")
    expect tab.is_checked("Tick {bos}") and crew.histories() == [[], [], [], []]

    tab.click("Roster")
    if each(false, true) { tab.back() } else { tab.click(css("nav a[href='/review']")) }
    expect not tab.is_checked("Tick {bos}") and tab.is_disabled("Accept ticked")
  })
}

test "ticks last through searching and sorting" with test_tabs {
  play(() => {
    crew = Crew.with_waiting_trips()
    tab = crew.cora.open_tab("/review")
    search(tab, "Ann")
    tab.click("Tick all on this page")
    search(tab, "")
    expect not tab.is_checked("Tick all on this page")
    tab.click("Days")
    expect in_queue(tab) == ["cy", "ann", "ann", "bo"]
    tick(tab, [cys])
    accept_ticked(tab, "Accept 3 trips?")
    expect in_queue(tab) == ["bo"]
    expect crew.histories() == [["cora accepted: "], ["cora accepted: "], [], ["cora accepted: "]]
    expect card_of(crew.cy) is (4, :unearned(catch_up)) and catch_up.days == 6
  })
}

test "trips that were decided or withdrawn meanwhile are listed until that's dismissed"
    with test_tabs {
  play(() => {
    crew = Crew.with_waiting_trips()
    tab = crew.cora.open_tab("/review")
    tab.click("Tick all on this page")
    tab.click("Accept ticked")
    reject_trip(crew.admin, crew.waiting[2])
    withdraw_trip(crew.cy, crew.waiting[3])
    if each(false, true) {
      expect becomes_true(15s, () => tab.count(css("tbody tr")) == 2)
    }

    expect tab.is_visible("Accept 4 trips?")
    tab.click("Accept")
    wait(1m)
    listed = ["{bos}: This trip has already been rejected.", "{cys}: This trip has been withdrawn."]
    expect tab.is_visible("2 trips were accepted.") and tab.texts(css(".receipt li")) == listed
    expect crew.histories()
      == [["cora accepted: "], ["cora accepted: "], ["Admin rejected"], ["cy withdrew"]]

    // Accepting more doesn't take the list away.
    _ = crew.bo.send(Server.trips.log(sample_report(crew.trawl)))
    expect becomes_true(15s, () => in_queue(tab) == ["bo"])
    wait(1s)
    tab.click("Tick all on this page")
    accept_ticked(tab, "Accept 1 trip?")
    expect tab.texts(css(".receipt strong")) == ["1 trip was accepted.", "2 trips were accepted."]
    tab.click(css(".receipt.warning button"))
    expect tab.texts(css(".receipt strong")) == ["1 trip was accepted."]
    tab.click("Roster")
    tab.back()
    expect tab.count(css(".receipt")) == 0
  })
}

test "a trip that was edited after it was opened is only accepted from its own screen"
    with test_tabs {
  play(() => {
    crew = Crew.with_waiting_trips()
    tab = crew.cora.open_tab("/review/{crew.waiting[2]}")
    tab.visit("/review/{crew.waiting[3]}")
    for vessel in ["Petrel", "Kestrel"] { rename_vessel(crew.bo, crew.waiting[2], vessel) }
    tab.visit("/review")
    tick(tab, [bos, cys])
    accept_ticked(tab, "Accept 2 trips?")
    expect tab.texts(css(".receipt li")) == ["{bos}: {needs_a_look}"]
    tick(tab, [bos])
    accept_ticked(tab, "Accept 1 trip?")
    expect tab.is_visible("0 trips were accepted.") and in_queue(tab) == ["ann", "ann", "bo"]

    tab.click("bo")
    tab.click("I've looked again")
    tab.back()
    tick(tab, [bos])
    accept_ticked(tab, "Accept 1 trip?")
    expect in_queue(tab) == ["ann", "ann", "bo"]
    tab.click("bo")
    tab.click("Accept")
    expect in_queue(tab) == ["ann", "ann"]

    // Cy's has been decided, so opening it now is a first look.
    tab.visit("/review/{crew.waiting[3]}")
    expect tab.is_enabled("Reject")
  })
}

type Forgetting = signing_out | another_browser | full_storage

test "an edited trip is left for its own screen, even if the browser forgot that it was opened"
    with test_tabs {
  set_time_limit(2m)
  play(() => {
    (crew, forgetting) = (Crew.with_waiting_trips(), Forgetting.all[each(0..Forgetting.all.size)])
    id = crew.waiting[3]
    var tab = crew.cora.open_tab("/review")
    tab.set_storage_full(forgetting is :full_storage)
    tab.click("cy")
    rewrite(crew.cy, id, sample_report(crew.trawl, "2027-01-15", "2027-02-18"))
    if forgetting is :signing_out { tab.click("Sign out") }
    if forgetting is :another_browser { tab = test_tabs.open_tab("/", browser: "phone") }
    if forgetting is not :full_storage { sign_in_by_form(tab, "cora", "a-password") }

    longer = "cy, Kestrel, Jan 15 – Feb 18, 2027"
    tab.visit("/review")
    tick(tab, [bos, longer])
    accept_ticked(tab, "Accept 2 trips?")
    expect tab.is_visible("1 trip was accepted.")
    expect tab.texts(css(".receipt li")) == ["{longer}: {needs_a_look}"]
    expect crew.admin.send(
      Server.reviews.accept_together(as_ticked([look_at(crew.cy, id).version]), "")
    ) == [:left(needs_a_look)]
    expect in_queue(tab) == ["ann", "ann", "cy"] and card_of(crew.cy).0 == 0
    expect look_at(crew.cy, id).history.size == 2

    tab.click("cy")
    tab.click("Accept")
    expect card_of(crew.cy) is (35, :current(lapse)) and lapse == day("2027-05-10")
  })
}

test "a trip that was edited or sent again is left, and one that was saved unchanged isn't"
    with test_tabs {
  play(() => {
    crew = Crew.with_waiting_trips()
    (ann, cora) = (crew.ann, crew.cora)
    ids = crew.waiting[..2] + ["Tern", "Auk"].map(vessel => {
      ann.send(Server.trips.log(sample_report(crew.trawl, vessel: vessel)))
    })

    accept_trip(cora, ids[0])
    rename_vessel(ann, ids[0], "Petrel")
    reject_trip(cora, ids[1])
    withdraw_trip(ann, ids[2])
    for id in ids[1..] { rewrite(ann, id, look_at(ann, id).report) }

    resent: [Str] = [
      "ann, Petrel, Feb 1 – Feb 6, 2027",
      anns_second,
      "ann, Tern, Feb 1 – Feb 5, 2027",
    ]
    tab = cora.open_tab("/review")
    tick(tab, resent)
    tick(tab, ["ann, Auk, Feb 1 – Feb 5, 2027"])
    accept_ticked(tab, "Accept 4 trips?")
    expect tab.texts(css(".receipt li")) == resent.map(label => "{label}: {needs_a_look}")
    expect ids.map(id => look_at(ann, id).summary.status)
      == [:waiting, :waiting, :waiting, :accepted]
  })
}

test "a trip that's edited after it was ticked is left, and so is the coordinator's own"
    with test_tabs {
  play(() => {
    crew = Crew.with_waiting_trips()
    own = crew.cora.send(Server.trips.log(sample_report(crew.trawl)))
    tab = crew.cora.open_tab("/review")
    tick(tab, [bos])
    rename_vessel(crew.bo, crew.waiting[2], "Petrel")
    expect becomes_true(15s, () => tab.is_visible("Sent again"))
    wait(1s)

    tab.click("Tick all on this page")
    accept_ticked(tab, "Accept 5 trips?")
    expect tab.is_visible("3 trips were accepted.") and tab.is_visible("0 ticked")
    expect tab.texts(css(".receipt li")) == [
      "{bos}: {needs_a_look}",
      "cora, Kestrel, Feb 1 – Feb 5, 2027: Nobody can accept or reject their own trip.",
    ]
    expect crew.history(crew.waiting[2]) == ["bo edited"] and crew.history(own) == []

    tick(tab, ["bo, Petrel, Jan 10 – Jan 21, 2027"])
    accept_ticked(tab, "Accept 1 trip?")
    expect in_queue(tab) == ["cora", "bo"]
  })
}

test "an edited trip is left to its own observer as theirs, and to anyone else as edited"
    with test_tabs {
  play(() => {
    crew = Crew.with_sea_days()
    rename_vessel(crew.cora, crew.log(crew.cora, "2027-02-01", "2027-02-05"), "Petrel")
    coras = "cora, Petrel, Feb 1 – Feb 5, 2027"
    tab = crew.cora.open_tab("/review")
    expect first_cells(tab)[1] == "cora For another coordinator"
    tick(tab, [coras, "cy, Kestrel, Jan 6 – Jan 10, 2027"])
    tab.click("Accept ticked")
    expect tab.is_visible("1 of the 2 overlaps a trip that's waiting or accepted.")
    tab.click("Accept")
    expect crew.histories() == [["cora accepted: "]]
    expect tab.texts(css(".receipt li")) == ["{coras}: Nobody can accept or reject their own trip."]

    admins_tab = crew.admin.open_tab("/review")
    expect first_cells(admins_tab) == ["cora Sent again"]
    tick(admins_tab, [coras])
    accept_ticked(admins_tab, "Accept 1 trip?")
    expect admins_tab.is_visible("0 trips were accepted.")
    expect admins_tab.texts(css(".receipt li")) == ["{coras}: {needs_a_look}"]
  })
}

test "ticks last through filtering, and a trip that's unticked isn't accepted" with test_tabs {
  play(() => {
    crew = Crew.with_waiting_trips()
    tab = crew.cora.open_tab("/review")
    tick(tab, [anns_first, bos])
    tab.click("Untick all")
    expect tab.is_visible("0 ticked") and not tab.is_checked("Tick {bos}")
    tab.click("Tick all on this page")
    tick(tab, [cys])
    tab.click("Filter by Observer")
    tab.click(css("label", showing: "ann"))
    tab.press("escape")
    expect in_queue(tab) == ["ann", "ann"] and tab.is_visible("3 ticked")

    // This unticks only those that are showing.
    tab.click("Tick all on this page")
    accept_ticked(tab, "Accept 1 trip?")
    expect crew.histories() == [[], [], ["cora accepted: "], []]
  })
}

test "accepting together makes a Provisional booking Qualified, until a trip is rejected"
    with test_tabs {
  play(() => {
    crew = Crew.with_waiting_trips()
    plan = sample_plan(crew.trawl, "2027-03-10", "2027-03-17")
    booking = crew.cora.send(Server.bookings.add(id_of(crew.admin, "ann"), plan))
    expect booking_seen_by(crew.cora, booking).verdict == :provisional
    tab = crew.cora.open_tab("/review")
    marked = "ann Shares 1 day with other trips ann has a Provisional booking"
    expect first_cells(tab) == [marked, marked, "bo", "cy"]
    tick(tab, [anns_first, anns_second])
    accept_ticked(tab, "Accept 2 trips?")
    expect booking_seen_by(crew.cora, booking).verdict == :qualified

    tab.visit("/review/{crew.waiting[1]}")
    tab.type("Note to the observer", "Not in the paper log")
    tab.click("Reject")
    expect booking_seen_by(crew.cora, booking).verdict == :not_qualified
    tab.visit("/board/find?gear_id={crew.trawl}&sails=2027-03-12&lands=2027-03-19")
    expect tab.texts(css("th"))[1..3] == ["Verdict", "Without this trip"]
    expect rows_in(tab).last() == "ann; Clash Booked on Kestrel, Mar 10 – Mar 17, 2027; ; ; "
  })
}

test "101 trips are refused, and 100 are accepted once even if the reply is lost" with test_tabs {
  set_time_limit(2m)
  play(() => {
    crew = Crew.with_waiting_trips()
    more = List.filled_by(100, _ => crew.bo.send(Server.trips.log(sample_report(crew.trawl))))
    tab = crew.cora.open_tab("/review")
    search(tab, "bo")
    for page in 1..=5 {
      if page > 1 { tab.click("Next page") }
      tab.click("Tick all on this page")
    }

    tab.click("Accept ticked")
    expect tab.texts(css(".alert"))
      == ["None was accepted, since you can accept at most 100 trips at once. Untick 1 of the 101."]
    expect tab.count(css("dialog")) == 0 and crew.cora.send(Server.reviews.count_to_decide()) == 104

    tab.click("Page 1")
    tick(tab, [bos])
    expect tab.count(css(".alert")) == 0
    tab.set_network(:lost_reply(1), only: "/_calls/reviews/accept_together")
    accept_ticked(tab, "Accept 100 trips?")
    expect becomes_true(45s, () => tab.is_visible("100 trips were accepted."))
    expect more.all(id => crew.history(id) == ["cora accepted: "])
    expect crew.histories() == [[], [], [], []]
  })
}

type SecondPress = at_once | after_an_outage | after_backing_out

test "however Accept is pressed twice, each trip gains one entry and the count is right"
    with test_tabs {
  play(() => {
    crew = Crew.with_waiting_trips()
    tab = crew.cora.open_tab("/review")
    tick(tab, [bos, cys])
    tab.click("Accept ticked")
    second = SecondPress.all[each(0..SecondPress.all.size)]
    if second is :at_once {
      tab.double_click("Accept")
    } else {
      tab.set_network(:lost_reply(1_000), only: "/_calls/reviews/accept_together")
      tab.click("Accept")
      wait(2m)
      tab.set_network(:ok)
      if second is :after_backing_out {
        tab.click("Cancel")
        tab.click("Accept ticked")
      }

      tab.click("Accept")
    }

    wait(1m)
    expect tab.texts(css(".receipt strong")) == ["2 trips were accepted."]
    expect crew.histories() == [[], [], ["cora accepted: "], ["cora accepted: "]]
  })
}

test "a note goes only to the trips that it was written for" with test_tabs {
  play(() => {
    crew = Crew.with_waiting_trips()
    tab = crew.cora.open_tab("/review")
    tick(tab, [bos])
    tab.click("Accept ticked")
    tab.type("Note to the observers", "For Bo")
    tab.click(each("Accept", "Cancel"))
    if each(false, true) { tab.reload() }
    tick(tab, [cys])
    tab.click("Accept ticked")
    expect tab.value("Note to the observers") == ""
  })
}

// This fails if something else lies on top there.
fn click_middle(tab: BrowserTab, target: Str) {
  area = tab.bounding_box(target)
  tab.point_at(target, area.width / 2.0, area.height / 2.0)
  tab.pointer_down()
  tab.pointer_up()
}

test "at either width, ticking a trip doesn't open it, and the rest of its row does"
    with test_tabs {
  play(() => {
    crew = Crew.with_waiting_trips()
    tab = crew.cora.open_tab("/review")
    tab.resize(each(1_280, 390), 800)

    click_middle(tab, "Tick {anns_first}")
    expect tab.address() == "/review" and tab.is_visible("1 ticked")
    click_middle(tab, css("tbody tr:first-child"))
    expect tab.address() == "/review/{crew.waiting[0]}"
  })
}
