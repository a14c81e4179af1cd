import test_tabs { css }
import server/scenarios { wait }
import ../share/booking { Verdict }
import ../share/report { sample_report }
import ./crew { Crew }
import ./helpers {
  accept_trip, add_gear, booking_seen_by, call_off, change_booking, edit_gear, id_of, look_at,
  move_booking, reject_trip, retire, rewrite, rows_in, search, set_requirement, withdraw_trip,
}
import ./main { play }
import ./people
import ./trips

with scenarios

// Each open booking's id, verdict and concerns. The count has to agree with them.
fn Crew.board(self) -> List<(Text, Verdict?, List<Concern>)> {
  entries = @cora.send(Server.board.open())
  expect @cora.send(Server.board.count_needing_attention())
    == entries.count(entry => not entry.concerns.is_empty())
  entries.map(entry => (entry.summary.id, entry.summary.verdict, entry.concerns))
}

test "a booking needs attention while it's not qualified, or its observer or gear is gone" {
  play(() => {
    crew = Crew.with_sea_days()
    id = crew.book("cy", "2027-03-10", "2027-03-17")
    expect crew.board() == [(id, some(:provisional), [])]
    reject_trip(crew.cora, crew.waiting[0], "Wrong vessel")
    expect crew.board() == [(id, some(:not_qualified), [:not_qualified])]
    rewrite(crew.cy, crew.waiting[0], look_at(crew.cy, crew.waiting[0]).report)
    accept_trip(crew.cora, crew.waiting[0])
    expect crew.board() == [(id, some(:qualified), [])]

    cy_id = id_of(crew.admin, "cy")
    crew.cora.send(Server.people.set_disabled(cy_id, true))
    expect crew.board() == [(id, some(:qualified), [:observer_disabled])]
    retire(crew.cora, crew.trawl)
    expect crew.board() == [(id, none, [:observer_disabled, :gear_retired])]
    crew.admin.send(Server.people.set_disabled(cy_id, false))
    expect crew.board() == [(id, none, [:gear_retired])]
    edit_gear(crew.cora, crew.trawl, kind => { kind.is_retired = false })
    expect crew.board() == [(id, some(:qualified), [])]
  })
}

// Di has no sea days, and it's March 13. Returns her bookings for March, as training, and April.
fn Crew.book_di_twice(self) -> (Text, Text) {
  march = @book("di", "2027-03-01", "2027-03-12", is_training: true)
  april = @book("di", "2027-04-01", "2027-04-10")
  wait(24h * 12)
  (march, april)
}

fn Crew.reject_for_di(self, gear_id: Str, sailed: Str, landed: Str) {
  id = @di.send(Server.trips.log(sample_report(gear_id, sailed, landed)))
  reject_trip(@cora, id, "Never sailed")
}

test "booked days don't make another booking Provisional while they're rejected or withdrawn"
    with test_tabs {
  play(() => {
    crew = Crew.with_sea_days()
    (march, april) = crew.book_di_twice()
    training: (Text, Verdict?, List<Concern>) = (march, :not_qualified, [])
    hopeful: List<(Text, Verdict?, List<Concern>)> = [training, (april, :provisional, [])]
    failing: List<(Text, Verdict?, List<Concern>)> = [
      (april, :not_qualified, [:not_qualified]),
      training,
    ]
    report = sample_report(crew.trawl, "2027-03-01", "2027-03-12")
    id = crew.di.send(Server.trips.log(report))
    expect crew.board() == hopeful

    reject_trip(crew.cora, id, "Never sailed")
    expect crew.board() == failing and booking_seen_by(crew.cora, march).stage is :overdue
    tab = crew.cora.open_tab("/board/find?gear_id={crew.trawl}&sails=2027-03-20&lands=2027-03-25")
    expect rows_in(tab).last()
      == "di; Not qualified; Not current on sailing; 4 sea days short on landing; Book"
    expect crew.book("di", "2027-03-20", "2027-03-25") fails e and e.field == "is_training"

    rewrite(crew.di, id, report)
    expect crew.board() == hopeful
    withdraw_trip(crew.di, id)
    expect crew.board() == failing
  })
}

test "a rejected trip takes away only its own days with its own gear, unless another has them" {
  play(() => {
    crew = Crew.with_sea_days()
    (_, april) = crew.book_di_twice()
    crew.reject_for_di(add_gear(crew.cora, "Pots"), "2027-03-01", "2027-03-12")
    expect booking_seen_by(crew.di, april).verdict == :provisional
    crew.reject_for_di(crew.trawl, "2027-03-01", "2027-03-02")
    expect booking_seen_by(crew.di, april).verdict == :provisional
    crew.reject_for_di(crew.trawl, "2027-03-03", "2027-03-03")
    expect booking_seen_by(crew.di, april).verdict == :not_qualified
    _ = crew.di.send(Server.trips.log(sample_report(crew.trawl, "2027-03-03", "2027-03-03")))
    expect booking_seen_by(crew.di, april).verdict == :provisional
  })
}

test "a booking that a new requirement fails is first on the board, until it's marked as training" {
  play(() => {
    crew = Crew.with_sea_days()
    (bos, anns) =
      (crew.book("bo", "2027-03-10", "2027-03-17"), crew.book("ann", "2027-03-02", "2027-03-06"))
    wait(48h)
    set_requirement(crew.cora, crew.trawl, 15)
    expect crew.board()
      == [(bos, some(:not_qualified), [:not_qualified]), (anns, some(:qualified), [])]
    change_booking(crew.cora, bos, plan => { plan.is_training = true })
    expect crew.board() == [(anns, some(:qualified), []), (bos, some(:not_qualified), [])]
  })
}

test "a coordinator sees how many bookings need attention, and the board says why" with test_tabs {
  play(() => {
    crew = Crew.with_sea_days()
    tab = crew.cora.open_tab("/board")
    expect tab.is_visible("No bookings are open.")
    first = crew.book("di", "2027-03-02", "2027-03-06", is_training: true)
    _ = crew.book("di", "2027-03-06", "2027-03-11", is_training: true)
    _ = crew.book("di", "2027-03-20", "2027-03-25")
    _ = crew.book("ann", "2027-03-01", "2027-03-04")
    tab.visit("/")
    expect tab.count(css("nav .badge.danger")) == 0

    call_off(crew.cora, first)
    tab.reload()
    expect tab.texts(css("nav .badge.danger")) == ["1"]
    expect tab.is_visible("1 booking needs attention. Open the board")
    tab.click("Open the board")
    expect rows_in(tab) == [
      "di; Kestrel from Kodiak; Trawl; Mar 20 – Mar 25, 2027; Booked; Not qualified Needs attention: Not qualified, and not training.",
      "ann; Kestrel from Kodiak; Trawl; Mar 1 – Mar 4, 2027; At sea; Qualified",
      "di; Kestrel from Kodiak; Trawl; Mar 6 – Mar 11, 2027; Booked; Not qualified Training",
    ]
    expect crew.ann.send(Server.board.open()) fails e and e.kind is :forbidden
    expect crew.ann.open_tab("/board").count(css("table")) == 0
  })
}

test "logged and cancelled bookings can be looked up" with test_tabs {
  play(() => {
    crew = Crew.with_sea_days()
    report = sample_report(crew.trawl, "2027-03-01", "2027-03-01")
    _ = crew.ann.send(
      Server.trips.log_booking(crew.book("ann", "2027-03-01", "2027-03-01"), report)
    )
    call_off(crew.cora, crew.book("bo", "2027-03-02", "2027-03-06"))
    _ = crew.book("cy", "2027-03-02", "2027-03-06")
    tab = crew.cora.open_tab("/board")
    tab.click("Logged and cancelled")
    (bos, anns) = (
      "bo; Kestrel from Kodiak; Trawl; Mar 2 – Mar 6, 2027; Cancelled; No fuel",
      "ann; Kestrel from Kodiak; Trawl; Mar 1, 2027; Logged; ",
    )
    expect rows_in(tab) == [bos, anns]
    tab.click("Dates")
    expect rows_in(tab) == [anns, bos]
    search(tab, "kes ANN")
    expect rows_in(tab) == [anns]
    tab.click("ann")
    expect tab.is_visible("See the trip")

    cancelled = Search { stages: [:cancelled] }
    expect crew.cora.send(Server.board.closed(cancelled)).rows.map(it => it.observer) == ["bo"]
  })
}

test "closed bookings come a page at a time" with test_tabs {
  play(() => {
    crew = Crew.with_sea_days()
    for day in 1..=27 {
      date = "2027-03-{day.zero_pad(2)}"
      call_off(crew.cora, crew.book("ann", date, date), "Reason {day}")
    }

    tab = crew.cora.open_tab("/board?show=closed")
    expect tab.count(css("tbody tr")) == 25
    tab.click("Next page")
    expect tab.texts(css("tbody td:last-child")) == ["Reason 2", "Reason 1"]
  })
}

test "a coordinator changes a booking from the board, and cancels one with a reason"
    with test_tabs {
  play(() => {
    crew = Crew.with_sea_days()
    _ = crew.book("ann", "2027-03-10", "2027-03-17")
    last = crew.book("ann", "2027-03-17", "2027-03-20")
    tab = crew.cora.open_tab("/board")
    tab.click(css("tbody tr:first-child a"))
    tab.click("Change")
    tab.type("Lands", "2027-03-18")
    tab.click("Save")
    expect tab.is_visible(
      "That clashes with ann's booking on Kestrel, Mar 17, 2027 – Mar 20, 2027."
    )

    other = crew.admin.open_tab("/board/{last}")
    other.click("Cancel booking")
    other.click("Cancel it")
    expect other.is_visible("Say why it's cancelled.")
    other.type("Reason", "No fuel")
    other.click("Cancel it")
    expect other.is_visible("It was cancelled: No fuel") and not other.is_visible("Change")

    tab.type("Port", "Homer")
    tab.click("Save")
    expect tab.texts(css("hgroup p")) == ["ann · Trawl from Homer · Mar 10 – Mar 18, 2027"]

    tab.click("Change")
    tab.type("Sails", "2027-06-01")
    tab.type("Lands", "2027-06-02")
    tab.click("Save")
    expect tab.is_visible(
      "ann isn't qualified on the sailing day, so this has to be marked as training."
    )
    tab.click("Training")
    tab.click("Save")
    expect tab.texts(css(".outcome p"))[0] == "Not qualified Training"
  })
}

test "a cancellation is stopped once if the booking changes while it's being written"
    with test_tabs {
  play(() => {
    crew = Crew.with_sea_days()
    id = crew.book("ann", "2027-03-10", "2027-03-17")
    tab = crew.cora.open_tab("/board/{id}")
    tab.click("Cancel booking")
    tab.type("Reason", "No fuel")
    move_booking(crew.admin, id, "2027-03-11", "2027-03-17")
    wait(5s)
    tab.click("Cancel it")
    expect crew.board().size == 1
    tab.click("Cancel it")
    expect crew.board() == []
  })
}
