// Everyone's bookings at once, for coordinators.
import text_search
import server/backend { Now, Request, Staff, User }
import ../share/booking { BookingSummary, Stage }
import ../share/booking_row { BookingRow }
import ./access
import ./date_words
import ./schedule { map_open_bookings, summary_of }
import ./state { State, database }
import ./verdict { Judged }

// Why an open booking needs attention.
pub type Concern = not_qualified | observer_disabled | gear_retired

fn concerns_about(judged: Judged, is_disabled: Bool) -> List<Concern> {
  Concern.all.filter(concern => match concern {
    :not_qualified => judged.verdict == :not_qualified and not judged.saved.booking.plan.is_training
    :observer_disabled => is_disabled
    :gear_retired => judged.verdict is none
  })
}

pub data BoardEntry { summary: BookingSummary, concerns: List<Concern> }

// Those that need attention come first, and each part goes by sailing day.
export query open(staff: Staff, request: Request, now: Now) -> List<BoardEntry> {
  disabled = disabled_ids()
  entries = database.read(request, db => {
    today = db.today(now)
    map_open_bookings(db, User.of_staff(staff), now, judged => BoardEntry {
      summary: summary_of(db, judged.saved, judged.verdict, today),
      concerns: concerns_about(judged, disabled.has(judged.saved.observer_id)),
    })
  })

  entries.sorted_by(
    it => (it.concerns.is_empty(), it.summary.plan.dates.first_day(), it.summary.id[..])
  )
}

export query count_needing_attention(staff: Staff, request: Request, now: Now) -> Int {
  disabled = disabled_ids()
  database.read(request, db => {
    map_open_bookings(db, User.of_staff(staff), now, judged => {
      not concerns_about(judged, disabled.has(judged.saved.observer_id)).is_empty()
    }).count(needs_attention => needs_attention)
  })
}

fn disabled_ids() -> Set<Text> {
  Set.of(database.members().list().items.filter(member => member.disabled).map(member => member.id))
}

// What the table of closed bookings is showing. With no stages, it has both.
pub data Search {
  words: List<Text> = [],
  stages: List<Stage> = [],
  is_oldest_first: Bool = false,
  offset: Size = 0,
  limit: Size = 25,
}

pub data ClosedPage { rows: List<BookingSummary>, total: Int }

// The logged and the cancelled, by sailing day. None is ever deleted, so they come a page at a
// time.
export query closed(staff: Staff, db: State, now: Now, search: Search) -> ClosedPage {
  (user, today) = (User.of_staff(staff), db.today(now))
  var found = List<(Int, Text)>()
  for id in db.bookings.all().keys() {
    saved = access.visible_booking(db, user, id)
    if saved.booking.status is not :open and search.finds(summary_of(db, saved, none, today)) {
      found.push((saved.booking.plan.dates.first_day(), id))
    }
  }

  found.sort()
  if not search.is_oldest_first { found.reverse() }
  start = min(search.offset, found.size)
  rows = found[start..min(start + search.limit, found.size)].map(((_, id)) => {
    summary_of(db, access.visible_booking(db, user, id), none, today)
  })

  ClosedPage { rows, total: found.size }
}

fn Search.finds(self, take booking: BookingSummary) -> Bool {
  if not (@stages.is_empty() or @stages.has(booking.stage)) { return false }
  if @words.is_empty() { return true }
  dates = date_words.for_search(booking.plan.dates)
  shown = text_search.fold(BookingRow(booking, dates).closed_text())
  @words.all(word => shown.contains(text_search.fold(word)))
}
