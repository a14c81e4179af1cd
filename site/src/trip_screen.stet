// One trip: what was logged, what has happened to it, and what the user can do about it.
import calls
import widgets/dialog
import ../../share/typed_text { isolated }
import ../../src/gear { GearKind }
import ../../src/logbook { TripDetail }
import ../../src/trip_checks { TripChecks }
import ../../src/trips
import ./checks_view { Checks }
import ./history_view { History }
import ./layout { Shell }
import ./report_view { CatchTable, ReportFigures }
import ./review_panel { ReviewPanel }
import ./trip_table { StatusBadge }
import ./wording

view TripScreen(id: Text) at "/trips/{id}" in Shell {
  live trip = await Server.logbook.one(id)
  live kinds = await Server.gear.list()
  live checks = await Server.trip_checks.one(id)

  <TripPage trip={@trip} checks={@checks} kinds={@kinds}/>
}

// This is the same screen, at an address that keeps Review marked in the navigation.
view TripToReviewScreen(id: Text) at "/review/{id}" in Shell {
  live trip = await Server.logbook.one(id)
  live kinds = await Server.gear.list()
  live checks = await Server.trip_checks.one(id)

  <TripPage trip={@trip} checks={@checks} kinds={@kinds}/>
}

view TripPage(trip: TripDetail, checks: TripChecks, kinds: List<GearKind>) {
  <TripHeader trip={trip}/>
  if trip.history.last() is some(latest) and latest.action is :rejected(reason) {
    <p class="alert danger written">
      "{isolated(latest.by)} rejected this trip: {isolated(reason)}"
    </p>
  }
  <ReportFigures report={trip.report}/>
  <div class="with-aside">
    <div class="stack">
      <h2>"Checks"</h2>
      <Checks trip={trip} checks={checks}/>
      <h2>"Catch"</h2>
      <CatchTable lines={trip.report.catch_lines}/>
      if not trip.report.notes.is_blank() {
        <h2>"Observer's notes"</h2>
        <p class="written">{trip.report.notes}</p>
      }
    </div>
    <aside class="stack">
      if not trip.is_own { <ReviewPanel trip={trip} kinds={kinds}/> }
      <h2>"History"</h2>
      <History entries={trip.history} kinds={kinds}/>
    </aside>
  </div>
}

view TripHeader(trip: TripDetail) {
  live summary = trip.summary

  <title>"{isolated(@summary.vessel)}, {wording.date_range(@summary.dates)}"</title>
  <header>
    <hgroup>
      <h1 class="row">{isolated(@summary.vessel)} <StatusBadge status={@summary.status}/></h1>
      <p>
        <a href="/roster/{@summary.observer_id}">{isolated(@summary.observer)}</a>
        " · {isolated(@summary.gear)} from {isolated(@summary.port)} · {wording.date_range(@summary.dates)}"
      </p>
    </hgroup>
    if trip.allowed.has(:withdraw) { <WithdrawButton trip={trip}/> }
    if trip.allowed.has(:update) {
      <a
        class="button"
        class.primary={@summary.status is :rejected}
        href="/trips/{@summary.id}/edit"
      >
        if @summary.status is :rejected | :withdrawn { "Edit and send again" } else { "Edit" }
      </a>
    }
  </header>
}

view WithdrawButton(trip: TripDetail) {
  live decision = calls.deciding_on(trip.version)

  <button
    class="ghost"
    on.click={
      detail = "Its days won't count. It stays in your logbook, and you can send it again."
      if await dialog.confirm(
        "Withdraw this trip?",
        detail,
        accept: "Withdraw it",
        is_destructive: true,
      ) {
        await Server.trips.withdraw(@decision.seen)
      }
    }
  >
    "Withdraw"
  </button>
}
