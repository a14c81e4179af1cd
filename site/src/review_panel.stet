// Where a coordinator accepts or rejects the trip that they're looking at.
import calls { Seen }
import router
import widgets/toasts
import ../../share/report { Notes }
import ../../share/typed_text { isolated }
import ../../src/gear { GearKind }
import ../../src/logbook { TripDetail }
import ../../src/reviews { Reason }
import ../../src/trip { Version }
import ./history_view { History }
import ./last_look

// The screen follows other people's changes, so what it shows may be newer than what was checked. A
// decision is therefore about the version that was opened, until they say that they've looked
// again.
pub view ReviewPanel(trip: TripDetail, kinds: List<GearKind>) {
  var looked_at = last_look.recall(trip.version.id) else trip.version

  task remember_the_look {
    restart on @looked_at

    last_look.remember(@looked_at)
  }

  <div class="card stack review">
    <h2>"Your decision"</h2>
    if @looked_at != trip.version {
      <p class="alert warning" role="alert">"This trip has changed since you opened it."</p>
      <History entries={trip.history} kinds={kinds} since={@looked_at.revision}/>
      <button on.click={@looked_at = trip.version}>"I've looked again"</button>
    }
    if trip.allowed.is_empty() {
      <p class="muted">"There's nothing to decide, since this trip has been withdrawn."</p>
    } else {
      <DecisionForm trip={trip} looked_at={@looked_at}/>
    }
  </div>
}

type Decision = accept | reject

view DecisionForm(trip: TripDetail, looked_at: Version) {
  live is_stale = looked_at != trip.version

  fn decide(decision: Decision, note: Notes) {
    // allow(unchecked-edit): No refresh changes `looked_at`. Only the coordinator does.
    seen = Seen.of(looked_at)
    if decision is :accept {
      await Server.reviews.accept(seen, note)
    } else {
      reason = Reason.of(note)
        else fail calls.invalid("Say what's wrong, so that it can be corrected.", field: "note")
      await Server.reviews.reject(seen, reason)
    }

    last_look.forget(looked_at.id)
    toasts.show(
      "You've {decision.name}ed {isolated(trip.summary.observer)}'s trip.",
      kind: :success,
    )
    router.push("/review")
  }

  <form key={trip.version.id} on.submit={await decide(form)}>
    <div>
      <label>
        "Note to the observer"
        <textarea name="note" placeholder="Needed if you reject it"></textarea>
      </label>
    </div>
    <footer>
      if trip.allowed.has(:reject) {
        <button name="decision" value="reject" disabled={@is_stale}>"Reject"</button>
      }
      if trip.allowed.has(:accept) {
        <button class="primary" name="decision" value="accept" disabled={@is_stale}>
          "Accept"
        </button>
      }
    </footer>
  </form>
}
