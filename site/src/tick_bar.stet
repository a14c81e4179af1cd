// The controls above the queue, for ticking its trips.
import extra/data_table/selection { Selection }
import ../../src/trip { Version }

// A trip as it was when it was ticked. The label has its observer, vessel and dates.
pub data TickedTrip { version: Version, label: Text }

// `showing` has the trips on the table's page, by id.
pub view TickBar(edit ticked: Selection<TickedTrip>, showing: List<(Text, TickedTrip)>, on.accept) {
  live count = @ticked.picked.size
  live unticked = showing.filter(((id, _)) => not @ticked.picked.has(id))

  <div class="row tick-bar">
    <label>
      <input
        type="checkbox"
        checked={not showing.is_empty() and @unticked.is_empty()}
        disabled={showing.is_empty()}
        on.change={@ticked.set(if checked { @unticked } else { showing }, checked)}
      />
      "Tick all on this page"
    </label>
    <div class="row end">
      <span class="muted" role="status">"{@count} ticked"</span>
      <button class="ghost" disabled={@count == 0} on.click={@ticked = selection.empty()}>
        "Untick all"
      </button>
      <button class="primary" disabled={@count == 0} on.click={on.accept()}>"Accept ticked"</button>
    </div>
  </div>
}
