// The user's own card, and anyone's card as a coordinator sees it.
import ../../share/typed_text { isolated }
import ../../src/account
import ../../src/board
import ../../src/cards
import ../../src/logbook
import ../../src/reviews
import ./layout { Heading, Shell }
import ./logbook_screen { LogTripLink }
import ./sea_card { SeaCard }
import ./trip_table { TripTable }
import ./wording

view MyCardScreen() at "/" in Shell {
  live me = await Server.account.me()
  live card = await Server.cards.one(none)
  live trips = await Server.logbook.list(none)

  <Heading title="My card" detail="Only accepted trips count, and each calendar day counts once.">
    <LogTripLink/>
  </Heading>
  if @me.is_coordinator {
    <CoordinatorReminders has_gear={not @card.qualifications.is_empty()}/>
  }
  for trip in @trips if trip.status is :rejected {
    <p class="alert danger">
      <span>
        "Your trip on {isolated(trip.vessel)} ({wording.date_range(trip.dates)}) was rejected. "
        <a href="/trips/{trip.id}">"Correct or withdraw it"</a>
      </span>
    </p>
  }
  <SeaCard card={@card}/>
}

view CoordinatorReminders(has_gear: Bool) {
  live count = Server.reviews.count_to_decide()
  live attention = Server.board.count_needing_attention()

  if not has_gear {
    <p class="alert primary">
      <span>"Nobody can log a trip yet. " <a href="/gear">"Set up the kinds of gear"</a></span>
    </p>
  }
  if @count is some(waiting) and waiting > 0 {
    <p class="alert primary">
      <span>
        "{waiting.with_noun("trip is", "trips are")} waiting for a decision. "
        <a href="/review">"Start reviewing"</a>
      </span>
    </p>
  }
  if @attention is some(needing) and needing > 0 {
    <p class="alert warning">
      <span>
        "{needing.with_noun("booking needs", "bookings need")} attention. "
        <a href="/board">"Open the board"</a>
      </span>
    </p>
  }
}

view CardScreen(observer_id: Text) at "/roster/{observer_id}" in Shell {
  live card = await Server.cards.one(observer_id)
  live trips = await Server.logbook.list(observer_id)

  <Heading
    title="{isolated(@card.name)}'s card"
    detail="Only accepted trips count, and each calendar day counts once."
  />
  <SeaCard card={@card}/>
  <h2>"Logbook"</h2>
  <TripTable trips={@trips} empty="{isolated(@card.name)} hasn't logged a trip yet."/>
}
