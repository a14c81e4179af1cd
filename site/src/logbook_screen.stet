// The trips that the user has logged.
import icons { Icon }
import ../../src/logbook
import ./layout { Heading, Shell }
import ./trip_table { TripTable }

view LogbookScreen() at "/trips" in Shell {
  live trips = await Server.logbook.list(none)

  <Heading title="Logbook" detail="A trip's days count once a coordinator has accepted it.">
    <LogTripLink/>
  </Heading>
  <TripTable trips={@trips} empty="You haven't logged a trip yet."/>
}

pub view LogTripLink() {
  <a class="button primary" href="/trips/new"><Icon name={icons.plus}/>"Log a trip"</a>
}
