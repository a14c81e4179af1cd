// Everyone's bookings, for coordinators.
import icons { Icon }
import widgets/tabs
import ../../src/board
import ./board_tables { ClosedTable, OpenTable }
import ./layout { Heading, Shell }

table Part | label: Str {
  open     | "Open"
  closed   | "Logged and cancelled"
}

view BoardScreen(edit show: Part = :open) at "/board" in Shell {
  live entries = await Server.board.open()

  <Heading
    title="Board"
    detail="Who is booked on which boat. Those that need attention come first."
  >
    <a class="button" href="/bookings">"My bookings"</a>
    <a class="button primary" href="/board/find"><Icon name={icons.search}/>"Find someone"</a>
  </Heading>
  <tabs.Tabs
    id="board"
    aria-label="Bookings"
    items={Part.all}
    selected={@show}
    on.select={@show = value}
  >
    view label(tab) { "{tab.label}" }
  </tabs.Tabs>
  <tabs.Panel id="board">
    match @show {
      :open => <OpenTable entries={@entries}/>
      :closed => <ClosedTable/>
    }
  </tabs.Panel>
}
