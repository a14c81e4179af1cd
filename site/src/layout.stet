// What the screens share.
import avatar { Avatar }
import drafts
import icons { Icon }
import router
import widgets/dialog
import widgets/toasts
import ../../share/typed_text { isolated }
import ../../src/account { Profile }
import ../../src/board
import ../../src/people
import ../../src/reviews
import ./sign_in { SignInAgain }

// Goes around every screen.
pub view Layout(children: view()) {
  <title>"Observer Sea Cards"</title>
  if Server.session_ended { <SignInAgain/> }

  // An invisible screen keeps its typing and its scroll position.
  <div class.signed-out={Server.session_ended}>children()</div>

  // The last title wins, and the screen's may be private.
  if Server.session_ended { <title>"Sign in again"</title> }
}

// Goes around the screens that need no account.
pub view VisitorLayout(children: view()) in Layout { <main class="flow narrow">children()</main> }

// Goes around the screens that need an account.
pub view Shell(children: view()) in Layout {
  live me = await Server.account.me()

  task live { await Server.follow_changes() }

  <div class="shell side">
    <header>
      <a class="brand" href="/"><Icon name={icons.ship}/>"Sea Cards"</a>
      if @me.is_admitted { <Navigation me={@me}/> }
      <div class="row account">
        <a href="/account" aria-label="Your account">
          <Avatar name={@me.name}/>
          <span class="wide-only">{isolated(@me.name)}</span>
        </a>
        <button class="ghost icon" aria-label="Sign out" on.click={Server.sign_out("/")}>
          <Icon name={icons.log_out}/>
        </button>
      </div>
    </header>
    <main class="flow">
      children()
      <drafts.UnsavedDrafts/>
    </main>
  </div>
  <dialog.ConfirmDialog/>
  <toasts.ToastList/>
}

view Navigation(me: Profile) {
  <nav>
    <NavLink to="/"><Icon name={icons.id_card}/>"My card"</NavLink>
    <NavLink to="/trips"><Icon name={icons.book_open}/>"Logbook"</NavLink>
    if me.is_coordinator {
      <ReviewLink/>
      <BoardLink/>
      <NavLink to="/roster"><Icon name={icons.calendar_clock}/>"Roster"</NavLink>
    } else {
      <NavLink to="/bookings"><Icon name={icons.sailboat}/>"Bookings"</NavLink>
    }
    <NavLink to="/gear"><Icon name={icons.anchor}/>"Gear"</NavLink>
    if me.is_coordinator {
      <NavLink to="/people">
        <Icon name={icons.users}/>"People"
        if me.is_admin { <WaitingCount/> }
      </NavLink>
    }
  </nav>
}

view ReviewLink() {
  live count = Server.reviews.count_to_decide()

  <NavLink to="/review">
    <Icon name={icons.clipboard_check}/>"Review"
    if @count is some(waiting) and waiting > 0 { <span class="badge primary">"{waiting}"</span> }
  </NavLink>
}

view BoardLink() {
  live count = Server.board.count_needing_attention()

  <NavLink to="/board">
    <Icon name={icons.sailboat}/>"Board"
    if @count is some(needing) and needing > 0 {
      <span
        class="badge danger"
        title="{needing.with_noun("booking needs", "bookings need")} attention"
      >
        "{needing}"
      </span>
    }
  </NavLink>
}

view WaitingCount() {
  live count = Server.people.count_waiting()

  if @count is some(waiting) and waiting > 0 {
    <span class="badge primary" title="Waiting to be admitted">"{waiting}"</span>
  }
}

view NavLink(to: Href, children: view()) {
  live is_open = "{to}" == "/{router.segments().first() else ""}"

  <a href={to} aria-current={if @is_open { "page" }}>
    children()
  </a>
}

// A screen's title and a line under it. The children are the screen's buttons.
pub view Heading(title: Str, detail: Str, children: view()) {
  <title>{title}</title>
  <header>
    <hgroup><h1>{title}</h1><p>{detail}</p></hgroup>
    children()
  </header>
}

// An input and its label. If what's typed is refused, Stet puts the reason after the label, inside
// the div.
pub view Field(label: Str, ...input) {<div><label>{label} <input .../></label></div>}
