@import "stet/look";

@palette { color: #0b5c8a; gray: cool }

:root {
  --deep-sea: linear-gradient(135deg, #082f49, #0b5c8a);
  --on-deep-sea: #fff;
  --on-deep-sea-muted: #c4e2f3;
}

/* The frame */
/* A name may be one long word. */
body { overflow-wrap: anywhere }
.account { flex-wrap: nowrap; justify-content: space-between }
.account > a { display: flex; align-items: center; gap: .5rem; min-width: 0; color: inherit; text-decoration: none }
.account > a > .wide-only { overflow: hidden; text-overflow: ellipsis; white-space: nowrap }
.with-aside { display: grid; grid-template-columns: minmax(0, 1fr); gap: 2rem; align-items: start; margin-top: 2rem }
@media (min-width: 68rem) { .with-aside { grid-template-columns: minmax(0, 1fr) 21rem } }
.alert { max-width: none }
h1 > .badge { letter-spacing: normal }
.standing + .with-aside { margin-block: 1rem 2rem }
.written { white-space: pre-wrap }
.remark { display: block; margin-top: .125rem; font-weight: normal; white-space: normal }

/* Forms */
.fields { display: grid; grid-template-columns: repeat(auto-fit, minmax(9rem, 1fr)); gap: 1rem }
.trip-form { max-width: 52rem }
.catch-line { display: grid; grid-template-columns: 2fr 1fr 1fr auto; gap: .5rem 1rem; align-items: start }
.catch-line > button { margin-top: 1.6rem }
@media (max-width: 40rem) {
  .catch-line { grid-template-columns: 1fr 1fr auto; padding-bottom: 1rem; border-bottom: 1px solid var(--border) }
  .catch-line > :first-child { grid-column: 1 / -1 }
}
.inline-form { max-width: 30rem; align-items: start }
.inline-form input { width: 100% }
.time-zone { margin-top: 2rem }
.short-form { max-width: 30rem }

/* A trip's checks and history */
.checks { display: grid; gap: .5rem; margin: 0 0 1rem; padding: 0; list-style: none }
.checks > li { display: flex; gap: .625rem }
.checks svg { flex: none; margin-top: .125rem }
.history { display: grid; gap: 1rem; margin: 0; padding: 0; list-style: none }
.history > li { display: grid; gap: .125rem; padding-inline-start: .75rem; border-inline-start: 3px solid var(--border) }
.history > .accepted { border-color: var(--success-mark) }
.history > .rejected { border-color: var(--destructive) }
.history > .revised { border-color: var(--warning-mark) }
.history time { font-size: .8125rem }
.history del { color: var(--muted-foreground) }
.history ins { background: var(--warning-soft); text-decoration: none }

/* The review queue */
.tickable { display: flex; align-items: center; gap: .75rem }
/* The row's link covers the row, so this lies over it, with room for a finger that's a little off. */
.tickable > label { position: relative; z-index: 1; flex: none; margin: -.625rem; padding: .625rem }
.tick-bar { justify-content: space-between }
.receipt { display: grid; grid-template-columns: minmax(0, 1fr) auto; gap: .25rem 1rem; align-items: center }
.receipt > :is(p, ul) { grid-column: 1 / -1; margin: 0 }

/* The record of requirements */
.records { display: grid; grid-template-columns: repeat(auto-fill, minmax(min(18rem, 100%), 1fr)); gap: 1rem; align-items: start }

/* The roster */
.coverage { display: grid; grid-template-columns: repeat(auto-fill, minmax(min(11.5rem, 45%), 1fr)); gap: .5rem; max-width: none; padding: 0; list-style: none }
.coverage > li { margin: 0; padding: .75rem }
.coverage h3 { margin: 0 0 .25rem }
.coverage p { margin: 0; color: var(--muted-foreground); font-size: .8125rem }
.coverage strong:not(.danger) { color: var(--foreground) }
/* On a phone, each standing is labeled with its kind of gear. */
td::before { max-width: 100%; white-space: normal }
.roster-cell { display: grid; justify-items: start; gap: .125rem }
.at-sea { color: var(--primary); font-weight: 600 }

/* Bookings */
.search { max-width: 40rem }
@media (max-width: 40rem) { .search > :first-child { grid-column: 1 / -1 } }
@media (max-width: 40rem) { .card-top:has(.remark) { max-width: 10rem; text-align: end } }
.outcome { max-width: 40rem }

/* Signing in */
.welcome { display: grid; grid-template-columns: repeat(auto-fit, minmax(min(24rem, 100%), 1fr)); min-height: 100dvh }
.welcome > .sign-in { align-self: center; width: calc(100% - 2rem); margin-block: 2rem }
.welcome-pitch { display: grid; align-content: center; gap: 1rem; padding: clamp(1.5rem, 6vw, 5rem); background: var(--deep-sea); color: var(--on-deep-sea) }
.welcome-pitch > * { margin: 0 }
.welcome-pitch > svg { width: 3rem; height: 3rem }
.welcome-pitch > h1 { font-size: clamp(1.75rem, 4vw, 2.75rem) }
.welcome-pitch > p { max-width: 28rem; font-size: 1.125rem; color: var(--on-deep-sea-muted) }
.sign-in { width: 100%; max-width: 24rem; margin-inline: auto }
.sign-in button { width: 100% }
.signed-out { visibility: hidden }
.sign-in-again { width: 26rem; border: 0; background: none; box-shadow: none }
.sign-in-again[open] { display: grid; gap: 1rem }
.sign-in-again > .row { order: -1 }
.sign-in-again::backdrop { background: var(--background) }
fieldset[name=code] { display: contents }
