@import "stet/look";

/* The brand is blue so that green, red and amber only ever describe service. */
@palette { color: #27548a; gray: warm }

:root {
  --font-size: 15px;
  --font-heading: "Iowan Old Style", Charter, Georgia, serif;
  --top-bar: 3.25rem;
}

.alert, .form-error { max-width: none }
.town-lists { --column-width: 22rem }
.short-form { max-width: 28rem }

/* The look cuts a list's small text to one line. Here that's notes, directions and messages. */
.list small { overflow: visible; white-space: normal }
.list .field-error { color: var(--destructive) }
.field-error button { margin-top: 0.25rem }

/* These may quote a name or a note, which may be one word that's wider than a phone. */
.list, hgroup, .field-error, .form-error, .toast, #notices, dialog.confirm h2 { overflow-wrap: anywhere }

/* A long name would widen the top bar, and so every page. Your account shows all of it. */
.account-name { max-width: calc(100vw - 56rem); overflow: hidden; text-overflow: ellipsis }

@media (width < 60rem) {
  .account-name { display: none }
}

.findings { --gap: 1rem; align-items: stretch }
.finding { display: grid; align-content: start; gap: 0.5rem }
.finding > * { margin: 0; overflow-wrap: anywhere }
.finding button { max-width: 100%; white-space: normal }
.finding h2 { font-size: 1.375rem }

.eyebrow {
  display: flex;
  align-items: center;
  gap: 0.4rem;
  color: var(--primary-text);
  font-size: 0.875rem;
  font-weight: 600;
}

.sign-in { width: 100%; max-width: 24rem; margin-inline: auto }
.signed-out { visibility: hidden }
.sign-in-again { width: 26rem; border: 0; background: none; box-shadow: none }
.sign-in-again[open] { display: grid; gap: 1rem }
.sign-in-again > .row { order: -1 }
.sign-in-again::backdrop { background: var(--background) }

/* Each status has the same colors on every screen. */
.is-working { --status-ink: var(--success); --status-fill: light-dark(#d3f0da, #173a24) }
.is-failing { --status-ink: var(--destructive); --status-fill: light-dark(#fde0dc, #4a1f1c) }
.is-disputed { --status-ink: var(--warning); --status-fill: light-dark(#fdebc0, #43320f) }
.is-untested { --status-ink: var(--muted-foreground); --status-fill: transparent }

.toned { color: var(--status-ink); background: var(--status-fill); border: 1px solid transparent }
.toned.is-untested { border: 1px dashed var(--input) }

/* A data table with a place, a detail, and then a column for each carrier. Those are equal, unless
   a word needs more room. It never scrolls sideways, so its header can stay in view. */
.carrier-columns { container: carrier-columns / inline-size }
.carrier-label { display: none; font-weight: 600; white-space: normal }
.squares { overflow: visible; font-size: var(--font-size) }
.squares table { width: 100% }
.squares thead { position: sticky; top: var(--top-bar); z-index: 1; background: var(--background) }
.squares th { white-space: normal; overflow-wrap: normal }
.squares th:nth-child(1) { width: 26%; min-width: 10.5rem }
.squares th:nth-child(2) { min-width: 5.5rem }
.squares tr > :nth-child(n + 3) { padding-inline: 0.2rem }
.squares th:nth-child(n + 3) { width: calc(66% / var(--carriers)); color: var(--foreground); font-weight: 600 }

/* On a phone, each place's name goes on a line of its own, above its squares. */
@media (width < 40rem) {
  .squares :is(table, thead, tbody) { display: block }
  .squares tr { display: flex; flex-wrap: wrap; align-items: center; padding-block: 0.5rem; border-bottom: 1px solid var(--border) }
  .squares tr > :nth-child(n) { min-width: 0; height: auto; padding: 0.125rem; border: 0; box-shadow: none }
  .squares tr > :nth-child(1) { width: 100% }
  .squares tr > :nth-child(2) { width: 4rem; text-align: start }
  .squares tr > :nth-child(n + 3) { flex: 1 1 0; min-width: min-content; text-align: center }
  .squares th { font-size: 0.75rem }
  .squares th:nth-child(1) { display: none }

  /* Each row is laid out by itself, so this keeps a cell as wide as its heading. */
  .carrier-label { display: block; visibility: hidden; height: 0; font-size: 0.75rem; overflow-wrap: normal }
}

/* 1em is the room that the carriers' headings need, and the other columns take 16rem, or 6 on a
   phone. With less than that, each carrier gets a line, with its name beside its squares. */
@container carrier-columns (width < calc(1em + 6rem)) or (37rem <= width < calc(1em + 16rem)) {
  .squares :is(table, thead, tbody) { display: block }
  .squares tr { display: flex; flex-wrap: wrap; align-items: center; padding-block: 0.5rem; border-bottom: 1px solid var(--border) }
  .squares tr > :nth-child(n) { min-width: 0; height: auto; padding: 0.125rem; border: 0; box-shadow: none }
  .squares tr > :nth-child(1) { display: block; flex: none; width: 40% }
  .squares tr > :nth-child(2) { flex: none; width: 60%; text-align: center }
  .stays tr > :nth-child(1) { width: 70% }
  .stays tr > :nth-child(2) { width: 30% }
  .squares td:nth-child(n + 3) { flex: none; min-width: 0; display: grid; grid-template-columns: 40% 60%; align-items: center; width: 100%; text-align: start }
  .squares th:nth-child(n + 3) { display: none }
  .carrier-label { display: block; visibility: inherit; height: auto; font-size: 0.875rem; font-weight: 400; overflow-wrap: anywhere }
  .tiles { grid-auto-flow: column; grid-auto-columns: 1fr }

  /* A place's two squares then share their cell's width. */
  @container (width < 21rem) {
    .tile small { display: none }
  }

  @container (width < 13rem) {
    .squares .tile { justify-content: center; padding-inline: 0 }
    .tile .word { display: none }
  }
}

.tiles { display: grid; gap: 0.25rem; grid-auto-rows: 2.125rem; container-type: inline-size }

.tile {
  display: flex;
  align-items: center;
  justify-content: start;
  gap: 0.4rem;
  padding-inline: 0.6rem;
  border-radius: 0.375rem;
  font-size: 0.875rem;
  font-weight: 550;
  text-decoration: none;
}

.tile:hover { border-color: var(--status-ink); border-style: solid }
.tile small { margin-inline-start: auto; color: inherit; font-size: 0.75rem; font-weight: 400 }

/* A square says less as its column narrows. */
@container (width < 10.25rem) {
  .tile small { display: none }
}

@container (width < 6.5rem) {
  .tile { justify-content: center; padding-inline: 0 }
  .tile .word { display: none }
}
