@import "stet/look";

/* The build works out the page's colors from this one. `stet doc PAGE-PARTS.look` has the other settings, and the classes. */
@palette { color: #4549b8 }

.sign-in { width: 100%; max-width: 24rem; margin-inline: auto }
.signed-out { visibility: hidden }
.sign-in-again { width: 26rem; border: 0; background: none; box-shadow: none }
.sign-in-again[open] { display: grid; gap: 1rem }
.sign-in-again > .row { order: -1 }
.sign-in-again::backdrop { background: var(--background) }
fieldset[name=code] { display: contents }

.field-pair { display: grid; grid-template-columns: 1fr 1fr; gap: 1rem; align-items: start }
.meetings { display: grid; grid-template-columns: repeat(auto-fill, minmax(min(21rem, 100%), 1fr)); gap: 1rem }
.invitation { width: 100%; max-width: 30rem; margin-inline: auto }

/* Names are whatever people type, so a long one has to wrap. */
h1, h2, h3, hgroup p, .attendee-name { overflow-wrap: anywhere }

.panel { display: grid; grid-template-columns: minmax(0, 1fr); gap: 2rem }
.with-aside { display: grid; grid-template-columns: minmax(0, 1fr); gap: 2rem; align-items: start }
@media (min-width: 60rem) {
  .with-aside { grid-template-columns: minmax(0, 1fr) 21rem; gap: 2.5rem }
}

.agenda-item { display: flex; flex: 1; align-items: center; gap: 0.5rem; min-width: 0 }
.agenda-item strong { flex: 1; overflow-wrap: anywhere }
.new-item { display: grid; grid-template-columns: minmax(0, 1fr) 5.5rem auto; gap: 0.75rem; align-items: start }
.new-item > button { margin-top: 1.6rem }

/* Each mark has one color, wherever it's drawn. */
.mark-needed { --mark: light-dark(#4549b8, #9da2ff); --on-mark: light-dark(#fff, #14153a) }
.mark-nice { --mark: light-dark(#f3c969, #d9b25a); --on-mark: #3b2a00 }
.mark-useless { --mark: light-dark(#c2462f, #f08c78); --on-mark: light-dark(#fff, #3a0f06) }
.marks > [aria-pressed=true] { background: var(--mark); color: var(--on-mark) }

.running-order { margin: 0; padding: 0; list-style: none }
.slot { display: flex; flex-wrap: wrap; align-items: center; gap: 0.5rem 1rem; margin: 0; padding-block: 0.75rem }
.slot + .slot { border-top: 1px solid var(--border) }
.slot time { width: 4.5rem; color: var(--muted-foreground); font-variant-numeric: tabular-nums }
.slot time + div { display: grid; flex: 1 1 9rem; overflow-wrap: anywhere }
@media (max-width: 40rem) {
  .marks { display: flex; width: 100% }
  .marks > button { flex: 1 }
}
