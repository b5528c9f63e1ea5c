@import "stet/look";

/* The build works out the page's colors from this one. `stet doc PAGE-PARTS.look` has the other settings, and the classes. */
@palette { color: #4549b8 }

.sign-in { width: 100%; max-width: 24rem; margin-inline: auto }
.signed-out { visibility: hidden }
.sign-in-again { width: 26rem; border: 0; background: none; box-shadow: none }
.sign-in-again[open] { display: grid; gap: 1rem }
.sign-in-again > .row { order: -1 }
.sign-in-again::backdrop { background: var(--background) }
fieldset[name=code] { display: contents }

.field-pair { display: grid; grid-template-columns: 1fr 1fr; gap: 1rem; align-items: start }
.meetings { display: grid; grid-template-columns: repeat(auto-fill, minmax(min(21rem, 100%), 1fr)); gap: 1rem }
.invitation { width: 100%; max-width: 30rem; margin-inline: auto }

/* Names are whatever people type, so a long one has to wrap. */
h1, h2, h3, hgroup p, .attendee-name { overflow-wrap: anywhere }

.panel { display: grid; grid-template-columns: minmax(0, 1fr); gap: 2rem }
.with-aside { display: grid; grid-template-columns: minmax(0, 1fr); gap: 2rem; align-items: start }
@media (min-width: 60rem) {
  .with-aside { grid-template-columns: minmax(0, 1fr) 21rem; gap: 2.5rem }
}

.agenda-item { display: flex; flex: 1; align-items: center; gap: 0.5rem; min-width: 0 }
.agenda-item strong { flex: 1; overflow-wrap: anywhere }
.new-item { display: grid; grid-template-columns: minmax(0, 1fr) 5.5rem auto; gap: 0.75rem; align-items: start }
.new-item > button { margin-top: 1.6rem }
