@import "stet/look";

/* The build works out the page's colors from this one. `stet doc PAGE-PARTS.look` has the other settings, and the classes. */
@palette { color: #4549b8 }

.sign-in { width: 100%; max-width: 24rem; margin-inline: auto }
.signed-out { visibility: hidden }
.sign-in-again { width: 26rem; border: 0; background: none; box-shadow: none }
.sign-in-again[open] { display: grid; gap: 1rem }
.sign-in-again > .row { order: -1 }
.sign-in-again::backdrop { background: var(--background) }
fieldset[name=code] { display: contents }

.welcome { display: grid; grid-template-columns: repeat(auto-fit, minmax(min(20rem, 100%), 1fr)); gap: 2rem 4rem; place-content: center; align-items: center; max-width: 62rem; min-height: 90dvh; margin-inline: auto; padding: 1.5rem }
.welcome .exit-sign { width: fit-content }
.welcome h1 { font-size: clamp(1.9rem, 4vw, 2.9rem); line-height: 1.1 }
.welcome ol { display: grid; gap: 0.5rem; color: var(--muted-foreground); font-size: 1.05rem }

.field-pair { display: grid; grid-template-columns: 1fr 1fr; gap: 1rem; align-items: start }
.meetings { display: grid; grid-template-columns: repeat(auto-fill, minmax(min(21rem, 100%), 1fr)); gap: 1rem }
.meeting { position: relative }
.meeting:hover { border-color: var(--primary) }
.meeting a { color: inherit; text-decoration: none }
.meeting a::after { content: ""; position: absolute; z-index: 2; inset: 0 }
.invitation { width: 100%; max-width: 30rem; margin-inline: auto }

/* Names are whatever people type, so a long one has to wrap. */
h1, h2, h3, hgroup p, .attendee-name { overflow-wrap: anywhere }

/* This is unlike the other badges, so that the reader can find themselves at a glance. */
.you { display: inline-flex; align-items: center; gap: 0.2em; padding: 0 0.55em 0 0.4em; border: 1px solid transparent; border-radius: 1em; background: var(--primary); color: var(--primary-foreground); font-size: 0.75rem; font-weight: 600; line-height: 1.4; white-space: nowrap; vertical-align: middle; print-color-adjust: exact }
.you > svg { width: 1em; height: 1em }

.attendee { display: flex; align-items: center; gap: 0.6rem; padding-block: 0.5rem }
.attendee > div { display: flex; flex: 1; flex-wrap: wrap; align-items: center; gap: 0.2rem 0.6rem }

.panel { display: grid; grid-template-columns: minmax(0, 1fr); gap: 2rem }
.with-aside { display: grid; grid-template-columns: minmax(0, 1fr); gap: 2rem; align-items: start }
@media (min-width: 60rem) {
  .with-aside { grid-template-columns: minmax(0, 1fr) 21rem; gap: 2.5rem }
}

.agenda-item { display: flex; flex: 1; align-items: center; gap: 0.5rem; min-width: 0 }
.agenda-item > :first-child { flex: 1; overflow-wrap: anywhere }
.item-buttons { display: flex; align-items: center; gap: 0.5rem }
.merge-menu { max-width: min(24rem, 100vw - 1rem) }
.merge-menu [role=menuitem] { height: auto; white-space: normal; overflow-wrap: anywhere }
.rule-labels { display: flex; flex-wrap: wrap; gap: 0.25rem; margin-top: 0.15rem }
.rule-labels > .badge { max-width: 100%; height: auto; white-space: normal }
.rules-editor .segmented { display: flex; width: 100% }
.rules-editor .segmented > button { flex: 1 }
.earlier-items { display: grid; grid-template-columns: minmax(0, 1fr); gap: 0.35rem }
.new-item { max-width: none; display: grid; grid-template-columns: minmax(0, 1fr) 5.5rem auto; gap: 0.75rem; align-items: start }
.new-item > button { margin-top: 1.6rem }

/* Each mark has one color, wherever it's drawn. */
.mark-needed { --mark: light-dark(#4549b8, #9da2ff); --on-mark: light-dark(#fff, #14153a) }
.mark-nice { --mark: light-dark(#f3c969, #d9b25a); --on-mark: #3b2a00 }
.mark-useless { --mark: light-dark(#c2462f, #f08c78); --on-mark: light-dark(#fff, #3a0f06) }
.marks > [aria-pressed=true] { background: var(--mark); color: var(--on-mark) }

.running-order { margin: 0; padding: 0; list-style: none }
.slot { display: flex; flex-wrap: wrap; align-items: center; gap: 0.5rem 1rem; margin: 0; padding-block: 0.75rem }
.slot + .slot { border-top: 1px solid var(--border) }
.slot time { width: 4.5rem; color: var(--muted-foreground); font-variant-numeric: tabular-nums }
.slot time + div { display: grid; flex: 1 1 9rem; overflow-wrap: anywhere }
@media (max-width: 40rem) {
  .agenda-item { flex-wrap: wrap; align-items: baseline; gap: 0 0.5rem }
  .agenda-item > .number { padding-inline-end: 0.5rem }
  .item-buttons { flex-basis: 100%; flex-wrap: wrap; justify-content: end; gap: 0 }
  .marks { display: flex; width: 100% }
  .marks > button { flex: 1 }

  /* A tab that had scrolled out of sight would never be found. */
  [role=tablist] { justify-content: space-between; gap: 0.5rem }
  [role=tab] { flex: 0 1 min-content; height: auto; padding-block: 0.4rem; line-height: 1.2; white-space: normal }
}

:root { --exit: light-dark(#0b7a45, #5fd89b); --exit-tint: light-dark(#e2f5ea, #11301f) }
.exit-sign { display: flex; align-items: center; gap: 0.6rem; margin: 0; padding: 0.45rem 0.75rem; border-radius: var(--radius); background: var(--exit-tint); color: var(--exit); font-weight: 600; overflow-wrap: anywhere }

.mark-unmarked { --mark: repeating-linear-gradient(135deg, light-dark(#4549b8, #9da2ff) 0 2px, light-dark(#cdcff5, #3b3e7d) 2px 5px) }
.mark-waiting { --mark: light-dark(#f0a35e, #c9823f) }
.mark-gone { --mark: light-dark(#e6e7ee, #30313d) }

.bar { display: flex; height: 1.1rem }
.bar > span { position: relative; flex-basis: 0; margin-inline-end: 2px; border-radius: 3px; background: var(--mark); print-color-adjust: exact }
.timeline > .last::after { content: ""; position: absolute; z-index: 1; inset-block: -4px; inset-inline-end: -3px; width: 4px; border-radius: 2px; background: var(--exit) }

.key { display: flex; flex-wrap: wrap; gap: 0.25rem 1rem; margin: 0; padding: 0; list-style: none; color: var(--muted-foreground); font-size: 0.8rem }
.key li { display: flex; align-items: center; gap: 0.35rem; margin: 0 }
.key li::before { content: ""; width: 0.75rem; height: 0.75rem; border-radius: 3px; background: var(--mark); print-color-adjust: exact }

.your-times { --gap: 1.25rem; position: sticky; top: 5rem }
.own-stay { display: grid; gap: 0.5rem }
.own-stay p { display: flex; align-items: baseline; justify-content: space-between; gap: 0.5rem }
.own-stay strong { color: var(--exit); font-size: 1.6rem; font-variant-numeric: tabular-nums; letter-spacing: -0.02em }

.verdict { font-size: 1.4rem; letter-spacing: -0.01em }
.verdict + p { max-width: none }
.price { color: var(--foreground); font-weight: 600 }
.suggestion { display: flex; flex-wrap: wrap; align-items: center; justify-content: space-between; gap: 1rem }
.tally { display: grid; gap: 0.25rem; width: 100%; padding-block: 0.35rem; white-space: normal }
.tally .bar { height: 0.7rem }

.who { display: flex; align-items: center; gap: 0.6rem }
.departure { display: grid; grid-template-columns: minmax(6rem, 1fr) 4.75rem; align-items: center; gap: 0.5rem; width: 100%; padding-block: 4px; text-align: end; white-space: normal; font-weight: 600 }
.orders { display: grid; grid-template-columns: repeat(auto-fit, minmax(min(22rem, 100%), 1fr)); gap: 1.5rem; align-items: start }
.orders .slot { flex-wrap: nowrap; padding-block: 0.55rem }
.orders .exit-sign { padding-block: 0.2rem; font-size: 0.82rem; font-weight: 400 }

/* The drawings get the most room. These are shares and not pixels, so that a tablet fits them too. */
.leaving-table :is(col, thead th):is(:nth-child(2), :nth-child(3)) { width: 31% }
.leaving-table :is(col, thead th):first-child { width: 22% }
.tally-table :is(col, thead th):is(:nth-child(1), :nth-child(4)) { width: 29% }
tbody strong { overflow-wrap: anywhere }
