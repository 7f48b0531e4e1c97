@import "stet/look";

@palette { color: #1f4a7c; gray: cool }

:root {
  --font-heading: Charter, "Bitstream Charter", "Iowan Old Style", Georgia, serif;
  --brass: light-dark(#a16a12, #e3b45b);
  --steel: light-dark(#2d5f97, #8db8ea);
}

/* The frames */
.logo { display: inline-flex; flex: none; color: var(--brass) }
.logo > :last-child { margin-inline-start: -0.15em; color: var(--steel) }
.brand { font-family: var(--font-heading) }

.lobby { display: grid; min-height: 100dvh; max-width: none; padding: 0; grid-template-rows: auto 1fr }
.lobby > * { display: grid; align-content: center; padding: 2rem }
.pitch { --brass: #e3b45b; --steel: #a9c9ee; gap: 0.75rem; background: #132c4a; color: #d5e1f0 }
.pitch .logo { font-size: 2.5rem }
.pitch .logo svg { width: 1em; height: 1em }
.pitch p { max-width: 26rem; margin: 0; font-size: 1.1rem }
.pitch .name { font: 600 clamp(1.6rem, 3.2vw, 2.6rem) / 1.1 var(--font-heading); color: white; max-width: none }
.door > * { width: 100%; max-width: 24rem; margin-inline: auto }

@media (min-width: 50rem) {
  .lobby { grid-template: 1fr / 1fr 1fr }
  .pitch { padding-inline: 12% }
}

.signed-out { visibility: hidden }
.sign-in-again { width: 26rem; border: 0; background: none; box-shadow: none }
.sign-in-again[open] { display: grid; gap: 1rem }
.sign-in-again > .row { order: -1 }
.sign-in-again::backdrop { background: var(--background) }

/* What several screens share */
tbody td { padding-block: 0.5rem }
.two-lines { display: grid; gap: 0.1rem }
.two-lines small { color: var(--muted-foreground); font-weight: normal }
.two-lines strong { font-weight: 550 }
.person { display: inline-flex; align-items: center; gap: 0.6rem }
footer > .aside { margin-inline-end: auto }
.plain-link { color: inherit; text-decoration: none }
.back { display: inline-flex; gap: 0.3rem; align-items: center; color: var(--muted-foreground); text-decoration: none }
.flow > .back + header { margin-top: -0.5rem }
.flow > .alert { max-width: none; margin-bottom: 0.75rem }
.with-aside { --column-width: 19rem }
.with-aside > .wide { flex-grow: 6 }
.written { white-space: pre-line; overflow-wrap: anywhere }
.progress { max-width: 22rem }

.timeline { display: grid; margin: 1rem 0 0; padding: 0; list-style: none }
.timeline > li { position: relative; margin: 0 0 0 0.3rem; padding: 0 0 1.1rem 1.1rem; border-inline-start: 1px solid var(--border) }
.timeline > li::before { content: ""; position: absolute; inset-inline-start: -0.3rem; top: 0.35rem; width: 0.55rem; height: 0.55rem; border-radius: 50%; background: var(--primary-text) }
.timeline small { color: var(--muted-foreground) }
.timeline p { margin: 0.15rem 0 0 }
.timeline :is(details, summary) { margin: 0.15rem 0 0; padding: 0; border: 0; min-height: 0; color: var(--muted-foreground) }

/* A pair's two duties always have a brass key and a steel one. */
.pair { display: grid; gap: 0.15rem }
.pair > span { display: flex; gap: 0.45rem; align-items: baseline }
.pair svg { flex: none; width: 1em; height: 1em; translate: 0 0.15em; color: var(--brass) }
.pair > :last-child svg { color: var(--steel) }

/* The questionnaire */
.questionnaire { max-width: 54rem }
.questionnaire > .alert { align-items: center; box-sizing: content-box; min-height: 2lh }
.questionnaire > .alert .two-lines { gap: 0 }
.questionnaire form { max-width: none; gap: 2rem; counter-reset: step }
.step { display: grid; gap: 0.5rem; margin: 0; padding: 0; border: 0 }
.step > * { max-width: none; margin-block: 0 }
.step h2 { display: flex; gap: 0.6rem; align-items: center; font-size: 1.15rem }
.step h2::before {
  counter-increment: step; content: counter(step) / ""; flex: none; display: grid; place-items: center;
  width: 1.7rem; height: 1.7rem; border-radius: 50%; font-size: 0.85rem;
  background: var(--primary); color: var(--primary-foreground);
}
fieldset.duties { display: grid; gap: 0.5rem; grid-template-columns: repeat(auto-fill, minmax(min(20rem, 100%), 1fr)); margin-top: 0.75rem }
fieldset.duties legend { font-weight: 600; color: var(--muted-foreground) }
label.duty {
  display: flex; gap: 0.75rem; align-items: flex-start; width: auto; padding: 0.75rem 0.9rem; cursor: pointer;
  border: 1px solid var(--border); border-radius: var(--radius); background: var(--card);
}
label.duty:hover { border-color: var(--primary-text) }
label.duty:has(:checked) { border-color: var(--primary-text); background: color-mix(in oklab, var(--primary) 8%, var(--card)) }
.step .stand-in { max-width: 24rem }
.step :is(.stand-in input, textarea) { width: 100%; max-width: none }
.step .split-cover { margin-top: 0.5rem }
.duty-cover { display: grid; grid-template-columns: repeat(auto-fit, minmax(min(18rem, 100%), 1fr)); gap: 0.25rem 1rem; align-items: center; min-height: 3.25rem; margin: 0; padding-block: 0.4rem; border-top: 1px solid var(--border) }
.send-bar { align-items: center }
.send-bar p { margin: 0 }
.send-bar output { margin-inline-end: auto; color: var(--muted-foreground) }
.answers h2:not(:first-child) { margin-top: 1.5rem }
.ticks li { align-items: center }
.ticks svg { color: var(--primary-text) }

@media (max-width: 36rem) {
  .send-bar p { flex-basis: 100%; min-height: 1.5lh }
}

/* Cases */
.first-steps { max-width: 36rem }
.first-steps li + li { margin-top: 0.5rem }
.keys, .handover { display: grid; grid-template-columns: 1fr auto 1fr; gap: 0.75rem; align-items: center; margin-block: 1rem 1.5rem }
.key {
  --metal: var(--brass); align-self: stretch; display: grid; gap: 0.25rem; align-content: start; padding: 1.1rem;
  border: 2px solid var(--metal); border-radius: var(--radius); background: color-mix(in oklab, var(--metal) 7%, var(--card));
}
.key:last-child { --metal: var(--steel) }
.key.inherited { border-style: dashed; background: none }
.key > svg { width: 2.25rem; height: 2.25rem; margin-bottom: 0.5rem; color: var(--metal) }
.key strong { font: 600 1.2rem / 1.2 var(--font-heading) }
.key p { margin: 0; color: var(--muted-foreground) }
.handover:has(+ .handover) { margin-bottom: 0 }
.handover .card { align-self: stretch; align-content: start }
.chips { --gap: 0.4rem }
.chips .badge { white-space: normal }
.facts { display: grid; grid-template-columns: auto 1fr; gap: 0.75rem 1.5rem; align-items: baseline }
.facts dt { color: var(--muted-foreground) }
.facts dd { display: flex; gap: 0.5rem; align-items: baseline; margin: 0 }

@media (max-width: 36rem) {
  .keys, .handover { grid-template-columns: 1fr }
  .keys > svg, .handover > svg { justify-self: center; rotate: 90deg }
}

/* Renewing exceptions */
dialog:has(.renewal) { width: 60rem }
form.renewal { max-width: none }
.renewal label.person { display: flex; flex-wrap: nowrap; gap: 0.6rem }
.renewal td { padding-block: 0.5rem }
.renewal [type=date] { max-width: 14rem }
.renewal footer { align-items: center }

@media (max-width: 36rem) {
  .renewal td { padding-block: 0 }
  .renewal td.wrap { grid-column: 1 / -1; flex-basis: 100% }
}

/* The record of changes */
.record .wrap { overflow-wrap: anywhere }
.record details, .record summary { margin: 0; padding: 0; border: 0; min-height: 0 }
.record summary strong { font-weight: 550 }
.record details > .stack { margin-top: 0.75rem }
.record tr:has(.own-case) { --row-background: color-mix(in oklab, #b42323 10%, var(--background)) }
.own-case { justify-self: start }

@media (min-width: 50rem) {
  .record td { padding-block: 0.6rem; vertical-align: baseline }
}

@media (max-width: 36rem) {
  .record td.wrap { grid-column: 1 / -1; flex-basis: 100% }
  .shell nav a { font-size: 0.625rem }
}

/* The grid of pairs */
.pair-grid { overflow-x: auto; margin-top: 1rem }
.pair-grid table { width: auto; margin: 0; border-collapse: separate; border-spacing: 3px }
.pair-grid :is(tr, th, td) { height: auto; padding: 0; border: 0; background: none; box-shadow: none }
.pair-grid th { font-size: inherit; font-weight: normal; color: var(--foreground); white-space: nowrap; vertical-align: middle }
.pair-grid th:first-child { padding-inline-end: 0.75rem; text-align: end }
.pair-grid td { width: 2.1rem }
.pair-grid .diagonal { height: 2.1rem; padding-inline-start: 0.65rem; color: var(--muted-foreground) }
.pair-grid .diagonal::before { content: "↓ " / "" }
.pair-grid tr:last-child .diagonal { visibility: hidden }
.pair-grid button { display: grid; place-items: center; width: 2.1rem; height: 2.1rem; border-radius: 4px; background: var(--border); font-weight: 600 }
.pair-grid button:hover { outline: 2px solid var(--primary-text) }
.pair-grid [data-risk=high] { background: #b42323; color: white }
.pair-grid [data-risk=medium] { background: #f0b94d; color: #3d2a00 }
.pair-grid [data-risk=low] { background: #b3c5da; color: #132c4a }
