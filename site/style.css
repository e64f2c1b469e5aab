@import "stet/look";

@palette { color: #27548a; gray: warm }

:root {
  --wall: light-dark(#e9e1d5, #35302a);
  --masonry: light-dark(#6b5f51, #857868);
}

/* Signing in */
.lobby { padding-top: 8vh }
.lobby > .brand { display: flex; gap: .5rem; align-items: center; justify-content: center; font-size: 1.4rem; font-weight: 650; text-decoration: none }
.lobby > p { margin: 0 auto 1.5rem; max-width: 24rem; text-align: center }
.sign-in { width: 100%; max-width: 24rem; margin-inline: auto }
.signed-out { visibility: hidden }
.sign-in-again { width: 26rem; border: 0; background: none; box-shadow: none }
.sign-in-again[open] { display: grid; gap: 1rem }
.sign-in-again > .row { order: -1 }
.sign-in-again::backdrop { background: var(--background) }

/* The frame and forms */
.account-link { display: flex; gap: .5rem; align-items: center; color: inherit; text-decoration: none }
.short-form { max-width: 28rem }
.pair { display: grid; grid-template-columns: 1fr 1fr; gap: 1rem }

/* The building from the side */
.facade { --slot-width: 4.6rem; --slot-height: 4.5rem; overflow-x: auto; padding: .25rem 0 }
.storeys { width: fit-content; min-width: min-content; margin-inline: auto; padding-inline-end: 1.75rem; border-bottom: 5px solid var(--masonry) }
.storey { display: grid; grid-auto-columns: minmax(var(--slot-width), 7rem); grid-auto-flow: column; grid-template-columns: 1.75rem }
.floor-number { align-self: center; color: var(--muted-foreground); font-size: .8rem; text-align: center }
.slot { position: relative; display: grid; height: var(--slot-height); padding: var(--wall-width, 6px); background: var(--wall) }
.storey:first-child .slot { box-shadow: 0 -6px 0 var(--masonry); margin-top: 6px }
.blueprint .slot:has(.vacancy) { background: none }
.blueprint .storey:first-child .slot { box-shadow: none }
.vacancy { display: grid; place-content: center; border: 1px dashed var(--input); border-radius: 4px; color: var(--muted-foreground); opacity: .6 }
.vacancy:hover, .vacancy:focus-visible { background: var(--accent); opacity: 1 }

/* An apartment's tile on the drawing */
.unit { position: relative; display: grid; place-content: center; justify-items: center; gap: 1px; min-width: 0; overflow: hidden; border: 1px solid var(--border); border-radius: 4px; background: var(--card); color: var(--foreground); line-height: 1.15; text-align: center; text-decoration: none }
.unit[class*=is-] { border-color: color-mix(in srgb, var(--tone) 40%, transparent); background: var(--tint) }
/* A name stays below the corners' marks, even with no icon over it, and between the arrows. */
.unit.is-unknown::before { content: ""; height: 1em }
.facade:not(.blueprint) .unit { grid-template-columns: minmax(0, auto); padding-inline: var(--name-inset, .25rem) }
.unit b { max-width: 100%; font-size: var(--name-size, 1em); overflow: hidden; text-overflow: ellipsis; white-space: nowrap }
.unit > svg { color: var(--tone) }
.unit small { display: var(--caption, block); color: var(--tone); font-size: .7rem; white-space: nowrap }
.unit.is-sighted, .swatch.is-sighted { background: #b3261e; color: white }
.unit.is-sighted > :is(small, svg) { color: inherit }
a.unit:hover, button.unit:hover { box-shadow: 0 0 0 2px var(--foreground) }
.unit[aria-pressed=true] { box-shadow: 0 0 0 3px var(--primary) }

/* Tables */
.two-lines { display: grid; line-height: 1.3 }
.two-lines small { color: var(--muted-foreground); font-weight: normal }

/* Each condition has a color. Only a check gets green, and what's unknown is hatched. */
.is-sighted { --tone: light-dark(#b3261e, #ff9c92); --tint: light-dark(#fde9e6, #45201c) }
.is-treated { --tone: light-dark(#54419f, #c3b5ff); --tint: light-dark(#eeeafc, #2e2750) }
.is-none_found { --tone: light-dark(#19683c, #86dba7); --tint: light-dark(#e3f5e8, #173524) }
.is-unknown {
  --tone: light-dark(#5f5a54, #b9b2a9);
  --tint: repeating-linear-gradient(135deg, light-dark(#fbfaf8, #211f1c) 0 6px, light-dark(#efece7, #2b2825) 6px 8px);
}
.emblem { display: grid; flex: none; place-content: center; width: 2.25rem; height: 2.25rem; border: 1px solid var(--tone); border-radius: 50%; background: var(--tint); color: var(--tone) }

/* One apartment */
.with-aside { display: grid; grid-template-columns: minmax(0, 1fr) 21rem; gap: 2rem; align-items: start }
.stats + .with-aside { margin-top: 2rem }
.with-aside section { display: grid; gap: .75rem; margin-top: 1rem }
.condition { display: flex; gap: 1rem; align-items: center; padding: 1.25rem; border: 1px solid color-mix(in srgb, var(--tone) 35%, transparent); border-radius: var(--radius); background: var(--tint) }
.condition h2 { color: var(--tone); font-size: 1.25rem }
.condition .emblem { width: 3.25rem; height: 3.25rem; background: var(--card); font-size: 1.4rem }
.report-buttons { display: grid; grid-template-columns: repeat(auto-fit, minmax(14rem, 1fr)); gap: .75rem }
.report-buttons button { height: auto; padding: 1rem; border: 1px solid var(--input); background: var(--card); font-size: 1.05rem }
.report-buttons button:hover { border-color: var(--tone); background: var(--tint) }
.report-buttons svg { color: var(--tone) }
.choices { display: flex; flex-flow: row wrap; gap: .5rem }
.choices label { padding: .45rem .75rem; border: 1px solid var(--input); border-radius: var(--radius); cursor: pointer }
.choices label:has(:checked) { border-color: var(--primary); background: var(--accent) }
.timeline { margin: 0; padding: 0; list-style: none }
.timeline li { position: relative; display: flex; gap: .75rem; align-items: start; margin: 0; padding-bottom: 1.25rem }
.timeline li:not(:last-child)::before { content: ""; position: absolute; inset: 2.25rem auto 0 1.1rem; border-left: 1px solid var(--border) }
.timeline li > div { flex: 1; min-width: 0 }
.timeline small { display: block; color: var(--muted-foreground) }
.timeline p { margin-top: .25rem; overflow-wrap: anywhere; white-space: pre-line }
.advice { --gap: .5rem; font-size: .925rem }
.advice h2 { font-size: 1rem }
.advice ul { display: grid; gap: .35rem; margin: 0; padding-inline-start: 1.1rem }

/* Visits on the drawing, and its legend */
:root { --visit: light-dark(#b86400, #f5b84a); --visit-tint: light-dark(#ffd98c, #6b4a10) }
.outline { position: absolute; inset: 0; border: 0 solid var(--visit); background: var(--visit-tint) }
.outline.top { border-top-width: 3px }
.outline.right { border-right-width: 3px }
.outline.bottom { border-bottom-width: 3px }
.outline.left { border-left-width: 3px }
.visit-number { display: grid; flex: none; place-content: center; min-width: 1.5rem; height: 1.5rem; border-radius: 1rem; background: light-dark(#8f4d00, #f5b84a); color: light-dark(white, black); font-size: .8rem; font-weight: 700 }
.slot .visit-number { position: absolute; z-index: 2; top: -6px; left: -6px; pointer-events: none }
.legend { display: flex; flex-wrap: wrap; gap: .35rem 1.1rem; justify-content: center; margin: 0; padding: 0; color: var(--muted-foreground); font-size: .85rem; list-style: none }
.legend li { display: flex; gap: .4rem; align-items: center; margin: 0 }
.swatch { width: 1rem; height: 1rem; border: 1px solid var(--tone); border-radius: 3px; background: var(--tint) }
.swatch.of-visit { border: 2px solid var(--visit); background: var(--visit-tint) }
.badge[class*=is-] { background: var(--tint); color: var(--tone) }
.badge.is-unknown { box-shadow: inset 0 0 0 1px var(--border) }

/* Visits */
.visit { --gap: .75rem }
.visit > * { margin: 0 }
.members { display: grid; grid-template-columns: auto 1fr; gap: .5rem .75rem; align-items: baseline; margin: 0 }
.members dt { color: var(--muted-foreground); font-size: .85rem }
.members dd, .neighbors dd { margin: 0 }
.names { display: flex; flex-wrap: wrap; gap: .25rem; margin: 0; padding: 0; list-style: none }
.names li { margin: 0 }
.names a { display: block; padding: .1rem .45rem; border-radius: 4px; background: var(--tint, var(--muted)); color: var(--tone, inherit); font-size: .9rem; font-weight: 600; text-decoration: none }
.neighbors { display: grid; gap: .6rem; margin: 0 }
.neighbors > div { display: grid; grid-template-columns: 3.25rem 1fr auto; align-items: center }
.neighbors dt { color: var(--muted-foreground) }

/* Recording a treatment */
.tick { position: absolute; top: 0; right: 0; display: grid; padding: 2px; border-radius: 0 0 0 6px; background: var(--primary); color: var(--primary-foreground); font-size: .75rem }
.left-out, .seen-today { display: grid; gap: .25rem; justify-items: start }
.seen-today ul { margin: 0; padding: 0; list-style: none }

/* Bookings */
.booked-day { --gap: .75rem }
.appointment, .check-request { border-color: var(--primary); border-inline-start-width: 5px }
:is(.appointment, .check-request) h2 { display: flex; gap: .5rem; align-items: center; color: var(--primary-text); font-size: 1.1rem }
.why { font-weight: 600 }
.shut-out { padding-inline-start: .75em; border-inline-start: 3px solid var(--border); overflow-wrap: anywhere }
.shut-out p { margin: 0 }

/* Notices */
.notices { display: grid; gap: 1.5rem }
.notice { max-width: 44rem; padding: clamp(1rem, 4vw, 2.5rem); border: 1px solid var(--border); background: var(--card); overflow-wrap: anywhere }
.notice hgroup { margin-bottom: 1.5rem; padding-bottom: 1rem; border-bottom: 2px solid }
.notice hgroup h2 { font-size: 2rem }
.notice hgroup p { color: inherit; font-size: 1.15rem }
.notice .appointment { --gap: 1rem; padding: 0; border: 0; background: none; box-shadow: none; font-size: 1.05rem }
.notice .appointment h2 { color: inherit; font-size: 1.3rem }

/* With no margin, the browser doesn't add its footer, whose count of sheets would tell a tenant how many are booked. */
@page notice { margin: 0 }

@media print {
  .shell:has(.notices) > header, main:has(.notices) > header { display: none }
  .shell:has(.notices), main:has(.notices), main > .notices { display: block; max-width: none; min-height: 0; margin: 0; padding: 0 }
  body:has(.notices) { page: notice }
  .notice { max-width: none; padding: 20mm 20mm 0; border: 0; background: none }
  .notice .shut-out p + p { font-size: 11pt; line-height: 1.3 } /* so that the longest note fits */
  .notice + .notice { break-before: page }
}

/* Going back */
.go-back { --gap: .5rem }
.go-back p { margin: 0 }
#follow-ups { scroll-margin-top: 4rem } /* to clear the bar at the top */
.missed-mark { display: grid; place-content: center; width: var(--mark-size, 1.3rem); height: var(--mark-size, 1.3rem); border-radius: 4px; background: light-dark(#0b6b7a, #6fd6e6); color: light-dark(white, black); font-size: .7rem }
.slot .missed-mark { position: absolute; top: 0; right: 0; pointer-events: none }
.unit[aria-pressed=true] + .missed-mark { display: none } /* The tick takes its corner. */

/* Spread after a lone treatment */
.arrow { display: grid; place-content: center; width: var(--mark-size, 1.3rem); height: var(--mark-size, 1.3rem); border: 2px solid var(--card); border-radius: 50%; background: var(--foreground); color: var(--background); font-size: .7rem }
.slot .arrow { position: absolute; z-index: 2; translate: -50% -50% }
.arrow.above { top: 0; left: 50%; rotate: -90deg }
.arrow.below { top: 100%; left: 50%; rotate: 90deg }
.arrow.left { top: var(--arrow-top, 50%); left: 0; rotate: 180deg }
.arrow.right { top: var(--arrow-top, 50%); left: 100% }
/* Two arrows on one wall each keep to their own right, since a transform turns with the arrow. */
.slot .arrow.two-way { z-index: 3; transform: translateY(50%) }
.slot .arrow.two-way:is(.left, .right) { transform: var(--two-way-shift, translateY(50%)) }
.slot:has(.two-way.above) .visit-number { left: -12px }
.cases { display: grid; grid-template-columns: repeat(auto-fill, minmax(min(100%, 32rem), 1fr)); gap: 1.25rem }
.case { display: flex; flex-wrap: wrap; gap: 1rem 1.5rem; align-items: center }
.case > .stack { flex: 1 1 12rem }
.case .facade { --slot-height: 3.75rem; flex: 0 1 16.5rem }
.case .storeys { padding: 0; border: 0 }
.case .storey { grid-auto-columns: 4.9rem }
.case .storey:first-child .slot { margin: 0; box-shadow: none }
.case ul { display: grid; gap: .5rem; margin: 0; padding: 0; list-style: none }
.case li small { display: block; color: var(--muted-foreground) }

/* Where there's little room, an apartment keeps its name, color and icon, and the legend has the words. The side arrows move up, beside the icon, and two on one wall go back to back. */
.facade.crowded { --slot-width: 3rem; --slot-height: 3.5rem; --wall-width: 5px; --caption: none; --name-size: .8rem; --name-inset: 0; --mark-size: 1rem; --arrow-top: 35%; --two-way-shift: translateX(50%) }

@media (max-width: 60rem) {
  .with-aside { grid-template-columns: minmax(0, 1fr) }
}

@media (max-width: 40rem) {
  :not(.case) > .facade { --slot-width: 2.55rem; --slot-height: 3.25rem; --wall-width: 4px; --caption: none; --name-size: .75rem; --name-inset: 0; --mark-size: 1rem; --arrow-top: 35%; --two-way-shift: translateX(50%) }
  .storeys { padding-inline-end: 0 }
  .tick { padding: 0; font-size: .6rem }
}

/* On a phone, either way up, each figure is one line of a small table. */
@media (max-width: 40rem), (max-height: 30rem) {
  .stats { grid-template-columns: 8fr 7fr; gap: 0 1rem }
  .stats > div { display: flex; flex-direction: row; gap: .375rem; align-items: center; justify-content: space-between; padding: .125rem 0 }
  .stats dt { font-size: .75rem; line-height: 1.2 }
  .stats dd { font-size: .95rem; line-height: 1.2 }
  .stats + .with-aside { margin-top: .75rem }
}
